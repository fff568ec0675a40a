// A run that page tests work out for themselves, to compare with what the page shows.
import ./map/atlas
import ./rules/plays { play_steadily }
import ./rules/run { Run }

pub fn usual_run(years: Int) -> Run { play_steadily(7, atlas.starting_town, 400_000, years: years) }
