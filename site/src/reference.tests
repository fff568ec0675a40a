// A run that page tests work out for themselves, to compare with what the page shows.
import ./map/atlas
import ./rules/run { Decision, Run }

pub fn usual_run(years: Int) -> Run {
  var run = Run(7, atlas.starting_town)
  for _ in 0..years { run.advance(Decision { budget: 400_000 }) }

  run
}
