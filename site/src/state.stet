// What the page knows, and the only ways in which it can be changed.
import ./map/atlas
import ./rules/run { Run }
import ./rules/session { Session }

const first_seed = 7

pub var session = Session(Run(first_seed, atlas.starting_town), atlas.usual_budget)

pub fn go_to(years: Int) { @session.go_to(years) }
