// Ways to play a run, which the tests share.
import ./choices { Choices }
import ./conditions { Seed }
import ./requests { requests_after }
import ./run { Budget, Decision, Run }
import ./town { Town }

pub fn play(seed: Seed, start: Town, decisions: [Decision]) -> Run {
  var run = Run(seed, start)
  for decision in decisions { run.advance(decision) }

  run
}

// The same budget every year, with no grants and every choice off.
pub fn play_steadily(seed: Seed, start: Town, budget: Budget, years: Int = 30) -> Run {
  play(seed, start, List.filled(years, Decision { budget }))
}

// A decision that can be made without knowing who will come, since it answers all requests alike.
pub data Hearing { budget: Budget, grants_all: Bool, choices: Choices }

pub fn play_hearings(seed: Seed, start: Town, hearings: [Hearing]) -> Run {
  var run = Run(seed, start)
  for hearing in hearings {
    asking = requests_after(run, run.years.size).map(request => request.street)
    granted = if hearing.grants_all { asking } else { [] }
    run.advance(Decision { budget: hearing.budget, granted, choices: hearing.choices })
  }

  run
}
