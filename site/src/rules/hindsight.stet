// What can be said of a run once it's over, including what might have been.
import ./choices { Choices }
import ./figures { average_score }
import ./layout { StreetId }
import ./run { Decision, Run, budget_step, most_budget }
import ./town { Given, TownYear }

// Grants that the money didn't cover aren't counted.
pub fn count_grants(run: Run) -> Int { run.years.sum(year => year.upkeep.plan.accepted.size) }

pub fn has_any_choice(run: Run) -> Bool {
  run.years.any(year => year.decision.choices != Choices {})
}

// The same budgets and choices, if every request had been turned down.
pub fn without_grants(run: Run) -> Run {
  replay(run, decision => Decision { ..decision, granted: [] })
}

// The same budgets, but with every choice off and no grants.
pub fn with_budgets_alone(run: Run) -> Run {
  replay(run, decision => Decision { budget: decision.budget })
}

// The same years again, with each decision as `revise` has it.
fn replay(run: Run, revise: fn(Decision) -> Decision) -> Run {
  var other = Run(run.seed, run.start)
  for year in run.years { other.advance(revise(year.decision)) }

  other
}

// The least steady budget on offer at which worst first would have ended with this average score.
// A larger budget sometimes ends lower, so none of them can be skipped.
pub fn budget_to_match(run: Run, score: Int) -> Int? {
  for budget in 0..=most_budget by budget_step {
    var town = copy run.start
    for year in run.years {
      town = TownYear(town, :worst_first, Given { ..year.given(), budget }, []).after
    }

    if average_score(town) >= score { return budget }
  }

  none
}

// How many years a street ended truly poor or failed, in all. A street's wait is another thing,
// which goes by its inspections and starts again after any work.
pub data BadYears { street: StreetId, years: Int }

// Upkeep has losers too. This is the street that had the most bad years under it.
pub fn most_bad_years(run: Run) -> BadYears? {
  tallies = List.filled_by(run.start.streets.size, street => {
    years = run.years.count(year => year.upkeep.after.streets[street].pavement.grade().is_bad())
    BadYears { street, years }
  })

  tallies.filter(tally => tally.years > 0).max_by(tally => tally.years)
}
