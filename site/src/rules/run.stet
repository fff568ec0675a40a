// The two towns, side by side, through the years that have been played.
import ./conditions { Seed, YearNumber, conditions_for }
import ./layout { StreetId }
import ./plan { Policy }
import ./town { Given, Town, TownYear }

pub const last_year = 30
pub const most_budget = 1_200_000

pub type Budget = Int where 0 <= it <= most_budget

// What the director settles at a hearing.
pub data Decision { budget: Budget, granted: List<StreetId> = [] }

pub type Year {
  pub readonly decision: Decision,
  pub readonly upkeep: TownYear,
  pub readonly worst_first: TownYear,
}
  // Both towns get the same winter, traffic, digging and money.
  claim @upkeep.given == @worst_first.given and @upkeep.given.budget == @decision.budget
  claim @upkeep.policy == :upkeep and @worst_first.policy == :worst_first
  // Nothing ever jumps the second town's queue.
  claim @worst_first.plan.granted.is_empty()

pub fn Year.given(self) -> read Given { @upkeep.given }

pub fn Year.of(self, policy: Policy) -> read TownYear {
  if policy == :upkeep { @upkeep } else { @worst_first }
}

pub type Run { pub readonly seed: Seed, pub readonly start: Town, pub readonly years: List<Year> }
  claim @years.size <= last_year
  // The towns start out alike, and each year picks up just where the last one left off.
  claim every at in 0..@years.size {
    @years[at].upkeep.before == (if at == 0 { @start } else { @years[at - 1].upkeep.after })
  }
  claim every at in 0..@years.size {
    @years[at].worst_first.before
      == (if at == 0 { @start } else { @years[at - 1].worst_first.after })
  }

pub fn Run.new(seed: Seed, start: Town) -> Run { Run { seed, start, years: [] } }

pub fn Run.is_over(self) -> Bool { @years.size == last_year }

// A town as it stood after this many years.
pub fn Run.town(self, policy: Policy, years: Int) -> read Town {
  if years == 0 { @start } else { @years[years - 1].of(policy).after }
}

pub fn Run.advance(edit self, decision: Decision) {
  claim if (old self).is_over() { self == old self } else { @years.last()?.decision == decision }
  claim @years[..(old @years).size] == old @years

  if @is_over() { return }
  played = @years.size
  year: YearNumber = played + 1
  conditions = conditions_for(@seed, year, @start.streets.map(street => street.layout))
  given = Given { year, budget: decision.budget, conditions }
  upkeep = TownYear(@town(:upkeep, played), :upkeep, given, decision.granted)
  worst_first = TownYear(@town(:worst_first, played), :worst_first, given, [])
  @years.push(Year { decision, upkeep, worst_first })
}

// Forgets all but the first `years`, so that the rest can be decided again.
pub fn Run.rewind_to(edit self, years: Size) { @years.truncate(years) }

// Over any number of years, neither town spends a dollar that it wasn't given, or loses one.
pub proof fn books_balance(run: Run, policy: Policy, years: Int) {
  require 0 <= years <= run.years.size
  claim run.years[..years].sum(year => year.of(policy).plan.spent) + run.town(policy, years).savings
    == run.years[..years].sum(year => year.decision.budget) + run.start.savings

  if years > 0 { books_balance(run, policy, years - 1) }
}
