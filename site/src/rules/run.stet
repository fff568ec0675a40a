// The two towns, side by side, through the years that have been played.
import ./choices { Choices }
import ./conditions { Seed, YearNumber, conditions_for }
import ./layout { StreetId }
import ./plan { Plan, Policy }
import ./town { Given, Town, TownYear, runs_by_the_inspections }

part proofs/run

pub const last_year = 30
pub const most_budget = 1_200_000

// The budgets that a hearing offers are this far apart.
pub const budget_step = 25_000

pub type Budget = Int where 0 <= it <= most_budget

// What the director settles at a hearing. `granted` has the requests that she said yes to, whether
// or not the money covers them.
pub data Decision { budget: Budget, granted: List<StreetId> = [], choices: Choices = Choices {} }

pub type Year {
  pub readonly decision: Decision,
  pub readonly upkeep: TownYear,
  pub readonly worst_first: TownYear,
}
  // Both towns get the same winter, traffic, digging and money.
  claim @upkeep.given == @worst_first.given and @upkeep.given.budget == @decision.budget
  claim @upkeep.policy == :upkeep and @worst_first.policy == :worst_first
  // The director's grants and choices reach the first town's plan.
  claim @upkeep.plan.hears(@decision.granted, @upkeep.before.streets)
  claim @upkeep.plan.choices == @decision.choices
  // Nothing ever jumps the second town's queue.
  claim @worst_first.plan.accepted.is_empty() and @worst_first.plan.choices == Choices {}

pub fn Year.given(self) -> read Given { @upkeep.given }

pub fn Year.of(self, policy: Policy) -> read TownYear {
  claim result.policy == policy

  if policy == :upkeep { @upkeep } else { @worst_first }
}

pub type Run { pub readonly seed: Seed, pub readonly start: Town, pub readonly years: List<Year> }
  claim @years.size <= last_year
  claim every at, year in @years { year.upkeep.given.year == at + 1 }
  // What a year brings depends on the seed and the street plan, and on no decision.
  claim every year in @years {
    layouts = @start.streets.map(street => street.layout)
    if conditions_for(@seed, year.upkeep.given.year, layouts) returns conditions {
      year.upkeep.given.conditions == conditions
    }
  }
  // The towns start out alike, and each year picks up just where the last one left off.
  claim every at in 0..@years.size {
    @years[at].upkeep.before == (if at == 0 { @start } else { @years[at - 1].upkeep.after })
  }
  claim every at in 0..@years.size {
    @years[at].worst_first.before
      == (if at == 0 { @start } else { @years[at - 1].worst_first.after })
  }
  claim every method { @seed == old @seed and @start == old @start }

pub fn Run.new(seed: Seed, start: Town) -> Run {
  claim result.seed == seed and result.start == start and result.years.is_empty()

  Run { seed, start, years: [] }
}

pub fn Run.is_over(self) -> Bool { @years.size == last_year }

// A town as it stood after this many years.
pub fn Run.town(self, policy: Policy, years: Int) -> read Town {
  require 0 <= years <= @years.size
  claim years > 0 or result == @start
  claim years == 0 or result == @years[years - 1].of(policy).after

  if years == 0 { @start } else { @years[years - 1].of(policy).after }
}

pub fn Run.advance(edit self, decision: Decision) {
  claim @years.size == min(old @years.size + 1, 30)
  claim if old @years.size == 30 { self == old self } else { @years.last()?.decision == decision }
  claim @years[..(old @years).size] == old @years

  if @is_over() { return }
  played = @years.size
  year: YearNumber = played + 1
  conditions = conditions_for(@seed, year, @start.streets.map(street => street.layout))
  given = Given { year, budget: decision.budget, conditions }
  upkeep =
    TownYear(@town(:upkeep, played), :upkeep, given, decision.granted, choices: decision.choices)
  worst_first = TownYear(@town(:worst_first, played), :worst_first, given, [])
  @years.push(Year { decision, upkeep, worst_first })
}

// Forgets all but the first `years`, so that the rest can be decided again.
pub fn Run.rewind_to(edit self, years: Size) {
  claim @years == (old @years)[..min(years, old @years.size)]

  @years.truncate(years)
}

// Over any number of years, neither town spends a dollar that it wasn't given, or loses one.
pub proof fn books_balance(run: Run, policy: Policy, years: Int) {
  require 0 <= years <= run.years.size
  claim run.years[..years].sum(year => year.of(policy).plan.spent) + run.town(policy, years).savings
    == run.years[..years].sum(year => year.decision.budget) + run.start.savings

  if years > 0 { books_balance(run, policy, years - 1) }
}

// An inspection may flatter a street, but it never makes one out to be worse than it is, and it's
// no older than the street's last turn in the rounds, which is at most three years ago.
pub spec fn is_up_to_date(town: Town, years: Int) -> Bool {
  every id, street in town.streets {
    street.inspection.found.life >= street.pavement.life
      and street.inspection.age <= (id + years) % 4
  }
}

pub proof fn inspections_keep_up(run: Run, policy: Policy, years: Int) {
  require 0 <= years <= run.years.size and is_up_to_date(run.start, 0)
  claim is_up_to_date(run.town(policy, years), years)

  if years > 0 { inspections_keep_up(run, policy, years - 1) }
}

// Apart from grants, Sealbury never pays for a street that isn't overdue while an overdue one goes
// unpaid. `plan` is any that a hearing shows after this many years, or the one that's run.
pub proof fn overdue_streets_come_first(run: Run, years: Int, plan: Plan) {
  require 0 <= years <= run.years.size and is_up_to_date(run.start, 0)
  require every street in run.start.streets { street.wait == 0 }
  require plan.is_for(run.town(:upkeep, years).streets) and plan.is_ranked_by(:upkeep)

  spec streets = run.town(:upkeep, years).streets
  claim every job in plan.funded() {
    plan.accepted.has(job.street)
      or plan.choices.is_overdue(streets[job.street].wait)
      or every id, street in streets {
        not plan.choices.is_overdue(street.wait) or plan.funded().any(paid => paid.street == id)
      }
  }

  only_bad_streets_wait(run, years)
}

// Nothing that the director decides reaches Worstead but the budget. Two runs that are given the
// same years have the same Worstead, down to each plan and each street.
pub proof fn worstead_ignores_her_choices(run: Run, other: Run, years: Int) {
  require 0 <= years <= min(run.years.size, other.years.size) and run.start == other.start
  require every at in 0..years { run.years[at].given() == other.years[at].given() }
  claim every at in 0..years { run.years[at].worst_first == other.years[at].worst_first }

  if years > 0 {
    worstead_ignores_her_choices(run, other, years - 1)
    same_year_in_worstead(run.years[years - 1], other.years[years - 1])
  }
}
