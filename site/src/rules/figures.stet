// The figures that sum up a town, and a run.
import ./conditions { Winter }
import ./layout { Class, listed_weight }
import ./pavement { Grade }
import ./plan { Policy }
import ./run { Run, books_balance }
import ./street { Street }
import ./town { Town, TownYear }
import ./treatment { Treatment }

// The streets' true score, where a street counts by its size, to the nearest whole number.
pub fn average_score(town: Town) -> Int {
  size = town.streets.sum(street => street.layout.lane_feet)
  if size == 0 { return 0 }
  (town.streets.sum(street => street.pavement.score() * street.layout.lane_feet) + size / 2) / size
}

pub fn average_score_of(town: Town, class: Class) -> Int {
  average_score(Town { streets: town.streets.filter(street => street.layout.class == class) })
}

pub fn count_graded(town: Town, grade: Grade) -> Int {
  town.streets.count(street => street.pavement.grade() == grade)
}

pub fn count_bad(town: Town) -> Int { count_graded(town, :poor) + count_graded(town, :failed) }

// The percentage of a town's driving that's on streets that are truly poor or failed.
pub fn rough_driving(town: Town) -> Int {
  spec whole =
    town.streets.sum(street => street.layout.lane_feet * listed_weight(street.layout.class))
  spec share = town.streets.sum(street => {
    if street.pavement.score() <= 54 {
      street.layout.lane_feet * listed_weight(street.layout.class)
    } else {
      0
    }
  })

  // It's the nearest whole number, and a half goes up.
  claim whole == 0 or (2 * result - 1) * whole <= 200 * share < (2 * result + 1) * whole

  total = town.streets.sum(driving)
  if total == 0 { return 0 }
  rough =
    town.streets.sum(street => if street.pavement.grade().is_bad() { driving(street) } else { 0 })
  (200 * rough + total) / (2 * total)
}

fn driving(street: Street) -> Int { street.layout.lane_feet * street.layout.class.weight }

// What it would cost to repave every poor street and rebuild every failed one.
pub fn backlog(town: Town) -> Int {
  town.streets.sum(street => match street.pavement.grade() {
    :poor => Treatment.repave.price * street.layout.lane_feet
    :failed => Treatment.rebuild.price * street.layout.lane_feet
    else => 0
  })
}

pub fn count_potholes(year: TownYear) -> Int {
  winter = year.given.conditions.winter
  year.after.streets.sum(street => winter.potholes(street.layout, street.pavement))
}

pub fn spent_on(year: TownYear, treatment: Treatment) -> Int {
  year.plan.funded().sum(job => if job.treatment == treatment { job.cost() } else { 0 })
}

// Where a town stands after some years. The potholes and the spending are totals for them all.
pub data Standing {
  score: Int,
  bad_streets: Int,
  rough_driving: Int,
  backlog: Int,
  potholes: Int,
  spent: Int,
}

pub fn standing(run: Run, policy: Policy, years: Int) -> Standing {
  require 0 <= years <= run.years.size

  // The total that the books show accounts for every dollar that isn't in savings.
  claim result.spent + run.town(policy, years).savings
    == run.years[..years].sum(year => year.decision.budget) + run.start.savings

  proof books_balance(run, policy, years)
  town = run.town(policy, years)
  played = run.years[..years]
  Standing {
    score: average_score(town),
    bad_streets: count_bad(town),
    rough_driving: rough_driving(town),
    backlog: backlog(town),
    potholes: played.sum(year => count_potholes(year.of(policy))),
    spent: played.sum(year => year.of(policy).plan.spent),
  }
}
