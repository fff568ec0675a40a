// One town, and one year in its life.
import ./choices { Choices }
import ./conditions { Conditions, YearNumber }
import ./job { has_no_street_twice }
import ./layout { StreetId }
import ./plan { Dollars, Plan, Policy, look_alike, only_one_plan_is_right, total_cost }
import ./street { Street }

pub data Town { streets: List<Street>, savings: Dollars = 0 }

// All that a year brings a town from outside, which it has no say in.
pub data Given { year: YearNumber, budget: Dollars, conditions: Conditions }

pub fn Town.propose(
  self,
  policy: Policy,
  budget: Dollars,
  granted: [StreetId],
  choices: Choices,
) -> Plan {
  claim result.is_right_for(@streets, policy, budget + @savings, granted, choices)

  Plan(@streets, policy, budget + @savings, granted, choices: choices)
}

pub type TownYear {
  pub readonly given: Given,
  pub readonly policy: Policy,
  pub readonly before: Town,
  pub readonly plan: Plan,
  pub readonly after: Town,
}
  // Spending never exceeds the year's budget plus savings, and every other dollar is saved.
  claim @plan.spent <= @given.budget + @before.savings
  claim @after.savings == @before.savings + @given.budget - total_cost(@plan.funded())
  claim @plan.available == @given.budget + @before.savings
  // Each job suits its street's last inspection, and the jobs are in the policy's order.
  claim @plan.is_for(@before.streets) and @plan.is_ranked_by(@policy)
  // A street gets the work that was paid for and the year's wear, and nothing else.
  claim @after.streets.size == @before.streets.size
  claim every id, street in @before.streets {
    gets_its_due(id, street, @after.streets[id], @plan, @given)
  }
  // No street gets better unless the town has paid for work on it.
  claim every id in 0..@before.streets.size {
    @after.streets[id].pavement.life <= @before.streets[id].pavement.life
      or @plan.funded().any(job => job.street == id)
  }

// A job that's paid for is done, and a street with no such job gets no work.
spec fn gets_its_due(
  id: StreetId,
  before: Street,
  after: Street,
  plan: Plan,
  given: Given,
) -> Bool {
  paid_for = plan.funded()
  (year, conditions) = (given.year, given.conditions)
  if paid_for.all(job => job.street != id) {
    return after.is_a_year_on_from(before, id, year, none, conditions)
  }

  every job in paid_for {
    job.street != id or after.is_a_year_on_from(before, id, year, job.treatment, conditions)
  }
}

pub fn TownYear.new(
  town: Town,
  policy: Policy,
  given: Given,
  granted: [StreetId],
  choices: Choices = Choices {},
) -> TownYear {
  claim result.before == town and result.policy == policy and result.given == given
  claim every id in result.plan.accepted { granted.has(id) }
  claim result.plan.hears(granted, town.streets) and result.plan.choices == choices

  plan = town.propose(policy, given.budget, granted, choices)
  var streets = List<Street>()
  for id, street in town.streets { streets.push(after_year(id, street, plan, given)) }

  TownYear { given, policy, before: town, after: Town { streets, savings: plan.left_over() }, plan }
}

// The crews work in summer, before the winter has its turn.
fn after_year(id: StreetId, street: Street, plan: Plan, given: Given) -> Street {
  proved require has_no_street_twice(plan.queue)
  claim gets_its_due(id, street, result, plan, given)

  street.treated(plan.funded_job(id)?.treatment).aged(id, given.year, given.conditions)
}

// The streets' true states make no difference to the plan that's run, and nor does the coming
// winter.
pub proof fn runs_by_the_inspections(year: TownYear, other: TownYear, granted: [StreetId]) {
  require look_alike(year.before.streets, other.before.streets) and year.policy == other.policy
  require year.given.budget == other.given.budget and year.before.savings == other.before.savings
  require year.plan.hears(granted, year.before.streets)
  require other.plan.hears(granted, other.before.streets)
  require year.plan.choices == other.plan.choices
  claim year.plan == other.plan

  only_one_plan_is_right(
    year.plan, year.before.streets, other.plan, other.before.streets, year.policy,
    year.plan.available, granted, year.plan.choices,
  )
}
