// A year's plan: the jobs in order, and how far down that order the money reaches.
import ./choices { Choices }
import ./job { Job, has_no_street_twice, jobs_for, leaves_no_street_out }
import ./layout { StreetId }
import ./street { Street }
import ./treatment { listed_price, treatment_for }

part proofs/plan

pub type Dollars = Int where it >= 0
pub type Policy = upkeep | worst_first

// `paid` has the first `reach` jobs of the queue, and then any seals that are paid from what's
// left. `granted` has the requests that were moved to the queue's front, and `choices` has the
// director's other say in it.
pub type Plan {
  pub readonly queue: List<Job>,
  pub readonly reach: Size,
  paid: List<Job>,
  pub readonly granted: List<StreetId>,
  pub readonly choices: Choices,
  pub readonly available: Dollars,
  pub readonly spent: Dollars,
}
  claim @reach <= @queue.size
  claim @spent == total_cost(@paid) and @spent <= @available
  // The town pays down its queue until the next job costs more than what's left.
  claim @reach == @queue.size
    or total_cost(@queue[..@reach]) + @queue[@reach].listed_cost() > @available
  claim @paid
    == @queue[..@reach]
      + late_seals(@queue[@reach..], @available - total_cost(@queue[..@reach]), @choices)
  // Only work that's in line is paid for, and no street is paid for twice.
  claim every job in @paid { @queue.has(job) }
  claim has_no_street_twice(@paid)
  // The grants head the queue, and each of them is paid.
  claim grants_lead(@queue, @granted)
  claim every id in @granted { @queue[..@reach].any(job => job.street == id) }

pub spec fn total_cost(jobs: [Job]) -> Int { jobs.sum(job => job.listed_cost()) }

spec fn grants_lead(queue: [Job], granted: [StreetId]) -> Bool {
  every later in 0..queue.size {
    every earlier in 0..later {
      granted.has(queue[earlier].street) or not granted.has(queue[later].street)
    }
  }
}

// The seals that `left` pays for, among the jobs that the money didn't reach in their turn. There
// are none while one of those jobs is overdue, since the town has promised to save for it.
spec fn late_seals(unreached: [Job], left: Int, choices: Choices) -> [Job] {
  if not choices.seals_with_rest or unreached.any(job => choices.is_overdue(job.wait)) { return [] }
  seals_covered(unreached, left)
}

// Each seal is paid for, in order, if the money covers it as well as the earlier ones.
spec fn seals_covered(jobs: [Job], money: Int) -> [Job] {
  claim every job in result { job.treatment == :seal and jobs.has(job) }
  claim money < 0 or total_cost(result) <= money
  claim not has_no_street_twice(jobs) or has_no_street_twice(result)
  claim every job in jobs {
    job.treatment != :seal or result.has(job) or job.listed_cost() > money - total_cost(result)
  }

  job = jobs.last() else return []
  earlier = seals_covered(jobs[..jobs.size - 1], money)
  fits = job.treatment == :seal and job.listed_cost() <= money - total_cost(earlier)
  if fits { earlier + [job] } else { earlier }
}

pub fn Plan.funded(self) -> [Job] {
  claim @queue[..@reach].is_prefix_of(result)
  claim @choices.seals_with_rest or result == @queue[..@reach]

  @paid
}

// The funded seals that come after a job that was too dear.
pub fn Plan.paid_from_rest(self) -> [Job] { @paid[@reach..] }

pub fn Plan.is_saving_for_overdue(self) -> Bool {
  @queue[@reach..].any(job => @choices.is_overdue(job.wait))
}

pub fn Plan.left_over(self) -> Dollars {
  claim result + total_cost(@funded()) == @available

  @available - @spent
}

pub fn Plan.mile_years(self) -> F64 { @funded().sum(job => job.mile_years()) }

// How many of the streets in line are overdue, and how many of those are paid for.
pub fn Plan.count_overdue(self) -> (Int, Int) {
  (
    @queue.count(job => @choices.is_overdue(job.wait)),
    @funded().count(job => @choices.is_overdue(job.wait)),
  )
}

pub fn Plan.funded_job(self, street: StreetId) -> Job? {
  claim match result {
    some(job) => job.street == street and @funded().has(job)
    none => every job in @funded() { job.street != street }
  }

  @funded().first_where(job => job.street == street)
}

// Whether a policy lets `first` go ahead of `second`.
spec fn Policy.allows(self, first: Job, second: Job, choices: Choices) -> Bool {
  if self == :worst_first { return first.score <= second.score }
  is_overdue = choices.is_overdue(first.wait)
  if is_overdue != choices.is_overdue(second.wait) { return is_overdue }
  if is_overdue and first.wait != second.wait { return first.wait > second.wait }
  choices.listed_value(first) >= choices.listed_value(second)
}

// The whole order: grants first, and then the policy's. Of two equal jobs, the street that has gone
// longer without work is first, or else the one that's listed first, so no two jobs ever tie.
spec fn Policy.puts_ahead(
  self,
  first: Job,
  second: Job,
  granted: [StreetId],
  choices: Choices,
) -> Bool {
  if granted.has(first.street) != granted.has(second.street) { return granted.has(first.street) }
  is_allowed = @allows(first, second, choices)
  if is_allowed != @allows(second, first, choices) { return is_allowed }
  if first.idle_years != second.idle_years { return first.idle_years > second.idle_years }
  first.street < second.street
}

// Only a granted request goes ahead of its turn.
pub spec fn Plan.is_ranked_by(self, policy: Policy) -> Bool {
  every later in 0..@queue.size {
    every earlier in 0..later {
      (@granted.has(@queue[earlier].street)
          or policy.allows(@queue[earlier], @queue[later], @choices))
        and policy.puts_ahead(@queue[earlier], @queue[later], @granted, @choices)
    }
  }
}

// What the work that suits a street's last inspection costs. It's 0 if there's no such work.
pub spec fn quote(streets: [Street], id: StreetId) -> Int {
  claim result >= 0

  street = streets.get(id) else return 0
  treatment = treatment_for(street.inspection.found) else return 0
  listed_price(treatment) * street.layout.lane_feet
}

pub spec fn total_quote(streets: [Street], ids: [StreetId]) -> Int {
  ids.sum(id => quote(streets, id))
}

// Requests are heard in the order that they were granted. Each is accepted, once, if some work
// suits its street, and the money covers that as well as those that were accepted before it.
pub spec fn accepted_grants(streets: [Street], asked: [StreetId], available: Int) -> [StreetId] {
  claim every id in asked {
    result.has(id) or not (0 < quote(streets, id) <= available - total_quote(streets, result))
  }

  id = asked.last() else return []
  earlier = accepted_grants(streets, asked[..asked.size - 1], available)
  fits = 0 < quote(streets, id) <= available - total_quote(streets, earlier)
  if fits and not earlier.has(id) { earlier + [id] } else { earlier }
}

pub spec fn Plan.hears(self, asked: [StreetId], streets: [Street]) -> Bool {
  @granted == accepted_grants(streets, asked, @available)
}

pub spec fn Plan.is_for(self, streets: [Street]) -> Bool {
  (every job in @queue { job.is_sound(streets) })
    and has_no_street_twice(@queue)
    and leaves_no_street_out(@queue, streets)
}

// Every plan that's proposed or run is held to this.
pub spec fn Plan.is_right_for(
  self,
  streets: [Street],
  policy: Policy,
  available: Int,
  asked: [StreetId],
  choices: Choices,
) -> Bool {
  @available == available
    and @choices == choices
    and @is_for(streets)
    and @is_ranked_by(policy)
    and @hears(asked, streets)
}

// Unless it seals with what's left, the town never skips a job to reach a cheaper one. It saves up
// instead, or a main road's rebuild could be passed over for ever.
pub fn Plan.new(
  streets: [Street],
  policy: Policy,
  available: Dollars,
  asked: [StreetId],
  choices: Choices = Choices {},
) -> Plan {
  claim result.available == available and result.choices == choices
  claim result.is_for(streets) and result.is_ranked_by(policy)
  claim every id in result.granted { asked.has(id) }
  claim result.hears(asked, streets)

  // A grant that's left out really was too dear, so its turn in the line doesn't come either.
  claim every job in result.funded() { result.granted.has(job.street) or not asked.has(job.street) }

  // No resident goes without work that was granted, and that the town could have paid for too.
  claim every id in asked {
    result.funded().any(job => job.street == id)
      or quote(streets, id) == 0
      or quote(streets, id) > available - total_quote(streets, result.granted)
  }

  var queue = jobs_for(streets)
  granted = grants_that_fit(queue, asked, available, proof_only(streets))
  queue.sort_by(
    job => (not granted.has(job.street), policy.rank(job, choices), -job.idle_years, job.street)
  )
  (reach, spent_in_turn) = pay_in_order(queue, available)
  proof grants_are_reached(queue, granted, reach, available)
  prove every at in 0..reach {
    granted.has(queue[at].street) or not asked.has(queue[at].street)
  } by {
    paid_after_the_grants(queue, granted, reach, at)
  }

  seals = seal_with(available - spent_in_turn, queue[reach..], choices)
  prove every job in seals { granted.has(job.street) or not asked.has(job.street) } by {
    paid_from_the_rest(queue, granted, reach, seals, job)
  }

  paid = queue[..reach] + seals
  Plan { queue, reach, paid, granted, choices, available, spent: paid.sum(job => job.cost()) }
}

// A wait only counts once it's overdue, and then it counts for more than any value.
fn Policy.rank(self, job: Job, choices: Choices) -> (Int, Int) {
  match self {
    :upkeep => (if choices.is_overdue(job.wait) { -job.wait } else { 0 }, -choices.value_of(job))
    :worst_first => (0, job.score)
  }
}

// A grant that the money doesn't cover is left out, so that it can't hold up all the other work.
fn grants_that_fit(
  jobs: [Job],
  asked: [StreetId],
  available: Dollars,
  streets: ProofOnly<[Street]>,
) -> List<StreetId> {
  proved require every job in jobs { job.is_sound(streets) }
  proved require has_no_street_twice(jobs) and leaves_no_street_out(jobs, streets)
  claim every id in result { asked.has(id) and jobs.any(job => job.street == id) }
  claim result == accepted_grants(streets, asked, available)
  claim cost_of(result, jobs) == total_quote(streets, result) <= available

  var granted = List<StreetId>(), left: Int = available
  for at, id in asked {
    invariant granted == accepted_grants(streets, asked[..at], available)
    invariant left == available - total_quote(streets, granted) and left >= 0
    invariant left == available - cost_of(granted, jobs)

    job = jobs.first_where(it => it.street == id) else continue
    if granted.has(id) or job.cost() > left { continue }
    granted.push(id)
    left -= job.cost()
  }

  granted
}

// Returns how many jobs the money pays for, and what they cost.
fn pay_in_order(queue: [Job], available: Dollars) -> (Size, Dollars) {
  claim result.0 <= queue.size
    and result.1 == total_cost(queue[..result.0])
    and result.1 <= available
  claim result.0 == queue.size or result.1 + queue[result.0].listed_cost() > available

  var spent: Dollars = 0
  for at, job in queue {
    if job.cost() > available - spent { return (at, spent) }
    spent += job.cost()
  }

  (queue.size, spent)
}

fn seal_with(rest: Dollars, unreached: [Job], choices: Choices) -> List<Job> {
  claim result == late_seals(unreached, rest, choices)

  if not choices.seals_with_rest or unreached.any(job => choices.is_overdue(job.wait)) { return [] }
  var seals = List<Job>(), left: Int = rest
  for at, job in unreached {
    invariant seals == seals_covered(unreached[..at], rest) and left == rest - total_cost(seals)

    if job.treatment != :seal or job.cost() > left { continue }
    seals.push(job)
    left -= job.cost()
  }

  seals
}

spec fn cost_of(granted: [StreetId], jobs: [Job]) -> Int {
  jobs.sum(job => if granted.has(job.street) { job.listed_cost() } else { 0 })
}

// With every choice off, only days per dollar decide, as they did before there were any choices.
pub proof fn no_choice_is_no_change(first: Job, second: Job) {
  claim Policy.upkeep.allows(first, second, Choices {})
    == (first.days_per_dollar() >= second.days_per_dollar())
}

// Sealing with what's left moves nothing in the line, takes no job out of the plan, and adds
// nothing but seals.
pub proof fn sealing_only_adds_seals(
  off: Plan,
  on: Plan,
  streets: [Street],
  available: Int,
  asked: [StreetId],
  choices: Choices,
) {
  require off.is_right_for(streets, :upkeep, available, asked, Choices {
    ..choices,
    seals_with_rest: false,
  })

  require on.is_right_for(streets, :upkeep, available, asked, Choices {
    ..choices,
    seals_with_rest: true,
  })

  claim on.queue == off.queue and off.funded().is_prefix_of(on.funded())
  claim every job in on.funded() { off.funded().has(job) or job.treatment == :seal }

  same_line(off, streets, on, streets, :upkeep)
}

// With it on, the town saves no money that would cover a waiting seal, unless an overdue street is
// waiting too.
pub proof fn no_seal_waits_beside_its_money(plan: Plan) {
  require plan.choices.seals_with_rest and has_no_street_twice(plan.queue)
  require every job in plan.queue {
    plan.funded().has(job) or not plan.choices.is_overdue(job.wait)
  }

  claim every job in plan.queue {
    job.treatment != :seal or plan.funded().has(job) or job.listed_cost() > plan.left_over()
  }
}

// The two lists differ in nothing but their streets' true states.
pub spec fn look_alike(streets: [Street], others: [Street]) -> Bool {
  streets.size == others.size and every id, street in streets {
    street.layout == others[id].layout
      and street.inspection == others[id].inspection
      and street.idle_years == others[id].idle_years
      and street.wait == others[id].wait
  }
}

// The console can't peek. Only one plan is right for what's on file, whatever the streets are
// really like, down to its order and its last dollar.
pub proof fn only_one_plan_is_right(
  plan: Plan,
  streets: [Street],
  other: Plan,
  others: [Street],
  policy: Policy,
  available: Int,
  asked: [StreetId],
  choices: Choices,
) {
  require look_alike(streets, others)
  require plan.is_right_for(streets, policy, available, asked, choices)
  require other.is_right_for(others, policy, available, asked, choices)
  claim plan == other

  same_grants(streets, others, asked, available)
  same_line(plan, streets, other, others, policy)
}
