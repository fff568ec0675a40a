// A year's plan: the jobs in order, and how far down that order the money reaches. Plan.new makes
// it in four steps, and each step has a file in plan/, with the standard that it's held to.
import ./choices { Choices }
import ./job { Job, has_no_street_twice, jobs_for, leaves_no_street_out }
import ./layout { StreetId }
import ./street { Street }
import ./treatment { listed_price, treatment_for }

part plan/grants, plan/order, plan/paying, plan/sealing
part plan/status, plan/theorems, proofs/plan

pub type Dollars = Int where it >= 0
pub type Policy = upkeep | worst_first

// `paid` has the first `reach` jobs of the queue, and then any seals that are paid from what's
// left. `accepted` has those of the director's grants that the money covers, and `choices` has her
// other say in it.
pub type Plan {
  pub readonly queue: List<Job>,
  pub readonly reach: Size,
  paid: List<Job>,
  pub readonly accepted: List<StreetId>,
  pub readonly choices: Choices,
  pub readonly available: Dollars,
  pub readonly spent: Dollars,
}
  claim @reach <= @queue.size
  claim @spent == total_cost(@paid) and @spent <= @available
  // The town pays down its queue until the next job costs more than what's left.
  claim @reach == @queue.size
    or total_cost(@queue[..@reach]) + @queue[@reach].listed_cost() > @available
  claim @paid
    == @queue[..@reach] + sealed_with_whats_left(
      @queue[@reach..],
      @available - total_cost(@queue[..@reach]),
      @choices,
    )
  // Only work that's in line is paid for, and no street is paid for twice.
  claim every job in @paid { @queue.has(job) }
  claim has_no_street_twice(@paid)
  // The accepted grants head the queue, and each of them is paid.
  claim grants_lead(@queue, @accepted)
  claim every id in @accepted { @queue[..@reach].any(job => job.street == id) }

// Unless it seals with what's left, the town never skips a job to reach a cheaper one. It saves up
// instead, or a main road's rebuild could be passed over for ever.
pub fn Plan.new(
  streets: [Street],
  policy: Policy,
  available: Dollars,
  granted: [StreetId],
  choices: Choices = Choices {},
) -> Plan {
  claim result.available == available and result.choices == choices
  claim result.is_for(streets) and result.is_ranked_by(policy)
  claim every id in result.accepted { granted.has(id) }
  claim result.hears(granted, streets)

  // A grant that's left out really was too dear, so its turn in the line doesn't come either.
  claim every job in result.funded() {
    result.accepted.has(job.street) or not granted.has(job.street)
  }

  // No resident goes without work that was granted, and that the town could have paid for too.
  claim every id in granted {
    result.funded().any(job => job.street == id)
      or quote(streets, id) == 0
      or quote(streets, id) > available - total_quote(streets, result.accepted)
  }

  jobs = jobs_for(streets)
  accepted = accept_grants(jobs, granted, available, proof_only(streets))
  queue = put_in_order(jobs, policy, accepted, choices)
  (reach, spent_in_turn) = pay_in_turn(queue, available)
  seals = seal_with_whats_left(available - spent_in_turn, queue[reach..], choices)
  proof just_the_accepted_are_paid(queue, reach, seals, accepted, granted, available)

  paid = queue[..reach] + seals
  Plan { queue, reach, paid, accepted, choices, available, spent: paid.sum(job => job.cost()) }
}

// Every plan that's proposed or run is held to this.
pub spec fn Plan.is_right_for(
  self,
  streets: [Street],
  policy: Policy,
  available: Int,
  granted: [StreetId],
  choices: Choices,
) -> Bool {
  @available == available
    and @choices == choices
    and @is_for(streets)
    and @is_ranked_by(policy)
    and @hears(granted, streets)
}

pub spec fn Plan.is_for(self, streets: [Street]) -> Bool {
  (every job in @queue { job.is_sound(streets) })
    and has_no_street_twice(@queue)
    and leaves_no_street_out(@queue, streets)
}

pub fn Plan.funded(self) -> [Job] {
  claim @queue[..@reach].is_prefix_of(result)
  claim @choices.seals_with_whats_left or result == @queue[..@reach]

  @paid
}

pub fn Plan.left_over(self) -> Dollars {
  claim result + total_cost(@funded()) == @available

  @available - @spent
}

pub fn Plan.mile_years(self) -> F64 { @funded().sum(job => job.mile_years()) }

// How many of the streets in line are overdue, and how many of those are paid for.
pub fn Plan.count_overdue(self) -> (Int, Int) {
  (
    @queue.count(job => @choices.is_overdue(job.wait)),
    @funded().count(job => @choices.is_overdue(job.wait)),
  )
}

pub fn Plan.funded_job(self, street: StreetId) -> Job? {
  claim match result {
    some(job) => job.street == street and @funded().has(job)
    none => every job in @funded() { job.street != street }
  }

  @funded().first_where(job => job.street == street)
}
