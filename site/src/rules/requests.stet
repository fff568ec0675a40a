// Residents' requests: who comes to a hearing, and what it would take to say yes.
import random
import ./choices { Choices }
import ./job { Job, job_for }
import ./layout { StreetId }
import ./plan { Dollars, accepted_grants, quote, total_quote }
import ./run { Decision, Run }
import ./street { Street }
import ./town { Town }

part proofs/requests

const most_requests = 3

// A resident gives up after this many hearings in a row.
pub const patience = 4

// These keep clear of the streams that make each year's weather.
const first_stream = 1000

pub data Request { street: StreetId, times_asked: Int = 1 }

// The requests at the hearing that follows this many years.
pub fn requests_after(run: Run, years: Int) -> List<Request> {
  var requests = List<Request>()
  for passed in 0..=years {
    var rng = random.stream(run.seed, first_stream + passed)
    requests = next_requests(requests, run.town(:upkeep, passed), edit rng)
  }

  requests
}

// Residents go by the street that they drive on, whatever its last inspection says.
fn next_requests(earlier: [Request], town: Town, edit rng: random.Rng) -> List<Request> {
  var requests = earlier
    .filter(it => it.times_asked < patience and is_bad(town, it.street))
    .map(it => Request { ..it, times_asked: it.times_asked + 1 })

  unheard = List
    .filled_by(town.streets.size, id => id)
    .filter(id => is_bad(town, id) and not earlier.any(it => it.street == id))
  newcomers = if requests.is_empty() { 2 } else { min(most_requests - requests.size, 1) }
  for street in rng.sample(unheard, newcomers) { requests.push(Request { street }) }

  requests
}

fn is_bad(town: Town, street: StreetId) -> Bool { town.streets[street].pavement.grade().is_bad() }

// Where a request stands.
pub type Prospect =
  | nothing_suits
  | planned(job: Job)
  | affordable(job: Job, sacrifice: Sacrifice)
  | too_dear(job: Job, shortfall: Int)

// What a grant costs the town. `displaced` has the work that's only funded without it. If there's
// no such work, it's paid from what the town was saving for `next`, the first unpaid job in line.
pub type Sacrifice =
  | work(displaced: List<Job>)
  | savings(next: Job, saved_without: Int, saved_with: Int)

pub fn prospect_of(street: StreetId, town: Town, decision: Decision) -> Prospect {
  spec granted = decision.granted + [street]
  spec money = decision.budget + town.savings
  spec accepted = accepted_grants(town.streets, granted, money)

  // The work that a resident is offered suits her street's last inspection too.
  claim match result {
    :nothing_suits => quote(town.streets, street) == 0
    :planned(job) | :affordable(job, _) | :too_dear(job, _) =>
      job.street == street and job.is_sound(town.streets)
  }

  // A request is only called affordable if granting it gets it paid, and too dear if it doesn't.
  claim if result is :affordable(_, _) { accepted.has(street) }
  claim if result is :too_dear(_, _) { not accepted.has(street) }

  // No grant is free, so one that's said to cost other work has some work to name.
  claim if result is :affordable(_, :work(displaced)) { not displaced.is_empty() }

  // A raise of the shortfall gets it paid, and no smaller raise does.
  claim if result is :too_dear(_, shortfall) {
    is_least_raise(shortfall, street, town.streets, granted, money)
  }

  job = job_for(street, town.streets[street]) else return :nothing_suits
  others = decision.granted.filter(id => id != street)
  if_refused = town.propose(:upkeep, decision.budget, others, decision.choices)
  if if_refused.funded_job(street) is not none { return :planned(job) }

  // Grants are paid in the order that they were made, and a repeat is ignored.
  if_granted = town.propose(:upkeep, decision.budget, decision.granted + [street], decision.choices)
  if if_granted.funded_job(street) is none { return :too_dear(job, raise_for(job, town, decision)) }

  displaced = if_refused.funded().filter(other => if_granted.funded_job(other.street) is none)
  if not displaced.is_empty() { return :affordable(job, :work(displaced)) }

  // The request went unpaid without a grant, so the money did stop somewhere.
  next = if_refused.queue[if_refused.reach]
  :affordable(job, :savings(next, if_refused.left_over(), if_granted.left_over()))
}

spec fn is_least_raise(
  raise: Int,
  street: StreetId,
  streets: [Street],
  granted: [StreetId],
  money: Int,
) -> Bool {
  raise >= 0 and every more in 0..=raise {
    accepted_grants(streets, granted, money + more).has(street) == (more == raise)
  }
}

// Only earlier grants are paid ahead of a request. But more money may let in one of those that was
// too dear, and then the raise has to cover that too.
fn raise_for(job: Job, town: Town, decision: Decision) -> Dollars {
  proved require job.is_sound(town.streets)
  spec granted = decision.granted + [job.street]
  spec money = decision.budget + town.savings
  claim is_least_raise(result, job.street, town.streets, granted, money)

  earlier = decision.granted[..decision.granted.find(job.street) else decision.granted.size]
  var raise: Dollars = 0
  loop {
    invariant every less in 0..raise {
      left_after(town.streets, earlier, money + less) < job.listed_cost()
    }

    left = money_left(town, decision.budget + raise, earlier)
    if left >= job.cost() { break }
    prove every more in raise..raise + job.listed_cost() - left {
      left_after(town.streets, earlier, money + more) < job.listed_cost()
    } by {
      more_money_pays_no_less(town.streets, earlier, money + raise, money + more)
    }

    raise += job.cost() - left
  }

  prove every more in 0..=raise {
    accepted_grants(town.streets, granted, money + more).has(job.street) == (more == raise)
  } by {
    paid_if_it_fits(town.streets, granted, earlier.size, money + more)
  }

  raise
}

// What the town has left once it has paid the grants that it can, which no choice affects.
fn money_left(town: Town, budget: Dollars, granted: [StreetId]) -> Int {
  claim result == left_after(town.streets, granted, budget + town.savings)

  plan = town.propose(:upkeep, budget, granted, Choices {})
  plan.available - plan.accepted.sum(id => {
    job_for(id, town.streets[id])?.cost() else panic("an accepted grant has a job")
  })
}

spec fn left_after(streets: [Street], granted: [StreetId], money: Int) -> Int {
  money - total_quote(streets, accepted_grants(streets, granted, money))
}
