// Residents' requests: who comes to a hearing, and what it would take to say yes.
import random
import ./job { Job, job_for }
import ./layout { StreetId }
import ./plan { Plan, accepted_grants, quote }
import ./run { Decision, Run }
import ./town { Town }

const most_requests = 3

// A resident gives up after this many hearings in a row.
pub const patience = 4

// These keep clear of the streams that make each year's weather.
const first_stream = 1000

pub data Request { street: StreetId, times_asked: Int = 1 }

// The requests at the hearing that follows this many years.
pub fn requests_after(run: Run, years: Int) -> List<Request> {
  var requests = List<Request>()
  for passed in 0..=years {
    var rng = random.stream(run.seed, first_stream + passed)
    requests = next_requests(requests, run.town(:upkeep, passed), edit rng)
  }

  requests
}

// Residents go by the street that they drive on, whatever its last inspection says.
fn next_requests(earlier: [Request], town: Town, edit rng: random.Rng) -> List<Request> {
  var requests = earlier
    .filter(it => it.times_asked < patience and is_bad(town, it.street))
    .map(it => Request { ..it, times_asked: it.times_asked + 1 })

  unheard = List
    .filled_by(town.streets.size, id => id)
    .filter(id => is_bad(town, id) and not earlier.any(it => it.street == id))
  newcomers = if requests.is_empty() { 2 } else { min(most_requests - requests.size, 1) }
  for street in rng.sample(unheard, newcomers) { requests.push(Request { street }) }

  requests
}

fn is_bad(town: Town, street: StreetId) -> Bool { town.streets[street].pavement.grade().is_bad() }

// Where a request stands. `displaced` has the work that's only funded without it.
pub type Prospect =
  | nothing_suits
  | planned(job: Job)
  | affordable(job: Job, displaced: List<Job>)
  | too_dear(job: Job, shortfall: Int)

pub fn prospect_of(street: StreetId, town: Town, decision: Decision) -> Prospect {
  spec asked = decision.granted + [street]
  spec money = decision.budget + town.savings
  spec accepted = accepted_grants(town.streets, asked, money)

  // The work that a resident is offered suits her street's last inspection too.
  claim match result {
    :nothing_suits => quote(town.streets, street) == 0
    :planned(job) | :affordable(job, _) | :too_dear(job, _) =>
      job.street == street and job.is_sound(town.streets)
  }

  // A request is only called affordable if granting it gets it paid, and too dear if it doesn't.
  claim if result is :affordable(_, _) { accepted.has(street) }
  claim if result is :too_dear(_, _) { not accepted.has(street) }

  // A raise of the shortfall gets it paid, and no smaller raise does.
  claim if result is :too_dear(_, shortfall) {
    every raise in 0..=shortfall {
      accepted_grants(town.streets, asked, money + raise).has(street) == (raise == shortfall)
    } and shortfall > 0
  }

  job = job_for(street, town.streets[street]) else return :nothing_suits
  refused = town.propose(:upkeep, decision.budget, decision.granted.filter(id => id != street))
  if refused.funded_job(street) is not none { return :planned(job) }

  // Grants are paid in the order that they were made, and a repeat is ignored.
  granted = town.propose(:upkeep, decision.budget, decision.granted + [street])
  if granted.funded_job(street) is none {
    return :too_dear(job, cost_of_grants(granted) + job.cost() - granted.available)
  }

  :affordable(job, refused.funded().filter(other => granted.funded_job(other.street) is none))
}

fn cost_of_grants(plan: Plan) -> Int {
  plan.queue.sum(job => if plan.granted.has(job.street) { job.cost() } else { 0 })
}
