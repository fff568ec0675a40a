// A year's plan: the jobs in order, and how far down that order the money reaches.
import ./job { Job, has_no_street_twice, jobs_for, leaves_no_street_out }
import ./layout { StreetId }
import ./street { Street }

pub type Dollars = Int where it >= 0
pub type Policy = upkeep | worst_first

// The first `funded_count` jobs of the queue are paid for. `granted` has the requests that were
// moved to its front.
pub type Plan {
  pub readonly queue: List<Job>,
  pub readonly funded_count: Size,
  pub readonly granted: List<StreetId>,
  pub readonly available: Dollars,
  pub readonly spent: Dollars,
}
  claim @funded_count <= @queue.size
  claim @spent == total_cost(@queue[..@funded_count]) and @spent <= @available
  // Money is only put by when the next job costs more than what's left.
  claim @funded_count == @queue.size or @spent + @queue[@funded_count].listed_cost() > @available

pub spec fn total_cost(jobs: [Job]) -> Int { jobs.sum(job => job.listed_cost()) }

pub fn Plan.funded(self) -> [Job] {
  claim result.size == @funded_count and result.is_prefix_of(@queue)

  @queue[..@funded_count]
}

pub fn Plan.waiting(self) -> [Job] { @queue[@funded_count..] }

pub fn Plan.left_over(self) -> Dollars {
  claim result + total_cost(@funded()) == @available

  @available - @spent
}

pub fn Plan.mile_years(self) -> F64 { @funded().sum(job => job.mile_years()) }

pub fn Plan.funded_job(self, street: StreetId) -> Job? {
  claim match result {
    some(job) => job.street == street and @funded().has(job)
    none => every job in @funded() { job.street != street }
  }

  @funded().first_where(job => job.street == street)
}

// Whether a policy lets `first` go ahead of `second`.
spec fn Policy.allows(self, first: Job, second: Job) -> Bool {
  match self {
    :upkeep => first.days_per_dollar() >= second.days_per_dollar()
    :worst_first => first.score <= second.score
  }
}

// Only a granted request goes ahead of its turn.
pub spec fn Plan.is_ranked_by(self, policy: Policy) -> Bool {
  every later in 0..@queue.size {
    every earlier in 0..later {
      @granted.has(@queue[earlier].street) or policy.allows(@queue[earlier], @queue[later])
    }
  }
}

pub spec fn Plan.is_for(self, streets: [Street]) -> Bool {
  (every job in @queue { job.is_sound(streets) })
    and has_no_street_twice(@queue)
    and leaves_no_street_out(@queue, streets)
}

// The town never skips a job to reach a cheaper one. It saves up instead, or a main road's rebuild
// could be passed over for ever.
pub fn Plan.new(streets: [Street], policy: Policy, available: Dollars, asked: [StreetId]) -> Plan {
  claim result.available == available
  claim result.is_for(streets) and result.is_ranked_by(policy)
  claim every id in result.granted { asked.has(id) }

  var queue = jobs_for(streets)
  granted = grants_that_fit(queue, asked, available)
  queue.sort_by(job => (not granted.has(job.street), policy.rank(job), -job.idle_years))
  (funded_count, spent) = pay_in_order(queue, available)
  Plan { queue, funded_count, granted, available, spent }
}

fn Policy.rank(self, job: Job) -> Int {
  match self {
    :upkeep => -job.days_per_dollar()
    :worst_first => job.score
  }
}

// A grant that the money doesn't cover is left out, so that it can't hold up all the other work.
fn grants_that_fit(jobs: [Job], asked: [StreetId], available: Dollars) -> List<StreetId> {
  claim every id in result { asked.has(id) }

  var granted = List<StreetId>(), left: Int = available
  for id in asked {
    job = jobs.first_where(it => it.street == id) else continue
    if granted.has(id) or job.cost() > left { continue }
    granted.push(id)
    left -= job.cost()
  }

  granted
}

// Returns how many jobs the money pays for, and what they cost.
fn pay_in_order(queue: [Job], available: Dollars) -> (Size, Dollars) {
  var spent: Dollars = 0
  for at, job in queue {
    invariant spent == total_cost(queue[..at]) and spent <= available

    if job.cost() > available - spent { return (at, spent) }
    spent += job.cost()
  }

  (queue.size, spent)
}
