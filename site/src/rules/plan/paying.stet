// Paying for the jobs in their turn. The code comes first, and then its standard.
part of plan

// Returns how many jobs the money pays for, and what they cost.
fn pay_in_turn(queue: [Job], available: Dollars) -> (Size, Dollars) {
  claim result.0 <= queue.size
    and result.1 == total_cost(queue[..result.0])
    and result.1 <= available
  claim result.0 == queue.size or result.1 + queue[result.0].listed_cost() > available

  var spent: Dollars = 0
  for at, job in queue {
    if job.cost() > available - spent { return (at, spent) }
    spent += job.cost()
  }

  (queue.size, spent)
}

pub spec fn total_cost(jobs: [Job]) -> Int { jobs.sum(job => job.listed_cost()) }
