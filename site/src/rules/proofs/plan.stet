// The lemmas behind plan.stet's claims.
part of plan

// The same files, money and grants give the same line, whether or not what's left goes on seals.
proof fn same_line(plan: Plan, streets: [Street], other: Plan, others: [Street], policy: Policy) {
  require look_alike(streets, others) and plan.is_for(streets) and other.is_for(others)
  require plan.is_ranked_by(policy) and other.is_ranked_by(policy)
  require plan.available == other.available and plan.accepted == other.accepted
  require plan.choices.counts_traffic == other.choices.counts_traffic
  require plan.choices.promise == other.choices.promise
  claim plan.queue == other.queue and plan.reach == other.reach

  // Each job of one plan is in the other.
  prove every job in plan.queue { other.queue.has(job) } by {
    is_on_both(job, streets, other, others)
  }

  // And the other way round, so they have the same jobs, which only go in one order.
  prove every job in other.queue { plan.queue.has(job) } by {
    is_on_both(job, others, plan, streets)
  }

  same_members_sorted(
    plan.queue,
    other.queue,
    (a, b) => policy.puts_ahead(a, b, plan.accepted, plan.choices),
  )
  stops_no_sooner(plan, other)
  stops_no_sooner(other, plan)
}

// The same money reaches just as far down the same queue.
proof fn stops_no_sooner(plan: Plan, other: Plan) {
  require plan.queue == other.queue and plan.available == other.available
  claim plan.reach >= other.reach

  if plan.reach < other.reach {
    prove total_cost(plan.queue[..plan.reach + 1]) <= total_cost(plan.queue[..other.reach])
  }
}

proof fn same_grants(streets: [Street], others: [Street], granted: [StreetId], available: Int) {
  require look_alike(streets, others)
  claim accepted_grants(streets, granted, available) == accepted_grants(others, granted, available)

  if granted.size > 0 {
    same_grants(streets, others, granted[..granted.size - 1], available)
    earlier = accepted_grants(streets, granted[..granted.size - 1], available)
    sum_same(earlier, id => quote(streets, id), id => quote(others, id))
  }
}

// A street's file fixes every figure of its job.
proof fn is_on_both(job: Job, streets: [Street], other: Plan, others: [Street]) {
  require look_alike(streets, others) and job.is_sound(streets) and other.is_for(others)
  claim other.queue.has(job)
}

// Every accepted grant is paid in its turn. One that was left out isn't paid at all, since any job
// that's paid for would have fitted beside the grants.
proof fn just_the_accepted_are_paid(
  queue: [Job],
  reach: Int,
  seals: [Job],
  accepted: [StreetId],
  granted: [StreetId],
  available: Int,
) {
  require 0 <= reach <= queue.size and total_cost(queue[..reach]) + total_cost(seals) <= available
  require reach == queue.size or total_cost(queue[..reach]) + queue[reach].listed_cost() > available
  require grants_lead(queue, accepted) and cost_of(accepted, queue) <= available
  require every job in queue[..reach] + seals {
    accepted.has(job.street)
      or not granted.has(job.street)
      or job.listed_cost() > available - cost_of(accepted, queue)
  }

  claim every at in reach..queue.size { not accepted.has(queue[at].street) }
  claim every at in 0..reach {
    accepted.has(queue[at].street) or not granted.has(queue[at].street)
  }

  claim every job in seals { accepted.has(job.street) or not granted.has(job.street) }

  grants_are_reached(queue, accepted, reach, available)
  prove every at in 0..reach {
    accepted.has(queue[at].street) or not granted.has(queue[at].street)
  } by {
    paid_after_the_grants(queue, accepted, reach, at)
  }

  prove every job in seals { accepted.has(job.street) or not granted.has(job.street) } by {
    whats_left_comes_after_the_grants(queue, accepted, reach, seals, job)
  }
}

// If the grants come first and the money covers them, it can't run out before the last of them.
proof fn grants_are_reached(queue: [Job], accepted: [StreetId], count: Int, available: Int) {
  require 0 <= count <= queue.size and cost_of(accepted, queue) <= available
  require count == queue.size or total_cost(queue[..count]) + queue[count].listed_cost() > available
  require grants_lead(queue, accepted)
  claim every at in count..queue.size { not accepted.has(queue[at].street) }
}

// Any other job that's paid for fits beside all of the grants.
proof fn paid_after_the_grants(queue: [Job], accepted: [StreetId], count: Int, at: Int) {
  require 0 <= at < count <= queue.size and grants_lead(queue, accepted)
  claim accepted.has(queue[at].street)
    or cost_of(accepted, queue) + queue[at].listed_cost() <= total_cost(queue[..count])
}

// And so does a seal that's paid from what's left.
proof fn whats_left_comes_after_the_grants(
  queue: [Job],
  accepted: [StreetId],
  count: Int,
  seals: [Job],
  job: Job,
) {
  require 0 <= count <= queue.size and seals.has(job)
  require every at in count..queue.size { not accepted.has(queue[at].street) }
  claim cost_of(accepted, queue) + job.listed_cost()
    <= total_cost(queue[..count]) + total_cost(seals)
}
