// The lemmas behind plan.stet's claims.
part of plan

proof fn stops_no_sooner(plan: Plan, other: Plan) {
  require plan.queue == other.queue and plan.available == other.available
  claim plan.funded_count >= other.funded_count

  if plan.funded_count < other.funded_count {
    prove total_cost(plan.queue[..plan.funded_count + 1])
      <= total_cost(plan.queue[..other.funded_count])
  }
}

proof fn same_grants(streets: [Street], others: [Street], asked: [StreetId], available: Int) {
  require look_alike(streets, others)
  claim accepted_grants(streets, asked, available) == accepted_grants(others, asked, available)

  prove every id: StreetId { quote(streets, id) == quote(others, id) }

  if asked.size > 0 {
    same_grants(streets, others, asked[..asked.size - 1], available)
    earlier = accepted_grants(streets, asked[..asked.size - 1], available)
    sum_same(earlier, id => quote(streets, id), id => quote(others, id))
  }
}

proof fn is_on_both(job: Job, streets: [Street], other: Plan, others: [Street]) {
  require look_alike(streets, others) and job.is_sound(streets) and other.is_for(others)
  claim other.queue.has(job)

  prove treatment_for(others[job.street].inspection.found) == job.treatment

  if other.queue.first_where(it => it.street == job.street) is some(twin) { prove twin == job }
}

// If the grants come first and the money covers them, it can't run out before the last of them.
proof fn grants_are_reached(queue: [Job], granted: [StreetId], count: Int, available: Int) {
  require 0 <= count <= queue.size and cost_of(granted, queue) <= available
  require count == queue.size or total_cost(queue[..count]) + queue[count].listed_cost() > available
  require grants_lead(queue, granted)
  claim every at in count..queue.size { not granted.has(queue[at].street) }

  if count < queue.size and granted.has(queue[count].street) {
    prove cost_of(granted, queue[..count + 1]) == total_cost(queue[..count + 1])
    prove cost_of(granted, queue[..count + 1]) <= cost_of(granted, queue)
  }
}

// Any other job that's paid for fits beside all of the grants.
proof fn paid_after_the_grants(queue: [Job], granted: [StreetId], count: Int, at: Int) {
  require 0 <= at < count <= queue.size and grants_lead(queue, granted)
  claim granted.has(queue[at].street)
    or cost_of(granted, queue) + queue[at].listed_cost() <= total_cost(queue[..count])

  if not granted.has(queue[at].street) {
    prove cost_of(granted, queue[at..]) == 0
    prove cost_of(granted, queue[..at]) <= total_cost(queue[..at])
    prove total_cost(queue[..at + 1]) <= total_cost(queue[..count])
  }
}
