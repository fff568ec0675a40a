// The lemmas behind plan.stet's claims.
part of plan

proof fn stops_no_sooner(plan: Plan, other: Plan) {
  require plan.queue == other.queue and plan.available == other.available
  claim plan.funded_count >= other.funded_count

  if plan.funded_count < other.funded_count {
    prove total_cost(plan.queue[..plan.funded_count + 1])
      <= total_cost(plan.queue[..other.funded_count])
  }
}

proof fn same_grants(streets: [Street], others: [Street], asked: [StreetId], available: Int) {
  require look_alike(streets, others)
  claim accepted_grants(streets, asked, available) == accepted_grants(others, asked, available)

  prove every id: StreetId { quote(streets, id) == quote(others, id) }

  if asked.size > 0 {
    same_grants(streets, others, asked[..asked.size - 1], available)
    earlier = accepted_grants(streets, asked[..asked.size - 1], available)
    sum_same(earlier, id => quote(streets, id), id => quote(others, id))
  }
}

proof fn is_on_both(job: Job, streets: [Street], other: Plan, others: [Street]) {
  require look_alike(streets, others) and job.is_sound(streets) and other.is_for(others)
  claim other.queue.has(job)

  prove treatment_for(others[job.street].inspection.found) == job.treatment

  if other.queue.first_where(it => it.street == job.street) is some(twin) { prove twin == job }
}

// If the grants come first and the money covers them, it can't run out before the last of them.
proof fn grants_are_reached(queue: [Job], granted: [StreetId], count: Int, available: Int) {
  require 0 <= count <= queue.size and cost_of(granted, queue) <= available
  require count == queue.size or total_cost(queue[..count]) + queue[count].listed_cost() > available
  require every later in 0..queue.size {
    every earlier in 0..later {
      granted.has(queue[earlier].street) or not granted.has(queue[later].street)
    }
  }

  claim every at in count..queue.size { not granted.has(queue[at].street) }

  if count < queue.size and granted.has(queue[count].street) {
    prove cost_of(granted, queue[..count + 1]) == total_cost(queue[..count + 1])
    prove cost_of(granted, queue[..count + 1]) <= cost_of(granted, queue)
  }
}
