// Which of the director's grants a plan accepts. The code comes first, and then its standard.
part of plan

// A grant that the money doesn't cover is left out, so that it can't hold up all the other work.
fn accept_grants(
  jobs: [Job],
  granted: [StreetId],
  available: Dollars,
  streets: ProofOnly<[Street]>,
) -> List<StreetId> {
  proved require every job in jobs { job.is_sound(streets) }
  proved require has_no_street_twice(jobs) and leaves_no_street_out(jobs, streets)
  claim every id in result { granted.has(id) and jobs.any(job => job.street == id) }
  claim result == accepted_grants(streets, granted, available)
  claim cost_of(result, jobs) == total_quote(streets, result) <= available

  var accepted = List<StreetId>(), left: Int = available
  for at, id in granted {
    invariant accepted == accepted_grants(streets, granted[..at], available)
    invariant left == available - total_quote(streets, accepted) and left >= 0
    invariant left == available - cost_of(accepted, jobs)

    job = jobs.first_where(it => it.street == id) else continue
    if accepted.has(id) or job.cost() > left { continue }
    accepted.push(id)
    left -= job.cost()
  }

  accepted
}

pub spec fn Plan.hears(self, granted: [StreetId], streets: [Street]) -> Bool {
  @accepted == accepted_grants(streets, granted, @available)
}

// Requests are heard in the order that they were granted. Each is accepted, once, if some work
// suits its street, and the money covers that as well as those that were accepted before it.
pub spec fn accepted_grants(streets: [Street], granted: [StreetId], available: Int) -> [StreetId] {
  claim every id in granted {
    result.has(id) or not (0 < quote(streets, id) <= available - total_quote(streets, result))
  }

  id = granted.last() else return []
  earlier = accepted_grants(streets, granted[..granted.size - 1], available)
  fits = 0 < quote(streets, id) <= available - total_quote(streets, earlier)
  if fits and not earlier.has(id) { earlier + [id] } else { earlier }
}

// What the work that suits a street's last inspection costs. It's 0 if there's no such work.
pub spec fn quote(streets: [Street], id: StreetId) -> Int {
  claim result >= 0

  street = streets.get(id) else return 0
  treatment = treatment_for(street.inspection.found) else return 0
  listed_price(treatment) * street.layout.lane_feet
}

pub spec fn total_quote(streets: [Street], ids: [StreetId]) -> Int {
  ids.sum(id => quote(streets, id))
}

spec fn cost_of(accepted: [StreetId], jobs: [Job]) -> Int {
  jobs.sum(job => if accepted.has(job.street) { job.listed_cost() } else { 0 })
}
