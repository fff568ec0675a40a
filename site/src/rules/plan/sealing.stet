// Sealing with what's left. The code comes first, and then its standard.
part of plan

fn seal_with_whats_left(whats_left: Dollars, unreached: [Job], choices: Choices) -> List<Job> {
  claim result == sealed_with_whats_left(unreached, whats_left, choices)

  if not choices.seals_with_whats_left or has_overdue(unreached, choices) { return [] }
  var seals = List<Job>(), unspent: Int = whats_left
  for at, job in unreached {
    invariant seals == seals_covered(unreached[..at], whats_left)
      and unspent == whats_left - total_cost(seals)

    if job.treatment != :seal or job.cost() > unspent { continue }
    seals.push(job)
    unspent -= job.cost()
  }

  seals
}

pub fn Plan.is_saving_for_overdue(self) -> Bool { has_overdue(@queue[@reach..], @choices) }

fn has_overdue(jobs: [Job], choices: Choices) -> Bool {
  jobs.any(job => choices.is_overdue(job.wait))
}

// The seals that what's left pays for, among the jobs that the money didn't reach in their turn.
// There are none while one of those jobs is overdue, since the town has promised to save for it.
spec fn sealed_with_whats_left(unreached: [Job], whats_left: Int, choices: Choices) -> [Job] {
  if not choices.seals_with_whats_left or unreached.any(job => choices.is_overdue(job.wait)) {
    return []
  }

  seals_covered(unreached, whats_left)
}

// Each seal is paid for, in order, if the money covers it as well as the earlier ones.
spec fn seals_covered(jobs: [Job], money: Int) -> [Job] {
  claim every job in result { job.treatment == :seal and jobs.has(job) }
  claim money < 0 or total_cost(result) <= money
  claim not has_no_street_twice(jobs) or has_no_street_twice(result)
  claim every job in jobs {
    job.treatment != :seal or result.has(job) or job.listed_cost() > money - total_cost(result)
  }

  job = jobs.last() else return []
  earlier = seals_covered(jobs[..jobs.size - 1], money)
  fits = job.treatment == :seal and job.listed_cost() <= money - total_cost(earlier)
  if fits { earlier + [job] } else { earlier }
}
