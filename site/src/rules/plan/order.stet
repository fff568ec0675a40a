// The order of a town's list. The code comes first, and then its standard.
part of plan

fn put_in_order(
  take jobs: List<Job>,
  policy: Policy,
  accepted: [StreetId],
  choices: Choices,
) -> List<Job> {
  proved require has_no_street_twice(jobs)
  claim is_permutation(result, old jobs)
    and cost_of(accepted, result) == cost_of(accepted, old jobs)
  claim grants_lead(result, accepted) and policy.is_kept_by(result, accepted, choices)

  jobs.sort_by(
    job => (not accepted.has(job.street), policy.rank(job, choices), -job.idle_years, job.street)
  )
  jobs
}

// A wait only counts once it's overdue, and then it counts for more than any value.
fn Policy.rank(self, job: Job, choices: Choices) -> (Int, Int) {
  match self {
    :upkeep => (if choices.is_overdue(job.wait) { -job.wait } else { 0 }, -choices.value_of(job))
    :worst_first => (0, job.score)
  }
}

pub spec fn Plan.is_ranked_by(self, policy: Policy) -> Bool {
  policy.is_kept_by(@queue, @accepted, @choices)
}

// Only an accepted grant goes ahead of its turn.
spec fn Policy.is_kept_by(self, queue: [Job], accepted: [StreetId], choices: Choices) -> Bool {
  every later in 0..queue.size {
    every earlier in 0..later {
      (accepted.has(queue[earlier].street) or @allows(queue[earlier], queue[later], choices))
        and @puts_ahead(queue[earlier], queue[later], accepted, choices)
    }
  }
}

// The whole order: grants first, and then the policy's. Of two equal jobs, the street that has gone
// longer without work is first, or else the one that's listed first, so no two jobs ever tie.
spec fn Policy.puts_ahead(
  self,
  first: Job,
  second: Job,
  accepted: [StreetId],
  choices: Choices,
) -> Bool {
  if accepted.has(first.street) != accepted.has(second.street) { return accepted.has(first.street) }
  is_allowed = @allows(first, second, choices)
  if is_allowed != @allows(second, first, choices) { return is_allowed }
  if first.idle_years != second.idle_years { return first.idle_years > second.idle_years }
  first.street < second.street
}

// Whether a policy lets `first` go ahead of `second`.
spec fn Policy.allows(self, first: Job, second: Job, choices: Choices) -> Bool {
  if self == :worst_first { return first.score <= second.score }
  is_overdue = choices.is_overdue(first.wait)
  if is_overdue != choices.is_overdue(second.wait) { return is_overdue }
  if is_overdue and first.wait != second.wait { return first.wait > second.wait }
  choices.listed_value(first) >= choices.listed_value(second)
}

spec fn grants_lead(queue: [Job], accepted: [StreetId]) -> Bool {
  every later in 0..queue.size {
    every earlier in 0..later {
      accepted.has(queue[earlier].street) or not accepted.has(queue[later].street)
    }
  }
}
