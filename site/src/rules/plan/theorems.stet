// What follows from the standards, for any plan. None of this runs.
part of plan

// The console can't peek. Only one plan is right for what's on file, whatever the streets are
// really like, down to its order and its last dollar.
pub proof fn only_one_plan_is_right(
  plan: Plan,
  streets: [Street],
  other: Plan,
  others: [Street],
  policy: Policy,
  available: Int,
  granted: [StreetId],
  choices: Choices,
) {
  require look_alike(streets, others)
  require plan.is_right_for(streets, policy, available, granted, choices)
  require other.is_right_for(others, policy, available, granted, choices)
  claim plan == other

  same_grants(streets, others, granted, available)
  same_line(plan, streets, other, others, policy)
}

// The two lists differ in nothing but their streets' true states.
pub spec fn look_alike(streets: [Street], others: [Street]) -> Bool {
  streets.size == others.size and every id, street in streets {
    street.layout == others[id].layout
      and street.inspection == others[id].inspection
      and street.idle_years == others[id].idle_years
      and street.wait == others[id].wait
  }
}

// With every choice off, Sealbury ranks by days per dollar alone.
pub proof fn days_per_dollar_decide_by_default(first: Job, second: Job) {
  claim Policy.upkeep.allows(first, second, Choices {})
    == (first.days_per_dollar() >= second.days_per_dollar())
}

// Sealing with what's left moves nothing in the line, takes no job out of the plan, and adds
// nothing but seals.
pub proof fn sealing_only_adds_seals(
  off: Plan,
  on: Plan,
  streets: [Street],
  available: Int,
  granted: [StreetId],
  choices: Choices,
) {
  require off.is_right_for(streets, :upkeep, available, granted, Choices {
    ..choices,
    seals_with_whats_left: false,
  })

  require on.is_right_for(streets, :upkeep, available, granted, Choices {
    ..choices,
    seals_with_whats_left: true,
  })

  claim on.queue == off.queue and off.funded().is_prefix_of(on.funded())
  claim every job in on.funded() { off.funded().has(job) or job.treatment == :seal }

  same_line(off, streets, on, streets, :upkeep)
}

// With it on, the town saves no money that would cover a waiting seal, unless an overdue street is
// waiting too.
pub proof fn no_seal_waits_beside_its_money(plan: Plan) {
  require plan.choices.seals_with_whats_left and has_no_street_twice(plan.queue)
  require every job in plan.queue {
    plan.funded().has(job) or not plan.choices.is_overdue(job.wait)
  }

  claim every job in plan.queue {
    job.treatment != :seal or plan.funded().has(job) or job.listed_cost() > plan.left_over()
  }
}
