// The director's place in a run. She can look at any year, and decide it again.
// session/changes.stet says when such a change is run, held or undone.
import ./choices { Choices }
import ./layout { StreetId }
import ./plan { Plan, Policy, only_one_plan_is_right }
import ./run { Budget, Decision, Run, Year, last_year }
import ./town { Town }

part session/changes

// `shown` is how many years have passed in the towns on the screen. `changes` has the decisions
// that haven't been run yet, each under the number of years before it. `is_confirmed` says that she
// has changed or confirmed the coming year's decision since she came to its hearing.
pub type Session {
  pub readonly run: Run,
  pub readonly shown: Size,
  first_budget: Budget,
  changes: Map<Int, Decision> = Map(),
  is_confirmed: Bool = false,
}
  claim @shown <= @run.years.size
  // Nothing that the director does changes the winters, or how the towns started.
  claim every method { @run.seed == old @run.seed and @run.start == old @run.start }
  // Only running a year changes the run.
  claim every method except [step, go_to] { @run == old @run and @shown == old @shown }
  // Played years are only ever lost from the hearing that warns of it, after she has acted there.
  claim every method {
    ((old self).would_replace_years() and old @is_confirmed)
      or (old @run.years).is_prefix_of(@run.years)
  }
  // Moving about confirms nothing, and what she confirmed doesn't follow her to another hearing.
  claim every method except [set_budget, set_choices, set_granted, confirm] {
    not @is_confirmed or (old @is_confirmed and @shown == old @shown and @run == old @run)
  }
  // Until the run changes, nothing that she does at one hearing touches her change at another.
  claim every method {
    @run != old @run or every years: Int {
      years == old @shown or @changes.get(years) == (old @changes).get(years)
    }
  }
  // Wherever she goes, each change still waits or has been run, unless she replaces played years.
  claim every method except [set_budget, set_choices, set_granted, discard_changes] {
    ((old self).would_replace_years() and @run != old @run) or @still_has(old @changes)
  }
  // She never passes a change without running it.
  claim every years, decision in @changes {
    0 <= years <= @run.years.size and (years >= @shown or @run.years[years].decision == decision)
  }

spec fn Session.still_has(self, changes: Map<Int, Decision>) -> Bool {
  every years, decision in changes {
    @changes.get(years) == decision or @run.years.get(years)?.decision == decision
  }
}

// A session opens at the latest year of its run.
pub fn Session.new(run: Run, first_budget: Budget) -> Session {
  claim result.run == run and result.shown == run.years.size and not result.is_confirmed
  claim result.decision() == Decision {
    budget: run.years.last()?.decision.budget else first_budget,
    choices: run.years.last()?.decision.choices else Choices {},
  }

  Session { run, shown: run.years.size, first_budget }
}

pub fn Session.is_at_end(self) -> Bool { @shown == last_year }

pub fn Session.town(self, policy: Policy) -> read Town {
  claim @shown > 0 or result == @run.start
  claim @shown == 0 or result == @run.years[@shown - 1].of(policy).after

  @run.town(policy, @shown)
}

// The year that has just ended.
pub fn Session.latest_year(self) -> read Year? { @run.years.get(@shown - 1) }

// Funding stays where it was last set, until the director changes it.
pub fn Session.standing_budget(self) -> Budget {
  @latest_year()?.decision.budget else @first_budget
}

// What will be done in the coming year, as things stand.
pub fn Session.decision(self) -> Decision {
  // A change only counts in the year that it was made for. Any other year stays as it was played,
  // and a new one has the latest budget and choices, and no grants.
  spec is_changed = @changes.has(@shown)
  claim if is_changed { result == @changes.get(@shown) }
  claim if not is_changed and @shown < @run.years.size { result == @run.years[@shown].decision }
  claim if not is_changed and @shown == @run.years.size {
    result.granted.is_empty()
      and result.budget == (@run.years.last()?.decision.budget else @first_budget)
      and result.choices == (@run.years.last()?.decision.choices else Choices {})
  }

  if @changes.get(@shown) is some(change) { return change }
  @unchanged_decision()
}

fn Session.unchanged_decision(self) -> Decision {
  if @run.years.get(@shown) is some(played) { return played.decision }
  Decision { budget: @standing_budget(), choices: @latest_year()?.decision.choices else Choices {} }
}

pub fn Session.proposal(self, policy: Policy) -> Plan {
  spec town = @run.town(policy, @shown)
  spec granted = if policy == :upkeep { @decision().granted } else { [] }
  spec choices = if policy == :upkeep { @decision().choices } else { Choices {} }
  claim result.spent <= @decision().budget + town.savings
  claim result.is_right_for(
    town.streets,
    policy,
    @decision().budget + town.savings,
    granted,
    choices,
  )

  decision = @decision()
  grants = if policy == :upkeep { decision.granted } else { [] }
  @town(policy).propose(policy, decision.budget, grants, @choices(policy))
}

// The choices that a town goes by in the coming year. The director has no say in the second town's.
pub fn Session.choices(self, policy: Policy) -> Choices {
  if policy == :upkeep { @decision().choices } else { Choices {} }
}

// The run has the coming year as the hearing shows it: the same decision, and the very same plans.
spec fn Session.was_adopted_in(self, run: Run) -> Bool {
  year = run.years.get(@shown) else return false
  year.decision == @decision() and every policy: Policy {
    if @proposal(policy) returns plan { year.of(policy).plan == plan }
  }
}

pub fn Session.step(edit self) {
  claim @run.years[..old @shown] == (old @run.years)[..old @shown]
  claim if (old self).can_step() {
    @shown == old @shown + 1 and (old self).was_adopted_in(@run)
  } else {
    identical(self, old self)
  }

  // After a new year, its budget and its choices stand, and its grants are over.
  claim if @run != old @run {
    @shown == @run.years.size and @decision() == Decision { ..(old self).decision(), granted: [] }
  }

  if not @can_step() { return }
  spec before = self
  decision = @decision()
  if @would_replace_years() { @run.rewind_to(@shown) }
  if @shown == @run.years.size {
    @run.advance(decision)

    // Any change to a later year was made for a town that's no longer there.
    @changes.clear()
  }

  proof runs_as_proposed(before, @run)
  @shown += 1
  @is_confirmed = false
}

// Going forward runs any years on the way that haven't been played, and stops at one that's held.
pub fn Session.go_to(edit self, years: Int) {
  claim @shown == min(max(years, 0), 30) or (old @shown <= @shown < years and @is_held())

  // Looking back changes nothing, and going forward leaves the years behind her as they were.
  claim years > old @shown or @run == old @run
  claim @run.years[..old @shown] == (old @run.years)[..old @shown]
  claim if old @shown < years and (old self).can_step() { (old self).was_adopted_in(@run) }

  // There's a way back just when played years are lost.
  claim ((old self).way_back_from(years) is none) == (old @run.years).is_prefix_of(@run.years)

  target = years.clamp(0, last_year)
  if target < @shown {
    @shown = Size(target)
    @is_confirmed = false
    return
  }

  while @shown < target and @can_step() {
    invariant old @shown <= @shown and (@shown > old @shown or identical(self, old self))
    invariant @shown == old @shown or (old self).was_adopted_in(@run)
    invariant @shown == old @shown or not @is_confirmed

    @step()
  }
}

proof fn runs_as_proposed(session: Session, run: Run) {
  require session.shown < run.years.size and run.years[session.shown].decision == session.decision()
  require every policy: Policy {
    run.years[session.shown].of(policy).before == session.town(policy)
  }

  claim session.was_adopted_in(run)

  year = run.years[session.shown]
  prove every policy: Policy {
    if session.proposal(policy) returns plan { year.of(policy).plan == plan }
  } by {
    if session.proposal(policy) returns plan {
      streets = session.town(policy).streets
      granted = if policy == :upkeep { year.decision.granted } else { [] }
      only_one_plan_is_right(
        year.of(policy).plan,
        streets,
        plan,
        streets,
        policy,
        plan.available,
        granted,
        plan.choices,
      )
    }
  }
}
