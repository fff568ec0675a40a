// The director's place in a run. She can look at any year, and decide it again.
import ./layout { StreetId }
import ./plan { Plan, Policy }
import ./run { Budget, Decision, Run, Year, last_year }
import ./town { Town }

// A decision that hasn't been run yet, for the year after the first `years`.
data Draft { years: Size, decision: Decision }

// `shown` is how many years have passed in the towns on the screen.
pub type Session {
  pub readonly run: Run,
  pub readonly shown: Size,
  first_budget: Budget,
  draft: Draft? = none,
}
  claim @shown <= @run.years.size

// A session opens at the latest year of its run.
pub fn Session.new(run: Run, first_budget: Budget) -> Session {
  Session { run, shown: run.years.size, first_budget }
}

pub fn Session.is_at_end(self) -> Bool { @shown == last_year }

pub fn Session.town(self, policy: Policy) -> read Town { @run.town(policy, @shown) }

// The year that has just ended.
pub fn Session.latest_year(self) -> read Year? { @run.years.get(@shown - 1) }

// Funding stays where it was last set, until the director changes it.
pub fn Session.standing_budget(self) -> Budget {
  @latest_year()?.decision.budget else @first_budget
}

// What will be done in the coming year, as things stand.
pub fn Session.decision(self) -> Decision {
  if @draft is some(draft) and draft.years == @shown { return draft.decision }
  @run.years.get(@shown)?.decision else Decision { budget: @standing_budget() }
}

pub fn Session.proposal(self, policy: Policy) -> Plan {
  decision = @decision()
  granted = if policy == :upkeep { decision.granted } else { [] }
  @town(policy).propose(policy, decision.budget, granted)
}

// Whether the coming year has been played before, with some other decision.
pub fn Session.would_replace_years(self) -> Bool {
  @run.years.get(@shown) is some(played) and played.decision != @decision()
}

pub fn Session.set_budget(edit self, budget: Budget) {
  @draft = Draft { years: @shown, decision: Decision { ..@decision(), budget } }
}

pub fn Session.set_granted(edit self, street: StreetId, is_granted: Bool) {
  var decision = @decision()
  decision.granted.retain(id => id != street)
  if is_granted { decision.granted.push(street) }
  @draft = Draft { years: @shown, decision }
}

pub fn Session.discard_changes(edit self) { @draft = none }

pub fn Session.step(edit self) {
  // Years that were played are only ever lost by deciding one of them differently.
  claim (old self).would_replace_years() or @run.years[..(old @run.years).size] == old @run.years

  if @is_at_end() { return }
  decision = @decision()
  if @would_replace_years() { @run.rewind_to(@shown) }
  if @shown == @run.years.size {
    @run.advance(decision)
    @draft = none
  }

  @shown += 1
}

// Going forward runs any years on the way that haven't been played.
pub fn Session.go_to(edit self, years: Int) {
  target = years.clamp(0, last_year)
  while @shown < target { @step() }

  @shown = Size(target)
}
