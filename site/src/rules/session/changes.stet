// The guard on played years: when a change to a decision is run, held or undone. The page asks
// these functions, and has no such rule of its own.
part of session

// Where the coming year's decision stands.
type ChangeState =
  // It's as it was played, or as the last year left it.
  | unchanged
  // She has changed it since she came to this hearing, or adopted it. Any move forward runs it.
  | confirmed
  // She changed it and went away, and its year hasn't been played. Running it replaces nothing.
  | left
  // She changed a played year and went away. The years stop here until she confirms the change or
  // takes it back, so that only looking ahead can't replace them.
  | held

fn Session.change_state(self) -> ChangeState {
  claim (result == :held) == (@would_replace_years() and not @is_confirmed)
  claim result != :left or @shown == @run.years.size

  if @decision() == @unchanged_decision() { return :unchanged }
  if @is_confirmed { return :confirmed }
  if @shown < @run.years.size { :held } else { :left }
}

// Whether the coming year has been played before, with some other decision.
pub fn Session.would_replace_years(self) -> Bool {
  claim result == (@shown < @run.years.size and @run.years[@shown].decision != @decision())

  @run.years.get(@shown) is some(played) and played.decision != @decision()
}

pub fn Session.is_held(self) -> Bool {
  claim result == (@would_replace_years() and not @is_confirmed)

  @change_state() == :held
}

pub fn Session.can_step(self) -> Bool {
  claim result == (@shown < 30 and not @is_held())

  not @is_at_end() and not @is_held()
}

// The Adopt button stays put, so a double click's second half lands on a hearing that she hasn't
// seen. It mustn't adopt a change that she left there, whether or not that year has been played.
pub fn Session.can_adopt(self, is_second_press: Bool) -> Bool {
  claim result == (not is_second_press or @is_confirmed or @decision() == @unchanged_decision())

  not is_second_press or @change_state() is :unchanged | :confirmed
}

pub fn Session.confirm(edit self) {
  claim not @is_held() and @decision() == (old self).decision()

  @is_confirmed = true
}

pub fn Session.set_budget(edit self, budget: Budget) {
  claim not @is_held()
  claim @decision() == Decision { ..(old self).decision(), budget }

  @changes[@shown] = Decision { ..@decision(), budget }
  @is_confirmed = true
}

// The promise that's already made can be pressed again. That's no change, so it confirms none.
pub fn Session.set_choices(edit self, choices: Choices) {
  claim if choices == (old self).decision().choices {
    identical(self, old self)
  } else {
    not @is_held()
  }

  claim @decision() == Decision { ..(old self).decision(), choices }

  if choices == @decision().choices { return }
  @changes[@shown] = Decision { ..@decision(), choices }
  @is_confirmed = true
}

pub fn Session.set_granted(edit self, street: StreetId, is_granted: Bool) {
  spec others = (old self).decision().granted.filter(id => id != street)
  claim not @is_held() and @decision().budget == (old self).decision().budget
  claim @decision().choices == (old self).decision().choices

  // A new grant comes after the others, so it can't take their money.
  claim @decision().granted == if is_granted { others + [street] } else { others }

  var decision = @decision()
  decision.granted.retain(id => id != street)
  if is_granted { decision.granted.push(street) }
  @changes[@shown] = decision
  @is_confirmed = true
}

pub fn Session.discard_changes(edit self) {
  claim not @would_replace_years()

  _ = @changes.swap_remove(@shown)
}

// What an Undo has to bring back if she goes to `years`. It's none if no played year would be lost.
pub fn Session.way_back_from(self, years: Int) -> Session? {
  claim if result is some(kept) {
    kept.run == @run and kept.shown == @shown and kept.changes == @changes and kept.is_held()
  }

  if years <= @shown or not @can_step() or not @would_replace_years() { return none }
  Session { ..self, is_confirmed: false }
}
