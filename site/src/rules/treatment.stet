// What can be done to a street, which streets each treatment suits, and the life that it adds.
import ./pavement { Life, Pavement, full_life, most_coats }

const repaved_life = 900

// A price is in dollars for one foot of one lane.
pub table Treatment | label: Str | done: Str  | price: Int {
  seal              | "Seal"     | "Sealed"   | 4
  overlay           | "Overlay"  | "Overlaid" | 13
  repave            | "Repave"   | "Repaved"  | 42
  rebuild           | "Rebuild"  | "Rebuilt"  | 105
}

// This is the standard that every proposal is held to. Only claims use it, so that a slip in
// `treatment_for` or in the grades can't change both.
pub spec fn suits(treatment: Treatment, found: Pavement) -> Bool {
  match treatment {
    :seal => 70 <= found.score() <= 84 and found.coats < 3
    :overlay => 55 <= found.score() <= 69 and found.coats < 3
    :repave => 30 <= found.score() <= 54
    :rebuild => found.score() <= 29
  }
}

// The price list that every bill is held to. As with `suits`, only claims use it.
pub spec fn listed_price(treatment: Treatment) -> Int {
  match treatment {
    :seal => 4
    :overlay => 13
    :repave => 42
    :rebuild => 105
  }
}

// An excellent street needs nothing, and one with all its coats has to wait to be repaved.
pub fn treatment_for(found: Pavement) -> Treatment? {
  claim every treatment: Treatment { (result == treatment) == suits(treatment, found) }

  takes_a_coat = found.coats < most_coats
  match found.grade() {
    :good if takes_a_coat => :seal
    :fair if takes_a_coat => :overlay
    :poor => :repave
    :failed => :rebuild
    else => none
  }
}

// A street may have slipped since it was inspected, to where the treatment no longer holds well.
pub fn Treatment.is_too_late_for(self, actual: Pavement) -> Bool {
  match self {
    :seal => actual.is_cracked()
    :overlay => actual.grade().is_bad()
    :repave => actual.grade() == :failed
    :rebuild => false
  }
}

pub fn Treatment.applied_to(self, actual: Pavement) -> Pavement {
  // No work leaves a street worse than it was.
  claim result.life >= actual.life

  // Work always helps, unless the street is nearly new, however far it has slipped.
  claim result.life > actual.life or actual.life >= 900

  // Every coat is counted, until the street is repaved or rebuilt.
  claim result.coats == if self is :repave | :rebuild { 0 } else { min(actual.coats + 1, 3) }

  full_gain = @life_added_to(actual)
  gain = if @is_too_late_for(actual) { full_gain / 2 } else { full_gain }
  coats = if self is :seal | :overlay { min(actual.coats + 1, most_coats) } else { 0 }
  Pavement { life: min(actual.life + gain, full_life), coats }
}

fn Treatment.life_added_to(self, actual: Pavement) -> Life {
  // Each coat does a fifth less than the first one did.
  fifths = 5 - actual.coats
  match self {
    :seal => 180 * fifths / 5
    :overlay => 340 * fifths / 5
    :repave => max(repaved_life - actual.life, 0)
    :rebuild => full_life - actual.life
  }
}

// Nobody is asked to pay for work that would buy nothing.
pub proof fn suitable_work_adds_life(treatment: Treatment, found: Pavement) {
  claim if suits(treatment, found) { treatment.applied_to(found).life > found.life }
}
