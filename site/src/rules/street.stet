// One street: what it's really like, and what the town believes it's like.
import ./conditions { Conditions }
import ./layout { Layout, StreetId }
import ./pavement { Pavement }
import ./treatment { Treatment }

pub const inspection_cycle = 4

// `age` counts the winters that have passed since the inspector looked.
pub data Inspection { found: Pavement, age: Int = 0 }

// `idle_years` counts the years since the street last had any work, and `wait` counts those of them
// that ended with it on file as poor or failed.
pub data Street {
  layout: Layout,
  pavement: Pavement,
  inspection: Inspection,
  idle_years: Int = 0,
  wait: Int = 0,
}

// This is the standard that a street's year is held to, in which `work` is what was paid for. It's
// written apart from `treated` and `aged`, so that a slip in those can't change it too.
pub spec fn Street.is_a_year_on_from(
  self,
  before: Street,
  id: StreetId,
  year: Int,
  work: Treatment?,
  conditions: Conditions,
) -> Bool {
  in_summer = if work is some(done) { done.applied_to(before.pavement) } else { before.pavement }

  // The town only learns a street's state on its turn in the rounds, or as work on it is finished.
  (found, age) = if (id + year) % 4 == 0 {
    (@pavement, 0)
  } else if work is not none {
    (in_summer, 1)
  } else {
    (before.inspection.found, before.inspection.age + 1)
  }

  waited = if work is none { before.wait } else { 0 }
  @layout == before.layout
    and @pavement == conditions.wear(id, before.layout, in_summer)
    and @inspection.found == found
    and @inspection.age == age
    and @idle_years == (if work is none { before.idle_years + 1 } else { 1 })
    and @wait == (if found.score() <= 54 { waited + 1 } else { waited })
}

// The inspector sees a quarter of the town at the end of each year.
pub fn is_inspected(id: StreetId, year: Int) -> Bool { (id + year) % inspection_cycle == 0 }

// Finished work is inspected as it's handed over, so the town never pays for it twice.
pub fn Street.treated(self, treatment: Treatment?) -> Street {
  work = treatment else return self
  pavement = work.applied_to(@pavement)
  Street { ..self, pavement, inspection: Inspection { found: pavement }, idle_years: 0, wait: 0 }
}

pub fn Street.aged(self, id: StreetId, year: Int, conditions: Conditions) -> Street {
  pavement = conditions.wear(id, @layout, @pavement)
  inspection = if is_inspected(id, year) {
    Inspection { found: pavement }
  } else {
    Inspection { ..@inspection, age: @inspection.age + 1 }
  }

  wait = if inspection.found.grade().is_bad() { @wait + 1 } else { @wait }
  Street { ..self, pavement, inspection, idle_years: @idle_years + 1, wait }
}
