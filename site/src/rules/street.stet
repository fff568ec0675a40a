// One street: what it's really like, and what the town believes it's like.
import ./conditions { Conditions }
import ./layout { Layout, StreetId }
import ./pavement { Pavement }
import ./treatment { Treatment }

pub const inspection_cycle = 4

// `age` counts the winters that have passed since the inspector looked.
pub data Inspection { found: Pavement, age: Int = 0 }

// `idle_years` counts the years since the street last had any work.
pub data Street { layout: Layout, pavement: Pavement, inspection: Inspection, idle_years: Int = 0 }

// The inspector sees a quarter of the town at the end of each year.
pub fn is_inspected(id: StreetId, year: Int) -> Bool { (id + year) % inspection_cycle == 0 }

// Finished work is inspected as it's handed over, so the town never pays for it twice.
pub fn Street.treated(self, treatment: Treatment?) -> Street {
  work = treatment else return self
  pavement = work.applied_to(@pavement)
  Street { ..self, pavement, inspection: Inspection { found: pavement }, idle_years: 0 }
}

pub fn Street.aged(self, id: StreetId, year: Int, conditions: Conditions) -> Street {
  pavement = conditions.wear(id, @layout, @pavement)
  inspection = if is_inspected(id, year) {
    Inspection { found: pavement }
  } else {
    Inspection { ..@inspection, age: @inspection.age + 1 }
  }

  Street { ..self, pavement, inspection, idle_years: @idle_years + 1 }
}
