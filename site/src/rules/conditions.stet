// What a year does to the streets: its winter, its traffic and its utility digging.
import random
import ./layout { Layout, StreetId }
import ./pavement { Pavement }

const truck_wear = 25
const trench_wear = 70

pub type Seed = Int where 0 <= it <= 999_999
pub type YearNumber = Int where 1 <= it <= 30

// Traffic is a percentage of what it was before the first year.
pub type Traffic = Int where 90 <= it <= 130

// `frost` is the life that a winter takes from a street that has no cracks.
pub table Winter | label: Str | frost: Int {
  mild           | "Mild"     | 4
  ordinary       | "Ordinary" | 10
  hard           | "Hard"     | 22
  brutal         | "Brutal"   | 38
}

pub data Conditions {
  winter: Winter = :ordinary,
  traffic: Traffic = 100,
  truck_road: Text? = none,
  dug_up: List<StreetId> = [],
}

// Each year has a random stream of its own, so no decision can change what a later year brings.
pub fn conditions_for(seed: Seed, year: YearNumber, layouts: [Layout]) -> Conditions {
  var rng = random.stream(seed, year)
  winter = winter_for(rng.below(100))
  traffic = 100 + year * 2 / 3 + rng.between(-3, 3)
  truck_road = if rng.below(4) == 0 { rng.choice(layouts).map(layout => layout.road) } else { none }
  trenches = rng.between(1, 5)
  dug_up = rng.sample(List.filled_by(layouts.size, id => id), trenches).sorted()
  Conditions { winter, traffic, truck_road, dug_up }
}

table winter_for(roll: Int) -> Winter {
  0..=24  => :mild
  25..=69 => :ordinary
  70..=91 => :hard
  else    => :brutal
}

// The pavement of street `id` at the end of this year.
pub fn Conditions.wear(self, id: StreetId, layout: Layout, pavement: Pavement) -> Pavement {
  // No street mends by itself, or stays as it was while it has life to lose.
  claim result.life < pavement.life or result.life == 0

  // Coats don't wear off, so they still count at the next inspection.
  claim result.coats == pavement.coats

  // Not even the worst year takes more than a fifth of a new street's life.
  claim pavement.life - result.life <= 200

  traffic = layout.class.wear * @traffic / 100
  trucks = if @truck_road == layout.road { truck_wear } else { 0 }
  trench = if @dug_up.has(id) { trench_wear } else { 0 }

  // Water gets into cracks, and freezes there.
  frost = if pavement.is_cracked() { @winter.frost * 3 / 2 } else { @winter.frost }
  Pavement { ..pavement, life: max(pavement.life - traffic - trucks - trench - frost, 0) }
}

// The console can't know the winters to come, so it plans by an average year's wear.
pub fn usual_wear(layout: Layout) -> Int { layout.class.wear + 18 }

// How many potholes open in a street over this winter. A street that's still good gets none.
pub fn Winter.potholes(self, layout: Layout, pavement: Pavement) -> Int {
  damage = max(70 - pavement.score(), 0)
  damage * damage * (20 + @frost) * layout.lane_feet / 20_000_000
}
