const elm = Layout { road: "Elm St", class: :local, lane_feet: 4000 }
const high = Layout { road: "High St", class: :arterial, lane_feet: 6000 }
const layouts: List<Layout> = List.filled(8, elm) + List.filled(4, high)

fn life_lost(conditions: Conditions, layout: Layout, life: Int) -> Int {
  life - conditions.wear(3, layout, Pavement { life }).life
}

test "traffic, trucks, trenches and frost each take their share" {
  expect life_lost(Conditions {}, elm, 800) == 20 + 10
  expect life_lost(Conditions { traffic: 120 }, high, 800) == 36 + 10
  expect life_lost(Conditions { winter: :brutal }, elm, 800) == 20 + 38
  expect life_lost(Conditions { truck_road: "Elm St" }, elm, 800) == 20 + 10 + 25
  expect life_lost(Conditions { dug_up: [3] }, elm, 800) == 20 + 10 + 70
}

test "trucks and trenches on other streets do no harm" {
  expect life_lost(Conditions { truck_road: "High St", dug_up: [2, 4] }, elm, 800) == 30
}

test "frost is half as bad again in a cracked street" {
  expect life_lost(Conditions { winter: :hard }, elm, 500) == 20 + 22
  expect life_lost(Conditions { winter: :hard }, elm, 499) == 20 + 33
}

test "potholes open in cracked streets, and more of them in a hard winter" {
  expect Winter.brutal.potholes(elm, Pavement { life: 500 }) == 0
  expect Winter.ordinary.potholes(elm, Pavement { life: 202 }) == 9
  expect Winter.brutal.potholes(elm, Pavement { life: 202 }) == 18
}

test "a year digs up a few different streets" (seed: Seed, year: YearNumber) {
  dug_up = conditions_for(seed, year, layouts).dug_up
  expect 1 <= dug_up.size <= 5 and Set.of(dug_up).size == dug_up.size
  expect dug_up.all(id => id < layouts.size)
}

test "about three winters in ten are hard or brutal" {
  seeds = List.filled_by(1000, seed => seed)
  harsh = seeds.count(seed => conditions_for(seed, 1, layouts).winter is :hard | :brutal)
  expect 260 <= harsh <= 340
}
