import ../rules/street { is_inspected }

test "the town has 53 streets, each with a name of its own" {
  expect blocks.size == 53 and Set.of(blocks.map(block => block.name)).size == 53
}

test "a street's size follows its length on the map, and its lanes" {
  // This block runs almost straight from (140, 242) to (234, 238), which is 94.1 units.
  block = blocks.first_where(it => it.name == "300 Main St") else panic("it's on the map")
  expect block.layout.lane_feet == 1505 * 3
}

test "the first inspections are as old as the inspector's rounds would leave them" {
  for id, street in starting_town.streets { expect is_inspected(id, 4 - street.inspection.age) }
}

// This is what `inspections_keep_up` requires of a run's start.
test "no first inspection is overdue, or makes a street out to be worse than it is" {
  for id, street in starting_town.streets {
    expect street.inspection.age <= id % 4 and street.inspection.found.life >= street.pavement.life
  }
}

test "every street's wait starts at 0" {
  expect starting_town.streets.all(street => street.wait == 0)
}
