import ./samples { side_street }

test "a year treats the streets that were paid for, and the town only learns of some of the wear" {
  // The money only seals the first two. The inspector's round has streets 1 and 5.
  town = Town { streets: [600, 650, 300, 900, 50, 300].map(life => side_street(life)) }
  given = Given { year: 3, budget: 9000, conditions: Conditions {} }
  streets = TownYear(town, :upkeep, given, []).after.streets

  // A seal adds 180 points. The year takes 30, or 35 from a cracked street.
  expect streets.map(street => street.pavement.life) == [750, 800, 265, 870, 15, 265]
  expect streets.map(street => street.inspection.found.life) == [780, 800, 300, 900, 50, 265]
  expect streets.map(street => street.inspection.age) == [1, 0, 1, 1, 1, 0]
}
