import ./conditions { Conditions }
import ./pavement { Pavement }
import ./plays { play }
import ./run { Decision }
import ./samples { side_street, waiting_street }
import ./town { Given }

// These score 14, 44, 76 and 100.
const hamlet = Town {
  streets: [side_street(100, 4000), side_street(300), side_street(600, 2000), side_street(1000)],
}

test "a large street counts for more in the average" {
  expect average_score(hamlet) == (14 * 4 + 44 + 76 * 2 + 100) / 8
  expect average_score(Town { streets: [] }) == 0
}

test "each kind of street has an average of its own" {
  town = Town { streets: hamlet.streets + [waiting_street(:arterial, 600, 0)] }
  expect Class.all.map(class => average_score_of(town, class)) == [44, 0, 76]
}

test "the backlog is the cost of the poor and the failed streets" {
  expect count_bad(hamlet) == 2
  expect backlog(hamlet) == 4000 * 105 + 1000 * 42
}

test "rough driving weighs the streets that are truly bad by their size and their traffic" {
  slipped = Street { ..waiting_street(:collector, 900, 0), pavement: Pavement { life: 369 } }
  town = Town { streets: [side_street(50), slipped, waiting_street(:arterial, 370, 0)] }
  expect rough_driving(town) == 40
  expect rough_driving(Town { streets: [] }) == 0
}

test "rough driving rounds a half up" {
  // Five eighths of the hamlet is bad.
  expect rough_driving(hamlet) == 63
  expect rough_driving(Town { streets: [side_street(50, 1), side_street(900, 199)] }) == 1
  expect rough_driving(Town { streets: [side_street(50, 1), side_street(900, 200)] }) == 0
}

test "a year's potholes are counted after its work and its winter" {
  given = Given { year: 1, budget: 50_000, conditions: Conditions { winter: :hard } }
  year = TownYear(hamlet, :upkeep, given, [])
  expect Treatment.all.map(treatment => spent_on(year, treatment)) == [8000, 0, 42_000, 0]

  // Only the failed street is left cracked. It has 47 points of life, and so scores 6.
  expect count_potholes(year) == 64 * 64 * 42 * 4000 / 20_000_000
}

test "a standing adds up only the years so far" {
  run = play(1, hamlet, [8000, 0, 900_000].map(budget => Decision { budget }))
  expect standing(run, :upkeep, 0).spent == 0 and standing(run, :upkeep, 0).potholes == 0
  expect standing(run, :upkeep, 2).spent == 8000
  expect standing(run, :worst_first, 2).spent == 0
  expect standing(run, :upkeep, 2).potholes
    == count_potholes(run.years[0].upkeep) + count_potholes(run.years[1].upkeep)
}
