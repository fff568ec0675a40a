import ./plays { play, play_steadily }
import ./samples { side_street }

// These cost $105,000 to rebuild, $42,000 to repave and $4,000 to seal.
const hamlet = Town { streets: [50, 300, 600, 950].map(life => side_street(life)) }

test "worst first saves for two years to afford its rebuild" {
  run = play_steadily(1, hamlet, 40_000, years: 3)
  expect run.years.map(year => year.worst_first.plan.spent) == [0, 0, 105_000]
  expect run.years.map(year => year.worst_first.after.savings) == [40_000, 80_000, 15_000]
}

test "a request is granted in the first town only" {
  year = play(1, hamlet, [Decision { budget: 45_000, granted: [1] }]).years[0]
  expect year.upkeep.plan.funded().map(job => job.street) == [1]
  expect year.worst_first.plan.funded().is_empty()
}

test "with no money, the towns stay exactly alike" (seed: Seed) {
  run = play_steadily(seed, hamlet, 0)
  expect run.years.all(year => year.upkeep.after == year.worst_first.after)
}

test "no decision changes the winters or the traffic" (seed: Seed, decisions: List<Decision>) {
  idle = play(seed, hamlet, decisions.map(_ => Decision { budget: 0 }))
  expect play(seed, hamlet, decisions).years.map(year => year.given().conditions)
    == idle.years.map(year => year.given().conditions)
}

test "no inspection is more than three years old" (seed: Seed, decisions: List<Decision>) {
  for year in play(seed, hamlet, decisions).years {
    streets = year.upkeep.after.streets + year.worst_first.after.streets
    expect streets.all(street => street.inspection.age <= 3)
  }
}

test "there's no thirty-first year" {
  expect play_steadily(1, hamlet, 9000, years: 31).years.size == 30
}

test "a rewound run is as if the later years had never been" {
  decisions = [10_000, 200_000, 0].map(budget => Decision { budget })
  var run = play(5, hamlet, decisions)
  run.rewind_to(1)
  expect run == play(5, hamlet, decisions[..1])
}
