import ./plays { play }
import ./samples { side_street }
import ./town { Town }

// These cost $42,000 to repave and $105,000 to rebuild.
const hamlet = Town { streets: [300, 50].map(life => side_street(life)) }

test "only the grants that were paid are counted, and taking them away keeps the budgets" {
  run = play(1, hamlet, [
    Decision { budget: 1000, granted: [1] },
    Decision { budget: 110_000, granted: [1] },
  ])
  expect count_grants(run) == 1
  expect without_grants(run)
    == play(1, hamlet, [Decision { budget: 1000 }, Decision { budget: 110_000 }])
}

test "taking the grants away keeps each year's choices, and the budgets alone have none" {
  choices = each(
    Choices { counts_traffic: true },
    Choices { promise: :twenty },
    Choices { seals_with_whats_left: true },
  )
  last = Decision { budget: 1000 }
  run = play(1, hamlet, [Decision { budget: 110_000, granted: [1], choices }, last])
  expect without_grants(run) == play(1, hamlet, [Decision { budget: 110_000, choices }, last])
  expect with_budgets_alone(run) == play(1, hamlet, [Decision { budget: 110_000 }, last])
  expect has_any_choice(run) and not has_any_choice(with_budgets_alone(run))
}

test "the budget to match is the first that's enough" {
  run = play(1, hamlet, [Decision { budget: 0 }])
  expect budget_to_match(run, 1) == 0
  expect budget_to_match(run, 90) == 150_000
  expect budget_to_match(run, 100) is none
}

test "a street's bad years are those that it ended poor or failed" {
  run = play(1, hamlet, [42_000, 0, 0].map(budget => Decision { budget }))
  expect most_bad_years(run) == BadYears { street: 1, years: 3 }
  expect most_bad_years(play(1, hamlet, [Decision { budget: 147_000 }])) is none
}
