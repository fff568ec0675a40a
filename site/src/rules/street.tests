import ./samples { side_street }

test "an inspection goes stale until the street's turn comes round" {
  var street = side_street(800), seen = List<(Int, Int)>()
  for year in 1..=5 {
    street = street.aged(0, year, Conditions {})
    seen.push((street.inspection.found.life, street.inspection.age))
  }

  expect seen == [(800, 1), (800, 2), (800, 3), (680, 0), (680, 1)]
  expect street.pavement.life == 650 and street.idle_years == 5
}

test "finished work is inspected at once" {
  street = side_street(300).aged(0, 1, Conditions {}).treated(:repave)
  expect street.inspection == Inspection { found: Pavement { life: 900 }, age: 0 }
  expect street.idle_years == 0
}

fn waits_over(start: Street, years: Int) -> List<Int> {
  var street = start, waits = List<Int>()
  for year in 1..=years {
    street = street.aged(0, year, Conditions {})
    waits.push(street.wait)
  }

  waits
}

test "a wait counts the years that end with the street on file as poor or failed" {
  expect waits_over(side_street(each(50, 369)), 3) == [1, 2, 3]

  // This one is truly poor after a year, but the inspector only comes at the end of the fourth.
  expect waits_over(side_street(370), 5) == [0, 0, 0, 1, 2]
}

test "work sets a wait back to 0, even if it leaves the street poor" {
  waiting = Street { ..side_street(50), wait: 12 }
  expect waiting.treated(none).wait == 12 and waiting.treated(:rebuild).wait == 0
  expect waits_over(waiting.treated(:rebuild), 1) == [0]
  expect waits_over(waiting.treated(:seal), 1) == [1]
}
