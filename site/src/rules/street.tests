import ./samples { side_street }

test "an inspection goes stale until the street's turn comes round" {
  var street = side_street(800), seen = List<(Int, Int)>()
  for year in 1..=5 {
    street = street.aged(0, year, Conditions {})
    seen.push((street.inspection.found.life, street.inspection.age))
  }

  expect seen == [(800, 1), (800, 2), (800, 3), (680, 0), (680, 1)]
  expect street.pavement.life == 650 and street.idle_years == 5
}

test "finished work is inspected at once" {
  street = side_street(300).aged(0, 1, Conditions {}).treated(:repave)
  expect street.inspection == Inspection { found: Pavement { life: 900 }, age: 0 }
  expect street.idle_years == 0
}
