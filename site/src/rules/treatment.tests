test "each grade has its own treatment" {
  expect treatment_for(Pavement { life: 750 }) is none
  expect treatment_for(Pavement { life: 749 }) == :seal
  expect treatment_for(Pavement { life: 499 }) == :overlay
  expect treatment_for(Pavement { life: 369 }) == :repave
  expect treatment_for(Pavement { life: 0 }) == :rebuild
}

test "a street with three coats gets nothing until it needs repaving" {
  expect treatment_for(Pavement { life: 600, coats: 3 }) is none
  expect treatment_for(Pavement { life: 400, coats: 3 }) is none
  expect treatment_for(Pavement { life: 300, coats: 3 }) == :repave
}

test "each coat does less than the last, and repaving clears them" {
  expect Treatment.seal.applied_to(Pavement { life: 600 }) == Pavement { life: 780, coats: 1 }
  expect Treatment.seal.applied_to(Pavement { life: 600, coats: 2 }).life == 708
  expect Treatment.overlay.applied_to(Pavement { life: 400, coats: 1 }).life == 672
  expect Treatment.repave.applied_to(Pavement { life: 300, coats: 3 }) == Pavement { life: 900 }
  expect Treatment.rebuild.applied_to(Pavement { life: 10, coats: 1 }) == Pavement { life: 1000 }
}

test "work on a street that has slipped a grade does half as much" {
  expect Treatment.seal.applied_to(Pavement { life: 499 }).life == 499 + 90
  expect Treatment.overlay.applied_to(Pavement { life: 369 }).life == 369 + 170
  expect Treatment.repave.applied_to(Pavement { life: 100 }).life == 100 + 400
}
