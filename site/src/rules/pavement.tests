test "the score falls slowly at first, and then fast" {
  scores = [1000, 750, 500, 370, 200, 0].map(life => Pavement { life }.score())
  expect scores == [100, 85, 70, 55, 29, 0]
}

test "each grade begins and ends where the legend says" {
  grades = [100, 85, 84, 70, 69, 55, 54, 30, 29, 0].map(score => grade_of(score).name)
  expect grades.join(" ") == "excellent excellent good good fair fair poor poor failed failed"
}
