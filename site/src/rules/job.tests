import ./pavement { Pavement }
import ./samples { side_street }

test "a seal buys less life than a rebuild, but far more for each dollar" {
  // A side street wears by 38 points in an average year.
  seal = job_for(0, side_street(600)) else panic("a good street can be sealed")
  expect (seal.cost(), seal.days_bought, seal.days_per_dollar()) == (4000, 1728, 432)

  rebuild = job_for(0, side_street(50)) else panic("a failed street can be rebuilt")
  expect (rebuild.cost(), rebuild.days_bought, rebuild.days_per_dollar()) == (105_000, 9125, 86)
}

test "a price isn't rounded" {
  costs = [600, 400, 300, 50].map(life => job_for(0, side_street(life, lane_feet: 1003))?.cost())
  expect costs == [4012, 13_039, 42_126, 105_315]
}

test "25 more years for half a mile of lane is 12.5 mile-years" {
  expect job_for(0, side_street(50, lane_feet: 2640))?.mile_years() == 12.5
}

test "a street that has failed since it was found good is still down for a seal" {
  street = Street { ..side_street(600), pavement: Pavement { life: 10 } }
  expect job_for(0, street)?.treatment == :seal
}

test "an excellent street gets no job" {
  jobs = jobs_for([side_street(300), side_street(900), side_street(600)])
  expect jobs.map(job => job.street) == [0, 2]
}
