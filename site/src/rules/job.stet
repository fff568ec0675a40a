// A piece of work that's proposed for one street, with its cost and the life that it should buy.
import ./conditions { usual_wear }
import ./layout { Class, LaneFeet, StreetId, feet_per_mile }
import ./pavement { Score }
import ./street { Street }
import ./treatment { Treatment, listed_price, suits, treatment_for }

const days_per_year = 365

// Every figure here goes by the street's last inspection, which may be out of date.
pub data Job {
  street: StreetId,
  treatment: Treatment,
  score: Score,
  class: Class,
  lane_feet: LaneFeet,
  days_bought: Int,
  idle_years: Int,
  wait: Int,
} where days_bought >= 0

pub spec fn Job.listed_cost(self) -> Int { listed_price(@treatment) * @lane_feet }

pub fn Job.cost(self) -> Int {
  claim result == @listed_cost()

  @treatment.price * @lane_feet
}

// The days of life that one dollar buys for one foot of one lane.
pub fn Job.days_per_dollar(self) -> Int {
  claim result == @days_bought / listed_price(@treatment)

  @days_bought / @treatment.price
}

pub fn Job.years_bought(self) -> F64 { F64(@days_bought) / F64(days_per_year) }

// A mile-year is one more year of life for one mile of one lane.
pub fn Job.mile_years(self) -> F64 { @years_bought() * F64(@lane_feet) / F64(feet_per_mile) }

// A job is sound if it's for a street of the town, suits that street's last inspection, and takes
// every one of its figures from what's on file about that street.
pub spec fn Job.is_sound(self, streets: [Street]) -> Bool {
  street = streets.get(@street) else return false
  found = street.inspection.found
  life_bought = @treatment.applied_to(found).life - found.life
  suits(@treatment, found)
    and @class == street.layout.class
    and @lane_feet == street.layout.lane_feet
    and @score == found.score()
    and @days_bought == life_bought * 365 / usual_wear(street.layout)
    and @idle_years == street.idle_years
    and @wait == street.wait
}

pub fn job_for(id: StreetId, street: Street) -> Job? {
  found = street.inspection.found
  treatment = try treatment_for(found)
  life_bought = treatment.applied_to(found).life - found.life
  Job {
    street: id,
    treatment,
    score: found.score(),
    class: street.layout.class,
    lane_feet: street.layout.lane_feet,
    days_bought: life_bought * days_per_year / usual_wear(street.layout),
    idle_years: street.idle_years,
    wait: street.wait,
  }
}

pub spec fn has_no_street_twice(jobs: [Job]) -> Bool {
  every i in 0..jobs.size {
    every j in 0..jobs.size { i == j or jobs[i].street != jobs[j].street }
  }
}

// Every street that some treatment suits has a job.
pub spec fn leaves_no_street_out(jobs: [Job], streets: [Street]) -> Bool {
  every id in 0..streets.size {
    treatment_for(streets[id].inspection.found) is none or jobs.any(job => job.street == id)
  }
}

pub fn jobs_for(streets: [Street]) -> List<Job> {
  claim every job in result { job.is_sound(streets) }
  claim has_no_street_twice(result) and leaves_no_street_out(result, streets)

  var jobs = List<Job>()
  for id, street in streets {
    if job_for(id, street) is some(job) { jobs.push(job) }
  }

  jobs
}

// The console can't peek: a street's true state makes no difference to what's proposed for it.
pub proof fn goes_by_the_inspection(id: StreetId, street: Street, other: Street) {
  claim job_for(id, Street { ..street, pavement: other.pavement }) == job_for(id, street)
}
