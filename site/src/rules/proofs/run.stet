// The lemmas behind run.stet's claims.
part of run

// A street that's waiting is on file as poor or failed, so there's always a job in line for it.
proof fn only_bad_streets_wait(run: Run, years: Int) {
  require 0 <= years <= run.years.size and is_up_to_date(run.start, 0)
  require every street in run.start.streets { street.wait == 0 }
  claim every street in run.town(:upkeep, years).streets {
    street.wait == 0 or street.inspection.found.score() <= 54
  }

  if years > 0 {
    only_bad_streets_wait(run, years - 1)
    inspections_keep_up(run, :upkeep, years - 1)
  }
}

proof fn same_year_in_worstead(year: Year, other: Year) {
  require year.given() == other.given() and year.worst_first.before == other.worst_first.before
  claim year.worst_first == other.worst_first

  runs_by_the_inspections(year.worst_first, other.worst_first, [])
}
