// The director's choices about Sealbury's work. Counting traffic and a longest wait change its
// order, and sealing with what's left changes where the money stops.
import ./job { Job }
import ./layout { listed_weight }

pub table Promise | years: Int {
  five            | 5
  ten             | 10
  fifteen         | 15
  twenty          | 20
}

// All three start off.
pub data Choices {
  counts_traffic: Bool = false,
  promise: Promise? = none,
  seals_with_whats_left: Bool = false,
}

// The standard that the table is held to. Only claims use it.
spec fn promised_years(promise: Promise) -> Int {
  match promise {
    :five => 5
    :ten => 10
    :fifteen => 15
    :twenty => 20
  }
}

pub fn Choices.is_overdue(self, wait: Int) -> Bool {
  claim result == (@promise is some(promise) and wait >= promised_years(promise))

  @promise is some(promise) and wait >= promise.years
}

// The standard for the figure that Sealbury ranks a job by.
pub spec fn Choices.listed_value(self, job: Job) -> Int {
  job.days_per_dollar() * (if @counts_traffic { listed_weight(job.class) } else { 1 })
}

pub fn Choices.value_of(self, job: Job) -> Int {
  claim result == @listed_value(job)

  if @counts_traffic { job.days_per_dollar() * job.class.weight } else { job.days_per_dollar() }
}
