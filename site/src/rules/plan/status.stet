// Where a job stands in a finished plan, and why.
part of plan

// A job that waits is behind the `reach` jobs that were paid in their turn.
pub type Status =
  | granted
  | paid_in_turn
  | sealed_with_whats_left
  | waits(reach: Int, reason: Reason)

// Why what's left isn't spent on a job either.
pub type Reason = always_saved | saved_for_overdue | too_little_left | not_a_seal

// A street's place in the queue, counting from 0. It has none if no treatment suits it.
pub fn Plan.place_of(self, street: StreetId) -> Size? {
  @queue.find_where(job => job.street == street)
}

pub fn Plan.status_at(self, place: Int) -> Status {
  require 0 <= place < @queue.size

  // No job is said to wait that's paid for, or to be paid for that isn't.
  claim (result is :waits(_, _)) == not @funded().has(@queue[place])

  job = @queue[place]
  if place < @reach {
    return if @accepted.has(job.street) { :granted } else { :paid_in_turn }
  }

  if @paid.has(job) { return :sealed_with_whats_left }
  :waits(@reach, @why_passed_over(job))
}

fn Plan.why_passed_over(self, job: Job) -> Reason {
  if not @choices.seals_with_whats_left { return :always_saved }
  if @is_saving_for_overdue() { return :saved_for_overdue }
  if job.treatment == :seal { :too_little_left } else { :not_a_seal }
}
