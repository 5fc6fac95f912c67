// The proof that the sample never depends on the complaints. Only claims call these functions.
part of desk

// Every way in which the worker changes a desk.
pub type Step =
  | apply(Event)
  | mark_unavailable(Purpose, CallId)
  | advance(Purpose, List<Reviewer>, Set<CallId>)
  | close_expired_weeks
  | forget(Week)

// Returns the sample as it is after the step, whether or not that was refused. It's optional
// because a proof reads a call that panics as none.
pub fn sample_after(desk: Desk, step: Step, now: Moment) -> Sample? {
  var next = copy desk
  match step {
    :apply(event) => _ = next.apply(event, now) catch _ { none }
    :mark_unavailable(purpose, id) => next.mark_unavailable(purpose, id, now)
    :advance(purpose, roster, on_disk) => next.advance(purpose, now, roster, on_disk)
    :close_expired_weeks => _ = next.close_expired_weeks(now)
    :forget(week) => if next.sample.is_closed(week) { next.forget(week) }
  }

  next.sample
}

// Two desks that differ only in their complaints have the same sample after any step, and fetch the
// same recordings for it.
pub proof fn complaints_are_ignored(calm: Desk, stormy: Desk, step: Step, now: Moment) {
  require identical(calm.sample, stormy.sample)

  claim if sample_after(calm, step, now) is some(first)
      and sample_after(stormy, step, now) is some(second) {
    identical(first, second)
  } by {
    cases step
  }

  claim calm.open_calls(:sample, now) == stormy.open_calls(:sample, now)
}
