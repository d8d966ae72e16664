// What makes a new deadline acceptable, when a round opens and when it's corrected.
import error

const max_days_ahead = 366

pub fn check_first(due: Moment, now: Moment) {
  error.check(due > now, "the deadline has already passed", code: "bad_deadline")
  check_not_too_far(due, now)
}

// A round can always keep the deadline that it has, even one that's past or too far ahead.
pub fn check_corrected(was: Moment, due: Moment, now: Moment) {
  if due == was { return }
  error.check(due > was, "a deadline can only move later", code: "bad_deadline")
  error.check(due > now, "the new deadline has already passed", code: "bad_deadline")
  check_not_too_far(due, now)
}

// A deadline can't be moved back, so a mistyped year would be final.
fn check_not_too_far(due: Moment, now: Moment) {
  // `now` is cut to a whole millisecond, so a finer comparison could refuse exactly 366 days.
  error.check(
    due.ms() <= (now + 24h * max_days_ahead).ms(),
    "a deadline can be at most {max_days_ahead} days ahead",
    code: "bad_deadline",
  )
}
