// A round: two lots, which every laboratory in it sows in the same way and reports on by a
// deadline.
import error
import ./lot { Label, Lot }
import ./pair { Pair }
import ./trays { Sowing }

const max_days_ahead = 366

pub data Round {
  title: Label,
  due: Moment,
  sowing: Sowing,
  lots: Pair<Lot>,
  closed_at: Moment? = none,
}

pub fn Round.is_closed(self) -> Bool { @closed_at is not none }
pub fn Round.is_past_due(self, now: Moment) -> Bool { now >= @due }

pub fn Round.check_open(self) {
  if @is_closed() { fail error.conflict("the round is closed", code: "closed") }
}

// For a deadline that's about to be set. It can't be moved back, so a mistyped year would be final.
pub fn check_not_too_far(due: Moment, now: Moment) {
  // `now` is cut to a whole millisecond, so a finer comparison could refuse exactly 366 days.
  error.check(
    due.ms() <= (now + 24h * max_days_ahead).ms(),
    "a deadline can be at most {max_days_ahead} days ahead",
    code: "bad_deadline",
  )
}
