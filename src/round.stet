// A round: two lots, which every laboratory in it sows in the same way and reports on by a
// deadline.
import error
import ./lot { Label, Lot }
import ./pair { Pair }
import ./trays { Sowing }

pub data Round {
  title: Label,
  due: Moment,
  sowing: Sowing,
  lots: Pair<Lot>,
  closed_at: Moment? = none,
}

pub fn Round.is_closed(self) -> Bool { @closed_at is not none }
pub fn Round.is_past_due(self, now: Moment) -> Bool { now >= @due }

pub fn Round.check_open(self) {
  if @is_closed() { fail error.conflict("the round is closed", code: "closed") }
}
