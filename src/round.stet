// A round: two lots, which every laboratory in it sows in the same way and reports on by a
// deadline.
import error
import ./grading { Grade, Mark }
import ./lot { Label, Lot }
import ./pair { Pair }
import ./trays { Sowing }

pub data Round {
  title: Label,
  due: Moment,
  sowing: Sowing,
  lots: Pair<Lot>,
  closed_at: Moment? = none,
}

pub fn Round.is_closed(self) -> Bool { @closed_at is not none }
pub fn Round.is_past_due(self, now: Moment) -> Bool { now >= @due }

pub fn Round.check_open(self) {
  if @is_closed() { fail error.conflict("the round is closed", code: "closed") }
}

// An outcome is saved with the marks that it had at closing, but a lot can fail after that.
pub fn Round.marks_now(self, at_closing: Pair<Mark>) -> Pair<Mark> {
  Pair.of(side => {
    if @lots.at(side).uniformity is :failed { Mark.not_counted } else { at_closing.at(side) }
  })
}

// The grade that moves a laboratory's standing. It's the one that's shown, except that a pass still
// counts once late failures have left nothing to grade, or the laboratory would lose by a bad lot.
pub fn Round.counted_grade(self, at_closing: Pair<Mark>) -> Grade {
  (was, now) = (grading.grade(at_closing), grading.grade(@marks_now(at_closing)))
  if now is :ungraded and was is not :poor { was } else { now }
}
