// A seed lot, and how each laboratory's sample of it is marked.
import json { Json }
import unicode
import ./consensus { Consensus }
import ./grading { Grade, Mark }
import ./pair { Pair }
import ./trays { Seeds }

pub type Label = Text
  where not unicode.trim(it).is_empty() and it.char_count() <= 200, "needs 1 to 200 characters"

pub type Uniformity = unchecked | passed | failed

// When and why a lot was failed after its round had closed.
pub data LateFailure is Json { at: Moment, reason: Label }

// A lot is given its consensus at closing, if it passed its check and has enough reports. A late
// failure takes that away.
pub data Lot is Json {
  name: Label,
  uniformity: Uniformity = :unchecked,
  consensus: Consensus? = none,
  late_failure: LateFailure? = none,
}
  where (consensus is none or uniformity is :passed)
    and (late_failure is none or uniformity is :failed)

// Takes each reported count of normal seedlings.
pub fn Lot.settled(self, counts: [Seeds], sown: Seeds) -> Lot {
  require sown > 0, every count in counts { count <= sown }
  claim result.name == @name and result.uniformity == @uniformity
  claim (result.consensus is not none) == (@uniformity is :passed and counts.size >= 5)
  claim if @uniformity is :passed { result.consensus == consensus.find(counts, sown) }

  Lot {
    ..self,
    consensus: if @uniformity is :passed { consensus.find(counts, sown) } else { none },
  }
}

// `normal` is none if the laboratory didn't report.
pub fn Lot.mark(self, normal: Seeds?, is_excused: Bool) -> Mark {
  claim if @uniformity is :failed { result is :not_counted }
  claim (result is :missing) == (@uniformity is :passed and normal is none and not is_excused)
  claim (result is :excused) == (@uniformity is :passed and normal is none and is_excused)
  claim (result is :scored(_)) == (@consensus is not none and normal is not none)
  claim if @consensus is some(found) and normal is some(count) {
    result.score() == found.score(count)
  }

  if @uniformity is not :passed { return :not_counted }

  // This doesn't depend on a consensus, or a laboratory could escape by leaving too few reports.
  count = normal else return if is_excused { :excused } else { :missing }
  found = @consensus else return :not_counted
  :scored(found.score(count))
}

// An outcome is saved with the marks that it had at closing, but a lot can fail after that.
pub fn marks_now(lots: Pair<Lot>, at_closing: Pair<Mark>) -> Pair<Mark> {
  claim result.a == if lots.a.uniformity is :failed { :not_counted } else { at_closing.a }
  claim result.b == if lots.b.uniformity is :failed { :not_counted } else { at_closing.b }

  Pair.of(side => {
    if lots.at(side).uniformity is :failed { Mark.not_counted } else { at_closing.at(side) }
  })
}

// The grade that moves a laboratory's standing. It's the one that's shown, except that a sample's
// pass still counts once late failures have left nothing to grade, or the laboratory would lose by
// a bad lot.
pub fn counted_grade(lots: Pair<Lot>, at_closing: Pair<Mark>) -> Grade {
  // A round is held against a laboratory exactly when it did badly on a lot that hasn't failed.
  claim (result is :poor)
    == ((lots.a.uniformity is not :failed and at_closing.a.grade() is :poor)
      or (lots.b.uniformity is not :failed and at_closing.b.grade() is :poor))

  // No sample's pass is ever wasted, and no round gets a pass without one.
  claim if result is not :poor {
    (result is :satisfactory | :questionable)
      == (at_closing.a.grade() is :satisfactory | :questionable
        or at_closing.b.grade() is :satisfactory | :questionable)
  }

  claim if grading.grade(marks_now(lots, at_closing)) is not :ungraded {
    result == grading.grade(marks_now(lots, at_closing))
  }

  now = grading.grade(marks_now(lots, at_closing))
  if now is not :ungraded { return now }

  // Neither sample counts now, so one that was poor is forgotten. The worse of the passes is left.
  (a, b) = (at_closing.a.grade(), at_closing.b.grade())
  if a is :questionable or b is :questionable { return :questionable }
  if a is :satisfactory or b is :satisfactory { :satisfactory } else { :ungraded }
}
