// What a laboratory's two samples say about its work in one round.
import json { Json }
import ./consensus { Figure }
import ./pair { Pair }

// The usual limits on a z-score in proficiency testing, in hundredths.
const warning_limit = 200
const action_limit = 300

// A z-score. The range is far wider than the largest sample can give.
pub type Score = Figure where -10_000_000 <= it <= 10_000_000

// What came of one sample.
pub type Mark = scored(Score) | missing | excused | not_counted

// These go from best to worst, after `ungraded`, which counts neither for a laboratory nor against.
pub type Grade = ungraded | satisfactory | questionable | poor

pub type Pattern = on_target | reads_high | reads_low | erratic

// `bias` is the mean of the two scores, and `scatter` is how far each is from that mean.
pub data Diagnosis is Json { pattern: Pattern, bias: Figure, scatter: Figure }

pub fn Mark.score(self) -> Score? {
  if self is :scored(score) { score } else { none }
}

pub fn Mark.grade(self) -> Grade {
  claim (result is :satisfactory) == (self is :scored(score) and -2 <= score <= 2)
  claim (result is :ungraded) == (self is :excused | :not_counted)

  match self {
    :scored(score) if score.units.abs() <= warning_limit => :satisfactory
    :scored(score) if score.units.abs() < action_limit => :questionable
    :scored(_) | :missing => :poor
    :excused | :not_counted => :ungraded
  }
}

spec fn is_at_fault(mark: Mark) -> Bool {
  mark is :missing or (mark is :scored(score) and score.units.abs() >= 300)
}

// A round's grade is that of its worse sample.
pub fn grade(marks: Pair<Mark>) -> Grade {
  claim (result is :poor) == (is_at_fault(marks.a) or is_at_fault(marks.b))
  claim if marks.a is :not_counted | :excused { result == marks.b.grade() }
  claim if marks.b is :not_counted | :excused { result == marks.a.grade() }
  claim if marks.a is :scored(a) and marks.b is :scored(b) {
    (result is :satisfactory) == (-2 <= a <= 2 and -2 <= b <= 2) and result is not :ungraded
  }

  (a, b) = (marks.a.grade(), marks.b.grade())
  if Int(a) >= Int(b) { a } else { b }
}

// Compares the two scores, as a Youden plot does. One score alone can't tell bias from scatter, so
// this returns none unless there are both.
pub fn diagnose(marks: Pair<Mark>) -> Diagnosis? {
  claim (result is not none) == (marks.a is :scored(_) and marks.b is :scored(_))
  claim if result is some(found) and marks.a is :scored(a) and marks.b is :scored(b) {
    found.pattern == pattern(a.units, b.units)
  }

  (a, b) = (try marks.a.score(), try marks.b.score())
  Diagnosis {
    pattern: pattern(a.units, b.units),
    bias: Figure.units((a.units + b.units) / 2),
    scatter: Figure.units((a.units - b.units).abs() / 2),
  }
}

// A miss is put down to bias when the other sample bears it out: it's on the same side, and either
// past the warning limit too or at least half as far out.
fn pattern(a: Int, b: Int) -> Pattern {
  claim (result is :on_target) == (-200 <= a <= 200 and -200 <= b <= 200)
  claim if result is :reads_high { a > 100 and b > 100 }
  claim if result is :reads_low { a < -100 and b < -100 }
  claim if a > 200 and b > 200 { result is :reads_high }
  claim if a < -200 and b < -200 { result is :reads_low }

  (nearer, farther) = (min(a.abs(), b.abs()), max(a.abs(), b.abs()))
  if farther <= warning_limit { return :on_target }
  is_borne_out = a.sign() == b.sign() and (nearer > warning_limit or 2 * nearer >= farther)
  if not is_borne_out { :erratic } else if a > 0 { :reads_high } else { :reads_low }
}
