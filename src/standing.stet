// How a laboratory's rounds add up. A poor round is a warning, and another before the warning has
// lapsed is probation. Either ends after two passes in a row. `lot.counted_grade` says how a round
// counts.
import json { Json }
import ./grading { Grade }

const rounds_needed = 2

pub type Status = clear | warned | probation
pub type RoundsLeft = Int where 0 <= it <= rounds_needed

// A new laboratory starts with the defaults.
pub data Standing is Json { status: Status = :clear, rounds_to_clear: RoundsLeft = 0 }
  where (status is :clear) == (rounds_to_clear == 0)

pub fn Standing.after(self, grade: Grade) -> Standing {
  claim if grade is :ungraded { result == self }
  claim if grade is not :poor { result.status == @status or result.status is :clear }

  match grade {
    :ungraded => self
    :poor => Standing {
      status: if @status is :clear { :warned } else { :probation },
      rounds_to_clear: rounds_needed,
    }
    :satisfactory | :questionable if @rounds_to_clear > 1 => Standing {
      status: @status,
      rounds_to_clear: @rounds_to_clear - 1,
    }
    :satisfactory | :questionable => Standing {}
  }
}

pub fn Standing.is_no_worse_than(self, other: Standing) -> Bool {
  Int(@status) <= Int(other.status) and @rounds_to_clear <= other.rounds_to_clear
}

pub proof fn two_poor_rounds_in_three_mean_probation(start: Standing, between: Grade) {
  claim start.after(:poor).after(:poor).status is :probation
  claim start.after(:poor).after(between).after(:poor).status is :probation
}

pub proof fn it_takes_two_passes_to_clear(start: Standing, first: Grade, second: Grade) {
  require first is :satisfactory | :questionable, second is :satisfactory | :questionable
  claim start.after(:poor).after(first).status == start.after(:poor).status
  claim start.after(first).after(second).status is :clear
}

// The standing of a laboratory that has had these grades, oldest first.
spec fn standing_from(grades: [Grade]) -> Standing {
  claim if result.status is not :clear { grades.count(grade => grade is :poor) >= 1 }
  claim if result.status is :probation { grades.count(grade => grade is :poor) >= 2 }

  last = grades.last() else return Standing {}
  standing_from(grades[..grades.size - 1]).after(last)
}

pub proof fn one_poor_round_is_never_probation(grades: [Grade]) {
  require grades.count(grade => grade is :poor) <= 1
  claim standing_from(grades).status is not :probation
}
