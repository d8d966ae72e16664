fn status_after(grades: [Grade]) -> Status {
  var standing = Standing {}
  for grade in grades { standing = standing.after(grade) }
  standing.status
}

test "a warning lapses after two passes" {
  expect status_after([:poor, :satisfactory]) == :warned
  expect status_after([:poor, :satisfactory, :questionable]) == :clear
  expect status_after([:poor, :satisfactory, :questionable, :poor]) == :warned
}

test "a poor round on probation starts the count again" {
  expect status_after([:poor, :poor, :satisfactory, :poor, :satisfactory]) == :probation
  expect status_after([:poor, :poor, :satisfactory, :poor, :satisfactory, :satisfactory]) == :clear
}

test "a round that counts as ungraded is as if it hadn't happened" (grades: List<Grade>) {
  expect status_after(grades) == status_after(grades.filter(grade => grade is not :ungraded))
}

// Probation has begun with two poor rounds in three, and two passes in a row haven't followed.
fn is_on_probation(is_poor: [Bool]) -> Bool {
  for end in reverse 1..=is_poor.size {
    if end >= 2 and not is_poor[end - 1] and not is_poor[end - 2] { return false }
    if is_poor[max(end - 3, 0)..end].count(poor => poor) >= 2 { return true }
  }

  false
}

test "every history of up to eight rounds matches the rule as it's worded" {
  for size in 0..=8 {
    for bits in 0..(1 << size) {
      is_poor = List.filled_by(size, at => ((bits >> at) & 1) == 1)
      grades = is_poor.map(poor => if poor { Grade.poor } else { Grade.satisfactory })
      expect (status_after(grades) is :probation) == is_on_probation(is_poor)
    }
  }
}
