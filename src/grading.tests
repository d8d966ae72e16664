fn scored(a: Score, b: Score) -> Pair<Mark> { Pair { a: :scored(a), b: :scored(b) } }

test "a score is questionable past 2, and poor from 3" {
  expect grade(scored(2, -2)) == :satisfactory
  expect grade(scored(0, 2.01)) == :questionable and grade(scored(-2.99, 2.99)) == :questionable
  expect grade(scored(3, 0)) == :poor and grade(scored(2.5, -3)) == :poor
}

test "a missing report is poor, and an excused one isn't" {
  expect grade(Pair { a: :scored(0), b: :missing }) == :poor
  expect grade(Pair { a: :scored(0), b: :excused }) == :satisfactory
  expect grade(Pair { a: :not_counted, b: :excused }) == :ungraded
}

test "the same distances are a bias on one side, and scatter on opposite sides" {
  expect diagnose(scored(3.5, 2.5)) == Diagnosis { pattern: :reads_high, bias: 3, scatter: 0.5 }
  expect diagnose(scored(-3.5, -2.5)) == Diagnosis { pattern: :reads_low, bias: -3, scatter: 0.5 }
  expect diagnose(scored(3.5, -2.5)) == Diagnosis { pattern: :erratic, bias: 0.5, scatter: 3 }
}

test "one miss is a bias only if the other sample bears it out" {
  expect diagnose(scored(3, 1.5))?.pattern == :reads_high
  expect diagnose(scored(3, 1.49))?.pattern == :erratic
  expect diagnose(scored(2.01, 10))?.pattern == :reads_high
  expect diagnose(scored(0, -4))?.pattern == :erratic
  expect diagnose(scored(2, -2))?.pattern == :on_target
}

expect diagnose(Pair { a: :scored(5), b: :not_counted }) is none

test "it doesn't matter which lot is A" (a: Mark, b: Mark) {
  expect grade(Pair { a, b }) == grade(Pair { a: b, b: a })
  expect diagnose(Pair { a, b }) == diagnose(Pair { a: b, b: a })
}
