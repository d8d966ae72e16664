const counts: [Seeds] = [88, 89, 90, 91, 92]

fn checked(uniformity: Uniformity) -> Lot { Lot { name: "wheat", uniformity } }

test "a uniform lot marks a count, a missing report and an excused one" {
  lot = checked(:passed).settled(counts, 100)
  expect lot.consensus == Consensus { median: 90, spread: 3.19 }
  expect lot.mark(80, false) == :scored(-3.13)
  expect lot.mark(none, false) == :missing and lot.mark(none, true) == :excused
}

test "an excuse doesn't wipe out a count that was reported" {
  expect checked(:passed).settled(counts, 100).mark(80, true) == :scored(-3.13)
}

test "a lot that failed doesn't count" (normal: Seeds?, is_excused: Bool) {
  expect checked(:failed).settled(counts, 100).mark(normal, is_excused) == :not_counted
}

test "with too few reports nobody is scored, but whoever kept quiet is still missing" (
  normal: Seeds,
) {
  lot = checked(:passed).settled(counts[..4], 100)
  expect lot.mark(normal, false) == :not_counted
  expect lot.mark(none, false) == :missing and lot.mark(none, true) == :excused
}
