fn of_400(counts: [Seeds]) -> Consensus { find(counts, 400) else panic("there are too few counts") }

expect find([], 400) is none
expect find([360, 361, 362, 363], 400) is none

test "the spread is the scaled median deviation" {
  // The deviations from 340 are 0, 10, 10, 20 and 30.
  found = of_400([370, 330, 340, 320, 350])
  expect found == Consensus { median: 340, spread: 14.82 }
  expect found.score(370) == 2.02 and found.score(320) == -1.34 and found.score(340) == 0
}

test "an even number of counts has its median between the middle two" {
  expect of_400([300, 320, 340, 341, 360, 380]).median == 340.5
}

test "two wild counts out of five change neither figure by getting wilder" {
  expect of_400([0, 1, 350, 360, 370]) == of_400([300, 310, 350, 360, 370])
}

test "when most laboratories tie, a few seeds' difference is put down to chance" {
  found = of_400([360, 360, 360, 360, 363])
  expect found == Consensus { median: 360, spread: 6.1 }
  expect found.score(363) == 0.49
}

test "a lot in which every seed sprouts, or none does, still has a spread" {
  expect of_400(List.filled(5, each(0, 400))).spread == 1.4
}

test "the smallest and largest samples can be scored" {
  sown: Seeds = each(1, max_seeds)
  found = find([0, 0, 0, sown, sown], sown) else panic("there are five counts")
  expect found.median == 0 and found.score(sown) > 2
  expect find([0, 0, 0, sown, sown, sown], sown)?.median.units == 50 * sown
}

fn plain_median(values: [F64]) -> F64 {
  sorted = values.sorted()
  half = sorted.size / 2
  if sorted.size % 2 == 1 { sorted[half] } else { (sorted[half - 1] + sorted[half]) / 2.0 }
}

type Of400 = Int where 0 <= it <= 400

test "the figures match the textbook formulas in floating point" (
  first: [Of400; 5],
  rest: List<Of400>,
) {
  var counts = first.map(count => Seeds(count))
  for count in rest { counts.push(count) }
  values = counts.map(count => F64(count))
  center = plain_median(values)
  p = (center + 2.0) / 404.0
  spread = max(
    1.4826 * plain_median(values.map(value => (value - center).abs())),
    (400.0 * p * (1.0 - p)).sqrt(),
  )

  found = of_400(counts)
  expect F64(found.median.units) == 100.0 * center
  expect -0.001 < 100.0 * spread - F64(found.spread.units) < 1.001  // It's rounded down.
}
