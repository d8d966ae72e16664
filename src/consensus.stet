// The consensus on one lot, and how far a laboratory is from it. It's all worked out in whole
// hundredths of a seed, so anyone can get the same scores from a round's published figures.
import json { Json }
import ./trays { max_seeds, Seeds }

// With fewer reports than this, two wild ones could carry the median with them.
pub const min_reports = 5

pub type Figure = Decimal(2)

type Hundredths = Int where 0 <= it <= 100 * max_seeds

// Both are in normal seedlings per sample. `spread` estimates a standard deviation.
pub data Consensus is Json { median: Figure, spread: Figure } where spread.units > 0

// Takes each laboratory's count of normal seedlings. Returns none if there are too few.
pub fn find(counts: [Seeds], sown: Seeds) -> Consensus? {
  require sown > 0, every count in counts { count <= sown }
  claim (result is none) == (counts.size < 5)

  // At least half of the counts are on each side of the median, or on it.
  claim if result is some(found) {
    2 * counts.count(count => 100 * count <= found.median.units) >= counts.size
      and 2 * counts.count(count => 100 * count >= found.median.units) >= counts.size
  }

  // The spread comes from chance, or from a deviation that at least half of the counts reach.
  claim if result is some(found) {
    is_within_chance(found.spread, sown)
      or 2 * counts.count(
        count => 14_826 * (100 * count - found.median.units).abs() >= 10_000 * found.spread.units
      ) >= counts.size
  }

  // It's never so narrow as to fail most of the laboratories, since at least half are within it.
  claim if result is some(found) {
    2 * counts.count(count => (100 * count - found.median.units).abs() <= found.spread.units)
      >= counts.size
  }

  if counts.size < min_reports { return none }
  center = Hundredths(median(counts.map(count => 100 * count)))
  spread = max(observed_spread(counts, center), sampling_error(center, sown))
  Consensus { median: Figure.units(center), spread: Figure.units(spread) }
}

fn observed_spread(counts: [Seeds], center: Hundredths) -> Int {
  require counts.size > 0
  claim 2 * counts.count(count => (100 * count - center).abs() <= result) >= counts.size
  claim 2 * counts.count(count => 14_826 * (100 * count - center).abs() >= 10_000 * result)
    >= counts.size

  deviation = median(counts.map(count => (100 * count - center).abs()))

  // The factor 1.4826 turns a median deviation into a standard one, for normally distributed data.
  deviation * 14_826 / 10_000
}

// If most laboratories' counts are within some range, so is the consensus, whatever the rest
// report.
pub proof fn outliers_cannot_drag(counts: [Seeds], sown: Seeds, low: Seeds, high: Seeds) {
  require sown > 0, every count in counts { count <= sown }
  require 2 * counts.count(count => low <= count <= high) > counts.size
  claim if find(counts, sown) is some(found) { 100 * low <= found.median.units <= 100 * high }
}

// Nor can they widen the spread, which would let a poor result pass. It's within 1.4826 times the
// width of that range, or else within what chance alone can give.
pub proof fn outliers_cannot_widen(counts: [Seeds], sown: Seeds, low: Seeds, high: Seeds) {
  require sown > 0, every count in counts { count <= sown }
  require 2 * counts.count(count => low <= count <= high) > counts.size
  claim if find(counts, sown) is some(found) {
    100 * found.spread.units <= 14_826 * (high - low) or is_within_chance(found.spread, sown)
  }

  outliers_cannot_drag(counts, sown, low, high)
}

// However closely the laboratories agree, the spread is at least the sampling error.
pub proof fn spread_allows_for_chance(counts: [Seeds], sown: Seeds, center: Hundredths) {
  require sown > 0, center <= 100 * sown, every count in counts { count <= sown }
  claim if find(counts, sown) is some(found) and found.median.units == center {
    found.spread.units >= sampling_error(center, sown)
  }
}

// Chance gives the most when half of the seeds sprout, and then it's √n / 2 for n seeds.
spec fn is_within_chance(spread: Figure, sown: Seeds) -> Bool {
  spread.units * spread.units <= 2_500 * sown
}

// The mean of the middle two is rounded toward zero.
pub fn median(values: [Int]) -> Int {
  require values.size > 0
  claim 2 * values.count(value => value <= result) >= values.size
  claim 2 * values.count(value => value >= result) >= values.size

  sorted = values.sorted()
  (sorted[(sorted.size - 1) / 2] + sorted[sorted.size / 2]) / 2
}

// The standard deviation that comes just from which seeds were in a portion. No spread is smaller,
// so when the laboratories happen to agree closely, chance alone doesn't fail one of them.
//
// It's the binomial √(n·p·(1 − p)). Two seeds of each kind are added to estimate p, as Agresti and
// Coull do, so that it isn't 0 for a lot in which every seed sprouts, or none does.
fn sampling_error(center: Hundredths, sown: Seeds) -> Int {
  claim result * result <= 2_500 * sown

  // It's short of the exact figure by less than a hundredth of a seed.
  claim result >= 0
    and (result + 1) * (result + 1) * (sown + 4) * (sown + 4)
      > sown * (center + 200) * (100 * sown - center + 200)

  normal = center + 200
  others = 100 * sown - center + 200

  // The two have a fixed sum, so their product is largest when they're equal.
  prove (normal - others) * (normal - others) >= 0
  prove normal * others <= 2_500 * (sown + 4) * (sown + 4)  // This is the square of half the sum.
  variance = sown * normal * others / ((sown + 4) * (sown + 4))
  prove variance <= 2_500 * sown
  variance.isqrt()
}

// The z-score: how many spreads a count is above the median, rounded toward zero.
pub fn Consensus.score(self, count: Seeds) -> Figure {
  claim result.units.abs() * @spread.units <= 100 * (100 * count - @median.units).abs()
  claim (result.units.abs() + 1) * @spread.units > 100 * (100 * count - @median.units).abs()
  claim if 100 * count >= @median.units { result.units >= 0 } else { result.units <= 0 }

  Figure.units(100 * (100 * count - @median.units) / @spread.units)
}

// How many percentage points of the seeds sown a count is above the median, rounded toward zero.
pub fn Consensus.points(self, count: Seeds, sown: Seeds) -> Figure {
  require sown > 0
  claim result.units.abs() * sown <= 100 * (100 * count - @median.units).abs()
  claim (result.units.abs() + 1) * sown > 100 * (100 * count - @median.units).abs()
  claim if 100 * count >= @median.units { result.units >= 0 } else { result.units <= 0 }

  Figure.units(100 * (100 * count - @median.units) / sown)
}
