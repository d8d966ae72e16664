// A plain version of the scoring, standings, trends and corrections, written from README.md and
// NOTES.md. It gives what the service should publish, and shares no code or types with the service,
// so keep it that way.
import json { Json }

type Figure = Decimal(2)

pub data Counts is Json { normal: Int, abnormal: Int, ungerminated: Int }

// What one laboratory did in a round. It has the trays that it last reported on lots A and B.
pub data Part { is_excused: Bool, trays: [List<Counts>?; 2] }

pub data ModelRound { sown: Int, passed: [Bool; 2], parts: List<Part> }

data Agreed is Json { median: Figure, spread: Figure }
data Sample is Json { counts: Counts?, z: Figure?, mark: Text }
data Samples is Json { a: Sample, b: Sample }
data Verdict is Json { pattern: Text, bias: Figure, scatter: Figure }
pub data Published is Json { code: Text, grade: Text, diagnosis: Verdict?, samples: Samples }

fn added_up(trays: [Counts]) -> Counts {
  Counts {
    normal: trays.sum(tray => tray.normal),
    abnormal: trays.sum(tray => tray.abnormal),
    ungerminated: trays.sum(tray => tray.ungerminated),
  }
}

fn middle(values: [Int]) -> Int {
  sorted = values.sorted()
  half = sorted.size / 2
  if sorted.size % 2 == 1 { sorted[half] } else { (sorted[half - 1] + sorted[half]) / 2 }
}

fn agreed(round: ModelRound, lot: Int) -> Agreed? {
  found = round.parts.filter_map(part => part.trays[lot].map(trays => 100 * added_up(trays).normal))
  if not round.passed[lot] or found.size < 5 { return none }

  median = middle(found)
  observed = middle(found.map(value => (value - median).abs())) * 14_826 / 10_000

  // The most whole hundredths whose square is within n·p·(1 − p).
  (n, above, below) = (round.sown, median + 200, 100 * (round.sown + 4))
  var chance = 0
  while (chance + 1).pow(2) * below.pow(2) <= 10_000 * n * above * (below - above) { chance += 1 }
  Agreed { median: Figure.units(median), spread: Figure.units(max(observed, chance)) }
}

pub fn consensus_json(round: ModelRound, lot: Int) -> Text { json.encode(agreed(round, lot)) }

fn sample(round: ModelRound, part: Part, lot: Int) -> Sample {
  counts = part.trays[lot].map(trays => added_up(trays))
  if not round.passed[lot] { return Sample { counts, z: none, mark: "not_counted" } }
  normal = counts?.normal else return Sample {
    counts,
    z: none,
    mark: if part.is_excused { "excused" } else { "missing" },
  }

  Agreed { median, spread } = agreed(round, lot)
    else return Sample { counts, z: none, mark: "not_counted" }

  z = Figure.units(100 * (100 * normal - median.units) / spread.units)
  mark = if -2 <= z <= 2 { "satisfactory" } else if -3 < z < 3 { "questionable" } else { "poor" }
  Sample { counts, z, mark }
}

fn verdict(a: Figure, b: Figure) -> Verdict {
  (low, high) = (min(a.units, b.units), max(a.units, b.units))
  pattern = if low >= -200 and high <= 200 {
    "on_target"
  } else if low > 200 or (low > 0 and 2 * low >= high) {
    "reads_high"
  } else if high < -200 or (high < 0 and 2 * high <= low) {
    "reads_low"
  } else {
    "erratic"
  }

  Verdict { pattern, bias: Figure.units((low + high) / 2), scatter: Figure.units((high - low) / 2) }
}

pub fn outcome(round: ModelRound, part: Part, code: Str) -> Published {
  (a, b) = (sample(round, part, 0), sample(round, part, 1))
  marks = [a.mark, b.mark].map(mark => if mark == "missing" { "poor" } else { copy mark })
  grade = ["poor", "questionable", "satisfactory"].first_where(worst => marks.has(worst))
  diagnosis = if a.z is some(on_a) and b.z is some(on_b) { verdict(on_a, on_b) } else { none }
  Published { code, grade: grade else "ungraded", diagnosis, samples: Samples { a, b } }
}

// The grade that goes toward a standing. A round that late failures have left ungraded still counts
// for a laboratory that passed on either sample.
pub fn counted(at_closing: Published, now: Published) -> Text {
  marks = [at_closing.samples.a.mark, at_closing.samples.b.mark]
  has_pass = marks.any(mark => mark is "satisfactory" | "questionable")
  if now.grade == "ungraded" and has_pass { "satisfactory" } else { copy now.grade }
}

// The standing of a laboratory that has had these grades, oldest first. It looks back as far as the
// last two passes in a row.
pub fn standing_json(grades: [Text]) -> Text {
  is_poor = grades.filter(grade => grade != "ungraded").map(grade => grade == "poor")
  var poor_rounds = 0
  for at in reverse 0..is_poor.size {
    if at > 0 and not is_poor[at] and not is_poor[at - 1] { break }
    if is_poor[at] { poor_rounds += 1 }
  }

  status = ["clear", "warned", "probation"][min(poor_rounds, 2)]
  to_clear = if poor_rounds == 0 { 0 } else if is_poor.last() == true { 2 } else { 1 }
  json.object().put("status", status).put("rounds_to_clear", to_clear).finish()
}

// What one of a laboratory's rounds has for its trend: the `z` and the points of each scored
// sample, in hundredths.
pub data Scored { round: Text, z: List<Int> = [], points: List<Int> = [] }

data Trend is Json {
  finding: Text,
  rounds: List<Text>,
  scores: Int,
  bias: Figure? = none,
  scatter: Figure? = none,
  points: Figure? = none,
}

pub fn scored(id: Str, round: ModelRound, part: Part) -> Scored {
  var found = Scored { round: id }
  for lot in 0..2 {
    shown = sample(round, part, lot)
    if shown.z is some(z) and shown.counts is some(counts) and agreed(round, lot) is some(all) {
      found.z.push(z.units)
      found.points.push((10_000 * counts.normal - 100 * all.median.units) / round.sown)
    }
  }

  found
}

// Takes a laboratory's rounds in the order that they closed.
pub fn trend_json(closed: [Scored]) -> Text {
  used = closed.filter(round => round.z.size > 0).last_items(6).reversed()
  (rounds, z) = (used.map(round => copy round.round), used.flat_map(round => copy round.z))
  if z.size < 6 {
    return json.encode(Trend { finding: "too_few", rounds, scores: z.size })
  }

  bias = Figure.units(middle(z))
  scatter = Figure.units(middle(z.map(score => (score - bias.units).abs())))
  points = Figure.units(middle(used.flat_map(round => copy round.points)))
  (highs, lows) = (z.count(score => score >= 100), z.count(score => score <= -100))
  finding = if bias >= 1 and bias > scatter and 4 * lows < z.size {
    "reads_high"
  } else if bias <= -1 and -bias > scatter and 4 * highs < z.size {
    "reads_low"
  } else if scatter >= 1.2 or bias >= 1.2 or bias <= -1.2 {
    "erratic"
  } else {
    "steady"
  }

  json.encode(Trend { finding, rounds, scores: z.size, bias, scatter, points })
}

// What a correction can change in a round. `sowing` is the trays, and the seeds in each.
pub data Terms { title: Text, due: Moment, sowing: (Int, Int) }

// Why a round can't be corrected from `was` to `wanted`, or none if it can.
pub fn correction_refusal(
  was: Terms,
  wanted: Terms,
  now: Moment,
  is_closed: Bool,
  has_report: Bool,
) -> Text? {
  if is_closed { return "409 closed" }
  if wanted.due < was.due or was.due < wanted.due <= now { return "400 bad_deadline" }
  if wanted.due != was.due and wanted.due - now > 24h * 366 { return "400 bad_deadline" }
  if has_report and wanted.sowing != was.sowing { return "409 has_reports" }
  none
}
