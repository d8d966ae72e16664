// A laboratory's trend over its last few rounds, which shows a bias too small for one round to
// show. It's worked out whenever it's asked for and never saved, so a late failure moves it at
// once.
part proofs/trend

import json { Json }
import ./access { Viewer }
import ./consensus { Figure, median }
import ./grading { Score }
import ./lot
import ./pair { Side }
import ./round { Round }
import ./state { Outcome, State, Step }

const max_rounds = 6
const min_scores = 6

// These are in hundredths.
const bias_limit = 100
const erratic_limit = 120

pub type Finding = too_few | steady | reads_high | reads_low | erratic

// `rounds` has the latest first. With too few scores, there are no figures.
pub data Trend is Json {
  finding: Finding,
  rounds: List<Text>,
  scores: Int,
  bias: Figure? = none,
  scatter: Figure? = none,
  points: Figure? = none,
}

// How far one sample was from its lot's median, in spreads and in percentage points.
data Reading { z: Score, points: Figure }

data ScoredRound { id: Text, readings: List<Reading> } where 1 <= readings.size <= 2

// A round that has closed, and what the laboratory found in it.
pub data ClosedRound { id: Text, round: Round, outcome: Outcome }

pub fn of_lab(viewer: Viewer, state: State, lab: Str) -> Trend {
  require viewer.is_coordinator or viewer.id == lab
  claim result == of_rounds(rounds_in_trend(state, lab))

  rounds = latest_rounds(viewer, state, lab, fresh_start(viewer, state, lab)) catch _ {
    panic("a laboratory can read its own rows, and the rounds in its history")
  }

  of_rounds(rounds)
}

pub fn of_rounds(rounds: [ClosedRound]) -> Trend {
  claim result.rounds == rounds.map(closed => copy closed.id)

  summarize(scores_in(rounds))
}

fn scores_in(rounds: [ClosedRound]) -> List<ScoredRound> {
  rounds.map(closed => ScoredRound { id: closed.id, readings: closed.readings() })
}

// The stamp of the latest action that was accepted.
fn fresh_start(viewer: Viewer, state: State, lab: Str) -> Text? {
  claim if succeeds {
    result == latest_stamp(state, lab, state.actions.count_under(lab))
  }

  sent = state.actions.count_under(lab)
  for number in reverse 1..sent + 1 {
    invariant latest_stamp(state, lab, number - 1) == latest_stamp(state, lab, sent)

    action = viewer.nth_action(state, lab, number)
    if action.state() is :accepted { return action.stamp }
  }

  none
}

// The last rounds to close in which the laboratory still has a score, latest first.
fn latest_rounds(viewer: Viewer, state: State, lab: Str, start: Text?) -> List<ClosedRound> {
  claim if succeeds {
    result == rounds_that_count(state, lab, start, state.history.count_under(lab), 6)
  }

  steps = state.history.count_under(lab)
  var rounds = List<ClosedRound>()
  for number in reverse 1..steps + 1 {
    invariant rounds.size < 6
    invariant rounds + rounds_that_count(state, lab, start, number - 1, 6 - rounds.size)
      == rounds_that_count(state, lab, start, steps, 6)

    step = viewer.nth_step(state, lab, number)

    // Rounds close in any order, so one that opened since the start may be behind this one.
    if start is some(stamp) and step.round_id < stamp { continue }
    closed = closed_round(viewer, state, step)
    if not closed.readings().is_empty() { rounds.push(closed) }
    if rounds.size == max_rounds { break }
  }

  rounds
}

fn closed_round(viewer: Viewer, state: State, step: Step) -> ClosedRound {
  round = viewer.round(state, step.round_id)
  if not round.is_closed() { panic("a step is saved when its round closes") }
  ClosedRound { id: step.round_id, round, outcome: state.outcome_of(step) }
}

fn ClosedRound.readings(self) -> List<Reading> {
  claim result.is_empty() == not (@has_score(:a) or @has_score(:b))
  claim result.size == Side.all.count(side => @has_score(side))
  claim every reading in result {
    any side: Side {
      @has_score(side) and @outcome.marks.at(side).score() == reading.z
    }
  }

  marks = lot.marks_now(@round.lots, @outcome.marks)
  Side.all.filter_map(side => {
    z = try marks.at(side).score()
    count = @outcome.counts.at(side)?.normal else panic("a score comes from a count")
    found = @round.lots.at(side).consensus else panic("a score comes from a consensus")
    Reading { z, points: found.points(count, @round.sowing.seeds()) }
  })
}

fn summarize(rounds: [ScoredRound]) -> Trend {
  claim result.scores == readings_of(rounds).size
  claim (result.finding is :too_few) == (result.scores < 6)
  claim every figure in [result.bias, result.scatter, result.points] {
    (figure is none) == (result.scores < 6)
  }

  claim if result.bias is some(bias)
      and result.scatter is some(scatter)
      and result.points is some(points) {
    is_median(bias.units, readings_of(rounds).map(reading => reading.z.units))
      and is_median(
        scatter.units,
        readings_of(rounds).map(reading => (reading.z.units - bias.units).abs()),
      )
      and is_median(points.units, readings_of(rounds).map(reading => reading.points.units))
      and result.finding
        == finding(bias.units, scatter.units, readings_of(rounds).map(reading => reading.z.units))
  }

  // Nobody is told of a bias that a quarter of their scores contradict.
  claim if result.finding is :reads_high {
    4 * readings_of(rounds).map(reading => reading.z.units).count(z => z <= -100) < result.scores
  }

  claim if result.finding is :reads_low {
    4 * readings_of(rounds).map(reading => reading.z.units).count(z => z >= 100) < result.scores
  }

  ids = rounds.map(round => copy round.id)
  readings = rounds.flat_map(round => copy round.readings)
  if readings.size < min_scores {
    return Trend { finding: :too_few, rounds: ids, scores: readings.size }
  }

  scores = readings.map(reading => reading.z.units)
  bias = median(scores)
  scatter = median(readings.map(reading => (reading.z.units - bias).abs()))
  Trend {
    finding: finding(bias, scatter, scores),
    rounds: ids,
    scores: readings.size,
    bias: Figure.units(bias),
    scatter: Figure.units(scatter),
    points: Figure.units(median(readings.map(reading => reading.points.units))),
  }
}

// `scores` are those that the two figures were worked out from.
fn finding(bias: Int, scatter: Int, scores: [Int]) -> Finding {
  claim (result is :reads_high)
    == (bias >= 100 and bias > scatter and 4 * scores.count(z => z <= -100) < scores.size)
  claim (result is :reads_low)
    == (bias <= -100 and -bias > scatter and 4 * scores.count(z => z >= 100) < scores.size)
  claim if result is not :reads_high | :reads_low {
    result == if scatter >= 120 or bias.abs() >= 120 { :erratic } else { :steady }
  }

  // The scores that are on the other side can be too few to show in `scatter`.
  opposite = if bias > 0 {
    scores.count(z => z <= -bias_limit)
  } else {
    scores.count(z => z >= bias_limit)
  }

  if bias.abs() >= bias_limit and bias.abs() > scatter and 4 * opposite < scores.size {
    return if bias > 0 { :reads_high } else { :reads_low }
  }

  if max(scatter, bias.abs()) >= erratic_limit { :erratic } else { :steady }
}
