// The terms that trend.stet's claims use, and its lemmas.
part of trend

// Whether this sample was scored at closing, on a lot that hasn't failed since.
spec fn ClosedRound.has_score(self, side: Side) -> Bool {
  @outcome.marks.at(side) is :scored(_) and @round.lots.at(side).uniformity is not :failed
}

spec fn round_at(state: State, lab: Str, number: Int) -> ClosedRound? {
  step = try state.step_of(lab, number)
  round = try state.rounds.row(step.round_id)
  outcome = try state.outcomes.row((step.round_id, step.code))
  if round.closed_at is none { none } else { ClosedRound { id: step.round_id, round, outcome } }
}

// Going back from step `number`, the first `room` rounds that have a score and aren't set aside.
spec fn rounds_that_count(
  state: State,
  lab: Str,
  start: Text?,
  number: Int,
  room: Int,
) -> [ClosedRound] {
  claim result.size <= max(room, 0)

  if number <= 0 or room <= 0 { return [] }
  if round_at(state, lab, number) is some(closed)
      and (closed.has_score(:a) or closed.has_score(:b))
      and not (start is some(stamp) and closed.id < stamp) {
    [closed] + rounds_that_count(state, lab, start, number - 1, room - 1)
  } else {
    rounds_that_count(state, lab, start, number - 1, room)
  }
}

// Going back from action `number`, the stamp of the first that was accepted.
spec fn latest_stamp(state: State, lab: Str, number: Int) -> Text? {
  if number <= 0 { return none }
  if state.action_of(lab, number) is some(action) and action.decision?.is_accepted == true {
    action.stamp
  } else {
    latest_stamp(state, lab, number - 1)
  }
}

pub spec fn rounds_in_trend(state: State, lab: Str) -> [ClosedRound] {
  start = latest_stamp(state, lab, state.actions.count_under(lab))
  rounds_that_count(state, lab, start, state.history.count_under(lab), 6)
}

spec fn readings_of(rounds: [ScoredRound]) -> [Reading] {
  rounds.flat_map(round => copy round.readings)
}

// At least half of the values are on each side of it, or on it.
spec fn is_median(middle: Int, values: [Int]) -> Bool {
  2 * values.count(value => value <= middle) >= values.size
    and 2 * values.count(value => value >= middle) >= values.size
}

// If the scores of every round but one are within some range, so is the bias.
pub proof fn one_round_cannot_drag(rounds: [ClosedRound], wild: Int, low: Figure, high: Figure) {
  require every at, closed in rounds {
    at == wild or every side: Side {
      if closed.has_score(side) and closed.outcome.marks.at(side) is :scored(z) { low <= z <= high }
    }
  }

  claim if of_rounds(rounds) returns trend and trend.bias is some(bias) { low <= bias <= high }

  if scores_in(rounds) returns scored {
    few_are_outside(scored, wild, low, high)
    most_are_inside(readings_of(scored), low, high)
  }
}

// Two scores are too few to carry a median of six or more.
proof fn most_are_inside(readings: [Reading], low: Figure, high: Figure) {
  require readings.count(reading => not (low <= reading.z <= high)) <= 2
  claim every middle: Int {
    if readings.size >= 6 and is_median(middle, readings.map(reading => reading.z.units)) {
      low.units <= middle <= high.units
    }
  }
}

proof fn few_are_outside(rounds: [ScoredRound], wild: Int, low: Figure, high: Figure) {
  require every at, round in rounds {
    at == wild or every reading in round.readings { low <= reading.z <= high }
  }

  claim readings_of(rounds).count(reading => not (low <= reading.z <= high))
    <= if 0 <= wild < rounds.size { 2 } else { 0 }

  if rounds.size > 0 { few_are_outside(rounds[..rounds.size - 1], wild, low, high) }
}

spec fn have_same_closings(one: State, other: State) -> Bool {
  identical(one.history, other.history)
    and identical(one.outcomes, other.outcomes)
    and every id: Text {
      one.rounds.row(id) == other.rounds.row(id)
        or (one.rounds.row(id)?.closed_at is none and other.rounds.row(id)?.closed_at is none)
    }
}

// Which rounds are in a trend depends on the closed rounds and the actions alone.
pub proof fn same_rounds_in_trends(one: State, other: State) {
  require have_same_closings(one, other), identical(one.actions, other.actions)
  claim every lab: Text { rounds_in_trend(one, lab) == rounds_in_trend(other, lab) } by {
    same_stamp(one, other, lab, one.actions.count_under(lab))
    start = latest_stamp(one, lab, one.actions.count_under(lab))
    same_rounds(one, other, lab, start, one.history.count_under(lab), 6)
  }
}

proof fn same_stamp(one: State, other: State, lab: Str, number: Int) {
  require identical(one.actions, other.actions)
  claim latest_stamp(one, lab, number) == latest_stamp(other, lab, number)

  if number > 0 { same_stamp(one, other, lab, number - 1) }
}

proof fn same_rounds(one: State, other: State, lab: Str, start: Text?, number: Int, room: Int) {
  require have_same_closings(one, other)
  claim rounds_that_count(one, lab, start, number, room)
    == rounds_that_count(other, lab, start, number, room)

  if number > 0 {
    same_rounds(one, other, lab, start, number - 1, room)
    same_rounds(one, other, lab, start, number - 1, room - 1)
  }
}
