// The terms that trend.stet's claims use, and its lemmas.
part of trend

// Whether this sample was scored at closing, on a lot that hasn't failed since.
spec fn ClosedRound.counts(self, side: Side) -> Bool {
  @outcome.marks.at(side) is :scored(_) and @round.lots.at(side).uniformity is not :failed
}

spec fn round_at(state: State, lab: Str, number: Int) -> ClosedRound? {
  step = try state.step_of(lab, number)
  round = try state.rounds.row(step.round_id)
  outcome = try state.outcomes.row((step.round_id, step.code))
  if round.closed_at is none { none } else { ClosedRound { id: step.round_id, round, outcome } }
}

// Going back from step `number`, the first `room` rounds that have a score and aren't set aside.
pub spec fn rounds_that_count(
  state: State,
  lab: Str,
  start: Text?,
  number: Int,
  room: Int,
) -> [ClosedRound] {
  if number <= 0 or room <= 0 { return [] }
  if round_at(state, lab, number) is some(closed)
      and (closed.counts(:a) or closed.counts(:b))
      and not (start is some(stamp) and closed.id < stamp) {
    [closed] + rounds_that_count(state, lab, start, number - 1, room - 1)
  } else {
    rounds_that_count(state, lab, start, number - 1, room)
  }
}

spec fn have_same_closings(one: State, other: State) -> Bool {
  identical(one.history, other.history)
    and identical(one.outcomes, other.outcomes)
    and every id: Text {
      one.rounds.row(id) == other.rounds.row(id)
        or (one.rounds.row(id)?.closed_at is none and other.rounds.row(id)?.closed_at is none)
    }
}

// Which rounds are in a trend depends on the closed rounds alone.
pub proof fn only_closings_matter(one: State, other: State) {
  require have_same_closings(one, other)
  claim every lab: Text {
    every start: Text? {
      every number: Int {
        rounds_that_count(one, lab, start, number, 6)
          == rounds_that_count(other, lab, start, number, 6)
      }
    }
  } by {
    same_rounds(one, other, lab, start, number, 6)
  }
}

proof fn same_rounds(one: State, other: State, lab: Str, start: Text?, number: Int, room: Int) {
  require have_same_closings(one, other)
  claim rounds_that_count(one, lab, start, number, room)
    == rounds_that_count(other, lab, start, number, room)

  if number > 0 {
    same_rounds(one, other, lab, start, number - 1, room)
    same_rounds(one, other, lab, start, number - 1, room - 1)
  }
}
