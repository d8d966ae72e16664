// What a late failure may change in a round, and the proofs that it leaves nobody worse off. These
// work it out afresh from the stored rows, and call nothing in uniformity.stet or
// late_failure.stet.
part of state

// Whether all that has changed in a round is that lots have failed, and each says that it did now.
fn only_fails_late(was: Round, round: Round, now: Moment) -> Bool {
  round == Round { ..was, lots: round.lots }
    and (round.lots.a == was.lots.a or round.lots.a.late_failure?.at == now)
    and (round.lots.b == was.lots.b or round.lots.b.late_failure?.at == now)
}

// What a laboratory's standing after this many rounds would be if no lot had failed late.
spec fn State.standing_by_closings(self, lab: Str, rounds: Int) -> Standing {
  if rounds <= 0 { return Standing {} }
  previous = @standing_by_closings(lab, rounds - 1)
  step = @step_of(lab, rounds) else return previous
  outcome = @outcomes.get((step.round_id, step.code)) else return previous
  previous.after(grading.grade(outcome.marks))
}

pub proof fn late_failures_never_hurt(state: State, lab: Str, number: Int) {
  require state.has_true_standings()
  claim if state.step_of(lab, number) is some(step) {
    step.standing.is_no_worse_than(state.standing_by_closings(lab, number))
  }

  if number > 1 { late_failures_never_hurt(state, lab, number - 1) }
}

// Whether no step has lost a pass, or become poor.
pub spec fn State.has_no_worse_grades(self, before: State) -> Bool {
  every key: (Text, Int) {
    if before.step_of(key.0, key.1) is some(was) {
      @step_of(key.0, key.1) is some(step)
        and @counted_grade(step) is some(now)
        and before.counted_grade(was) is some(then)
        and (now is not :poor or then is :poor)
        and (now is not :ungraded or then is :poor | :ungraded)
    }
  }
}

spec fn State.counted_grade(self, step: Step) -> Grade? {
  round = try @rounds.row(step.round_id)
  outcome = try @outcomes.row((step.round_id, step.code))
  lot.counted_grade(round.lots, outcome.marks)
}

pub proof fn no_worse_grades_never_hurt(before: State, after: State) {
  claim every key: (Text, Int) {
    if before.has_true_standings()
        and after.has_true_standings()
        and after.has_no_worse_grades(before) {
      after.step_is_no_worse(before, key.0, key.1)
    }
  } by {
    no_worse_up_to(before, after, key.0, key.1)
  }
}

proof fn no_worse_up_to(before: State, after: State, lab: Str, number: Int) {
  claim if before.has_true_standings()
      and after.has_true_standings()
      and after.has_no_worse_grades(before) {
    after.step_is_no_worse(before, lab, number)
  }

  if number > 1 { no_worse_up_to(before, after, lab, number - 1) }
}
