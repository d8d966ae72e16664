// What has to be true after a lot fails late. Like closing_rules.stet, these work it out afresh
// from the stored rows, call nothing in late_failure.stet, and are public only for claims.
part of state

// Whether all that has changed in a round is that lots have failed, and each says that it did now.
fn only_fails_late(was: Round, round: Round, now: Moment) -> Bool {
  round == Round { ..was, lots: round.lots }
    and (round.lots.a == was.lots.a or round.lots.a.late_failure?.at == now)
    and (round.lots.b == was.lots.b or round.lots.b.late_failure?.at == now)
}

pub fn State.step_of(self, lab: Str, number: Int) -> Step? {
  @history.get((lab, number))?.read(private_rows.read_as(lab))
}

// Whether this step, if there is one, moves the standing by the grade that counts today.
pub fn State.step_is_up_to_date(self, lab: Str, number: Int) -> Bool {
  step = @step_of(lab, number) else return true
  round = @rounds.get(step.round_id) else return false
  outcome = @outcomes.get((step.round_id, step.code)) else return false
  previous = if number <= 1 {
    Standing {}
  } else {
    @step_of(lab, number - 1)?.standing else return false
  }

  step.standing == previous.after(lot.counted_grade(round.lots, outcome.marks))
}

// Whether a step that has changed is still for the same outcome, and it and the next are up to
// date.
pub fn State.step_is_corrected(self, before: State, lab: Str, number: Int) -> Bool {
  was = before.step_of(lab, number) else return false
  step = @step_of(lab, number) else return false
  step == Step { ..was, standing: step.standing }
    and @step_is_up_to_date(lab, number)
    and @step_is_up_to_date(lab, number + 1)
}
