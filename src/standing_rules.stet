// The rules on each laboratory's history, and the standings in it. They work it out afresh from the
// stored rows, and call nothing in closing.stet or late_failure.stet.
part of state

fn keep_standing_rules(before: State, after: State, edit tx: Tx) {
  State { rounds, history, .. } = after

  standing_follows_grades = history.all_changes(before.history, ((lab, number), old_step, _) => {
    if old_step is none {
      after.step_follows_grade(before, lab, number)
    } else {
      after.step_is_corrected(before, lab, number)
    }
  })

  kept_standing_follows_grades =
    tx.keeps_rule("a standing moves only by the laboratory's own grades", standing_follows_grades)
  proved require kept_standing_follows_grades

  one_step_each = all_closings(before, after, (id, _) => {
    after.labs_in(id).all(lab => after.has_one_new_step(before, id, lab))
  })

  kept_one_step_each =
    tx.keeps_rule("closing adds one step to each laboratory's history", one_step_each)
  proved require kept_one_step_each

  late_failures_reach_standings = rounds.all_changes(before.rounds, (id, _, _) => {
    not before.is_closed(id)
      or after.steps_in(id).all(((lab, number)) => after.step_is_up_to_date(lab, number))
  })

  kept_late_failures_reach_standings = tx.keeps_rule(
    "a late failure corrects the standing of each laboratory in the round",
    late_failures_reach_standings,
  )
  proved require kept_late_failures_reach_standings

  // Like the others, this is checked on every change. But it's a `guard_rule`, since it can only be
  // proved of a store whose standings were true before the change.
  standings_never_worsen = history.all_changes(before.history, ((lab, number), _, _) => {
    after.step_is_no_worse(before, lab, number)
  })

  tx.guard_rule("no saved standing gets worse", standings_never_worsen)
  if not tx.skips_proof {
    proved require if before.has_true_standings() { standings_never_worsen }
  }
}

pub fn State.step_of(self, lab: Str, number: Int) -> Step? {
  @history.get((lab, number))?.read(private_rows.read_as(lab))
}

pub fn State.has_one_new_step(self, before: State, id: Str, lab: Str) -> Bool {
  number = @history.count_under(lab)
  number == before.history.count_under(lab) + 1
    and @history.get((lab, number))?.read(private_rows.read_as(lab))?.round_id == id
}

// Whether this step is for a round that was open, and moves the standing by the laboratory's grade.
pub fn State.step_follows_grade(self, before: State, lab: Str, number: Int) -> Bool {
  reader = private_rows.read_as(lab)
  step = @history.get((lab, number))?.read(reader) else return false
  outcome = @outcomes.get((step.round_id, step.code)) else return false
  previous = @history.get((lab, number - 1))?.read(reader)?.standing else Standing {}
  not before.is_closed(step.round_id)
    and @entry_of(step.round_id, lab)?.codes.lab == step.code
    and step.standing == previous.after(grading.grade(outcome.marks))
}

// Whether this step, if there is one, moves the standing by the grade that counts today.
pub fn State.step_is_up_to_date(self, lab: Str, number: Int) -> Bool {
  step = @step_of(lab, number) else return true
  round = @rounds.get(step.round_id) else return false
  outcome = @outcomes.get((step.round_id, step.code)) else return false
  previous = if number <= 1 {
    Standing {}
  } else {
    @step_of(lab, number - 1)?.standing else return false
  }

  step.standing == previous.after(lot.counted_grade(round.lots, outcome.marks))
}

// Whether a step that has changed is still for the same outcome, and it and the next are up to
// date.
pub fn State.step_is_corrected(self, before: State, lab: Str, number: Int) -> Bool {
  was = before.step_of(lab, number) else return false
  step = @step_of(lab, number) else return false
  step == Step { ..was, standing: step.standing }
    and @step_is_up_to_date(lab, number)
    and @step_is_up_to_date(lab, number + 1)
}

// Whether this step, if there was one, has no worse a standing than it had.
pub fn State.step_is_no_worse(self, before: State, lab: Str, number: Int) -> Bool {
  was = before.step_of(lab, number) else return true
  @step_of(lab, number) is some(step) and step.standing.is_no_worse_than(was.standing)
}

// Every standing in every history follows from the grades that count today. A new store starts out
// like this, and `State.rules` ends by proving that each change keeps it so.
pub spec fn State.has_true_standings(self) -> Bool {
  every key: (Text, Int) { @step_is_true(key.0, key.1) }
}

pub spec fn State.step_is_true(self, lab: Str, number: Int) -> Bool {
  if @step_of(lab, number) is some(step) {
    number >= 1 and @is_closed(step.round_id) and @step_is_up_to_date(lab, number)
  }
}

pub proof fn new_state_has_true_standings() { claim State {}.has_true_standings() }
