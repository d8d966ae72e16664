// The terms that closing.stet's claims use, and its lemmas.
part of closing

// Whether the submission is this laboratory's own entry and reports.
spec fn Submission.is_of(self, state: State, id: Str, lab: Str) -> Bool {
  @lab == lab
    and state.entry_of(id, lab) is some(entry)
    and @code == entry.codes.lab
    and @is_excused == entry.is_excused
    and @counts.a == state.reported(id, lab, :a)
    and @counts.b == state.reported(id, lab, :b)
    and (@counts.a is not none) == state.reports.has(report_key(id, lab, :a))
    and (@counts.b is not none) == state.reports.has(report_key(id, lab, :b))
}

// Whether closing needn't wait for this laboratory's report on this lot.
spec fn is_in(state: State, id: Str, round: Round, lab: Str, side: Side) -> Bool {
  round.lots.at(side).uniformity is :failed or state.reports.has(report_key(id, lab, side))
}

// Only a lot that passed counts, and a report isn't missing until it's due.
spec fn is_fair(marks: Pair<Mark>, lots: Pair<Lot>, is_due: Bool) -> Bool {
  (lots.a.uniformity is :passed or marks.a is :not_counted)
    and (lots.b.uniformity is :passed or marks.b is :not_counted)
    and (is_due or (marks.a is not :missing and marks.b is not :missing))
}

spec fn step_at(state: State, lab: Str, number: Int) -> Step? {
  state.history.row((lab, number))?.read(private_rows.read_as(lab))
}

spec fn steps_of(state: State, lab: Str) -> Int { state.history.count_in(:under(lab)) }

spec fn outcomes_in(state: State, id: Str) -> Int { state.outcomes.count_in(:under(id)) }

spec fn Record.is_new_step(self, before: State, after: State) -> Bool {
  before.history.row((@lab, @number)) is none
    and after.history.row((@lab, @number)) == Private(@lab, @step)
}

// The submissions have the counts that were reported, with none left out.
proof fn same_counts(state: State, id: Str, labs: [Text], submissions: [Submission], side: Side) {
  require labs.size == submissions.size
  require every at in 0..labs.size {
    submissions[at].counts.at(side) == state.reported(id, labs[at], side)
  }

  claim labs.filter_map(lab => state.reported(id, lab, side)?.normal)
    == submissions.filter_map(submission => submission.counts.at(side)?.normal)

  if labs.size > 0 {
    same_counts(state, id, labs[..labs.size - 1], submissions[..labs.size - 1], side)
  }
}

proof fn settled_from_all(
  state: State,
  id: Str,
  round: Round,
  submissions: [Submission],
  side: Side,
) {
  require round.lots.at(side).uniformity is not :unchecked
  require state.labs_in(id).size == submissions.size
  require every at, lab in state.labs_in(id) {
    submissions[at].counts.at(side) == state.reported(id, lab, side)
  }

  claim if settle(round, side, submissions) returns lot {
    state.has_consensus_of_all(id, round.sowing, lot, side)
  }

  same_counts(state, id, state.labs_in(id), submissions, side)
}

// At closing, a failed lot's marks already don't count, so the grade is the one that counts.
proof fn new_step_is_true(before: State, after: State, id: Str, record: Record) {
  require after.step_follows_grade(before, record.lab, record.number)
  require step_at(after, record.lab, record.number) == record.step and record.step.round_id == id
  require record.number == 1
    or (record.number > 1 and step_at(after, record.lab, record.number - 1) is not none)
  require record.number > 1 or step_at(after, record.lab, 0) is none
  require after.outcomes.row((id, record.step.code)) == record.outcome
  require after.rounds.row(id) is some(round)
    and round.closed_at is not none
    and is_fair(record.outcome.marks, round.lots, true)
  claim after.step_is_true(record.lab, record.number)
}

// Closing a round touches nothing that an earlier step follows from.
proof fn keeps_true_standings(before: State, after: State, id: Str) {
  require before.rounds.row(id)?.closed_at is none
  require every other: Text {
    other == id or after.rounds.row(other) == before.rounds.row(other)
  }

  require every key: (Text, Text) {
    key.0 == id or identical(after.outcomes.row(key), before.outcomes.row(key))
  }

  require every key: (Text, Int) {
    identical(after.history.row(key), before.history.row(key))
      or (before.history.row(key) is none and after.step_is_true(key.0, key.1))
  }

  claim if before.has_true_standings() { after.has_true_standings() }
}
