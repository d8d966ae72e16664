// Closing a round, which unseals its reports, scores them and moves each laboratory's standing, all
// in one change. The claims here are what `State.rules` needs for its proofs.
part proofs/closing

import error
import server/private_rows { Private }
import server/saved_state { Tx }
import ./access { Viewer }
import ./grading { Mark }
import ./lot { Lot }
import ./pair { Pair, Side }
import ./round { Round }
import ./standing { Standing }
import ./state { Outcome, report_key, State, Step }
import ./trays { Totals }

// One laboratory's entry and reports.
data Submission { lab: Text, code: Text, is_excused: Bool, counts: Pair<Totals?> }

// What closing saves about one laboratory. `number` is the step's place in its history.
data Record { lab: Text, outcome: Outcome, number: Int, step: Step }

pub fn close(edit state: State, tx: Tx, id: Str) {
  claim if succeeds {
    state.rounds.row(id) is some(round)
      and state.has_consensus_of_all(id, round.sowing, round.lots.a, :a)
      and state.has_consensus_of_all(id, round.sowing, round.lots.b, :b)
  }

  claim if succeeds {
    state.rounds.row(id) is some(round)
      and outcomes_in(state, id) == outcomes_in(old state, id) + state.labs_in(id).size
      and every lab in state.labs_in(id) { state.has_own_outcome(id, round.lots, lab) }
  }

  claim if succeeds {
    state.rounds.row(id) is some(round) and every key: (Text, Text) {
      identical(state.outcomes.row(key), (old state).outcomes.row(key))
        or (key.0 == id
          and state.outcomes.row(key) is some(outcome)
          and is_fair(outcome.marks, round.lots, tx.now >= round.due))
    }
  }

  claim if succeeds {
    every lab in state.labs_in(id) { state.has_one_new_step(old state, id, lab) }
  }

  claim if succeeds {
    every key: (Text, Int) {
      identical(state.history.row(key), (old state).history.row(key))
        or ((old state).history.row(key) is none
          and state.step_follows_grade(old state, key.0, key.1))
    }
  }

  claim if succeeds and (old state).has_true_standings() { state.has_true_standings() }

  viewer = access.writer_for(tx)
  var round = viewer.round(state, id)
  check_ready(viewer, state, id, round, tx.now)
  spec is_due = tx.now >= round.due

  // The reports can't be read until the round is saved as closed.
  round.closed_at = tx.now
  state.rounds.put(id, round)
  labs = state.labs_in(id)
  submissions = labs.map(lab => unseal(viewer, state, id, lab))

  lots = Pair.of(side => settle(round, side, submissions))
  spec unsettled = round
  state.rounds.put(id, Round { ..round, lots })
  records = submissions.map(submission => record_for(viewer, state, id, lots, submission))
  prove every at in 0..labs.size {
    submissions[at].lab == labs[at] and records[at].lab == labs[at]
  }

  prove every record in records { is_fair(record.outcome.marks, lots, is_due) }

  save_outcomes(edit state, id, records)
  save_steps(edit state, records)

  // What was worked out for each laboratory is what the rules now find in the tables.
  prove state.labs_in(id) == labs
  proof settled_from_all(state, id, unsettled, submissions, :a)
  proof settled_from_all(state, id, unsettled, submissions, :b)
  prove every at in 0..labs.size {
    step_at(state, labs[at], records[at].number) == records[at].step
  }

  prove every at in 0..labs.size { state.has_one_new_step(old state, id, labs[at]) }
  prove every at in 0..labs.size {
    step_at(state, labs[at], records[at].number - 1)
      == step_at(old state, labs[at], records[at].number - 1)
  }

  prove every record in records {
    state.step_follows_grade(old state, record.lab, record.number)
  }

  prove every at in 0..labs.size {
    records[at].number >= 1 and step_at(state, labs[at], 0) == step_at(old state, labs[at], 0)
  }

  prove every at in 0..labs.size { state.step_is_true(labs[at], records[at].number) } by {
    new_step_is_true(old state, state, id, records[at])
  }

  proof keeps_true_standings(old state, state, id)
}

fn check_ready(viewer: Viewer, state: State, id: Str, round: Round, now: Moment) {
  claim if succeeds and now < round.due {
    every lab in state.labs_in(id) {
      state.entry_of(id, lab)?.is_excused == true
        or (is_in(state, id, round, lab, :a) and is_in(state, id, round, lab, :b))
    }
  }

  round.check_open()
  if Side.all.any(side => round.lots.at(side).uniformity is :unchecked) {
    fail error.conflict("both lots need a uniformity check first", code: "lot_unchecked")
  }

  if not round.is_past_due(now)
      and state.labs_in(id).any(lab => owes_report(viewer, state, id, round, lab)) {
    fail error.conflict("a laboratory still has time to report", code: "reports_awaited")
  }
}

fn owes_report(viewer: Viewer, state: State, id: Str, round: Round, lab: Str) -> Bool {
  not viewer.entry(state, id, lab).is_excused and Side.all.any(side => {
    round.lots.at(side).uniformity is not :failed
      and not state.reports.has(report_key(id, lab, side))
  })
}

fn unseal(viewer: Viewer, state: State, id: Str, lab: Str) -> Submission {
  claim if succeeds { result.is_of(state, id, lab) }

  entry = viewer.entry(state, id, lab)
  counts =
    Pair.of(side => access.unseal(state, id, lab, side).map(report => trays.totals(report.trays)))
  Submission { lab, code: entry.codes.lab, is_excused: entry.is_excused, counts }
}

fn settle(round: Round, side: Side, submissions: [Submission]) -> Lot {
  counts = submissions.filter_map(submission => submission.counts.at(side)?.normal)
  round.lots.at(side).settled(counts, round.sowing.seeds())
}

fn record_for(viewer: Viewer, state: State, id: Str, lots: Pair<Lot>, own: Submission) -> Record {
  claim if succeeds {
    result.lab == own.lab
      and result.outcome.counts == own.counts
      and lots.a.mark(own.counts.a?.normal, own.is_excused) returns _
      and lots.b.mark(own.counts.b?.normal, own.is_excused) returns _
      and result.outcome.marks.a == lots.a.mark(own.counts.a?.normal, own.is_excused)
      and result.outcome.marks.b == lots.b.mark(own.counts.b?.normal, own.is_excused)
  }

  claim if succeeds {
    previous = step_at(state, own.lab, result.number - 1)?.standing else Standing {}
    result.number == steps_of(state, own.lab) + 1
      and (result.number == 1 or step_at(state, own.lab, result.number - 1) is not none)
      and result.step.round_id == id
      and result.step.code == own.code
      and result.step.standing == previous.after(grading.grade(result.outcome.marks))
  }

  Submission { lab, code, is_excused, counts } = own
  marks = Pair.of(side => lots.at(side).mark(counts.at(side)?.normal, is_excused))
  standing = viewer.standing(state, lab).after(grading.grade(marks))
  Record {
    lab,
    outcome: Outcome { counts, marks },
    number: state.history.count_under(lab) + 1,
    step: Step { round_id: id, code, standing },
  }
}

fn save_outcomes(edit state: State, id: Str, records: [Record]) {
  claim state.outcomes.has_same_origin((old state).outcomes)
  claim outcomes_in(state, id) == outcomes_in(old state, id) + records.size
  claim every record in records { state.outcomes.row((id, record.step.code)) == record.outcome }
  claim every key: (Text, Text) {
    identical(state.outcomes.row(key), (old state).outcomes.row(key))
      or any record in records { key == (id, record.step.code) }
  }

  for done, record in records {
    invariant outcomes_in(state, id) == outcomes_in(old state, id) + done

    state.outcomes.insert((id, record.step.code), record.outcome)
  }
}

fn save_steps(edit state: State, records: [Record]) {
  proved require records.all_distinct(record => record.lab)
  claim state.history.has_same_origin((old state).history)
  claim every record in records {
    steps_of(state, record.lab) == steps_of(old state, record.lab) + 1
  }

  claim every record in records { record.is_new_step(old state, state) }
  claim every key: (Text, Int) {
    identical(state.history.row(key), (old state).history.row(key))
      or any record in records { key == (record.lab, record.number) }
  }

  for done, record in records {
    invariant every at in 0..records.size {
      steps_of(state, records[at].lab)
        == steps_of(old state, records[at].lab) + if at < done { 1 } else { 0 }
    }

    invariant every at in 0..done { records[at].is_new_step(old state, state) }
    invariant every key: (Text, Int) {
      identical(state.history.row(key), (old state).history.row(key))
        or any at in 0..done { key == (records[at].lab, records[at].number) }
    }

    state.history.insert((record.lab, record.number), Private(record.lab, record.step))
  }
}
