// Closing a round, which unseals its reports, scores them and moves each laboratory's standing, all
// in one change.
import error
import server/private_rows { Private }
import server/saved_state { Tx }
import ./access { Viewer }
import ./grading
import ./pair { Pair, Side }
import ./round { Round }
import ./state { Outcome, report_key, State, Step }
import ./trays { Totals }

// One laboratory's entry and reports.
data Submission { lab: Text, code: Text, is_excused: Bool, counts: Pair<Totals?> }

pub fn close(edit state: State, tx: Tx, id: Str) {
  viewer = access.writer_for(tx)
  var round = viewer.round(state, id)
  check_ready(viewer, state, id, round, tx.now)

  // The reports can't be read until the round is saved as closed.
  round.closed_at = tx.now
  state.rounds.put(id, round)
  submissions = state.labs_in(id).map(lab => unseal(viewer, state, id, lab))

  lots = Pair.of(side => {
    counts = submissions.filter_map(submission => submission.counts.at(side)?.normal)
    round.lots.at(side).settled(counts, round.sowing.seeds())
  })

  state.rounds.put(id, Round { ..round, lots })
  for submission in submissions {
    Submission { lab, code, is_excused, counts } = submission
    marks = Pair.of(side => lots.at(side).mark(counts.at(side)?.normal, is_excused))
    state.outcomes.insert((id, code), Outcome { counts, marks })
    standing = viewer.standing(state, lab).after(grading.grade(marks))
    number = state.history.count_under(lab) + 1
    state.history.insert((lab, number), Private(lab, Step { round_id: id, code, standing }))
  }
}

fn check_ready(viewer: Viewer, state: State, id: Str, round: Round, now: Moment) {
  round.check_open()
  if Side.all.any(side => round.lots.at(side).uniformity is :unchecked) {
    fail error.conflict("both lots need a uniformity check first", code: "lot_unchecked")
  }

  if not round.is_past_due(now)
      and state.labs_in(id).any(lab => owes_report(viewer, state, id, round, lab)) {
    fail error.conflict("a laboratory still has time to report", code: "reports_awaited")
  }
}

fn owes_report(viewer: Viewer, state: State, id: Str, round: Round, lab: Str) -> Bool {
  not viewer.entry(state, id, lab).is_excused and Side.all.any(side => {
    round.lots.at(side).uniformity is not :failed
      and not state.reports.has(report_key(id, lab, side))
  })
}

fn unseal(viewer: Viewer, state: State, id: Str, lab: Str) -> Submission {
  entry = viewer.entry(state, id, lab)
  counts =
    Pair.of(side => access.unseal(state, id, lab, side).map(report => trays.totals(report.trays)))
  Submission { lab, code: entry.codes.lab, is_excused: entry.is_excused, counts }
}
