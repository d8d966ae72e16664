// Failing a lot after its round has closed, which works out the standings again in the same change.
// The outcomes stay as they were saved, and are read through `Round.marks_now`.
import server/private_rows { Private }
import ./access { Viewer }
import ./grading { Grade }
import ./lot { LateFailure, Lot }
import ./pair { Side }
import ./round { Round }
import ./standing { Standing }
import ./state { State, Step }

// Returns the round as it now is.
pub fn save(viewer: Viewer, edit state: State, id: Str, side: Side, failure: LateFailure) -> Round {
  var round = viewer.round(state, id)
  if round.lots.at(side).uniformity is :failed { return round }

  round.lots.at(side) = Lot {
    ..round.lots.at(side),
    uniformity: :failed,
    consensus: none,
    late_failure: failure,
  }

  state.rounds.put(id, round)
  for (lab, number) in state.history.all_with_key(it => it.round, id).keys() {
    redo_standings(viewer, edit state, lab, number)
  }

  round
}

// Works out a laboratory's standings again, from this step of its history on.
fn redo_standings(viewer: Viewer, edit state: State, lab: Str, first: Int) {
  var number = first
  loop {
    step = viewer.step(lab, state.history.get((lab, number)) else return)
    standing = standing_before(viewer, state, lab, number).after(counted_grade(viewer, state, step))

    // If this one is as it was, so are all that follow from it.
    if standing == step.standing { return }
    state.history.put((lab, number), Private(lab, Step { ..step, standing }))
    number += 1
  }
}

fn standing_before(viewer: Viewer, state: State, lab: Str, number: Int) -> Standing {
  if number == 1 { return Standing {} }
  stored =
    state.history.get((lab, number - 1)) else panic("a history is numbered from 1, with no gaps")
  viewer.step(lab, stored).standing
}

fn counted_grade(viewer: Viewer, state: State, step: Step) -> Grade {
  outcome =
    state.outcomes.get((step.round_id, step.code)) else panic("a step is saved with its outcome")
  viewer.round(state, step.round_id).counted_grade(outcome.marks)
}
