// Failing a lot after its round has closed, which works out the standings again in the same change.
// The outcomes stay as they were saved, and are read through `lot.marks_now`.
import server/private_rows { Private }
import ./access { Viewer }
import ./grading { Grade }
import ./lot { LateFailure, Lot }
import ./pair { Side }
import ./round { Round }
import ./state { no_worse_grades_never_hurt, State, Step }

// Returns the round as it now is.
pub fn save(viewer: Viewer, edit state: State, id: Str, side: Side, failure: LateFailure) -> Round {
  // It's saved as it was given, and for that lot alone, unless the lot had failed already.
  claim if succeeds {
    (old state).rounds.row(id) is some(was)
      and state.rounds.row(id) == result
      and result.lots.at(side).uniformity is :failed
      and if was.lots.at(side).uniformity is :failed {
        identical(state, old state)
      } else {
        result.lots.at(side).late_failure == failure
          and every other: Side { other == side or result.lots.at(other) == was.lots.at(other) }
      }
  }

  claim if succeeds { identical(state, old state) or is_up_to_date(state, id) }

  // Nobody is worse off than they were just before it.
  claim if succeeds and (old state).has_true_standings() {
    every key: (Text, Int) { state.step_is_no_worse(old state, key.0, key.1) }
  }

  var round = viewer.round(state, id)
  if round.lots.at(side).uniformity is :failed { return round }

  round.lots.at(side) = Lot {
    ..round.lots.at(side),
    uniformity: :failed,
    consensus: none,
    late_failure: failure,
  }

  state.rounds.put(id, round)
  redo_steps(viewer, edit state, state.steps_in(id))

  // The standings still follow from the grades that count, and none of those has got worse.
  prove if (old state).has_true_standings() { state.has_true_standings() }
  prove if (old state).has_true_standings() { state.has_no_worse_grades(old state) }
  proof no_worse_grades_never_hurt(old state, state)
  round
}

spec fn only_corrects(before: State, after: State) -> Bool {
  after.history.has_same_origin(before.history) and every key: (Text, Int) {
    identical(after.history.row(key), before.history.row(key))
      or after.step_is_corrected(before, key.0, key.1)
  }
}

spec fn is_up_to_date(state: State, id: Str) -> Bool {
  every key: (Text, Int) {
    state.step_of(key.0, key.1)?.round_id != id or state.step_is_up_to_date(key.0, key.1)
  }
}

// Works out the standings again from each of these steps on. They're given by their keys.
pub fn redo_steps(viewer: Viewer, edit state: State, keys: [(Text, Int)]) {
  claim if succeeds {
    only_corrects(old state, state) and every key in keys { state.step_is_up_to_date(key.0, key.1) }
  }

  // Standings that are right already are left alone.
  claim if succeeds and (old state).has_true_standings() { identical(state, old state) }

  for done, (lab, number) in keys {
    invariant only_corrects(old state, state)
    invariant every at in 0..done { state.step_is_up_to_date(keys[at].0, keys[at].1) }

    redo_standings(viewer, edit state, lab, number)
  }
}

// Works out a laboratory's standings again, from this step of its history on.
fn redo_standings(viewer: Viewer, edit state: State, lab: Str, first: Int) {
  claim if succeeds {
    only_corrects(old state, state) and state.step_is_up_to_date(lab, first)
  }

  claim if succeeds and (old state).step_is_up_to_date(lab, first) { identical(state, old state) }

  var number = first
  loop {
    invariant if (old state).step_is_up_to_date(lab, first) {
      number == first and identical(state, old state)
    }

    invariant number >= first and state.history.has_same_origin((old state).history)
    invariant every key: (Text, Int) {
      if key.0 == lab and first <= key.1 < number {
        (old state).step_of(lab, key.1) is some(was)
          and state.step_of(lab, key.1) is some(step)
          and step.round_id == was.round_id
          and step.code == was.code
          and state.step_is_up_to_date(lab, key.1)
      } else {
        identical(state.history.row(key), (old state).history.row(key))
      }
    }

    step = viewer.step(lab, state.history.get((lab, number)) else return)
    previous = viewer.standing_after(state, lab, number - 1)
    standing = previous.after(counted_grade(viewer, state, step))

    // If this one is as it was, so are all that follow from it.
    if standing == step.standing { return }
    state.history.put((lab, number), Private(lab, Step { ..step, standing }))
    number += 1
  }
}

fn counted_grade(viewer: Viewer, state: State, step: Step) -> Grade {
  lot.counted_grade(viewer.round(state, step.round_id).lots, state.outcome_of(step).marks)
}
