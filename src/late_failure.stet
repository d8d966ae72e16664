// What a late failure does to the saved standings, which are worked out again from its round on.
// The outcomes stay as they were saved, and count through `lot.counted_grade`.
import server/private_rows { Private }
import ./access { Viewer }
import ./grading { Grade }
import ./lot
import ./state { State, Step }

pub spec fn only_corrects(before: State, after: State) -> Bool {
  after.history.has_same_origin(before.history) and every key: (Text, Int) {
    identical(after.history.row(key), before.history.row(key))
      or after.step_is_corrected(before, key.0, key.1)
  }
}

// Works out the standings again from each of these steps on. They're given by their keys.
pub fn redo_steps(viewer: Viewer, edit state: State, keys: [(Text, Int)]) {
  claim if succeeds {
    only_corrects(old state, state) and every key in keys { state.step_is_up_to_date(key.0, key.1) }
  }

  // Standings that are right already are left alone.
  claim if succeeds and (old state).has_true_standings() { identical(state, old state) }

  for done, (lab, number) in keys {
    invariant only_corrects(old state, state)
    invariant every at in 0..done { state.step_is_up_to_date(keys[at].0, keys[at].1) }

    redo_standings(viewer, edit state, lab, number)
  }
}

// Works out a laboratory's standings again, from this step of its history on.
fn redo_standings(viewer: Viewer, edit state: State, lab: Str, first: Int) {
  claim if succeeds {
    only_corrects(old state, state) and state.step_is_up_to_date(lab, first)
  }

  claim if succeeds and (old state).step_is_up_to_date(lab, first) { identical(state, old state) }

  var number = first
  loop {
    invariant if (old state).step_is_up_to_date(lab, first) {
      number == first and identical(state, old state)
    }

    invariant number >= first and state.history.has_same_origin((old state).history)
    invariant every key: (Text, Int) {
      if key.0 == lab and first <= key.1 < number {
        (old state).step_of(lab, key.1) is some(was)
          and state.step_of(lab, key.1) is some(step)
          and step.round_id == was.round_id
          and step.code == was.code
          and state.step_is_up_to_date(lab, key.1)
      } else {
        identical(state.history.row(key), (old state).history.row(key))
      }
    }

    step = viewer.step(lab, state.history.get((lab, number)) else return)
    previous = viewer.standing_after(state, lab, number - 1)
    standing = previous.after(counted_grade(viewer, state, step))

    // If this one is as it was, so are all that follow from it.
    if standing == step.standing { return }
    state.history.put((lab, number), Private(lab, Step { ..step, standing }))
    number += 1
  }
}

fn counted_grade(viewer: Viewer, state: State, step: Step) -> Grade {
  lot.counted_grade(viewer.round(state, step.round_id).lots, state.outcome_of(step).marks)
}
