// Correcting an open round.
import error
import json { Json }
import ./access { Viewer }
import ./lot { Label }
import ./round { Round }
import ./state { State }

// A field that's left out stays as it is.
pub data Correction { title: Label?, due: Moment? }
  where title is not none or due is not none, "needs a title or a deadline"

pub Correction is Json { null_is_none = false }

// Returns the round as it now is.
pub fn save(viewer: Viewer, edit state: State, id: Str, given: Correction, now: Moment) -> Round {
  var round = viewer.round(state, id)
  round.check_open()
  if given.title is some(title) { round.title = title }
  if given.due is some(due) and due != round.due {
    error.check(due > round.due, "a deadline can only move later", code: "bad_deadline")
    error.check(due > now, "the new deadline has already passed", code: "bad_deadline")
    round.due = due
  }

  state.rounds.put(id, round)
  round
}
