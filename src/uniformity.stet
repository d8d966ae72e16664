// The route that records a lot's uniformity check: a verdict before closing, or a failure after it.
import error
import json { Json }
import server/http { Request, Response, Staff }
import server/verbs { Verbs }
import ./access { Viewer }
import ./late_failure
import ./lot { Label, LateFailure, Lot }
import ./pair { Side }
import ./round { Round }
import ./rounds
import ./state { database, no_worse_grades_never_hurt, State }

pub fn add_routes(edit router: http.Router<Text>) {
  // A late failure can change any number of later standings, and has to do so in one change.
  router.with(http.Options { cpu: 10s }, group => {
    group.write("PUT /rounds/:id/lots/:lot/uniformity", record_uniformity)
  })
}

// A reason goes with a failure after closing, and with nothing else.
data Verdict { passed: Bool, reason: Label? }
Verdict is Json { null_is_none = false }

fn record_uniformity(
  coordinator: Staff<Text>,
  request: Request,
  id: Str,
  lot: Side,
  verdict: Verdict,
) -> Response {
  database.write(request, coordinator, (state, tx) => {
    viewer = access.writer_for(tx)
    round = if viewer.round(state, id).is_closed() and not verdict.passed {
      reason = error.check_field("reason", verdict.reason, "is needed once the round is closed")
      save_late_failure(viewer, edit state, id, lot, LateFailure { at: tx.now, reason })
    } else {
      save_verdict(viewer, edit state, id, lot, verdict)
    }

    http.json_of(200, rounds.view(viewer, id, round))
  })
}

// Passes or fails a lot of an open round, and returns the round as it now is.
fn save_verdict(viewer: Viewer, edit state: State, id: Str, lot: Side, verdict: Verdict) -> Round {
  // The verdict is saved as it was given, and for that lot alone.
  claim if succeeds {
    state.rounds.row(id) == result
      and result.lots.at(lot).uniformity == if verdict.passed { :passed } else { :failed }
      and every other: Side {
        other == lot or (old state).rounds.row(id)?.lots.at(other) == result.lots.at(other)
      }
  }

  var round = viewer.round(state, id)
  round.check_open()
  error.check(verdict.reason is none, "a verdict has no reason until the round is closed")

  // Otherwise a lot could be checked again and again until it passed.
  if verdict.passed and round.lots.at(lot).uniformity is :failed {
    fail error.conflict("the lot has already failed its check", code: "lot_failed")
  }

  round.lots.at(lot).uniformity = if verdict.passed { :passed } else { :failed }
  state.rounds.put(id, round)
  round
}

// Fails a lot of a closed round, and works out the standings again in the same change. Returns the
// round as it now is.
pub fn save_late_failure(
  viewer: Viewer,
  edit state: State,
  id: Str,
  side: Side,
  failure: LateFailure,
) -> Round {
  // It's saved as it was given, and for that lot alone, unless the lot had failed already.
  claim if succeeds {
    (old state).rounds.row(id) is some(was)
      and state.rounds.row(id) == result
      and result.lots.at(side).uniformity is :failed
      and if was.lots.at(side).uniformity is :failed {
        identical(state, old state)
      } else {
        result.lots.at(side).late_failure == failure
          and every other: Side { other == side or result.lots.at(other) == was.lots.at(other) }
      }
  }

  claim if succeeds { identical(state, old state) or is_up_to_date(state, id) }

  // Nobody is worse off than they were just before it.
  claim if succeeds and (old state).has_true_standings() {
    every key: (Text, Int) { state.step_is_no_worse(old state, key.0, key.1) }
  }

  var round = viewer.round(state, id)
  if round.lots.at(side).uniformity is :failed { return round }

  round.lots.at(side) = Lot {
    ..round.lots.at(side),
    uniformity: :failed,
    consensus: none,
    late_failure: failure,
  }

  state.rounds.put(id, round)
  late_failure.redo_steps(viewer, edit state, state.steps_in(id))

  // The standings still follow from the grades that count, and none of those has got worse.
  prove if (old state).has_true_standings() { state.has_true_standings() }
  prove if (old state).has_true_standings() { state.has_no_worse_grades(old state) }
  proof no_worse_grades_never_hurt(old state, state)
  round
}

spec fn is_up_to_date(state: State, id: Str) -> Bool {
  every key: (Text, Int) {
    state.step_of(key.0, key.1)?.round_id != id or state.step_is_up_to_date(key.0, key.1)
  }
}
