// Correcting an open round.
import error
import json { Json }
import ./access { Viewer }
import ./deadline
import ./lot { Label }
import ./round { Round }
import ./state { State }
import ./trays { Sowing, TrayCount, TraySize }

// Unlike a Sowing, this has no defaults, which would reset a number that was left out.
pub data WholeSowing { trays: TrayCount, seeds_per_tray: TraySize }

// A field that's left out stays as it is.
pub data Correction { title: Label?, due: Moment?, sowing: WholeSowing? }
  where title is not none or due is not none or sowing is not none, "needs title, due or sowing"

pub Correction is Json { null_is_none = false }

// Returns the round as it now is.
pub fn save(viewer: Viewer, edit state: State, id: Str, given: Correction, now: Moment) -> Round {
  // Each field that's given is saved, and nothing else changes, in this round or anywhere.
  claim if succeeds {
    (old state).rounds.row(id) is some(was)
      and state.rounds.row(id) == result
      and result == Round {
        ..was,
        title: given.title else was.title,
        due: given.due else was.due,
        sowing: Sowing {
          trays: given.sowing?.trays else was.sowing.trays,
          seeds_per_tray: given.sowing?.seeds_per_tray else was.sowing.seeds_per_tray,
        },
      }
  }

  claim state.rounds.differs_only_at((old state).rounds, id)
  claim identical(state, State { ..old state, rounds: state.rounds })
  claim if fails { identical(state, old state) }

  // A deadline that moves leaves time to report.
  claim if succeeds {
    result.due > now or (old state).rounds.row(id)?.due == result.due
  }

  var round = viewer.round(state, id)
  round.check_open()
  if given.title is some(title) { round.title = title }
  if given.due is some(due) {
    deadline.check_corrected(round.due, due, now)
    round.due = due
  }

  if given.sowing is some(whole) {
    sowing = Sowing { trays: whole.trays, seeds_per_tray: whole.seeds_per_tray }

    // A saved report adds up under no other sowing, and can't be changed or discarded.
    if sowing != round.sowing and state.reports.count_under(id) > 0 {
      fail error.conflict(
        "the sowing can't change once a laboratory has reported",
        code: "has_reports",
      )
    }

    round.sowing = sowing
  }

  state.rounds.put(id, round)
  round
}
