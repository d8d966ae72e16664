// Puts right, at each start, what an older version of the service saved.
import server/rules
import ./access { Viewer }
import ./late_failure
import ./pair { Side }
import ./state { database, State }

// Where both lots of a round failed late, older versions saved standings that skip it for a
// laboratory that passed on just one. This works those out again, and can be stopped and repeated.
// Each laboratory has a change of its own, since all of them together may be too large for one.
pub fn update_saved_standings(viewer: Viewer) {
  for _, keys in steps_where_both_lots_failed_late(database.state()) {
    database.change(rules.no_caller(), (state, _) => {
      late_failure.redo_steps(viewer, edit state, keys)
    })
  }
}

// Their keys in `history`, by laboratory.
fn steps_where_both_lots_failed_late(state: State) -> Map<Text, List<(Text, Int)>> {
  var steps = Map<Text, List<(Text, Int)>>()
  for (id, round) in state.rounds.all().to_list() {
    if Side.all.all(side => round.lots.at(side).late_failure is not none) {
      for key in state.steps_in(id) { steps.get_or_insert(key.0, []).push(key) }
    }
  }

  steps
}
