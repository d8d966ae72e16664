// Who may see what. Routes look inside a laboratory's rows only through these functions.
import error
import server/http
import server/private_rows { Private }
import ./pair { Pair }
import ./round { Lot, Round }
import ./state { coordinator_role, Lab, State }

// Who is asking: a coordinator, or else the laboratory that has this id.
pub check Viewer { pub readonly id: Text, pub readonly is_coordinator: Bool }

pub fn viewer_for(caller: http.SignedIn<Text>) -> Viewer {
  claim result.id == caller.id and result.is_coordinator == (caller.role >= coordinator_role)

  Viewer { id: caller.id, is_coordinator: caller.role >= coordinator_role }
}

// A laboratory's rows are open to itself and to the coordinator.
fn Viewer.read<T: Copy>(self, stored: Private<T>) -> T? {
  claim (result is not none) == (@is_coordinator or @id == stored.owner)

  stored.read(private_rows.read_as(if @is_coordinator { stored.owner } else { @id }))
}

pub fn Viewer.read_lab(self, stored: Private<Lab>) -> Lab? { @read(stored) }

// To a laboratory, a round that it isn't in doesn't exist.
pub fn Viewer.round(self, state: State, id: Str) -> Round {
  claim if succeeds { @is_coordinator or state.entries.has((id, @id)) }

  if not @is_coordinator and not state.entries.has((id, @id)) { fail error.not_found() }
  error.found(state.rounds.get(id))
}

// A laboratory tests blind, so it isn't told about the lots until closing.
pub fn Viewer.read_lots(self, round: Round) -> Pair<Lot>? {
  if @is_coordinator or round.is_closed() { round.lots } else { none }
}
