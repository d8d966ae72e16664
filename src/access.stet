// Who may see what. Routes look inside a laboratory's rows only through these functions.
import server/http
import server/private_rows { Private }
import ./state { coordinator_role, Lab }

// Who is asking: a coordinator, or else the laboratory that has this id.
pub check Viewer { pub readonly id: Text, pub readonly is_coordinator: Bool }

pub fn viewer_for(caller: http.SignedIn<Text>) -> Viewer {
  claim result.id == caller.id and result.is_coordinator == (caller.role >= coordinator_role)

  Viewer { id: caller.id, is_coordinator: caller.role >= coordinator_role }
}

// A laboratory's rows are open to itself and to the coordinator.
fn Viewer.read<T: Copy>(self, stored: Private<T>) -> T? {
  claim (result is not none) == (@is_coordinator or @id == stored.owner)

  stored.read(private_rows.read_as(if @is_coordinator { stored.owner } else { @id }))
}

pub fn Viewer.read_lab(self, stored: Private<Lab>) -> Lab? { @read(stored) }
