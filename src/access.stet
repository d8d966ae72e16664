// Who may see what. Routes look inside a laboratory's rows only through these functions.
import error
import server/http
import server/private_rows { Private }
import server/saved_state { Tx }
import ./action { Action }
import ./lot { Lot }
import ./pair { Pair, Side }
import ./round { Round }
import ./standing { Standing }
import ./state { coordinator_role, Entry, Lab, Report, report_key, State, Step }

// Who is asking: a coordinator, or else the laboratory that has this id.
pub check Viewer { pub readonly id: Text, pub readonly is_coordinator: Bool }

pub fn viewer_for(caller: http.SignedIn<Text>) -> Viewer {
  claim result.id == caller.id and result.is_coordinator == (caller.role >= coordinator_role)

  Viewer { id: caller.id, is_coordinator: caller.role >= coordinator_role }
}

// Who a change is for. Use this inside one, so that a proof of the rules knows it too.
pub fn writer_for(tx: Tx) -> Viewer {
  claim result.id == tx.user_id and result.is_coordinator == (tx.role >= coordinator_role)

  Viewer { id: tx.user_id, is_coordinator: tx.role >= coordinator_role }
}

// For work that nobody has asked for. It sees what a coordinator does, and only main may use it.
pub fn viewer_at_startup() -> Viewer { Viewer { id: "", is_coordinator: true } }

// Apart from its reports, a laboratory's rows are open to itself and to the coordinator.
fn Viewer.read<T: Copy>(self, lab: Str, stored: Private<T>) -> T? {
  claim (result is not none) == (stored.owner == lab and (@is_coordinator or @id == lab))

  if @is_coordinator or @id == lab { stored.read(private_rows.read_as(lab)) } else { none }
}

// Another laboratory's row gets 404, as if it didn't exist.
pub fn Viewer.lab(self, state: State, lab: Str) -> Lab {
  error.found(@read(lab, error.found(state.labs.get(lab))))
}

pub fn Viewer.step(self, lab: Str, stored: Private<Step>) -> Step {
  error.found(@read(lab, stored))
}

// `number` is from 1 to the laboratory's count of closed rounds.
pub fn Viewer.nth_step(self, state: State, lab: Str, number: Int) -> Step {
  stored = state.history.get((lab, number)) else panic("a history is numbered from 1, with no gaps")
  @step(lab, stored)
}

// The standing that the laboratory's first `rounds` rounds led to.
pub fn Viewer.standing_after(self, state: State, lab: Str, rounds: Int) -> Standing {
  if rounds <= 0 { Standing {} } else { @nth_step(state, lab, rounds).standing }
}

pub fn Viewer.standing(self, state: State, lab: Str) -> Standing {
  @standing_after(state, lab, state.history.count_under(lab))
}

pub fn Viewer.action(self, lab: Str, stored: Private<Action>) -> Action {
  error.found(@read(lab, stored))
}

// `number` is from 1 to the laboratory's count of actions.
pub fn Viewer.nth_action(self, state: State, lab: Str, number: Int) -> Action {
  stored = state.actions.get((lab, number)) else panic("actions are numbered from 1, with no gaps")
  @action(lab, stored)
}

// Only the latest action can be waiting.
pub fn Viewer.has_action_waiting(self, state: State, lab: Str) -> Bool {
  sent = state.actions.count_under(lab)
  sent > 0 and @nth_action(state, lab, sent).state() is :waiting
}

// For what a laboratory has to do itself, and the coordinator can't do for it.
pub fn Viewer.check_is_lab(self, lab: Str) {
  claim succeeds == (not @is_coordinator and @id == lab)

  if @is_coordinator {
    fail error.forbidden("only the laboratory itself can do this")
  }

  if @id != lab { fail error.not_found() }
}

// To a laboratory, a round that it isn't in doesn't exist.
pub fn Viewer.round(self, state: State, id: Str) -> Round {
  claim if succeeds { @is_coordinator or state.entries.has((id, @id)) }

  if not @is_coordinator and not state.entries.has((id, @id)) { fail error.not_found() }
  error.found(state.rounds.get(id))
}

// A laboratory tests blind, so it isn't told about the lots until closing.
pub fn Viewer.read_lots(self, round: Round) -> Pair<Lot>? {
  if @is_coordinator or round.is_closed() { round.lots } else { none }
}

pub fn Viewer.entry(self, state: State, round_id: Str, lab: Str) -> Entry {
  error.found(@read(lab, error.found(state.entries.get((round_id, lab)))))
}

// While its round is open, this is the only way to a report, and it's no use to a coordinator.
pub fn Viewer.own_report(self, state: State, round_id: Str, side: Side) -> Report? {
  claim if result is not none {
    state.reports.get(report_key(round_id, @id, side))?.owner == @id
  }

  stored = try state.reports.get(report_key(round_id, @id, side))
  stored.read(private_rows.read_as(@id))
}

// Returns any laboratory's report, or none if it didn't make one. It's for scoring a closed round.
pub fn unseal(state: State, round_id: Str, lab: Str, side: Side) -> Report? {
  require state.rounds.get(round_id) is some(round) and round.closed_at is not none

  stored = try state.reports.get(report_key(round_id, lab, side))
  stored.read(private_rows.read_as(lab)) else panic("a report is saved under its own laboratory")
}
