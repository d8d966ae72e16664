// The routes for the register of laboratories, and for following one across rounds.
import error
import json { Json }
import server/auth
import server/http { Request, Response, SignedIn, Staff }
import server/members
import server/password_reset
import server/private_rows { Private }
import server/verbs { Verbs }
import ./access { Viewer }
import ./paging { Page, Wanted }
import ./results { OutcomeView }
import ./standing { Standing }
import ./state { database, Lab, State }
import ./trend { Trend }

pub fn add_routes(edit router: http.Router<Text>) {
  router.write("POST /labs", register)
  router.read("GET /labs", list)
  router.read("GET /labs/:id", show)
  router.read("GET /labs/:id/history", history)
  router.write("POST /labs/:id/invitation", invite_again)
}

data NewLab is Json { name: Text }
data Registered is Json { id: Text, name: Text }

// The laboratory chooses its own password with the invitation, so the coordinator never knows it.
fn register(coordinator: Staff<Text>, request: Request, new: NewLab) -> Response {
  invitation = auth.new_token()
  database.write(request, coordinator, (state, tx) => {
    permission = members.as_staff(coordinator)
    member = password_reset.invite_by_hand(edit tx, new.name, invitation, permission, database)

    // If the name's account has no password, that has invited it again. Failing undoes it.
    if state.labs.has(member.id) { fail error.conflict("that's already taken", code: "taken") }
    state.labs.insert(member.id, Private(member.id, Lab { name: member.name }))
    http.json_of(201, Registered { id: member.id, name: member.name })
      .with_token("invitation", invitation)
  })
}

pub data LabView is Json {
  id: Text,
  name: Text,
  standing: Standing,
  trend: Trend,
  action_waiting: Bool,
}

fn list(coordinator: Staff<Text>, request: Request, wanted: Wanted) -> Page<LabView> {
  viewer = access.viewer_for(http.caller_of_staff(coordinator))
  database.read(request, state => reply_to_list(viewer, state, wanted))
}

pub fn reply_to_list(viewer: Viewer, state: State, wanted: Wanted) -> Page<LabView> {
  claim if succeeds { viewer.is_coordinator }

  // The route has checked this, but privacy.stet's proofs don't see that.
  if not viewer.is_coordinator { fail error.forbidden() }

  ids = state.labs.all().page(wanted.from, wanted.limit, (id, _) => copy id)
  Page { items: ids.items.map(id => reply_to_show(viewer, state, id)), next: ids.next }
}

fn show(caller: SignedIn<Text>, request: Request, id: Str) -> LabView {
  viewer = access.viewer_for(caller)
  database.read(request, state => reply_to_show(viewer, state, id))
}

pub fn reply_to_show(viewer: Viewer, state: State, id: Str) -> LabView {
  claim if succeeds { viewer.is_coordinator or viewer.id == id }

  LabView {
    id,
    name: viewer.lab(state, id).name,
    standing: viewer.standing(state, id),
    trend: trend.of_lab(viewer, state, id),
    action_waiting: viewer.has_action_waiting(state, id),
  }
}

// `standing` is the laboratory's standing just after this round.
pub data PastRound is Json { round: Text, title: Text, outcome: OutcomeView, standing: Standing }

fn history(caller: SignedIn<Text>, request: Request, id: Str, wanted: Wanted) -> Page<PastRound> {
  viewer = access.viewer_for(caller)
  database.read(request, state => reply_to_history(viewer, state, id, wanted))
}

// The round that closed last comes first.
pub fn reply_to_history(viewer: Viewer, state: State, id: Str, wanted: Wanted) -> Page<PastRound> {
  _ = viewer.lab(state, id)
  latest_first = state.history.all().under(id).reversed()
  page = latest_first.page(wanted.from, wanted.limit, (_, stored) => viewer.step(id, stored))

  // The other tables are read outside the walk, where privacy.stet's proof can follow that.
  items = page.items.map(step => {
    outcome = state.outcome_of(step)
    round = viewer.round(state, step.round_id)
    PastRound {
      round: step.round_id,
      title: round.title,
      outcome: results.view(error.found(viewer.read_lots(round)), step.code, outcome),
      standing: step.standing,
    }
  })

  Page { items, next: page.next }
}

// For a laboratory that has lost its password or its invitation, or let that run out. Its old
// password, sessions and invitation stop working.
fn invite_again(coordinator: Staff<Text>, request: Request, id: Str) -> Response {
  invitation = auth.new_token()
  database.write(request, coordinator, (state, tx) => {
    name = access.writer_for(tx).lab(state, id).name

    // The coordinator could accept the invitation themselves, and so read the report.
    if state.has_sealed_report(id) {
      fail error.conflict("the laboratory has a report in an open round", code: "has_sealed_report")
    }

    members.set_password(
      edit tx,
      id,
      members.no_password(),
      members.as_staff(coordinator),
      database,
    )
    _ = password_reset.invite_by_hand(
      edit tx,
      name,
      invitation,
      members.as_staff(coordinator),
      database,
    )
    http.json_of(201, Registered { id, name }).with_token("invitation", invitation)
  })
}
