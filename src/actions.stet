// The routes by which a laboratory answers its trend or its standing with a corrective action, and
// the coordinator decides on it.
import error
import json { Json }
import server/http { Later, Request, Response, SignedIn, Staff }
import server/private_rows { Private }
import server/saved_state { Tx }
import server/verbs { Verbs }
import ./access { Viewer }
import ./action { Action, ActionState, Decision, Statement }
import ./paging { Page, Wanted }
import ./state { database, State }
import ./trend

pub fn add_routes(edit router: http.Router<Text>) {
  router.write("POST /labs/:id/actions", send)
  router.read("GET /labs/:id/actions", list)
  router.write("PUT /labs/:id/actions/:number/decision", decide)
}

pub data ActionView is Json {
  number: Int,
  text: Text,
  sent_at: Moment,
  state: ActionState,
  comment: Text?,
  decided_at: Moment?,
}

fn view(number: Int, action: Action) -> ActionView {
  ActionView {
    number,
    text: action.text,
    sent_at: action.sent_at,
    state: action.state(),
    comment: action.decision?.comment,
    decided_at: action.decision?.at,
  }
}

data NewAction is Json { text: Statement }

fn send(caller: SignedIn<Text>, request: Request, id: Str, new: Later<NewAction>) -> Response {
  database.write(request, caller, (state, tx) => {
    access.writer_for(tx).check_is_lab(id)
    http.json_of(201, file_action(edit state, edit tx, new.read().text))
  })
}

// Saves it as the caller's own.
fn file_action(edit state: State, edit tx: Tx, text: Statement) -> ActionView {
  claim if succeeds {
    is_under_warning(old state, tx.user_id)
      or trend.of_rounds(trend.rounds_in_trend(old state, tx.user_id)).finding is :reads_high
        | :reads_low | :erratic
  }

  // It's saved as it was sent.
  claim if succeeds {
    state.action_of(tx.user_id, result.number) is some(action)
      and action.text == text
      and result == view(result.number, action)
  }

  number = check_action(access.writer_for(tx), state)
  action = Action { text, sent_at: tx.now, stamp: tx.new_id() }
  state.actions.insert((tx.user_id, number), Private(tx.user_id, action))
  view(number, action)
}

// Refuses unless the laboratory has a finding, a warning or a probation to answer, and no action
// waiting. Returns the new action's number.
pub fn check_action(viewer: Viewer, state: State) -> Int {
  if viewer.has_action_waiting(state, viewer.id) {
    fail error.conflict("an action is already waiting for a decision", code: "action_waiting")
  }

  if viewer.standing(state, viewer.id).status is :clear
      and trend.of_lab(viewer, state, viewer.id).finding is :steady | :too_few {
    fail error.conflict("the trend has no finding to answer", code: "no_finding")
  }

  state.actions.count_under(viewer.id) + 1
}

// One that's warned or on probation is never turned away, unless it has an action waiting.
pub proof fn a_warning_can_always_be_answered(viewer: Viewer, state: State) {
  require is_under_warning(state, viewer.id), has_none_waiting(state, viewer.id)
  claim not (check_action(viewer, state) fails _)
}

spec fn is_under_warning(state: State, lab: Str) -> Bool {
  rounds = state.history.count_under(lab)
  rounds > 0 and state.step_of(lab, rounds) is some(step) and step.standing.status is not :clear
}

spec fn has_none_waiting(state: State, lab: Str) -> Bool {
  sent = state.actions.count_under(lab)
  sent == 0 or state.action_of(lab, sent)?.decision is not none
}

fn list(caller: SignedIn<Text>, request: Request, id: Str, wanted: Wanted) -> Page<ActionView> {
  viewer = access.viewer_for(caller)
  database.read(request, state => reply_to_list(viewer, state, id, wanted))
}

// The latest comes first.
pub fn reply_to_list(viewer: Viewer, state: State, id: Str, wanted: Wanted) -> Page<ActionView> {
  claim if succeeds { viewer.is_coordinator or viewer.id == id }
  claim if succeeds {
    every item in result.items {
      state.action_of(id, item.number) is some(action) and item == view(item.number, action)
    }
  }

  _ = viewer.lab(state, id)
  latest_first = state.actions.all().under(id).reversed()
  page = latest_first.page(wanted.from, wanted.limit, ((_, number), stored) => {
    view(number, viewer.action(id, stored))
  })

  Page { items: page.items, next: page.next }
}

data Answer is Json { accepted: Bool, comment: Statement }

fn decide(
  coordinator: Staff<Text>,
  request: Request,
  id: Str,
  number: Int,
  answer: Answer,
) -> Response {
  database.write(request, coordinator, (state, tx) => {
    decision = Decision { is_accepted: answer.accepted, comment: answer.comment, at: tx.now }
    http.json_of(200, save_decision(access.writer_for(tx), edit state, id, number, decision))
  })
}

// It doesn't matter whether what the action answers is still there.
fn save_decision(
  viewer: Viewer,
  edit state: State,
  lab: Str,
  number: Int,
  decision: Decision,
) -> ActionView {
  // It's saved as it was given, and for that action alone.
  claim if succeeds {
    state.action_of(lab, number)?.decision == decision
      and state.actions.differs_only_at((old state).actions, (lab, number))
  }

  var action = viewer.action(lab, error.found(state.actions.get((lab, number))))
  if action.decision is not none {
    fail error.conflict("the action has already been decided", code: "decided")
  }

  action.decision = decision
  state.actions.put((lab, number), Private(lab, action))
  view(number, action)
}
