// Proves that no reply to a GET, and no refusal of a report or an action, depends on a secret. Each
// proof changes the secret in the stored data, and compares the replies from before and after.
// Nothing calls them.
import error
import server/private_rows { Private }
import ./access { Viewer }
import ./action { Action }
import ./actions { ActionView }
import ./entries { Entries }
import ./labs { LabView, PastRound }
import ./lot { Lot }
import ./paging { Page, Wanted }
import ./pair { Pair, Side }
import ./results { Results }
import ./rounds { RoundView }
import ./samples { Samples }
import ./state { Entry, Report, report_key, State }
import ./trays { Tray }
import ./trend

// Every GET route has to be here, and have a case in `Asked` unless it reads nothing.
pub spec fn covers(route: Str) -> Bool {
  route is "GET /healthz" | "GET /labs" | "GET /labs/:id" | "GET /labs/:id/history" | "GET /rounds"
    | "GET /rounds/:id" | "GET /rounds/:id/entries" | "GET /rounds/:id/samples"
    | "GET /rounds/:id/results" | "GET /labs/:id/actions"
}

// Every GET route that reads the stored data, and the two writes that a laboratory makes to it.
pub type Asked =
  | labs(wanted: Wanted)
  | lab(id: Text)
  | history(id: Text, wanted: Wanted)
  | actions(id: Text, wanted: Wanted)
  | rounds(wanted: Wanted)
  | round(id: Text)
  | entries(id: Text)
  | samples(id: Text)
  | results(id: Text)
  | report(id: Text, code: Text, trays: List<Tray>, now: Moment)
  | action(id: Text)

type Reply =
  | labs(Page<LabView>)
  | lab(LabView)
  | history(Page<PastRound>)
  | actions(Page<ActionView>)
  | rounds(Page<RoundView>)
  | round(RoundView)
  | entries(Entries)
  | samples(Samples)
  | results(Results)
  | accepted(Side)
  | sent(number: Int)
  | refused(error.Error)

fn reply_or_fail(viewer: Viewer, state: State, asked: Asked) -> Reply {
  match asked {
    :labs(wanted) => :labs(labs.reply_to_list(viewer, state, wanted))
    :lab(id) => :lab(labs.reply_to_show(viewer, state, id))
    :history(id, wanted) => :history(labs.reply_to_history(viewer, state, id, wanted))
    :actions(id, wanted) => :actions(actions.reply_to_list(viewer, state, id, wanted))
    :rounds(wanted) => :rounds(rounds.reply_to_list(viewer, state, wanted))
    :round(id) => :round(rounds.reply_to_show(viewer, state, id))
    :entries(id) => :entries(entries.reply_to_list(viewer, state, id))
    :samples(id) => :samples(samples.reply_to_list(viewer, state, id))
    :results(id) => :results(results.reply_to_show(viewer, state, id))
    :report(id, code, trays, now) =>
      :accepted(samples.check_report(viewer, state, id, code, trays, now))
    :action(id) => {
      viewer.check_is_lab(id)
      :sent(actions.check_action(viewer, state))
    }
  }
}

fn reply(viewer: Viewer, state: State, asked: Asked) -> Reply {
  reply_or_fail(viewer, state, asked) catch refusal { :refused(refusal) }
}

// Until a round closes, its lots' names and verdicts make no difference to a laboratory.
pub fn lots_are_hidden(
  edit state: State,
  viewer: Viewer,
  asked: Asked,
  id: Str,
  other_lots: Pair<Lot>,
) -> ProofOnly<Bool> fails nothing {
  claim result

  var round = state.rounds.get(id) else return proof_only(true)
  if viewer.is_coordinator or round.closed_at is not none { return proof_only(true) }

  before = reply(viewer, state, asked)
  round.lots = other_lots
  state.rounds.put(id, round)
  proof trend.same_rounds_in_trends(old state, state)
  after = reply(viewer, state, asked)
  prove identical(before, after) by { cases asked }

  proof_only(identical(before, after))
}

// The counts in a report make no difference to anyone but its laboratory, not even the coordinator.
// Closing publishes them by copying them into the outcomes.
pub fn counts_are_sealed(
  edit state: State,
  viewer: Viewer,
  asked: Asked,
  id: Str,
  lab: Str,
  side: Side,
  other_report: Report,
) -> ProofOnly<Bool> fails nothing {
  claim result

  key = report_key(id, lab, side)
  if viewer.id == lab or not state.reports.has(key) { return proof_only(true) }

  before = reply(viewer, state, asked)
  state.reports.put(key, Private(lab, other_report))
  after = reply(viewer, state, asked)

  // These are the two replies that read the reports.
  prove if asked is :samples(_) { identical(before, after) }
  prove if asked is :entries(_) { identical(before, after) }
  proof_only(identical(before, after))
}

// What's in another laboratory's entry, such as its codes, makes no difference to a laboratory.
pub fn codes_are_anonymous(
  edit state: State,
  viewer: Viewer,
  asked: Asked,
  id: Str,
  lab: Str,
  other_entry: Entry,
) -> ProofOnly<Bool> fails nothing {
  claim result

  if viewer.is_coordinator or viewer.id == lab or not state.entries.has((id, lab)) {
    return proof_only(true)
  }

  // These two walk the entries, and a proof can't follow a walk of a table that has changed. The
  // scenes in access.tests cover them.
  if asked is :rounds(_) | :entries(_) { return proof_only(true) }

  before = reply(viewer, state, asked)
  state.entries.put((id, lab), Private(lab, other_entry))
  proof trend.same_rounds_in_trends(old state, state)
  after = reply(viewer, state, asked)
  prove identical(before, after) by { cases asked }

  proof_only(identical(before, after))
}

// An action makes no difference to any reply about a round, or to any history. The four replies
// that read the actions are refused to other laboratories, as their own claims say.
pub fn actions_stand_apart(
  edit state: State,
  viewer: Viewer,
  asked: Asked,
  lab: Str,
  number: Int,
  action: Action,
) -> ProofOnly<Bool> fails nothing {
  claim result

  if asked is :labs(_) | :lab(_) | :actions(_, _) | :action(_) { return proof_only(true) }

  before = reply(viewer, state, asked)
  state.actions.put((lab, number), Private(lab, action))
  after = reply(viewer, state, asked)
  proof_only(identical(before, after))
}
