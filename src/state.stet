// The stored data, and the rules that every change to it has to follow.
part action_rules, closing_rules, late_failure_rules

import unicode
import server/private_rows { Private }
import server/saved_state { Tx }
import server/store
import ./action { Action }
import ./codes { Codes }
import ./consensus
import ./grading { Grade, Mark }
import ./lot { Lot }
import ./pair { Pair, Side }
import ./round { Round }
import ./standing { Standing }
import ./trays { Seeds, Sowing, Totals, Tray }

// A laboratory's account has role 0.
pub const coordinator_role = 1
claim coordinator_role > 0

pub data Lab { name: Text }

// One laboratory's part in one round. If it's excused, as when its parcel is lost, a sample that it
// doesn't report isn't held against it.
pub data Entry { codes: Codes, is_excused: Bool = false }

// A laboratory's counts for one sample.
pub data Report { trays: List<Tray> }

pub fn report_key(round_id: Str, lab: Str, side: Side) -> (Text, Text, Text) {
  // No two reports share a key. The rules and the claims find reports by it too.
  claim result.0 == round_id and result.1 == lab and (result.2 == "a") == (side is :a)

  (round_id, lab, side.name)
}

// What a laboratory found in a closed round, and how that was marked at closing. To show or
// count the marks, go through `lot.marks_now`.
pub data Outcome { counts: Pair<Totals?>, marks: Pair<Mark> }

// One round in a laboratory's history: the key of its outcome, and the standing that it led to.
pub data Step { round_id: Text, code: Text, standing: Standing }

pub data RoundIndexes { lot: store.Index<Text> }

pub RoundIndexes is store.Indexes<Text, Round> {
  fn add_keys(edit self, _id: Text, round: Round) {
    @lot.add_unique(unicode.name_key(round.lots.a.name))
    @lot.add_unique(unicode.name_key(round.lots.b.name))
  }
}

pub data EntryIndexes { lab: store.Index<Text>, code: store.Index<Text> }

pub EntryIndexes is store.Indexes<(Text, Text), Private<Entry>> {
  fn add_keys(edit self, _key: (Text, Text), stored: Private<Entry>) {
    @lab.add(stored.owner)

    // Entries are never removed, so no code is issued twice, even in different rounds.
    codes = stored.read_for_index(@code).codes
    @code.add_unique(codes.lab)
    @code.add_unique(codes.samples.a)
    @code.add_unique(codes.samples.b)
  }
}

pub data StepIndexes { round: store.Index<Text> }

pub StepIndexes is store.Indexes<(Text, Int), Private<Step>> {
  fn add_keys(edit self, _key: (Text, Int), stored: Private<Step>) {
    @round.add(stored.read_for_index(@round).round_id)
  }
}

// A laboratory's id is that of its account. Its rows are `Private`, with that id as their owner,
// so a route can only look inside one through access.stet.
pub type State {
  pub labs: store.Table<Text, Private<Lab>> = store.Table(),
  pub rounds: store.Table<Text, Round, store.InMemory, RoundIndexes> = store.Table(),

  // By round and laboratory.
  pub entries: store.Table<(Text, Text), Private<Entry>, store.InMemory, EntryIndexes> =
    store.Table(),

  // By `report_key`.
  pub reports: store.Table<(Text, Text, Text), Private<Report>> = store.Table(),

  // By round and the laboratory's code. Everyone in the round may see these, so neither a row nor
  // their order says whose it is.
  pub outcomes: store.Table<(Text, Text), Outcome> = store.Table(),

  // By laboratory and a number, which counts its rounds from 1 in the order that they closed.
  pub history: store.Table<(Text, Int), Private<Step>, store.InMemory, StepIndexes> = store.Table(),

  // By laboratory and a number, which counts its actions from 1 in the order that they were sent.
  pub actions: store.Table<(Text, Int), Private<Action>> = store.Table(),
}

pub State is store.Tables

pub fn State.labs_in(self, round_id: Str) -> List<Text> {
  claim every lab: Text { result.has(lab) == @entries.has((round_id, lab)) }
  claim result.all_distinct(lab => lab)

  @entries.all().under(round_id).keys().map(((_, lab)) => copy lab)
}

// The keys in `history` of the steps that this round added.
pub fn State.steps_in(self, round_id: Str) -> List<(Text, Int)> {
  claim every key: (Text, Int) {
    if @step_of(key.0, key.1) is some(step) { result.has(key) == (step.round_id == round_id) }
  }

  @history.all_with_key(it => it.round, round_id).keys()
}

fn State.is_closed(self, round_id: Str) -> Bool { @rounds.get(round_id)?.closed_at is not none }

pub fn State.has_sealed_report(self, lab: Str) -> Bool {
  @entries.all_with_key(it => it.lab, lab).keys().any(((round_id, _)) => {
    not @is_closed(round_id) and @reports.count_under((round_id, lab)) > 0
  })
}

// Every saved report fits its round's sowing as that is now, however the round has been corrected.
pub spec fn State.all_trays_add_up(self) -> Bool {
  every key: (Text, Text, Text) {
    if @reports.row(key)?.read(private_rows.read_as(key.1)) is some(report) {
      @rounds.row(key.0) is some(round) and round.sowing.miscount(report.trays) is none
    }
  }
}

pub proof fn new_state_adds_up() { claim State {}.all_trays_add_up() }

pub const database = saved_state.Database<State>.new()

pub State is saved_state.Stored {
  keeps_members = true

  // The routes refuse a bad request themselves. These are for the day that one has a bug.
  fn rules(before: State, after: State, edit tx: Tx) {
    // A new table won't compile until it's listed here.
    State { labs, rounds, entries, reports, outcomes, history, actions } = after
    is_coordinator = tx.role >= coordinator_role

    labs_are_registered = labs.all_changes(before.labs, (id, old_lab, lab) => {
      is_coordinator and old_lab is none and lab is some(row) and row.owner == id
    })

    kept_labs_are_registered = tx.keeps_rule(
      "only a coordinator registers a laboratory, and none is changed or removed",
      labs_are_registered,
    )
    proved require kept_labs_are_registered

    coordinator_runs_rounds = is_coordinator
      or (rounds.all_changes(before.rounds, (_, _, _) => false)
        and entries.all_changes(before.entries, (_, _, _) => false))
    kept_coordinator_runs_rounds =
      tx.keeps_rule("only a coordinator changes a round or its entries", coordinator_runs_rounds)
    proved require kept_coordinator_runs_rounds

    deadlines_only_extend = rounds.all_changes(before.rounds, (_, old_round, new_round) => {
      was = old_round else return true
      new_round is some(round) and round.due >= was.due
    })

    kept_deadlines_only_extend =
      tx.keeps_rule("no round is removed, and no deadline moves earlier", deadlines_only_extend)
    proved require kept_deadlines_only_extend

    // `tx.now` is in whole milliseconds, so the deadline is taken in those too.
    deadlines_are_near = rounds.all_changes(before.rounds, (_, old_round, new_round) => {
      round = new_round else return true
      old_round?.due == round.due or round.due.ms() <= (tx.now + 24h * 366).ms()
    })

    kept_deadlines_are_near =
      tx.keeps_rule("no deadline is set more than 366 days ahead", deadlines_are_near)
    proved require kept_deadlines_are_near

    // `trays_add_up` only looks at a report as it's saved, so this keeps it true afterward.
    reports_fix_sowing = rounds.all_changes(before.rounds, (id, old_round, new_round) => {
      was = old_round else return true
      new_round?.sowing == was.sowing or reports.count_under(id) == 0
    })

    kept_reports_fix_sowing =
      tx.keeps_rule("a round that has a report keeps its sowing", reports_fix_sowing)
    proved require kept_reports_fix_sowing

    failures_are_final = rounds.all_changes(before.rounds, (_, old_round, new_round) => {
      was = old_round else return true
      round = new_round else return false
      (was.lots.a.uniformity is not :failed or round.lots.a == was.lots.a)
        and (was.lots.b.uniformity is not :failed or round.lots.b == was.lots.b)
    })

    kept_failures_are_final =
      tx.keeps_rule("a lot that has failed stays failed", failures_are_final)
    proved require kept_failures_are_final

    codes_are_fixed = entries.all_changes(before.entries, ((_, lab), old_entry, new_entry) => {
      reader = private_rows.read_as(lab)
      entry = new_entry?.read(reader) else return false
      old_entry is none or old_entry?.read(reader)?.codes == entry.codes
    })

    kept_codes_are_fixed =
      tx.keeps_rule("an entry keeps its laboratory and its codes", codes_are_fixed)
    proved require kept_codes_are_fixed

    own_reports = reports.all_changes(before.reports, ((round_id, lab, _), _, report) => {
      lab == tx.user_id and report?.owner == lab and entries.has((round_id, lab))
    })

    kept_own_reports =
      tx.keeps_rule("only its own laboratory changes a report, and none is removed", own_reports)
    proved require kept_own_reports

    reports_in_time = reports.all_changes(before.reports, ((round_id, _, _), _, _) => {
      before.rounds.get(round_id) is some(round) and round.closed_at is none and tx.now < round.due
    })

    kept_reports_in_time =
      tx.keeps_rule("no report changes after the deadline or closing", reports_in_time)
    proved require kept_reports_in_time

    trays_add_up = reports.all_changes(before.reports, ((round_id, lab, _), _, stored) => {
      report = stored?.read(private_rows.read_as(lab)) else return false
      rounds.get(round_id) is some(round) and round.sowing.miscount(report.trays) is none
    })

    kept_trays_add_up = tx.keeps_rule("every tray adds up to the seeds sown", trays_add_up)
    proved require kept_trays_add_up

    closed_rounds_only_fail = rounds.all_changes(before.rounds, (id, old_round, new_round) => {
      not before.is_closed(id)
        or (old_round is some(was)
          and new_round is some(round)
          and only_fails_late(was, round, tx.now))
    })

    closing_is_final = closed_rounds_only_fail
      and entries.all_changes(before.entries, ((id, _), _, _) => not before.is_closed(id))
      and outcomes.all_changes(
        before.outcomes,
        ((id, _), _, _) => not before.is_closed(id) and after.is_closed(id),
      )
    kept_closing_is_final = tx.keeps_rule(
      "outcomes appear at closing, and a closed round changes only by a late failure",
      closing_is_final,
    )
    proved require kept_closing_is_final

    late_only_when_closed = rounds.all_changes(before.rounds, (id, old_round, new_round) => {
      before.is_closed(id)
        or (new_round?.lots.a.late_failure == old_round?.lots.a.late_failure
          and new_round?.lots.b.late_failure == old_round?.lots.b.late_failure)
    })

    kept_late_only_when_closed =
      tx.keeps_rule("only a failure after closing is marked as late", late_only_when_closed)
    proved require kept_late_only_when_closed

    members_are_fixed = entries.all_changes(before.entries, ((id, _), old_entry, _) => {
      old_entry is not none or not before.rounds.has(id)
    })

    lots_are_fixed = rounds.all_changes(before.rounds, (_, old_round, new_round) => {
      was = old_round else return true
      round = new_round else return false
      round.lots.a.name == was.lots.a.name and round.lots.b.name == was.lots.b.name
    })

    kept_members_and_lots = tx.keeps_rule(
      "a round keeps its laboratories and its lots",
      members_are_fixed and lots_are_fixed,
    )
    proved require kept_members_and_lots

    // The coordinator sees an open round's lots, and would learn of the sealed counts from it.
    consensus_waits = rounds.all_changes(before.rounds, (_, old_round, new_round) => {
      round = new_round else return true
      round.closed_at is not none
        or (round.lots.a.consensus == old_round?.lots.a.consensus
          and round.lots.b.consensus == old_round?.lots.b.consensus)
    })

    kept_consensus_waits = tx.keeps_rule("a lot has no consensus until closing", consensus_waits)
    proved require kept_consensus_waits

    only_uniform_lots_count = outcomes.all_changes(before.outcomes, ((id, _), _, new_outcome) => {
      marks = new_outcome?.marks else return false
      lots = rounds.get(id)?.lots else return false
      (lots.a.uniformity is :passed or marks.a is :not_counted)
        and (lots.b.uniformity is :passed or marks.b is :not_counted)
    })

    kept_only_uniform_lots_count =
      tx.keeps_rule("only a lot that passed its check counts", only_uniform_lots_count)
    proved require kept_only_uniform_lots_count

    standing_follows_grades = history.all_changes(before.history, ((lab, number), old_step, _) => {
      if old_step is none {
        after.step_follows_grade(before, lab, number)
      } else {
        after.step_is_corrected(before, lab, number)
      }
    })

    kept_standing_follows_grades =
      tx.keeps_rule("a standing moves only by the laboratory's own grades", standing_follows_grades)
    proved require kept_standing_follows_grades

    late_failures_reach_standings = rounds.all_changes(before.rounds, (id, _, _) => {
      not before.is_closed(id)
        or after.steps_in(id).all(((lab, number)) => after.step_is_up_to_date(lab, number))
    })

    kept_late_failures_reach_standings = tx.keeps_rule(
      "a late failure corrects the standing of each laboratory in the round",
      late_failures_reach_standings,
    )
    proved require kept_late_failures_reach_standings

    every_report_counts = all_closings(before, after, (id, round) => {
      after.has_consensus_of_all(id, round.sowing, round.lots.a, :a)
        and after.has_consensus_of_all(id, round.sowing, round.lots.b, :b)
    })

    kept_every_report_counts = tx.keeps_rule(
      "a round closes with each lot checked, and every report in its consensus",
      every_report_counts,
    )
    proved require kept_every_report_counts

    one_outcome_each = all_closings(before, after, (id, round) => {
      members = after.labs_in(id)
      outcomes.count_under(id) == before.outcomes.count_under(id) + members.size
        and members.all(lab => after.has_own_outcome(id, round.lots, lab))
    })

    kept_one_outcome_each = tx.keeps_rule(
      "closing gives each laboratory one outcome, from its own reports",
      one_outcome_each,
    )
    proved require kept_one_outcome_each

    one_step_each = all_closings(before, after, (id, _) => {
      after.labs_in(id).all(lab => after.has_one_new_step(before, id, lab))
    })

    kept_one_step_each =
      tx.keeps_rule("closing adds one step to each laboratory's history", one_step_each)
    proved require kept_one_step_each

    missing_only_when_due = outcomes.all_changes(before.outcomes, ((id, _), _, new_outcome) => {
      marks = new_outcome?.marks else return false
      (marks.a is not :missing and marks.b is not :missing)
        or (rounds.get(id) is some(round) and tx.now >= round.due)
    })

    kept_missing_only_when_due =
      tx.keeps_rule("no report is marked as missing before the deadline", missing_only_when_due)
    proved require kept_missing_only_when_due

    own_actions = actions.all_changes(before.actions, ((lab, number), old_action, _) => {
      old_action is not none
        or (lab == tx.user_id
          and not is_coordinator
          and after.is_next_action(before, lab, number, tx.now))
    })

    kept_own_actions =
      tx.keeps_rule("only its own laboratory sends an action, and one at a time", own_actions)
    proved require kept_own_actions

    actions_are_kept = actions.all_changes(before.actions, ((lab, number), old_action, _) => {
      old_action is none or (is_coordinator and after.is_decided_now(before, lab, number, tx.now))
    })

    kept_actions_are_kept = tx.keeps_rule(
      "an action changes only by a coordinator's one decision, and none is removed",
      actions_are_kept,
    )
    proved require kept_actions_are_kept

    // Grades and standings are read from these three tables alone.
    actions_stand_apart = actions.all_changes(before.actions, (_, _, _) => false)
      or (rounds.all_changes(before.rounds, (_, _, _) => false)
        and outcomes.all_changes(before.outcomes, (_, _, _) => false)
        and history.all_changes(before.history, (_, _, _) => false))
    kept_actions_stand_apart =
      tx.keeps_rule("an action changes no grade or standing", actions_stand_apart)
    proved require kept_actions_stand_apart

    standings_never_worsen = history.all_changes(before.history, ((lab, number), _, _) => {
      after.step_is_no_worse(before, lab, number)
    })

    tx.guard_rule("no saved standing gets worse", standings_never_worsen)

    // These are proved of a store that starts out right, and only the second is checked as it runs.
    // The first is what `late_failures_never_hurt` rests on.
    if not tx.skips_proof {
      proved require if before.has_true_standings() { after.has_true_standings() }
      proved require if before.has_true_standings() { standings_never_worsen }
      proved require if before.all_trays_add_up() { after.all_trays_add_up() }
    }
  }
}
