// The stored data. The rules that every change to it has to follow are in the parts, by subject.
//
// What the parts make public is only for claims. It can look inside any laboratory's rows, so the
// claim in main.stet refuses a route that calls it.
part lab_rules, round_rules, report_rules, closing_rules, standing_rules, action_rules
part late_failure_rules

import unicode
import server/private_rows { Private }
import server/saved_state { Tx }
import server/store
import ./action { Action }
import ./codes { Codes }
import ./consensus
import ./grading { Grade, Mark }
import ./lot { Lot }
import ./pair { Pair, Side }
import ./round { Round }
import ./standing { Standing }
import ./trays { Seeds, Sowing, Totals, Tray }

// A laboratory's account has role 0.
pub const coordinator_role = 1
claim coordinator_role > 0

pub data Lab { name: Text }

// One laboratory's part in one round. If it's excused, as when its parcel is lost, a sample that it
// doesn't report isn't held against it.
pub data Entry { codes: Codes, is_excused: Bool = false }

// A laboratory's counts for one sample.
pub data Report { trays: List<Tray> }

pub fn report_key(round_id: Str, lab: Str, side: Side) -> (Text, Text, Text) {
  // No two reports share a key. The rules and the claims find reports by it too.
  claim result.0 == round_id and result.1 == lab and (result.2 == "a") == (side is :a)

  (round_id, lab, side.name)
}

// What a laboratory found in a closed round, and how that was marked at closing. A lot can fail
// after that, so show or score the marks through `lot.marks_now`, and count them toward a standing
// through `lot.counted_grade`.
pub data Outcome { counts: Pair<Totals?>, marks: Pair<Mark> }

// One round in a laboratory's history: the key of its outcome, and the standing that it leads to.
// A late failure can change that standing.
pub data Step { round_id: Text, code: Text, standing: Standing }

pub data RoundIndexes { lot: store.Index<Text> }

pub RoundIndexes is store.Indexes<Text, Round> {
  fn add_keys(edit self, _id: Text, round: Round) {
    @lot.add_unique(unicode.name_key(round.lots.a.name))
    @lot.add_unique(unicode.name_key(round.lots.b.name))
  }
}

pub data EntryIndexes { lab: store.Index<Text>, code: store.Index<Text> }

pub EntryIndexes is store.Indexes<(Text, Text), Private<Entry>> {
  fn add_keys(edit self, _key: (Text, Text), stored: Private<Entry>) {
    @lab.add(stored.owner)

    // Entries are never removed, so no code is issued twice, even in different rounds.
    codes = stored.read_for_index(@code).codes
    @code.add_unique(codes.lab)
    @code.add_unique(codes.samples.a)
    @code.add_unique(codes.samples.b)
  }
}

pub data StepIndexes { round: store.Index<Text> }

pub StepIndexes is store.Indexes<(Text, Int), Private<Step>> {
  fn add_keys(edit self, _key: (Text, Int), stored: Private<Step>) {
    @round.add(stored.read_for_index(@round).round_id)
  }
}

// A laboratory's id is that of its account. Its rows are `Private`, with that id as their owner,
// so a route can only look inside one through access.stet.
pub type State {
  pub labs: store.Table<Text, Private<Lab>> = store.Table(),
  pub rounds: store.Table<Text, Round, store.InMemory, RoundIndexes> = store.Table(),

  // By round and laboratory.
  pub entries: store.Table<(Text, Text), Private<Entry>, store.InMemory, EntryIndexes> =
    store.Table(),

  // By `report_key`.
  pub reports: store.Table<(Text, Text, Text), Private<Report>> = store.Table(),

  // By round and the laboratory's code. Everyone in the round may see these, so neither a row nor
  // their order says whose it is.
  pub outcomes: store.Table<(Text, Text), Outcome> = store.Table(),

  // By laboratory and a number, which counts its rounds from 1 in the order that they closed.
  pub history: store.Table<(Text, Int), Private<Step>, store.InMemory, StepIndexes> = store.Table(),

  // By laboratory and a number, which counts its actions from 1 in the order that they were sent.
  pub actions: store.Table<(Text, Int), Private<Action>> = store.Table(),
}

pub State is store.Tables

pub fn State.labs_in(self, round_id: Str) -> List<Text> {
  claim every lab: Text { result.has(lab) == @entries.has((round_id, lab)) }
  claim result.all_distinct(lab => lab)

  @entries.all().under(round_id).keys().map(((_, lab)) => copy lab)
}

// The keys in `history` of the steps that this round added.
pub fn State.steps_in(self, round_id: Str) -> List<(Text, Int)> {
  claim every key: (Text, Int) {
    if @step_of(key.0, key.1) is some(step) { result.has(key) == (step.round_id == round_id) }
  }

  @history.all_with_key(it => it.round, round_id).keys()
}

pub fn State.outcome_of(self, step: Step) -> Outcome {
  @outcomes.get((step.round_id, step.code)) else panic("a step is saved with its outcome")
}

fn State.is_closed(self, round_id: Str) -> Bool { @rounds.get(round_id)?.closed_at is not none }

pub fn State.has_sealed_report(self, lab: Str) -> Bool {
  @entries.all_with_key(it => it.lab, lab).keys().any(((round_id, _)) => {
    not @is_closed(round_id) and @reports.count_under((round_id, lab)) > 0
  })
}

pub const database = saved_state.Database<State>.new()

pub State is saved_state.Stored {
  keeps_members = true

  // The routes refuse a bad request themselves. These are for the day that one has a bug.
  fn rules(before: State, after: State, edit tx: Tx) {
    // A new table won't compile until it's listed here, as a reminder to give it rules.
    State { labs: _, rounds: _, entries: _, reports: _, outcomes: _, history: _, actions: _ } =
      after

    keep_lab_rules(before, after, edit tx)
    keep_round_rules(before, after, edit tx)
    keep_report_rules(before, after, edit tx)
    keep_closing_rules(before, after, edit tx)
    keep_standing_rules(before, after, edit tx)
    keep_action_rules(before, after, edit tx)

    // These two are true of a new store, and every change is proved to keep them so. Neither is
    // checked as it runs. The parts' `proved require` lines only reach the routes while this
    // function has one of its own.
    if not tx.skips_proof {
      proved require if before.has_true_standings() { after.has_true_standings() }
      proved require if before.all_trays_add_up() { after.all_trays_add_up() }
    }
  }
}
