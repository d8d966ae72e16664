// What has to be true of a round that has just closed. These work it out afresh from the stored
// rows, and call nothing in closing.stet, so that a slip there can't change them too.
//
// They're public only for the claims in closing.stet. They look inside any laboratory's rows, so
// the claim in main.stet refuses a route that calls one.
part of state

// Whether `holds` is true of each round that this change closes, given its id and the round.
inline fn all_closings(before: State, after: State, holds: fn(Text, Round) -> Bool) -> Bool {
  after.rounds.all_changes(before.rounds, (id, _, new_round) => {
    round = new_round else return true
    round.closed_at is none or before.is_closed(id) or holds(id, round)
  })
}

pub fn State.entry_of(self, round_id: Str, lab: Str) -> Entry? {
  @entries.get((round_id, lab))?.read(private_rows.read_as(lab))
}

// What a laboratory's own report on a lot adds up to, or none if it didn't make one.
pub fn State.reported(self, round_id: Str, lab: Str, side: Side) -> Totals? {
  report = try @reports.get(report_key(round_id, lab, side))?.read(private_rows.read_as(lab))
  Totals {
    normal: try Seeds.of(report.trays.sum(tray => tray.normal)),
    abnormal: try Seeds.of(report.trays.sum(tray => tray.abnormal)),
    ungerminated: try Seeds.of(report.trays.sum(tray => tray.ungerminated)),
  }
}

pub fn State.has_consensus_of_all(self, id: Str, sowing: Sowing, lot: Lot, side: Side) -> Bool {
  counts = @labs_in(id).filter_map(lab => @reported(id, lab, side)?.normal)
  match lot.uniformity {
    :unchecked => false
    :passed => lot.consensus == consensus.find(counts, sowing.seeds())
    :failed => lot.consensus is none
  }
}

pub fn State.has_own_outcome(self, id: Str, lots: Pair<Lot>, lab: Str) -> Bool {
  entry = @entry_of(id, lab) else return false
  Outcome { counts, marks } = @outcomes.get((id, entry.codes.lab)) else return false
  counts.a == @reported(id, lab, :a)
    and counts.b == @reported(id, lab, :b)
    and marks.a == lots.a.mark(counts.a?.normal, entry.is_excused)
    and marks.b == lots.b.mark(counts.b?.normal, entry.is_excused)
}

pub fn State.has_one_new_step(self, before: State, id: Str, lab: Str) -> Bool {
  number = @history.count_under(lab)
  number == before.history.count_under(lab) + 1
    and @history.get((lab, number))?.read(private_rows.read_as(lab))?.round_id == id
}

// Whether this step is for a round that was open, and moves the standing by the laboratory's grade.
pub fn State.step_follows_grade(self, before: State, lab: Str, number: Int) -> Bool {
  reader = private_rows.read_as(lab)
  step = @history.get((lab, number))?.read(reader) else return false
  outcome = @outcomes.get((step.round_id, step.code)) else return false
  previous = @history.get((lab, number - 1))?.read(reader)?.standing else Standing {}
  not before.is_closed(step.round_id)
    and @entry_of(step.round_id, lab)?.codes.lab == step.code
    and step.standing == previous.after(grading.grade(outcome.marks))
}
