// What has to be true of a round that has just closed. These work it out afresh from the stored
// rows, and call nothing in closing.stet, so that a slip there can't change them too.
part of state

// Whether `holds` is true of each round that this change closes, given its id and the round.
inline fn all_closings(before: State, after: State, holds: fn(Text, Round) -> Bool) -> Bool {
  after.rounds.all_changes(before.rounds, (id, _, new_round) => {
    round = new_round else return true
    round.closed_at is none or holds(id, round)
  })
}

fn State.entry_of(self, round_id: Str, lab: Str) -> Entry? {
  @entries.get((round_id, lab))?.read(private_rows.read_as(lab))
}

// What a laboratory's own report on a lot adds up to, or none if it didn't make one.
fn State.reported(self, round_id: Str, lab: Str, side: Side) -> Totals? {
  report = try @reports.get(report_key(round_id, lab, side))?.read(private_rows.read_as(lab))
  trays.totals(report.trays)
}

fn State.has_consensus_of_all(self, id: Str, round: Round, side: Side) -> Bool {
  counts = @labs_in(id).filter_map(lab => @reported(id, lab, side)?.normal)
  lot = round.lots.at(side)
  match lot.uniformity {
    :unchecked => false
    :passed => lot.consensus == consensus.find(counts, round.sowing.seeds())
    :failed => lot.consensus is none
  }
}

fn State.has_own_outcome(self, id: Str, round: Round, lab: Str) -> Bool {
  entry = @entry_of(id, lab) else return false
  Outcome { counts, marks } = @outcomes.get((id, entry.codes.lab)) else return false
  counts.a == @reported(id, lab, :a)
    and counts.b == @reported(id, lab, :b)
    and marks.a == round.lots.a.mark(counts.a?.normal, entry.is_excused)
    and marks.b == round.lots.b.mark(counts.b?.normal, entry.is_excused)
}

fn State.has_one_new_step(self, before: State, id: Str, lab: Str) -> Bool {
  number = @history.count_under(lab)
  number == before.history.count_under(lab) + 1
    and @history.get((lab, number))?.read(private_rows.read_as(lab))?.round_id == id
}
