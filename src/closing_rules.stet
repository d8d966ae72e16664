// The rules on closing a round, and on what may change afterward. They work it out afresh from the
// stored rows, and call nothing in closing.stet, so that a slip there can't change them too.
part of state

fn keep_closing_rules(before: State, after: State, edit tx: Tx) {
  State { rounds, entries, outcomes, .. } = after

  closed_rounds_only_fail = rounds.all_changes(before.rounds, (id, old_round, new_round) => {
    not before.is_closed(id)
      or (old_round is some(was)
        and new_round is some(round)
        and only_fails_late(was, round, tx.now))
  })

  closing_is_final = closed_rounds_only_fail
    and entries.all_changes(before.entries, ((id, _), _, _) => not before.is_closed(id))
    and outcomes.all_changes(
      before.outcomes,
      ((id, _), _, _) => not before.is_closed(id) and after.is_closed(id),
    )
  kept_closing_is_final = tx.keeps_rule(
    "outcomes appear at closing, and a closed round changes only by a late failure",
    closing_is_final,
  )
  proved require kept_closing_is_final

  only_uniform_lots_count = outcomes.all_changes(before.outcomes, ((id, _), _, new_outcome) => {
    marks = new_outcome?.marks else return false
    lots = rounds.get(id)?.lots else return false
    (lots.a.uniformity is :passed or marks.a is :not_counted)
      and (lots.b.uniformity is :passed or marks.b is :not_counted)
  })

  kept_only_uniform_lots_count =
    tx.keeps_rule("only a lot that passed its check counts", only_uniform_lots_count)
  proved require kept_only_uniform_lots_count

  every_report_counts = all_closings(before, after, (id, round) => {
    after.has_consensus_of_all(id, round.sowing, round.lots.a, :a)
      and after.has_consensus_of_all(id, round.sowing, round.lots.b, :b)
  })

  kept_every_report_counts = tx.keeps_rule(
    "a round closes with each lot checked, and every report in its consensus",
    every_report_counts,
  )
  proved require kept_every_report_counts

  one_outcome_each = all_closings(before, after, (id, round) => {
    members = after.labs_in(id)
    outcomes.count_under(id) == before.outcomes.count_under(id) + members.size
      and members.all(lab => after.has_own_outcome(id, round.lots, lab))
  })

  kept_one_outcome_each = tx.keeps_rule(
    "closing gives each laboratory one outcome, from its own reports",
    one_outcome_each,
  )
  proved require kept_one_outcome_each

  missing_only_when_due = outcomes.all_changes(before.outcomes, ((id, _), _, new_outcome) => {
    marks = new_outcome?.marks else return false
    (marks.a is not :missing and marks.b is not :missing)
      or (rounds.get(id) is some(round) and tx.now >= round.due)
  })

  kept_missing_only_when_due =
    tx.keeps_rule("no report is marked as missing before the deadline", missing_only_when_due)
  proved require kept_missing_only_when_due
}

// Whether `holds` is true of each round that this change closes, given its id and the round.
inline fn all_closings(before: State, after: State, holds: fn(Text, Round) -> Bool) -> Bool {
  after.rounds.all_changes(before.rounds, (id, _, new_round) => {
    round = new_round else return true
    round.closed_at is none or before.is_closed(id) or holds(id, round)
  })
}

pub fn State.entry_of(self, round_id: Str, lab: Str) -> Entry? {
  @entries.get((round_id, lab))?.read(private_rows.read_as(lab))
}

// What a laboratory's own report on a lot adds up to, or none if it didn't make one.
pub fn State.reported(self, round_id: Str, lab: Str, side: Side) -> Totals? {
  report = try @reports.get(report_key(round_id, lab, side))?.read(private_rows.read_as(lab))
  Totals {
    normal: try Seeds.of(report.trays.sum(tray => tray.normal)),
    abnormal: try Seeds.of(report.trays.sum(tray => tray.abnormal)),
    ungerminated: try Seeds.of(report.trays.sum(tray => tray.ungerminated)),
  }
}

pub fn State.has_consensus_of_all(self, id: Str, sowing: Sowing, lot: Lot, side: Side) -> Bool {
  counts = @labs_in(id).filter_map(lab => @reported(id, lab, side)?.normal)
  match lot.uniformity {
    :unchecked => false
    :passed => lot.consensus == consensus.find(counts, sowing.seeds())
    :failed => lot.consensus is none
  }
}

pub fn State.has_own_outcome(self, id: Str, lots: Pair<Lot>, lab: Str) -> Bool {
  entry = @entry_of(id, lab) else return false
  Outcome { counts, marks } = @outcomes.get((id, entry.codes.lab)) else return false
  counts.a == @reported(id, lab, :a)
    and counts.b == @reported(id, lab, :b)
    and marks.a == lots.a.mark(counts.a?.normal, entry.is_excused)
    and marks.b == lots.b.mark(counts.b?.normal, entry.is_excused)
}
