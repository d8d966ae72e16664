// The rules on a round's deadline, lots and entries. Those on a closed round are in
// closing_rules.stet.
part of state

fn keep_round_rules(before: State, after: State, edit tx: Tx) {
  State { rounds, entries, .. } = after
  is_coordinator = tx.role >= coordinator_role

  coordinator_runs_rounds = is_coordinator
    or (rounds.all_changes(before.rounds, (_, _, _) => false)
      and entries.all_changes(before.entries, (_, _, _) => false))
  kept_coordinator_runs_rounds =
    tx.keeps_rule("only a coordinator changes a round or its entries", coordinator_runs_rounds)
  proved require kept_coordinator_runs_rounds

  deadlines_only_extend = rounds.all_changes(before.rounds, (_, old_round, new_round) => {
    was = old_round else return true
    new_round is some(round) and round.due >= was.due
  })

  kept_deadlines_only_extend =
    tx.keeps_rule("no round is removed, and no deadline moves earlier", deadlines_only_extend)
  proved require kept_deadlines_only_extend

  // `tx.now` is in whole milliseconds, so the deadline is taken in those too.
  deadlines_are_near = rounds.all_changes(before.rounds, (_, old_round, new_round) => {
    round = new_round else return true
    old_round?.due == round.due or round.due.ms() <= (tx.now + 24h * 366).ms()
  })

  kept_deadlines_are_near =
    tx.keeps_rule("no deadline is set more than 366 days ahead", deadlines_are_near)
  proved require kept_deadlines_are_near

  members_are_fixed = entries.all_changes(before.entries, ((id, _), old_entry, _) => {
    old_entry is not none or not before.rounds.has(id)
  })

  lots_are_fixed = rounds.all_changes(before.rounds, (_, old_round, new_round) => {
    was = old_round else return true
    round = new_round else return false
    round.lots.a.name == was.lots.a.name and round.lots.b.name == was.lots.b.name
  })

  kept_members_and_lots = tx.keeps_rule(
    "a round keeps its laboratories and its lots",
    members_are_fixed and lots_are_fixed,
  )
  proved require kept_members_and_lots

  codes_are_fixed = entries.all_changes(before.entries, ((_, lab), old_entry, new_entry) => {
    reader = private_rows.read_as(lab)
    entry = new_entry?.read(reader) else return false
    old_entry is none or old_entry?.read(reader)?.codes == entry.codes
  })

  kept_codes_are_fixed =
    tx.keeps_rule("an entry keeps its laboratory and its codes", codes_are_fixed)
  proved require kept_codes_are_fixed

  failures_are_final = rounds.all_changes(before.rounds, (_, old_round, new_round) => {
    was = old_round else return true
    round = new_round else return false
    (was.lots.a.uniformity is not :failed or round.lots.a == was.lots.a)
      and (was.lots.b.uniformity is not :failed or round.lots.b == was.lots.b)
  })

  kept_failures_are_final = tx.keeps_rule("a lot that has failed stays failed", failures_are_final)
  proved require kept_failures_are_final

  late_only_when_closed = rounds.all_changes(before.rounds, (id, old_round, new_round) => {
    before.is_closed(id)
      or (new_round?.lots.a.late_failure == old_round?.lots.a.late_failure
        and new_round?.lots.b.late_failure == old_round?.lots.b.late_failure)
  })

  kept_late_only_when_closed =
    tx.keeps_rule("only a failure after closing is marked as late", late_only_when_closed)
  proved require kept_late_only_when_closed

  // The coordinator sees an open round's lots, and would learn of the sealed counts from it.
  consensus_waits = rounds.all_changes(before.rounds, (_, old_round, new_round) => {
    round = new_round else return true
    round.closed_at is not none
      or (round.lots.a.consensus == old_round?.lots.a.consensus
        and round.lots.b.consensus == old_round?.lots.b.consensus)
  })

  kept_consensus_waits = tx.keeps_rule("a lot has no consensus until closing", consensus_waits)
  proved require kept_consensus_waits
}
