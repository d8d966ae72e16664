// The rules on who saves a report, when, and with what counts.
part of state

fn keep_report_rules(before: State, after: State, edit tx: Tx) {
  State { rounds, entries, reports, .. } = after

  own_reports = reports.all_changes(before.reports, ((round_id, lab, _), _, report) => {
    lab == tx.user_id and report?.owner == lab and entries.has((round_id, lab))
  })

  kept_own_reports =
    tx.keeps_rule("only its own laboratory changes a report, and none is removed", own_reports)
  proved require kept_own_reports

  reports_in_time = reports.all_changes(before.reports, ((round_id, _, _), _, _) => {
    before.rounds.get(round_id) is some(round) and round.closed_at is none and tx.now < round.due
  })

  kept_reports_in_time =
    tx.keeps_rule("no report changes after the deadline or closing", reports_in_time)
  proved require kept_reports_in_time

  trays_add_up = reports.all_changes(before.reports, ((round_id, lab, _), _, stored) => {
    report = stored?.read(private_rows.read_as(lab)) else return false
    rounds.get(round_id) is some(round) and round.sowing.miscount(report.trays) is none
  })

  kept_trays_add_up = tx.keeps_rule("every tray adds up to the seeds sown", trays_add_up)
  proved require kept_trays_add_up

  // `trays_add_up` only looks at a report as it's saved, so this keeps it true afterward.
  reports_fix_sowing = rounds.all_changes(before.rounds, (id, old_round, new_round) => {
    was = old_round else return true
    new_round?.sowing == was.sowing or reports.count_under(id) == 0
  })

  kept_reports_fix_sowing =
    tx.keeps_rule("a round that has a report keeps its sowing", reports_fix_sowing)
  proved require kept_reports_fix_sowing
}

// Every saved report fits its round's sowing as that is now, however the round has been corrected.
pub spec fn State.all_trays_add_up(self) -> Bool {
  every key: (Text, Text, Text) {
    if @reports.row(key)?.read(private_rows.read_as(key.1)) is some(report) {
      @rounds.row(key.0) is some(round) and round.sowing.miscount(report.trays) is none
    }
  }
}

pub proof fn new_state_adds_up() { claim State {}.all_trays_add_up() }
