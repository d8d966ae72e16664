// These tests break each rule in `State.rules` on purpose. The routes never do, so nothing else
// would notice if a rule were weakened or removed. Each names the rule that has to refuse it, or
// else another rule could hide the loss.
import ./access
import ./action { Decision }
import ./closing
import ./lot { LateFailure, Uniformity }
import ./pair { Pair }
import ./trays { InTray }
import ./uniformity { save_late_failure }

// Returns the name of the first rule that `user_id` would break by this edit, or none.
fn broken_by(user_id: Str, before: State, make_edit: fn(edit State)) -> Text? {
  role = if user_id == "coordinator" { coordinator_role } else { 0 }
  var after = copy before, tx = saved_state.fake_tx(user_id, Moment.epoch(), role: role)
  make_edit(edit after)
  saved_state.run_rules(before, after, edit tx)
  tx.broken_rule.map(broken => "{broken.text()}")
}

fn broken(before: State, make_edit: fn(edit State)) -> Text? {
  broken_by("coordinator", before, make_edit)
}

fn State.add_lab(edit self, id: Str) { @labs.put(id, Private(id, Lab { name: id })) }

test "only a coordinator registers a laboratory, and none is changed or removed" {
  rule = "only a coordinator registers a laboratory, and none is changed or removed"
  var before = State {}
  before.add_lab("north")
  expect broken(before, state => state.add_lab("south")) is none
  expect broken_by("north", before, state => state.add_lab("south")) == rule
  expect broken(before, state => state.labs.remove("north")) == rule
  expect broken(before, state => state.labs.put("north", Private("north", Lab { name: "North" })))
    == rule
}

fn entry(lab: Str, code: Str, is_excused: Bool = false) -> Private<Entry> {
  codes = Codes { lab: code, samples: Pair { a: "{code}a", b: "{code}b" } }
  Private(lab, Entry { codes, is_excused })
}

// Has one open round, "spring", that North is in.
fn with_round() -> State {
  var state = State {}
  state.add_lab("north")
  lots = Pair { a: Lot { name: "wheat" }, b: Lot { name: "barley" } }
  sowing = Sowing { trays: 1, seeds_per_tray: 100 }
  state.rounds.put("spring", Round { title: "Spring", due: Moment.epoch() + 1h, sowing, lots })
  state.entries.put(("spring", "north"), entry("north", "R1"))
  state
}

fn State.change_round(edit self, change: fn(edit Round)) { expect @rounds.update("spring", change) }

test "only a coordinator changes a round or its entries" {
  who = each("coordinator", "north")
  rule: Text? = if who == "north" {
    "only a coordinator changes a round or its entries"
  } else {
    none
  }

  expect broken_by(who, with_round(), state => state.change_round(round => round.title = "Fall"))
    == rule
  expect broken_by(
    who,
    with_round(),
    state => state.entries.put(("autumn", "south"), entry("south", "R2")),
  ) == rule
}

test "a round keeps its laboratories and its lots" {
  rule = "a round keeps its laboratories and its lots"
  side = each(Side.all)
  expect broken(with_round(), state => state.entries.put(("spring", "south"), entry("south", "R2")))
    == rule
  expect broken(
    with_round(),
    state => state.change_round(round => round.lots.at(side).name = "oats"),
  ) == rule
}

test "a lot has no consensus until closing" {
  side = each(Side.all)
  expect broken(with_round(), state => state.change_round(round => {
    round.lots.at(side).uniformity = :passed
    round.lots.at(side).consensus = consensus.find([88, 89, 90, 91, 92], 100)
  })) == "a lot has no consensus until closing"
}

test "no round is removed, and no deadline moves earlier" {
  rule = "no round is removed, and no deadline moves earlier"
  expect broken(with_round(), state => state.change_round(round => round.due += 1s)) is none
  expect broken(with_round(), state => state.change_round(round => round.due -= 1us)) == rule
  expect broken(with_round(), state => state.rounds.remove("spring")) == rule
}

test "no deadline is set more than 366 days ahead" {
  limit = Moment.epoch() + 24h * 366
  (due, rule) = each<(Moment, Text?)>(
    (limit, none),
    (limit + 1ms, some("no deadline is set more than 366 days ahead")),
  )
  var before = with_round()
  expect broken(before, state => state.change_round(round => round.due = due)) == rule

  before.change_round(round => round.due = due)
  expect broken(before, state => state.change_round(round => round.title = "Fall")) is none
  opened = before.rounds.get("spring") else panic("it was just added")
  expect broken(State {}, state => state.rounds.put("spring", opened)) == rule
}

test "an entry keeps its laboratory and its codes" {
  rule = "an entry keeps its laboratory and its codes"
  key = ("spring", "north")
  expect broken(with_round(), state => state.entries.put(key, entry("north", "R2"))) == rule
  expect broken(with_round(), state => state.entries.put(key, entry("south", "R1"))) == rule
  expect broken(with_round(), state => state.entries.remove(key)) == rule
}

test "no code is issued twice" {
  expect with_round().entries.has_conflict(("autumn", "north"), entry("north", "R1"))
  expect not with_round().entries.has_conflict(("autumn", "north"), entry("north", "R2"))
}

fn State.report(edit self, lab: Str, normal: InTray) {
  trays: List<Tray> = [Tray { normal, abnormal: 5, ungerminated: 5 }]
  @reports.put(report_key("spring", lab, :a), Private(lab, Report { trays }))
}

test "only its own laboratory changes a report, and none is removed" {
  rule = "only its own laboratory changes a report, and none is removed"
  var before = with_round()
  expect broken_by("north", before, state => state.report("north", 90)) is none
  expect broken_by(each("south", "coordinator"), before, state => state.report("north", 90)) == rule
  expect broken_by("south", before, state => state.report("south", 90)) == rule
  before.report("north", 90)
  key = report_key("spring", "north", :a)
  expect broken_by("north", before, state => state.reports.remove(key)) == rule
}

test "no report changes after the deadline or closing" {
  var before = with_round()
  is_late = each(true, false)
  before.change_round(round => if is_late {
    round.due = Moment.epoch()
  } else {
    round.closed_at = Moment.epoch()
  })

  expect broken_by("north", before, state => state.report("north", 90))
    == "no report changes after the deadline or closing"
}

test "every tray adds up to the seeds sown" {
  expect broken_by("north", with_round(), state => state.report("north", each(89, 91)))
    == "every tray adds up to the seeds sown"
}

test "a round that has a report keeps its sowing" {
  sowing = each(Sowing { trays: 2, seeds_per_tray: 100 }, Sowing { trays: 1, seeds_per_tray: 50 })
  var before = with_round()
  expect broken(before, state => state.change_round(round => round.sowing = sowing)) is none
  before.report("north", 90)
  expect broken(before, state => state.change_round(round => round.sowing = sowing))
    == "a round that has a report keeps its sowing"
}

test "a lot that has failed stays failed" {
  var before = with_round()
  side = each(Side.all)
  before.change_round(round => round.lots.at(side).uniformity = :failed)
  expect broken(
    before,
    state => state.change_round(round => round.lots.at(side).uniformity = :passed),
  ) == "a lot that has failed stays failed"
}

// The same round, now due, with both of its lots failed.
fn with_due_round() -> State {
  var state = with_round()
  state.change_round(round => {
    round.due = Moment.epoch()
    for side in Side.all { round.lots.at(side).uniformity = :failed }
  })

  state
}

fn State.close(edit self) { @change_round(round => round.closed_at = Moment.epoch()) }

fn State.mark(edit self, marks: Pair<Mark>) {
  @outcomes.put(("spring", "R1"), Outcome { counts: Pair { a: none, b: none }, marks })
}

fn State.add_step(edit self, lab: Str, standing: Standing) {
  @history.put((lab, 1), Private(lab, Step { round_id: "spring", code: "R1", standing }))
}

const neither = Pair<Mark> { a: :not_counted, b: :not_counted }
const warned = Standing {}.after(:poor)

test "outcomes appear at closing, and a closed round changes only by a late failure" {
  rule = "outcomes appear at closing, and a closed round changes only by a late failure"
  var before = with_due_round()
  expect broken(before, state => {
    state.close()
    state.mark(neither)
    state.add_step("north", Standing {})
  }) is none

  expect broken(before, state => state.mark(neither)) == rule
  before.close()
  expect broken(before, state => state.mark(neither)) == rule
  expect broken(before, state => state.change_round(round => round.closed_at = none)) == rule
  excused = entry("north", "R1", is_excused: true)
  expect broken(before, state => state.entries.put(("spring", "north"), excused)) == rule
  expect broken(before, state => state.entries.put(("spring", "south"), entry("south", "R2")))
    == "a round keeps its laboratories and its lots"
}

test "only a lot that passed its check counts" {
  var before = with_due_round(), marks = neither
  (side, uniformity) = (each(Side.all), each(Uniformity.all))
  before.change_round(round => round.lots.at(side).uniformity = uniformity)
  marks.at(side) = :missing
  rule: Text? = if uniformity is :passed { none } else { "only a lot that passed its check counts" }
  expect broken(before, state => {
    state.close()
    state.mark(marks)
    state.add_step("north", warned)
  }) == rule
}

test "a standing moves only by the laboratory's own grades" {
  rule = "a standing moves only by the laboratory's own grades"
  var before = with_due_round()
  before.change_round(round => round.lots.a.uniformity = :passed)
  poor = Pair<Mark> { a: :missing, b: :not_counted }
  (lab, standing) = (each("north", "south"), each(Standing {}, warned, warned.after(:poor)))
  refused = broken(before, state => {
    state.close()
    state.mark(poor)
    state.add_step(lab, standing)
  })

  expect refused == if lab == "north" and standing == warned { none } else { some(rule) }
  before.close()
  before.mark(poor)
  expect broken(before, state => state.add_step("north", warned)) == rule
  before.add_step("north", warned)
  expect broken(before, state => state.history.remove(("north", 1))) == rule
}

test "no report is marked as missing before the deadline" {
  var before = with_due_round(), marks = neither
  side = each(Side.all)
  before.change_round(round => {
    round.due += 1ms
    round.lots.at(side).uniformity = :passed
  })

  marks.at(side) = :missing
  expect broken(before, state => {
    state.close()
    state.mark(marks)
    state.add_step("north", warned)
  }) == "no report is marked as missing before the deadline"
}

// Closes a round by the real code, and returns the rule that's broken by then spoiling it. Both
// lots passed. North hasn't reported, and six others have, on `side` alone. The last of them is
// excused.
fn broken_at_closing(side: Side, spoil: fn(edit State)) -> Text? {
  var before = with_due_round()
  before.change_round(
    round => for each_side in Side.all { round.lots.at(each_side).uniformity = :passed }
  )
  for number in 2..=7 {
    lab = "lab{number}"
    before.entries.put(("spring", lab), entry(lab, "R{number}", is_excused: number == 7))
    trays: List<Tray> = [Tray { normal: 80 + number, abnormal: 10 - number, ungerminated: 10 }]
    before.reports.put(report_key("spring", lab, side), Private(lab, Report { trays }))
  }

  tx = saved_state.fake_tx("coordinator", Moment.epoch(), role: coordinator_role)
  broken(before, state => {
    closing.close(edit state, tx, "spring")
    spoil(edit state)
  })
}

test "a round closes with each lot checked, and every report in its consensus" {
  rule = "a round closes with each lot checked, and every report in its consensus"
  side = each(Side.all)
  expect broken_at_closing(side, _ => {}) is none

  without_the_excused = consensus.find([82, 83, 84, 85, 86], 100)
  wrong = each(without_the_excused, none)
  expect broken_at_closing(
    side,
    state => state.change_round(round => round.lots.at(side).consensus = wrong),
  ) == rule

  var before = with_due_round()
  before.change_round(round => round.lots.at(side).uniformity = :unchecked)
  expect broken(before, state => {
    state.close()
    state.mark(neither)
    state.add_step("north", Standing {})
  }) == rule
}

fn State.change_outcome(edit self, code: Str, change: fn(edit Outcome)) {
  expect @outcomes.update(("spring", code), change)
}

test "closing gives each laboratory one outcome, from its own reports" {
  rule = "closing gives each laboratory one outcome, from its own reports"
  side = each(Side.all)
  swapped = Totals { normal: 82, abnormal: 10, ungerminated: 8 }
  expect broken_at_closing(
    side,
    state => state.change_outcome("R2", own => own.counts.at(side) = swapped),
  ) == rule

  // This leaves its grade as it was.
  expect broken_at_closing(
    side,
    state => state.change_outcome("R2", own => own.marks.at(side) = :scored(0)),
  ) == rule

  // These are an outcome that's nobody's, and a laboratory with none.
  spare = Outcome { counts: Pair { a: none, b: none }, marks: neither }
  expect broken_at_closing(side, state => state.outcomes.put(("spring", "R9"), spare)) == rule
  expect broken_at_closing(side, state => {
    state.outcomes.put(("spring", "R9"), spare)
    state.outcomes.remove(("spring", "R1"))
    state.history.remove(("north", 1))
  }) == rule
}

test "closing adds one step to each laboratory's history" {
  rule = "closing adds one step to each laboratory's history"
  expect broken_at_closing(:a, state => state.history.remove(("north", 1))) == rule

  // One poor round is counted twice.
  again = Step { round_id: "spring", code: "R1", standing: warned.after(:poor) }
  expect broken_at_closing(:a, state => state.history.put(("north", 2), Private("north", again)))
    == rule
}

const mistake = LateFailure { at: Moment.epoch(), reason: "Pass entered by mistake" }

test "only a failure after closing is marked as late" {
  (side, is_closing) = (each(Side.all), each(false, true))
  var before = with_due_round()
  before.change_round(round => round.lots.at(side).uniformity = :passed)
  expect broken(before, state => {
    state.change_round(round => {
      round.lots.at(side) = Lot {
        ..round.lots.at(side),
        uniformity: :failed,
        late_failure: mistake,
      }
    })

    if is_closing { state.close() }
  }) == "only a failure after closing is marked as late"
}

// Fails a lot late by the real code, and returns the rule that's broken by then spoiling it. North
// missed its report on that lot in the spring, and then on one in the autumn, and is on probation.
fn broken_by_late_failure(side: Side, spoil: fn(edit State)) -> Text? {
  tx = saved_state.fake_tx("coordinator", Moment.epoch(), role: coordinator_role)
  var before = with_due_round()
  before.change_round(round => round.lots.at(side).uniformity = :passed)
  var autumn = before.rounds.get("spring") else panic("it was just added")
  for each_side in Side.all { autumn.lots.at(each_side).name = "oats {each_side.name}" }
  before.rounds.put("autumn", autumn)
  before.entries.put(("autumn", "north"), entry("north", "R2"))
  for id in ["spring", "autumn"] { closing.close(edit before, tx, id) }

  broken(before, state => {
    _ = save_late_failure(access.writer_for(tx), edit state, "spring", side, mistake)
    spoil(edit state)
  })
}

test "a late failure shows its own time, and changes nothing else in the round" {
  rule = "outcomes appear at closing, and a closed round changes only by a late failure"
  side = each(Side.all)
  expect broken_by_late_failure(side, _ => {}) is none

  backdated = LateFailure { ..mistake, at: Moment.epoch() - 1ms }
  for shown in [none, some(backdated)] {
    expect broken_by_late_failure(
      side,
      state => state.change_round(round => round.lots.at(side).late_failure = shown),
    ) == rule
  }

  expect broken_by_late_failure(side, state => state.change_round(round => round.title = "Fall"))
    == rule
  expect broken_by_late_failure(side, state => state.mark(neither)) == rule

  // The other lot had failed before closing.
  expect broken_by_late_failure(side, state => state.change_round(round => {
    for each_side in Side.all { round.lots.at(each_side).late_failure = mistake }
  })) == "a lot that has failed stays failed"
}

fn State.set_step(edit self, number: Int, round_id: Str, code: Str, standing: Standing) {
  @history.put(("north", number), Private("north", Step { round_id, code, standing }))
}

test "a late failure redoes each standing from its round on, and nothing else in a history" {
  rule = "a standing moves only by the laboratory's own grades"
  (side, probation) = (each(Side.all), warned.after(:poor))
  expect broken_by_late_failure(side, state => {
    state.set_step(1, "spring", "R1", warned)
    state.set_step(2, "autumn", "R2", probation)
  }) == "a late failure corrects the standing of each laboratory in the round"

  // The later round is left as it was, is let off, or is swapped for another.
  for (round_id, code, standing) in [
    ("autumn", "R2", probation),
    ("autumn", "R2", Standing {}),
    ("spring", "R1", Standing {}),
  ] {
    expect broken_by_late_failure(side, state => state.set_step(2, round_id, code, standing))
      == rule
  }
}

const recalibrated = Action {
  text: "Recalibrated the germinator",
  sent_at: Moment.epoch(),
  stamp: "summer",
}

const thanks = Decision { is_accepted: true, comment: "Thank you", at: Moment.epoch() }
const accepted = Action { ..recalibrated, decision: thanks }

fn State.set_action(edit self, number: Int, action: Action, owner: Str = "north") {
  @actions.put(("north", number), Private(owner, action))
}

test "only its own laboratory sends an action, and one at a time" {
  rule = "only its own laboratory sends an action, and one at a time"
  var before = with_round()
  expect broken_by("north", before, state => state.set_action(1, recalibrated)) is none
  for other in ["south", "coordinator"] {
    expect broken_by(other, before, state => state.set_action(1, recalibrated)) == rule
  }

  expect broken(
    before,
    state => state.actions.put(("coordinator", 1), Private("coordinator", recalibrated)),
  ) == rule

  backdated = Action { ..recalibrated, sent_at: Moment.epoch() - 1ms }
  expect broken_by("north", before, state => state.set_action(1, backdated)) == rule
  expect broken_by("north", before, state => state.set_action(1, recalibrated, "south")) == rule
  expect broken_by("north", before, state => state.set_action(2, recalibrated)) == rule
  expect broken_by("north", before, state => state.set_action(1, accepted)) == rule
  before.set_action(1, recalibrated)
  expect broken_by("north", before, state => state.set_action(2, recalibrated)) == rule
  before.set_action(1, accepted)
  expect broken_by("north", before, state => state.set_action(2, recalibrated)) is none
}

test "an action changes only by a coordinator's one decision, and none is removed" {
  rule = "an action changes only by a coordinator's one decision, and none is removed"
  var before = with_round()
  before.set_action(1, recalibrated)
  who = each("north", "coordinator")
  reworded = Action { ..recalibrated, text: "Did nothing" }
  expect broken_by(who, before, state => state.set_action(1, reworded)) == rule
  expect broken_by(who, before, state => state.actions.remove(("north", 1))) == rule

  expect broken(before, state => state.set_action(1, accepted)) is none
  expect broken_by("north", before, state => state.set_action(1, accepted)) == rule
  backdated = Decision { ..thanks, at: Moment.epoch() - 1ms }
  for wrong in [
    Action { ..reworded, decision: thanks },
    Action { ..accepted, decision: backdated },
  ] {
    expect broken(before, state => state.set_action(1, wrong)) == rule
  }

  before.set_action(1, accepted)
  declined = Action { ..accepted, decision: Decision { ..thanks, is_accepted: false } }
  for again in [recalibrated, declined] {
    expect broken(before, state => state.set_action(1, again)) == rule
  }
}

test "an action changes no grade or standing" {
  // The other rules allow a standing that's wrong to be put right at any time.
  var before = with_due_round()
  before.close()
  before.mark(neither)
  before.add_step("north", warned)
  expect broken_by("north", before, state => {
    state.set_action(1, recalibrated)
    state.add_step("north", Standing {})
  }) == "an action changes no grade or standing"
}

test "no saved standing gets worse" {
  // The other rules allow this, since the standing was better than its grade.
  var before = with_due_round()
  before.change_round(round => round.lots.a.uniformity = :passed)
  before.close()
  before.mark(Pair<Mark> { a: :missing, b: :not_counted })
  before.add_step("north", each(Standing {}, warned.after(:satisfactory)))
  expect broken(before, state => state.add_step("north", warned)) == "no saved standing gets worse"
}
