// These tests break each rule in `State.rules` on purpose. The routes never do, so nothing else
// would notice if a rule were weakened or removed.
import ./lot { Lot, Uniformity }
import ./pair { Pair }
import ./trays { InTray, Sowing }

// Returns whether the rules let `user_id` make this edit.
fn is_allowed(before: State, user_id: Str, make_edit: fn(edit State)) -> Bool {
  role = if user_id == "coordinator" { coordinator_role } else { 0 }
  var after = copy before, tx = saved_state.fake_tx(user_id, Moment.epoch(), role: role)
  make_edit(edit after)
  saved_state.run_rules(before, after, edit tx)
  tx.broken_rule is none
}

fn State.add_lab(edit self, id: Str) { @labs.put(id, Private(id, Lab { name: id })) }

test "only a coordinator registers a laboratory, and none is removed" {
  var before = State {}
  before.add_lab("north")
  expect is_allowed(before, "coordinator", state => state.add_lab("south"))
  expect not is_allowed(before, "north", state => state.add_lab("south"))
  expect not is_allowed(before, "coordinator", state => state.labs.remove("north"))
}

fn entry(lab: Str, code: Str) -> Private<Entry> {
  Private(lab, Entry { codes: Codes { lab: code, samples: Pair { a: "{code}a", b: "{code}b" } } })
}

// Has one open round, "spring", that North is in.
fn with_round() -> State {
  var state = State {}
  state.add_lab("north")
  lots = Pair { a: Lot { name: "wheat" }, b: Lot { name: "barley" } }
  sowing = Sowing { trays: 1, seeds_per_tray: 100 }
  state.rounds.put("spring", Round { title: "Spring", due: Moment.epoch() + 1h, sowing, lots })
  state.entries.put(("spring", "north"), entry("north", "R1"))
  state
}

fn State.change_round(edit self, change: fn(edit Round)) { expect @rounds.update("spring", change) }

test "only a coordinator changes a round or its entries" {
  who = each("coordinator", "north")
  expect is_allowed(with_round(), who, state => state.change_round(round => round.title = "Fall"))
    == (who == "coordinator")
  expect is_allowed(
    with_round(),
    who,
    state => state.entries.put(("spring", "south"), entry("south", "R2")),
  ) == (who == "coordinator")
}

fn coordinator_may(before: State, make_edit: fn(edit State)) -> Bool {
  is_allowed(before, "coordinator", make_edit)
}

test "a round keeps its deadline and its sowing" {
  expect not coordinator_may(with_round(), state => state.change_round(round => round.due += 1s))
  expect not coordinator_may(
    with_round(),
    state => state.change_round(round => round.sowing.trays = 2),
  )
  expect not coordinator_may(with_round(), state => state.rounds.remove("spring"))
}

test "an entry keeps its laboratory and its codes" {
  key = ("spring", "north")
  expect not coordinator_may(with_round(), state => state.entries.put(key, entry("north", "R2")))
  expect not coordinator_may(with_round(), state => state.entries.put(key, entry("south", "R1")))
  expect not coordinator_may(with_round(), state => state.entries.remove(key))
}

test "no code is issued twice" {
  expect with_round().entries.has_conflict(("autumn", "north"), entry("north", "R1"))
  expect not with_round().entries.has_conflict(("autumn", "north"), entry("north", "R2"))
}

fn State.report(edit self, lab: Str, normal: InTray) {
  trays: List<Tray> = [Tray { normal, abnormal: 5, ungerminated: 5 }]
  @reports.put(report_key("spring", lab, :a), Private(lab, Report { trays }))
}

test "only its own laboratory changes a report, and none is removed" {
  var before = with_round()
  expect is_allowed(before, "north", state => state.report("north", 90))
  expect not is_allowed(before, each("south", "coordinator"), state => state.report("north", 90))
  expect not is_allowed(before, "south", state => state.report("south", 90))
  before.report("north", 90)
  expect not is_allowed(
    before,
    "north",
    state => state.reports.remove(report_key("spring", "north", :a)),
  )
}

test "no report changes after the deadline or closing" {
  var before = with_round()
  is_late = each(true, false)
  before.change_round(round => if is_late {
    round.due = Moment.epoch()
  } else {
    round.closed_at = Moment.epoch()
  })

  expect not is_allowed(before, "north", state => state.report("north", 90))
}

test "every tray adds up to the seeds sown" {
  expect not is_allowed(with_round(), "north", state => state.report("north", each(89, 91)))
}

test "a lot that has failed stays failed" {
  var before = with_round()
  side = each(Side.all)
  before.change_round(round => round.lots.at(side).uniformity = :failed)
  expect not coordinator_may(
    before,
    state => state.change_round(round => round.lots.at(side).uniformity = :passed),
  )
}

fn State.close(edit self) { @change_round(round => round.closed_at = Moment.epoch()) }

fn State.mark(edit self, marks: Pair<Mark>) {
  @outcomes.put(("spring", "R1"), Outcome { counts: Pair { a: none, b: none }, marks })
}

const neither = Pair<Mark> { a: :not_counted, b: :not_counted }

test "outcomes appear at closing, and a closed round never changes" {
  var before = with_round()
  expect coordinator_may(before, state => {
    state.close()
    state.mark(neither)
  })

  expect not coordinator_may(before, state => state.mark(neither))
  before.close()
  expect not coordinator_may(before, state => state.mark(neither))
  expect not coordinator_may(before, state => state.change_round(round => round.closed_at = none))
  expect not coordinator_may(
    before,
    state => state.entries.put(("spring", "south"), entry("south", "R2")),
  )
}

test "only a lot that passed its check counts" {
  var before = with_round(), marks = neither
  (side, uniformity) = (each(Side.all), each(Uniformity.all))
  before.change_round(round => round.lots.at(side).uniformity = uniformity)
  marks.at(side) = :missing
  expect coordinator_may(before, state => {
    state.close()
    state.mark(marks)
  }) == (uniformity is :passed)
}

fn State.add_step(edit self, lab: Str, standing: Standing) {
  @history.put((lab, 1), Private(lab, Step { round_id: "spring", code: "R1", standing }))
}

test "a standing moves only at closing, by the laboratory's own grade" {
  var before = with_round()
  before.change_round(round => round.lots.a.uniformity = :passed)
  poor = Pair<Mark> { a: :missing, b: :not_counted }
  warned = Standing {}.after(:poor)
  (lab, standing) = (each("north", "south"), each(Standing {}, warned, warned.after(:poor)))
  is_kept = coordinator_may(before, state => {
    state.close()
    state.mark(poor)
    state.add_step(lab, standing)
  })

  expect is_kept == (lab == "north" and standing == warned)
  before.close()
  before.mark(poor)
  expect not coordinator_may(before, state => state.add_step("north", warned))
  before.add_step("north", warned)
  expect not coordinator_may(before, state => state.history.remove(("north", 1)))
}
