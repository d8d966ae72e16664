import random
import tasks
import time
import server/scenarios { anonymous, day, kill, move_clock, Reply, start }
import ./model { Terms }
import ./pair { Side }
import ./ring { Ring }
import ./scenes {
  check_lot, close_round, decide_action, excuse, from_now, ids, new_round, open_as, pass_lots,
  refusal, report, sample_codes, send_action, with_server,
}

with scenarios

const week = day * 7

fn trays_of(count: TrayCount, size: TraySize) -> Sowing {
  Sowing { trays: count, seeds_per_tray: size }
}

// Opens "Sprnig", which is due in a week and whose lots have passed, and returns its path.
fn Ring.open_sprnig(edit self, sowing: (Int, Int)? = (1, 100)) -> Text {
  request = new_round("Sprnig", ids(@labs), from_now(week), sowing, lot_a: "wheat", lot_b: "barley")
  round = open_as(@coordinator, request)
  @rounds.push(round)
  pass_lots(@coordinator, round)
  round
}

data Sent is Json { title: Text?, due: Moment?, sowing: Sowing? }

fn Ring.correct(
  self,
  round: Str,
  title: Str? = none,
  due: Moment? = none,
  sowing: Sowing? = none,
) -> Reply {
  @coordinator.patch(round, json.encode(Sent { title, due, sowing }))
}

// The deadline, as Central sees it.
fn Ring.due(self, round: Str) -> Moment {
  time.parse(@central().client.get(round).text_at("due")) else panic("a deadline is a time")
}

// Central reports one tray of 100 on its first sample.
fn Ring.report_one(self, round: Str) -> Reply {
  central = @central().client
  report(central, round, sample_codes(central, round)[0], 50)
}

// Central's two scores in the round that closed last.
fn Ring.scores(self) -> List<Text> {
  ["a", "b"].map(lot => @history().json_at("items.0.outcome.samples.{lot}.z"))
}

test "a corrected title shows everywhere, and the round keeps all else" {
  with_server(() => {
    var ring = Ring()
    round = ring.open_sprnig()
    _ = ring.open()
    (coordinator, central) = (ring.coordinator, ring.central().client)
    expect excuse(coordinator, round, ring.central()).status() == 200
    (was, entries) = (coordinator.get(round).body, coordinator.get("{round}/entries").body)
    lists = [coordinator, central].map(client => copy client.get("/rounds").body)

    corrected = coordinator.patch(round, `{"title":"Spring"}`)
    expect corrected.status() == 200 and corrected.body == was.replace("Sprnig", "Spring")
    expect coordinator.get(round).body == corrected.body
    expect central.get(round).text_at("title") == "Spring"
    for path in ["/rounds", round] { expect not central.get(path).body.contains(`"lots"`) }
    for at, client in [coordinator, central] {
      expect client.get("/rounds").body == lists[at].replace("Sprnig", "Spring")
    }

    expect coordinator.get("{round}/entries").body == entries

    ring.report(round, 50, 50)
    ring.close(round)
    expect ring.history().text_at("items.0.title") == "Spring"
    kill()
    start([])
    expect ring.history().text_at("items.0.title") == "Spring"
  })
}

test "a deadline that has passed can be kept, or moved into the future to open reporting again" {
  with_server(() => {
    var ring = Ring()
    round = ring.open_sprnig()
    due = ring.due(round)
    ring.report(round, none, none)
    move_clock(week + day)
    expect refusal(ring.report_one(round)) == "409 past_due"
    expect ring.correct(round, "Spring", due).status() == 200
    expect refusal(ring.report_one(round)) == "409 past_due"
    for past in [due + 1h, Clock.now()] {
      expect refusal(ring.correct(round, due: past)) == "400 bad_deadline"
    }

    expect ring.correct(round, due: Clock.now() + week).status() == 200
    expect refusal(close_round(ring.coordinator, round)) == "409 reports_awaited"

    // The other four replace their reports here.
    ring.report(round, 56, 57)
    ring.close(round)
    expect ring.scores() == ["1.20", "1.40"]
    expect ring.history().text_at("items.0.outcome.grade") == "satisfactory"
    expect ring.show().text_at("standing.status") == "clear"
  })
}

test "a report isn't missing until the corrected deadline" {
  with_server(() => {
    var ring = Ring()
    round = ring.open_sprnig()
    ring.report(round, none, none)
    expect ring.correct(round, due: ring.due(round) + week).status() == 200
    move_clock(week + day)
    expect refusal(close_round(ring.coordinator, round)) == "409 reports_awaited"

    move_clock(week)
    expect refusal(ring.report_one(round)) == "409 past_due"
    ring.close(round)
    for lot in ["a", "b"] {
      expect ring.history().text_at("items.0.outcome.samples.{lot}.mark") == "missing"
    }

    expect ring.show().text_at("standing.status") == "warned"
  })
}

test "a deadline is compared as a time, to the microsecond, and can be sent back as it's shown" {
  with_server(() => {
    var ring = Ring()
    round = ring.open_sprnig()
    for written in [
      "2028-01-01T17:30:00+05:30",
      "2028-01-01T12:00:00Z",
      "2028-01-01T12:00:00.123456789Z",
      "2028-02-29T23:59:59Z",
    ] {
      moved = ring.coordinator.patch(round, json.object().put("due", written).finish())
      expect moved.status() == 200 and ring.due(round) == time.parse(written)
      expect ring.correct(round, due: ring.due(round)).body == moved.body
      expect refusal(ring.correct(round, due: ring.due(round) - 1us)) == "400 bad_deadline"
    }
  })
}

test "reports and results go by the corrected sowing" {
  with_server(() => {
    var ring = Ring()
    round = ring.open_sprnig(sowing: none)
    expect ring.coordinator.patch(round, `{"sowing":{"trays":2,"seeds_per_tray":50}}`).status()
      == 200
    kill()
    start([])

    expect refusal(ring.report_trays(round, 4, :a, 100, [50; 4])) == "400 bad_counts"
    for lot in Side.all {
      for lab in 0..4 {
        expect ring.report_trays(round, lab, lot, 50, [25, 25]).status() == 200
      }
    }

    expect ring.report_trays(round, 4, :a, 50, [28, 28]).status() == 200
    expect ring.report_trays(round, 4, :b, 50, [28, 29]).status() == 200
    ring.close(round)
    results = ring.central().client.get("{round}/results")
    expect results.int_at("seeds_sown") == 100
    for lot in ["a", "b"] {
      expect results.json_at("lots.{lot}.consensus") == `{"median":50.00,"spread":5.00}`
    }

    expect ring.scores() == ["1.20", "1.40"]
  })
}

test "one report fixes its own round's sowing, even if it's excused or its lot has failed" {
  with_server(() => {
    var ring = Ring()
    round = ring.open_sprnig()
    other = ring.open()
    (coordinator, central) = (ring.coordinator, ring.central())
    expect ring.report_one(round).status() == 200
    if each(false, true) { expect excuse(coordinator, round, central).status() == 200 }
    if each(false, true) {
      for lot in ["a", "b"] {
        expect check_lot(coordinator, round, lot, false).status() == 200
      }
    }

    (was, samples) = (coordinator.get(round).body, central.client.get("{round}/samples").body)
    later = ring.due(round) + day
    for sowing in [trays_of(2, 100), trays_of(1, 50), trays_of(2, 50)] {
      expect refusal(ring.correct(round, "Spring", later, sowing)) == "409 has_reports"
      expect coordinator.get(round).body == was
      expect ring.correct(other, sowing: sowing).status() == 200
    }

    expect refusal(ring.correct(round, "Spring", later - week, trays_of(2, 50)))
      == "400 bad_deadline"
    expect ring.correct(round, "Spring", later, trays_of(1, 100)).text_at("title") == "Spring"
    expect ring.due(round) == later and central.client.get("{round}/samples").body == samples
  })
}

test "a correction is made whole or not at all, and can be repeated" {
  with_server(() => {
    var ring = Ring()
    round = ring.open_sprnig()
    (was, due) = (ring.coordinator.get(round).body, ring.due(round))
    for body in [
      `{}`,
      `{"title":" "}`,
      `{"title":"Spring","due":null}`,
      `{"title":"Spring","due":"next week"}`,
      `{"title":"Spring","sowing":null}`,
      `{"title":null,"sowing":{"trays":8,"seeds_per_tray":50}}`,
      `{"sowing":{}}`,
      `{"sowing":{"trays":8}}`,
      `{"sowing":{"seeds_per_tray":50}}`,
      `{"sowing":{"trays":8,"seeds_per_tray":null}}`,
      `{"sowing":{"trays":0,"seeds_per_tray":50}}`,
      `{"sowing":{"trays":41,"seeds_per_tray":50}}`,
      `{"sowing":{"trays":8,"seeds_per_tray":1001}}`,
      `{"sowing":{"trays":8,"seeds_per_tray":50,"depth":2}}`,
      `{"title":"Spring","lots":{"a":"X","b":"Y"}}`,
    ] {
      expect ring.coordinator.patch(round, body).status() == 400
    }

    expect ring.correct(round, "é".repeat(201)).status() == 400
    expect refusal(ring.correct(round, "Spring", due - day)) == "400 bad_deadline"
    expect ring.coordinator.get(round).body == was

    corrected = ring.correct(round, "Spring", due + day, trays_of(8, 50))
    expect corrected.status() == 200
    for shown in [corrected, ring.central().client.get(round)] {
      expect shown.text_at("title") == "Spring" and shown.text_at("due") == time.format(due + day)
      expect shown.json_at("sowing") == `{"trays":8,"seeds_per_tray":50}`
    }

    again = ring.correct(round, "Spring", due + day, trays_of(8, 50))
    expect again.status() == 200 and again.body == corrected.body
  })
}

test "only the coordinator corrects a round, and only while it's open" {
  with_server(() => {
    var ring = Ring()
    round = ring.open_sprnig()
    expect ring.central().client.patch(round, `{"title":"Spring"}`).status() == 403
    expect anonymous().patch(round, `{"title":"Spring"}`).status() == 401
    expect ring.correct("/rounds/unknown", "Spring").status() == 404

    ring.report(round, 50, 50)
    ring.close(round)
    for title in ["Spring", "Sprnig"] { expect refusal(ring.correct(round, title)) == "409 closed" }
    expect refusal(ring.correct(round, sowing: trays_of(2, 50))) == "409 closed"
    for shift in [week, -day] {
      expect refusal(ring.correct(round, due: ring.due(round) + shift)) == "409 closed"
    }
  })
}

test "for a fresh start, a corrected round still opened when it first did" {
  with_server(() => {
    var ring = Ring()
    ring.play([(56, 57); 3])
    expect ring.show().text_at("trend.finding") == "reads_high"
    round = ring.open_sprnig()
    central = ring.central()
    expect send_action(central.client, central.id, "Recalibrated").status() == 201
    expect ring.correct(round, "Spring", ring.due(round) + week).status() == 200
    expect decide_action(ring.coordinator, central.id, 1, true).status() == 200

    ring.report(round, 50, 50)
    ring.close(round)
    expect ring.trend() == `{finding:too_few,rounds:[],scores:0}`
  })
}

test "of a report and a new sowing that arrive together, exactly one is accepted" {
  with_server(() => {
    var ring = Ring()
    round = ring.open_sprnig()
    central = ring.central().client
    code = sample_codes(central, round)[0]
    (reported, corrected) = simulate(
      only: [],
      () => tasks.all(
        () => report(central, round, code, 50).status(),
        () => ring.correct(round, sowing: trays_of(2, 50)).status(),
      ),
    )

    has_report = central.get("{round}/samples").contains("trays")
    expect (reported, corrected, has_report, central.get(round).int_at("sowing.trays")) is (
      200,
      409,
      true,
      1,
    ) | (400, 200, false, 2)
  })
}

fn Ring.terms(self, round: Str) -> Terms {
  shown = @central().client.get(round)
  sowing = (shown.int_at("sowing.trays"), shown.int_at("sowing.seeds_per_tray"))
  Terms { title: shown.text_at("title"), due: @due(round), sowing }
}

test "whatever fails, two corrections made together aren't mixed, and no accepted deadline is cut" {
  set_time_limit(5m)
  with_server(() => {
    var ring = Ring()
    round = ring.open_sprnig()
    was = ring.terms(round)
    sent = [
      Terms { title: "Summer", due: was.due + week, sowing: (8, 50) },
      Terms { title: "Spring", due: was.due + day, sowing: (2, 25) },
    ]
    replies = simulate(() => tasks.map_index(2, at => {
      Terms { title, due, sowing } = sent[at]
      ring.correct(round, title, due, trays_of(sowing.0, sowing.1))
    }))

    saved = ring.terms(round)
    expect saved == was or sent.has(saved)
    for at, reply in replies {
      if reply.end is :status(200) { expect saved.due >= sent[at].due }
    }
  })
}

test "corrections agree with the plain model, as time passes, reports come in and the round closes" (
  seed: u64,
) {
  set_time_limit(5m)
  with_server(() => {
    var rng = random.new(seed), ring = Ring()
    round = ring.open_sprnig()
    var terms = ring.terms(round), is_closed = false, has_report = false
    move_clock(week - 4h)
    for step in 0..30 {
      // Deadlines move by whole hours, so the odd minutes keep the clock from landing on one.
      move_clock(1h * rng.below(4) + 1m)
      var wanted = copy terms, sent = Sent { title: none, due: none, sowing: none }
      if rng.below(2) == 0 {
        wanted.due += 1h * [-1, 0, 1, 3, 14, 367 * 24][rng.below(6)]
        sent.due = wanted.due
      }

      if rng.below(2) == 0 {
        wanted.sowing = (1 + rng.below(2), [50, 100][rng.below(2)])
        sent.sowing = trays_of(wanted.sowing.0, wanted.sowing.1)
      }

      if rng.below(2) == 0 or (sent.due is none and sent.sowing is none) {
        wanted.title = "Title {step}"
        sent.title = wanted.title
      }

      refused = model.correction_refusal(terms, wanted, Clock.now(), is_closed, has_report)
      reply = ring.coordinator.patch(round, json.encode(sent))
      expect refused == if reply.status() == 200 { none } else { some(refusal(reply)) }
      if refused is none { terms = wanted }
      expect ring.terms(round) == terms

      is_due = Clock.now() >= terms.due
      if rng.below(8) == 0 {
        counts = List.filled(terms.sowing.0, 25)
        filed = ring.report_trays(round, 4, :a, terms.sowing.1, counts).status()
        expect filed == if is_due { 409 } else { 200 }
        has_report = has_report or not is_due
      } else if step >= 20 and is_due and not is_closed {
        ring.close(round)
        is_closed = true
      }
    }
  })
}
