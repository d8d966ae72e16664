import time
import server/scenarios { anonymous, day, kill, move_clock, Reply, start }
import ./main
import ./scenes {
  close_round, coordinator_settings, decide_action, excuse, ids, pass_lots, refusal, report,
  sample_codes, send_action,
}
import ./trend_scenes { Ring }

with scenarios

fn with_server(scene: fn()) {
  scenarios.run(main.main, settings: coordinator_settings, scene)
}

const week = day * 7

// Opens "Sprnig", which is due in a week and whose lots have passed, and returns its path.
fn Ring.open_sprnig(edit self) -> Text {
  request = json.object()
    .put("title", "Sprnig")
    .put("due", Clock.now() + week)
    .object("sowing", json.object().put("trays", 1).put("seeds_per_tray", 100))
    .object("lots", json.object().put("a", "wheat").put("b", "barley"))
    .put("labs", ids(@labs))
  round = "/rounds/" + @coordinator.post("/rounds", request.finish()).text_at("id")
  @rounds.push(round)
  pass_lots(@coordinator, round)
  round
}

data Sent is Json { title: Text?, due: Moment? }

fn Ring.correct(self, round: Str, title: Str? = none, due: Moment? = none) -> Reply {
  @coordinator.patch(round, json.encode(Sent { title, due }))
}

// The deadline, as Central sees it.
fn Ring.due(self, round: Str) -> Moment {
  time.parse(@central().client.get(round).text_at("due")) else panic("a deadline is a time")
}

fn Ring.report_one(self, round: Str, lab: Int = 4, normal: Int = 50) -> Reply {
  client = @labs[lab].client
  report(client, round, sample_codes(client, round)[0], normal)
}

// Central's two scores in the round that closed last.
fn Ring.scores(self) -> List<Text> {
  ["a", "b"].map(lot => @history().json_at("items.0.outcome.samples.{lot}.z"))
}

test "a corrected title shows everywhere, and the round keeps all else" {
  with_server(() => {
    var ring = Ring()
    round = ring.open_sprnig()
    _ = ring.open()
    (coordinator, central) = (ring.coordinator, ring.central().client)
    expect excuse(coordinator, round, ring.central()).status() == 200
    (was, entries) = (coordinator.get(round).body, coordinator.get("{round}/entries").body)
    lists = [coordinator, central].map(client => copy client.get("/rounds").body)

    corrected = coordinator.patch(round, `{"title":"Spring"}`)
    expect corrected.status() == 200 and corrected.body == was.replace("Sprnig", "Spring")
    expect coordinator.get(round).body == corrected.body
    expect central.get(round).text_at("title") == "Spring"
    for path in ["/rounds", round] { expect not central.get(path).body.contains(`"lots"`) }
    for at, client in [coordinator, central] {
      expect client.get("/rounds").body == lists[at].replace("Sprnig", "Spring")
    }

    expect coordinator.get("{round}/entries").body == entries

    ring.report(round, 50, 50)
    ring.close(round)
    expect ring.history().text_at("items.0.title") == "Spring"
    kill()
    start([])
    expect ring.history().text_at("items.0.title") == "Spring"
  })
}

test "a deadline that has passed can be kept, or moved into the future to open reporting again" {
  with_server(() => {
    var ring = Ring()
    round = ring.open_sprnig()
    due = ring.due(round)
    ring.report(round, none, none)
    move_clock(week + day)
    expect refusal(ring.report_one(round)) == "409 past_due"
    expect ring.correct(round, "Spring", due).status() == 200
    expect refusal(ring.report_one(round)) == "409 past_due"
    for past in [due + 1h, Clock.now()] {
      expect refusal(ring.correct(round, due: past)) == "400 bad_deadline"
    }

    expect ring.correct(round, due: Clock.now() + week).status() == 200
    expect refusal(close_round(ring.coordinator, round)) == "409 reports_awaited"

    // The other four replace their reports here.
    ring.report(round, 56, 57)
    ring.close(round)
    expect ring.scores() == ["1.20", "1.40"]
    expect ring.history().text_at("items.0.outcome.grade") == "satisfactory"
    expect ring.show().text_at("standing.status") == "clear"
  })
}

test "a report isn't missing until the corrected deadline" {
  with_server(() => {
    var ring = Ring()
    round = ring.open_sprnig()
    ring.report(round, none, none)
    expect ring.correct(round, due: ring.due(round) + week).status() == 200
    move_clock(week + day)
    expect refusal(close_round(ring.coordinator, round)) == "409 reports_awaited"

    move_clock(week)
    expect refusal(ring.report_one(round)) == "409 past_due"
    ring.close(round)
    for lot in ["a", "b"] {
      expect ring.history().text_at("items.0.outcome.samples.{lot}.mark") == "missing"
    }

    expect ring.show().text_at("standing.status") == "warned"
  })
}

test "a deadline is compared as a time, to the microsecond, and can be sent back as it's shown" {
  with_server(() => {
    var ring = Ring()
    round = ring.open_sprnig()
    for written in [
      "2030-01-01T17:30:00+05:30",
      "2030-01-01T12:00:00Z",
      "2030-01-01T12:00:00.123456789Z",
      "9999-12-31T23:59:59Z",
    ] {
      moved = ring.coordinator.patch(round, json.object().put("due", written).finish())
      expect moved.status() == 200 and ring.due(round) == time.parse(written)
      expect ring.correct(round, due: ring.due(round)).body == moved.body
      expect refusal(ring.correct(round, due: ring.due(round) - 1us)) == "400 bad_deadline"
    }
  })
}

test "only the coordinator corrects a round, and only while it's open" {
  with_server(() => {
    var ring = Ring()
    round = ring.open_sprnig()
    expect ring.central().client.patch(round, `{"title":"Spring"}`).status() == 403
    expect anonymous().patch(round, `{"title":"Spring"}`).status() == 401
    expect ring.correct("/rounds/unknown", "Spring").status() == 404

    ring.report(round, 50, 50)
    ring.close(round)
    for title in ["Spring", "Sprnig"] { expect refusal(ring.correct(round, title)) == "409 closed" }
    for shift in [week, -day] {
      expect refusal(ring.correct(round, due: ring.due(round) + shift)) == "409 closed"
    }
  })
}

test "for a fresh start, a corrected round still opened when it first did" {
  with_server(() => {
    var ring = Ring()
    ring.play([(56, 57); 3])
    expect ring.show().text_at("trend.finding") == "reads_high"
    round = ring.open_sprnig()
    central = ring.central()
    expect send_action(central.client, central.id, "Recalibrated").status() == 201
    expect ring.correct(round, "Spring", ring.due(round) + week).status() == 200
    expect decide_action(ring.coordinator, central.id, 1, true).status() == 200

    ring.report(round, 50, 50)
    ring.close(round)
    expect ring.trend() == `{finding:too_few,rounds:[],scores:0}`
  })
}
