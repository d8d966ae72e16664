// Each scene but the last is played twice, with only a secret changed, and fails if a laboratory is
// sent anything different by any route. The last is about the log.
import server/scenarios { checkpoint, day, Reply, TestClient, wait }
import server/two_worlds
import ./ring { Ring }
import ./scenes {
  add_labs, check_lot, close_round, decide_action, excuse, five_in_a_round, from_now, ids, log_in,
  new_round, open_round, pass_lots, report, sample_codes, send_action, TestLab, with_server,
}

with scenarios

// These are the writes that the search can't make up by itself.
fn try_writes(own: TestLab, round: Str) {
  lab = own.client
  for code in sample_codes(lab, round) {
    expect report(lab, round, code, 90).status() == 200
    expect lab.put("{round}/samples/{code}", `{"trays":[]}`).status() == 400
  }

  expect close_round(lab, round).status() == 403
  expect send_action(lab, own.id, "Recalibrated").status() == 409
}

test "until closing, a laboratory can't tell what the lots are called" {
  set_time_limit(5m)
  two_worlds.run(with_server, worlds => {
    coordinator = log_in("coordinator")
    labs = add_labs(coordinator, 5)
    due = from_now(day * 14)
    request = new_round("Spring", ids(labs), due)
    renamed = new_round("Spring", ids(labs), due, lot_a: "Alfalfa 7", lot_b: "Rye")
    opened = worlds.secretly_either(
      owner: coordinator,
      outsiders: [labs[0].client],
      () => coordinator.post("/rounds", request),
      () => coordinator.post("/rounds", renamed),
    )

    try_writes(labs[0], "/rounds/" + opened.text_at("id"))
  })
}

test "until closing, a laboratory can't tell whether the lots passed, failed or were checked" {
  set_time_limit(5m)
  passed = each(true, false)
  two_worlds.run(with_server, worlds => {
    (coordinator, labs, round) = five_in_a_round()
    _ = worlds.secretly(owner: coordinator, outsiders: [labs[0].client], () => {
      _ = check_lot(coordinator, round, "a", passed)
      check_lot(coordinator, round, "b", passed)
    })

    try_writes(labs[0], round)
  })
}

// Plays a round among the laboratories at these places. The second of them does badly.
fn play_among(coordinator: TestClient, labs: [TestLab], places: [Int]) -> Reply {
  round = open_round(coordinator, "Spring", places.map(place => copy labs[place].id))
  for at, place in places {
    lab = labs[place].client
    for code in sample_codes(lab, round) {
      expect report(lab, round, code, [90, 50, 89, 91, 92][at]).status() == 200
    }
  }

  pass_lots(coordinator, round)
  expect close_round(coordinator, round).status() == 204
  coordinator.get(round)
}

test "even after closing, a laboratory can't tell who else took part, or who did badly" {
  set_time_limit(5m)
  two_worlds.run(with_server, worlds => {
    coordinator = log_in("coordinator")
    labs = add_labs(coordinator, 6)
    played = worlds.secretly_either(
      owner: coordinator,
      outsiders: [labs[2].client],
      () => play_among(coordinator, labs, [2, 0, 1, 3, 4]),
      () => play_among(coordinator, labs, [2, 5, 4, 3, 0]),
    )

    round = "/rounds/" + played.text_at("id")
    expect excuse(labs[2].client, round, labs[5]).status() == 403
    expect labs[2].client.patch(round, `{"title":"Autumn"}`).status() == 403
  })
}

test "a laboratory can't tell that another has sent an action, or what came of it" {
  set_time_limit(5m)
  is_accepted = each(none, some(true))
  two_worlds.run(with_server, worlds => {
    var ring = Ring()
    ring.play([(56, 57); 3])
    (central, other) = (ring.central(), ring.labs[0])
    _ = worlds.secretly(owner: central.client, outsiders: [other.client], () => {
      sent = send_action(central.client, central.id, "Recalibrated the germinator")
      decide_action(ring.coordinator, central.id, 1, is_accepted else return sent)
    })

    expect send_action(other.client, central.id, "Recalibrated").status() == 404
    expect send_action(other.client, other.id, "Recalibrated").status() == 409
  })
}

test "neither an action's text nor a comment is logged, even if it's refused" {
  with_server(() => {
    var ring = Ring()
    ring.play([(56, 57); 3])
    (central, since) = (ring.central(), checkpoint())
    for (times, sent, decided) in [(201, 400, 400), (1, 201, 200), (1, 409, 409)] {
      text = "germinator".repeat(times)
      expect send_action(central.client, central.id, text).status() == sent
      expect decide_action(ring.coordinator, central.id, 1, true, text).status() == decided
    }

    wait(2s)
    expect since.was_logged("POST /labs/:id/actions") and not since.was_logged("germinator")
  })
}
