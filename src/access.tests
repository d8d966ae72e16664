// Each scene is played twice, with only a secret changed, and fails if a laboratory is sent
// anything different by any route.
import server/scenarios { Reply, TestClient }
import server/two_worlds
import ./main
import ./scenes {
  add_labs, check_lot, close_round, coordinator_settings, excuse, five_in_a_round, ids, log_in,
  new_round, open_round, pass_lots, report, sample_codes, TestLab,
}

with scenarios

fn with_server(scene: fn()) {
  scenarios.run(main.main, settings: coordinator_settings, scene)
}

// These are the writes that the search can't make up by itself.
fn try_writes(lab: TestClient, round: Str) {
  for code in sample_codes(lab, round) {
    expect report(lab, round, code, 90).status() == 200
    expect lab.put("{round}/samples/{code}", `{"trays":[]}`).status() == 400
  }

  expect close_round(lab, round).status() == 403
}

test "until closing, a laboratory can't tell what the lots are called" {
  set_time_limit(5m)
  two_worlds.run(with_server, worlds => {
    coordinator = log_in("coordinator")
    labs = add_labs(coordinator, 5)
    request = new_round("Spring", ids(labs))
    opened = worlds.secretly_either(
      owner: coordinator,
      outsiders: [labs[0].client],
      () => coordinator.post("/rounds", request),
      () => coordinator.post(
        "/rounds",
        request.replace("Spring wheat", "Alfalfa 7").replace("Spring barley", "Rye"),
      ),
    )

    try_writes(labs[0].client, "/rounds/" + opened.text_at("id"))
  })
}

test "until closing, a laboratory can't tell whether the lots passed, failed or were checked" {
  set_time_limit(5m)
  passed = each(true, false)
  two_worlds.run(with_server, worlds => {
    (coordinator, labs, round) = five_in_a_round()
    _ = worlds.secretly(owner: coordinator, outsiders: [labs[0].client], () => {
      _ = check_lot(coordinator, round, "a", passed)
      check_lot(coordinator, round, "b", passed)
    })

    try_writes(labs[0].client, round)
  })
}

// Plays a round among the laboratories at these places. The second of them does badly.
fn play_among(coordinator: TestClient, labs: [TestLab], places: [Int]) -> Reply {
  round = open_round(coordinator, "Spring", places.map(place => copy labs[place].id))
  for at, place in places {
    lab = labs[place].client
    for code in sample_codes(lab, round) {
      expect report(lab, round, code, [90, 50, 89, 91, 92][at]).status() == 200
    }
  }

  pass_lots(coordinator, round)
  expect close_round(coordinator, round).status() == 204
  coordinator.get(round)
}

test "even after closing, a laboratory can't tell who else took part, or who did badly" {
  set_time_limit(5m)
  two_worlds.run(with_server, worlds => {
    coordinator = log_in("coordinator")
    labs = add_labs(coordinator, 6)
    played = worlds.secretly_either(
      owner: coordinator,
      outsiders: [labs[2].client],
      () => play_among(coordinator, labs, [2, 0, 1, 3, 4]),
      () => play_among(coordinator, labs, [2, 5, 4, 3, 0]),
    )

    expect excuse(labs[2].client, "/rounds/" + played.text_at("id"), labs[5]).status() == 403
  })
}
