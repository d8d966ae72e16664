import server/scenarios { day, kill, start }
import ./scenes {
  add_labs, check_lot, close_round, five_in_a_round, from_now, ids, log_in, new_round, open_as,
  open_round, refusal, with_server,
}
import ./state { Lab }

with scenarios

test "a laboratory sees only the rounds that it's in, and not their lots" {
  with_server(() => {
    coordinator = log_in("coordinator")
    labs = add_labs(coordinator, 6)
    spring = open_round(coordinator, "Spring", ids(labs))
    autumn = open_round(coordinator, "Autumn", ids(labs[..5]))
    expect coordinator.get(spring).text_at("lots.b.name") == "Spring barley"

    seen = labs[5].client.get(spring)
    expect seen.text_at("title") == "Spring" and not seen.contains("barley")
    expect labs[5].client.get(autumn).status() == 404
    expect labs[5].client.get("/rounds").int_at("items.size") == 1

    client = if each(true, false) { coordinator } else { labs[0].client }
    page = client.get("/rounds?limit=1")
    expect page.text_at("items.0.title") == "Autumn"
    expect client.get("/rounds?from={page.text_at("next")}").text_at("items.0.title") == "Spring"
  })
}

test "a round needs five different, registered laboratories and a deadline to come" {
  with_server(() => {
    coordinator = log_in("coordinator")
    labs = ids(add_labs(coordinator, 5))
    for fifth in [labs[..0], labs[..1], ["nobody"]] {
      expect refusal(coordinator.post("/rounds", new_round("Spring", labs[..4] + fifth)))
        == "400 bad_labs"
    }

    expect refusal(coordinator.post("/rounds", new_round("Spring", labs, due: from_now(-day))))
      == "400 bad_deadline"
    expect coordinator.post("/rounds", new_round("Spring", labs, sowing: (0, 100))).status() == 400
    expect coordinator.post("/rounds", new_round("Spring", labs, lot_a: " ")).status() == 400
    expect coordinator.get("/rounds").int_at("items.size") == 0
  })
}

test "a lot is issued only once, however its name is typed" {
  with_server(() => {
    coordinator = log_in("coordinator")
    labs = ids(add_labs(coordinator, 5))
    _ = open_round(coordinator, "Spring", labs)
    for used in ["SPRING Wheat ", "autumn wheat"] {
      request = new_round("Autumn", labs, lot_b: used)
      expect refusal(coordinator.post("/rounds", request)) == "409 lot_used"
    }
  })
}

test "a round is refused for its laboratories, then for its deadline, and then for its lots" {
  with_server(() => {
    (coordinator, labs, _) = five_in_a_round()
    past = from_now(-day)
    expect refusal(coordinator.post("/rounds", new_round("Spring", ids(labs[..4]), past)))
      == "400 bad_labs"
    overdue = coordinator.post("/rounds", new_round("Spring", ids(labs), past))
    expect refusal(overdue) == "400 bad_deadline"
    expect overdue.text_at("message") == "the deadline has already passed"
    expect refusal(coordinator.post("/rounds", new_round("Spring", ids(labs), from_now(day * 7))))
      == "409 lot_used"
  })
}

test "a request that's repeated with its Idempotency-Key opens one round, even over a restart" {
  with_server(() => {
    coordinator = log_in("coordinator")
    (labs, due) = (ids(add_labs(coordinator, 5)), from_now(day * 7))
    keyed = coordinator.with_header("Idempotency-Key", "spring")
    request = new_round("Spring", labs, due)
    first = keyed.post("/rounds", request)
    expect first.status() == 201
    if each(false, true) {
      kill()
      start([])
    }

    again = keyed.post("/rounds", request)
    expect again.status() == 201 and again.body == first.body
    retitled = new_round("Autumn", labs, due, lot_a: "Spring wheat", lot_b: "Spring barley")
    expect refusal(keyed.post("/rounds", retitled)) == "409 key_reused"
    expect refusal(coordinator.post("/rounds", request)) == "409 lot_used"
    expect coordinator.get("/rounds").int_at("items.size") == 1
  })
}

test "a laboratory is shown the deadline and the sowing as they were set, and the lots at closing" {
  with_server(() => {
    coordinator = log_in("coordinator")
    labs = add_labs(coordinator, 5)
    request = new_round("Spring", ids(labs), due: "2028-01-01T17:30:00+05:30", sowing: none)
    round = open_as(coordinator, request)
    seen = labs[0].client.get(round)
    expect seen.text_at("due") == "2028-01-01T12:00:00.000Z"
    expect seen.json_at("sowing") == `{"trays":4,"seeds_per_tray":100}`

    for lot in ["a", "b"] { _ = check_lot(coordinator, round, lot, false) }
    expect close_round(coordinator, round).status() == 204
    expect labs[0].client.get(round).json_at("lots.b")
      == `{"name":"Spring barley","uniformity":"failed"}`
  })
}

test "a round can have 1,000 laboratories, and no more" {
  var state = State {}
  labs = List.filled_by(1_001, at => "lab{at}")
  for lab in labs { state.labs.put(lab, Private(lab, Lab { name: lab })) }
  check_labs(state, labs[..1_000])
  expect check_labs(state, labs) fails error.Error { status: 400, .. }
}
