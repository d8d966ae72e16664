// Scenes for accounts, and the searches that try every route.
import json
import server/access_test { Customer }
import server/request_search
import server/scenarios { anonymous, day, kill, start, wait }
import ./scenes {
  add_lab, check_lot, close_round, decide_action, ids, join, log_in, open_round, pass_lots, refusal,
  register_lab, report, report_all, sample_codes, send_action, with_server,
}

with scenarios

test "only the coordinator registers a laboratory, and a name is used once" {
  with_server(() => {
    coordinator = log_in("coordinator")
    north = add_lab(coordinator, "north")
    expect register_lab(north.client, "south").status() == 403
    expect register_lab(anonymous(), "south").status() == 401
    expect register_lab(coordinator, "North").status() == 409
    expect register_lab(coordinator, "coordinator").status() == 409
    expect register_lab(coordinator, "").status() == 400
  })
}

test "an invitation works once, and one that has expired can be replaced" {
  with_server(() => {
    coordinator = log_in("coordinator")
    first = register_lab(coordinator, "North Seed Lab")
    wait(day * 8)
    expect join(first.text_at("invitation"), "north password") == 403

    expect refusal(register_lab(coordinator, "North Seed Lab")) == "409 taken"
    second = coordinator.post("/labs/{first.text_at("id")}/invitation", "")
    expect second.status() == 201 and second.text_at("id") == first.text_at("id")
    expect join(second.text_at("invitation"), "north password") == 204
    expect join(second.text_at("invitation"), "another password") == 403
  })
}

test "a laboratory can change its password" {
  with_server(() => {
    north = add_lab(log_in("coordinator"), "north").client
    change = `{"old_password":"north password","new_password":"a better password"}`
    expect north.put("/password", change).status() == 200
    expect north.post("/logout", "").status() == 401
    expect anonymous().post("/login", `{"name":"north","password":"north password"}`).status()
      == 401
    expect anonymous().post("/login", `{"name":"north","password":"a better password"}`).status()
      == 200
  })
}

test "logging out ends just that session, and a wrong old password changes nothing" {
  with_server(() => {
    central = add_lab(log_in("coordinator"), "Central")
    (first, second, path) = (central.client, log_in("Central"), "/labs/{central.id}")
    expect first.post("/logout", "").status() == 204
    expect first.get(path).status() == 401 and second.get(path).status() == 200

    change = `{"old_password":"not its password","new_password":"a better password"}`
    expect refusal(second.put("/password", change)) == "403 bad_password"
    expect second.get(path).status() == 200 and log_in("Central").get(path).status() == 200
  })
}

test "a successor shuts out the last coordinator by changing the password, even over a restart" {
  with_server(() => {
    predecessor = log_in("coordinator")
    change = `{"old_password":"coordinator password","new_password":"the successor's own"}`
    expect log_in("coordinator").put("/password", change).status() == 200
    kill()
    start([])

    expect predecessor.get("/labs").status() == 401
    for (password, status) in [("coordinator password", 401), ("the successor's own", 200)] {
      login = json.object().put("name", "coordinator").put("password", password).finish()
      expect anonymous().post("/login", login).status() == status
    }
  })
}

// The two searches below find each route by themselves. To them, a laboratory is a customer.
fn set_up_customer(name: Str) -> Customer {
  coordinator = log_in("coordinator")
  lab = add_lab(coordinator, name)
  spare = log_in(name)

  // This isn't a `Ring`, whose Central reports last. The search needs `lab` to report first.
  members = [copy lab] + List.filled_by(4, at => add_lab(coordinator, "other {name} {at}"))
  labs = ids(members)

  // Its finding lets it send actions. The first is declined, so that it can send another.
  for number in 3..=5 {
    round = open_round(coordinator, "{name} {number}", labs)
    report_all(coordinator, round, members, [(56, 57), (50, 50), (50, 50), (50, 50), (50, 50)])
    pass_lots(coordinator, round)
    expect close_round(coordinator, round).status() == 204
  }

  expect send_action(lab.client, lab.id, "{name} recalibrated").status() == 201
  expect decide_action(coordinator, lab.id, 1, false, "What did {name} do?").status() == 200

  (closed, open) =
    (open_round(coordinator, "{name} 1", labs), open_round(coordinator, "{name} 2", labs))
  for round in [closed, open] {
    expect report(lab.client, round, sample_codes(lab.client, round)[0], 90).status() == 200
  }

  // With both lots failed, closing doesn't have to wait for the others.
  for lot in ["a", "b"] { _ = check_lot(coordinator, closed, lot, false) }
  expect close_round(coordinator, closed).status() == 204
  Customer {
    people: [lab.client],
    staff: [coordinator],
    staff_only: [
      "GET POST /labs",
      "POST /labs/:id/invitation",
      "PUT /labs/:id/actions/:number/decision",
      "POST /rounds",
      "PATCH /rounds/:id",
      "/rounds/:id/entries/*",
      "/rounds/:id/lots/*",
      "POST /rounds/:id/close",
    ],
    leavers: [(spare, spare.new_request("POST", "/logout", ""))],
  }
}

test "each route keeps laboratories apart" {
  set_time_limit(5m)
  access_test.run(with_server, set_up_customer, [:shared_input("POST /join", "invitation")])
}

// This fails if a generated request breaks a rule in state.stet, panics or gets a 500.
test "no sequence of requests breaks a rule" (seed: request_search.Seed) {
  set_time_limit(5m)
  request_search.run(with_server, seed, set_up_customer)
}
