// Runs a full page of the longest actions on the built server. They answer a trend over six rounds
// of the largest samples, in which one laboratory is as far from the rest as it can be.
import exec
import json
import ./run { check, put, Registered }

const action_count = 200

fn main() {
  var server = run.start()
  coordinator = run.log_in("coordinator")
  labs = List.filled_by(5, at => {
    coordinator.post_json<Registered>("/labs", json.object().put("name", "lab{at}").finish())
  })

  clients = labs.map(lab => run.join(lab))
  for number in 1..=6 {
    round = run.open_round(coordinator, labs, number)
    for at, client in clients {
      run.report(client, round, if at == 0 { 990 } else { 0 })
    }

    for lot in ["a", "b"] {
      put(coordinator, "/rounds/{round}/lots/{lot}/uniformity", `{"passed":true}`)
    }

    _ = coordinator.post("/rounds/{round}/close", :empty)
  }

  id = labs[0].id
  trend = coordinator.get("/labs/{id}").json()
  check(trend.at("trend").at("points").float() == 99.0, "the first reads 99 points high")

  longest = "🌱".repeat(2_000)
  for number in 1..=action_count {
    action = json.object().put("text", longest).finish()
    _ = clients[0].post("/labs/{id}/actions", :bytes("application/json", action))
    answer = json.object().put("accepted", number == action_count).put("comment", longest).finish()
    put(coordinator, "/labs/{id}/actions/{number}/decision", answer)
  }

  _ = exec.stop(server, :kill, 0s)
  server = run.start()
  var from = "", expected = action_count
  loop {
    page = coordinator.get("/labs/{id}/actions?limit=200&from={from}").json()
    for action in page.at("items").items() {
      check(action.at("number").int() == expected, "the latest comes first")
      check(action.at("text").text() == longest, "each text is whole")
      check(action.at("comment").text() == longest, "each comment is whole")
      expected -= 1
    }

    from = page.at("next").opt_text() else break
  }

  check(expected == 0, "every action is listed")
  afresh = coordinator.get("/labs/{id}").json()
  check(afresh.at("trend").at("scores").int() == 0, "the trend starts afresh")
  check(exec.stop(server, :term, 10s) is :exited(0), "the server stops cleanly")
}
