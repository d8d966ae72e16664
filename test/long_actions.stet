// Runs a full page of the longest actions on the built server. They answer a trend over six rounds
// of the largest samples, in which one laboratory is as far from the rest as it can be.
import json
import ./helpers/service { check, put }

const action_count = 200

fn main() {
  var server = service.start()
  coordinator = service.log_in("coordinator")
  labs = service.register_labs(coordinator, 5)
  clients = labs.map(lab => service.join(lab))
  for number in 1..=6 {
    round = service.open_round(coordinator, labs, number)
    for at, client in clients {
      service.report(client, round, if at == 0 { 990 } else { 0 })
    }

    service.check_lots(coordinator, round, true, true)
    service.close_round(coordinator, round)
  }

  id = labs[0].id
  trend = coordinator.get("/labs/{id}").json()
  check(trend.at("trend").at("points").float() == 99.0, "the first reads 99 points high")

  longest = "🌱".repeat(2_000)
  for number in 1..=action_count {
    action = json.object().put("text", longest).finish()
    _ = clients[0].post("/labs/{id}/actions", :bytes("application/json", action))
    answer = json.object().put("accepted", number == action_count).put("comment", longest).finish()
    put(coordinator, "/labs/{id}/actions/{number}/decision", answer)
  }

  server = service.restart(server)
  var from = "", expected = action_count
  loop {
    page = coordinator.get("/labs/{id}/actions?limit=200&from={from}").json()
    for action in page.at("items").items() {
      check(action.at("number").int() == expected, "the latest comes first")
      check(action.at("text").text() == longest, "each text is whole")
      check(action.at("comment").text() == longest, "each comment is whole")
      expected -= 1
    }

    from = page.at("next").opt_text() else break
  }

  check(expected == 0, "every action is listed")
  afresh = coordinator.get("/labs/{id}").json()
  check(afresh.at("trend").at("scores").int() == 0, "the trend starts afresh")
  service.stop(server)
}
