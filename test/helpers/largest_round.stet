// The largest round that the limits allow: 1,000 laboratories, and samples of 40 trays of 1,000
// seeds.
import json
import time
import web
import ./service { check, max_labs, put }

const longest_title = "🌱".repeat(200)

fn correct(coordinator: web.Client, round: Str, trays: Int) {
  correction = json.object()
    .put("title", longest_title)
    .put("due", time.format(Clock.now() + 48h))
    .object("sowing", json.object().put("trays", trays).put("seeds_per_tray", 1_000))
    .finish()
  began = Clock.monotonic()
  _ = coordinator.request("/rounds/{round}", web.Request {
    method: "PATCH",
    body: :bytes("application/json", correction),
  })

  Console.print("A correction took {Clock.monotonic() - began}.")
}

// The first `reporting` laboratories join and report, and the rest are excused.
pub fn play(reporting: Int) {
  var server = service.start()
  coordinator = service.log_in("coordinator")
  labs = service.register_labs(coordinator, max_labs)
  round = service.open_round(coordinator, labs, 1)
  for trays in [1, 40] { correct(coordinator, round, trays) }
  for at, lab in labs {
    if at < reporting {
      service.report(service.join(lab), round, if at == 0 { 950 } else { 900 })
    } else {
      put(coordinator, "/rounds/{round}/entries/{lab.id}/excused", `{"is_excused":true}`)
    }
  }

  correct(coordinator, round, 40)
  entries = coordinator.get("/rounds/{round}/entries").json()
  check(entries.at("entries").items().count() == max_labs, "every laboratory has an entry")
  service.check_lots(coordinator, round, true, true)

  began = Clock.monotonic()
  service.close_round(coordinator, round)
  Console.print("Closing took {Clock.monotonic() - began}.")

  server = service.restart(server)
  results = coordinator.get("/rounds/{round}/results").json()
  check(results.at("labs").items().count() == max_labs, "every laboratory has an outcome")
  check(
    results.at("lots").at("a").at("consensus").at("median").float() == 36_000.0,
    "the median is 900 a tray",
  )
  past = coordinator.get("/labs/{labs[0].id}/history").json()
  latest = past.at("items").item(0)
  check(latest.at("title").text() == longest_title, "the history has the corrected title")
  check(
    latest.at("outcome").at("diagnosis").at("pattern").text() == "reads_high",
    "the first reads high",
  )
  check(latest.at("standing").at("status").text() == "warned", "the first is warned")

  for lot in ["a", "b"] { service.fail_late(coordinator, round, lot) }
  outcomes = coordinator.get("/rounds/{round}/results").json()
  check(
    outcomes.at("labs").items().all(outcome => outcome.at("grade").text() == "ungraded"),
    "nobody is graded once both lots have failed",
  )
  service.stop(server)
}
