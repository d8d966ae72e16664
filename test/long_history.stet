// Runs a late failure that corrects a great many standings on the built server. Every laboratory
// misses the first round, and the rest are abandoned, so each warning is carried through them all.
import exec
import json
import tasks
import time
import web
import ./run { check, lab_count, put }

const abandoned_rounds = 200

// Closes a round in which nobody reports and lot B fails, and returns its id.
fn play_round(coordinator: web.Client, labs: [Text], number: Int, a_passes: Bool) -> Text {
  allowed = if a_passes { 5s } else { 1h }
  request = json.object()
    .put("title", "Round {number}")
    .put("due", time.format(Clock.now() + allowed))
    .object("lots", json.object().put("a", "wheat {number}").put("b", "barley {number}"))
    .put("labs", labs)
    .finish()
  id = coordinator.post("/rounds", :bytes("application/json", request)).json().at("id").text()
  put(coordinator, "/rounds/{id}/lots/a/uniformity", json.object().put("passed", a_passes).finish())
  put(coordinator, "/rounds/{id}/lots/b/uniformity", `{"passed":false}`)
  if a_passes { _ = tasks.sleep(allowed) }
  _ = coordinator.post("/rounds/{id}/close", :empty)
  id
}

fn all_are(coordinator: web.Client, labs: [Text], status: Str) -> Bool {
  labs.all(
    lab => coordinator.get("/labs/{lab}").json().at("standing").at("status").text() == status
  )
}

fn main() {
  var server = run.start()
  coordinator = run.log_in("coordinator")
  labs = List.filled_by(lab_count, at => {
    request = json.object().put("name", "lab{at}").finish()
    coordinator.post("/labs", :bytes("application/json", request)).json().at("id").text()
  })

  first = play_round(coordinator, labs, 0, true)
  for number in 1..=abandoned_rounds { _ = play_round(coordinator, labs, number, false) }
  check(all_are(coordinator, labs, "warned"), "everyone is warned")

  // No round has a score, so each trend looks through the whole of a history.
  asked = Clock.monotonic()
  listed = coordinator.get("/labs?limit=200").json()
  Console.print("A page of trends took {Clock.monotonic() - asked}.")
  check(
    listed.at("items").items().filter(lab => lab.at("trend").at("scores").int() == 0).size == 200,
    "a full page has no scores",
  )

  began = Clock.monotonic()
  put(coordinator, "/rounds/{first}/lots/a/uniformity", `{"passed":false,"reason":"Damp"}`)
  Console.print("The late failure took {Clock.monotonic() - began}.")

  _ = exec.stop(server, :kill, 0s)
  server = run.start()
  check(all_are(coordinator, labs, "clear"), "everyone is clear")
  check(exec.stop(server, :term, 10s) is :exited(0), "the server stops cleanly")
}
