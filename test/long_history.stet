// Runs a late failure that changes a great many standings on the built server. Every laboratory
// misses the first round, and the rest are abandoned, so each warning is carried through them all.
import tasks
import web
import ./helpers/service { check, max_labs, Registered }

const abandoned_rounds = 200

// Closes a round in which nobody reports and lot B fails, and returns its id.
fn play_round(coordinator: web.Client, labs: [Registered], number: Int, a_passes: Bool) -> Text {
  allowed = if a_passes { 5s } else { 1h }
  id = service.open_round(coordinator, labs, number, due_in: allowed)
  service.check_lots(coordinator, id, a_passes, false)
  if a_passes { _ = tasks.sleep(allowed) }
  service.close_round(coordinator, id)
  id
}

fn all_are(coordinator: web.Client, labs: [Registered], status: Str) -> Bool {
  labs.all(
    lab => coordinator.get("/labs/{lab.id}").json().at("standing").at("status").text() == status
  )
}

fn main() {
  var server = service.start()
  coordinator = service.log_in("coordinator")
  labs = service.register_labs(coordinator, max_labs)
  first = play_round(coordinator, labs, 0, true)
  for number in 1..=abandoned_rounds { _ = play_round(coordinator, labs, number, false) }
  check(all_are(coordinator, labs, "warned"), "everyone is warned")

  // No round has a score, so each trend looks through the whole of a history.
  asked = Clock.monotonic()
  listed = coordinator.get("/labs?limit=200").json()
  Console.print("A page of trends took {Clock.monotonic() - asked}.")
  check(
    listed.at("items").items().filter(lab => lab.at("trend").at("scores").int() == 0).size == 200,
    "a full page has no scores",
  )

  began = Clock.monotonic()
  service.fail_late(coordinator, first, "a")
  Console.print("The late failure took {Clock.monotonic() - began}.")

  server = service.restart(server)
  check(all_are(coordinator, labs, "clear"), "everyone is clear")
  service.stop(server)
}
