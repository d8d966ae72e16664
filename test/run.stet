// Runs the largest round that the limits allow on the built server, with real sockets and files:
// 1,000 laboratories, and samples of 40 trays of 1,000 seeds. Hashing a password is slow, so only
// some of them join and report here, and the rest are excused. In slow/all_report.stet they all do.
import exec
import json { Json }
import settings
import time
import web

pub const lab_count = 1_000

data Login is Json { name: Text, password: Text }
data Joining is Json { invitation: Text, password: Text }
data Session is Json { token: Text }
pub data Registered is Json { id: Text, name: Text, invitation: Text }
data Tray is Json { normal: Int, abnormal: Int, ungerminated: Int }

// Starts the server, and waits until it says that it's ready.
pub fn start() -> exec.Child {
  program = settings.program("PROGRAM") else panic("PROGRAM isn't set")
  options = exec.Start {
    output: :pipe,
    error: :inherit,
    overrides: exec.any_environment(),
    settings: [
      exec.EnvVar { name: "COORDINATOR_NAME", value: "coordinator" },
      exec.EnvVar { name: "COORDINATOR_PASSWORD", value: "coordinator password" },
    ],
  }

  :started(server) = exec.start(program, options) else panic("the server didn't start")
  if Exec.stream(server, :output)?.next() is none { panic("the server didn't start") }
  server
}

fn stranger() -> web.Client {
  web.Client { site: web.site(settings.url("URL") else panic("URL isn't set")) }
}

pub fn log_in(name: Str) -> web.Client {
  url = settings.url("URL") else panic("URL isn't set")
  session = stranger().post_json<Session>("/login", json.encode(Login {
    name,
    password: "{name} password",
  }))

  web.Client { ..stranger(), auth: web.bearer_from_secret(copy session.token, url) }
}

pub fn put(client: web.Client, path: Url, body: Str) {
  _ = client.request(path, web.Request { method: "PUT", body: :bytes("application/json", body) })
}

pub fn open_round(coordinator: web.Client, labs: [Registered], number: Int = 1) -> Text {
  round = json.object()
    .put("title", "The largest round")
    .put("due", time.format(Clock.now() + 24h))
    .object("sowing", json.object().put("trays", 40).put("seeds_per_tray", 1_000))
    .object("lots", json.object().put("a", "wheat {number}").put("b", "barley {number}"))
    .put("labs", labs.map(lab => copy lab.id))
    .finish()
  coordinator.post("/rounds", :bytes("application/json", round)).json().at("id").text()
}

const longest_title = "🌱".repeat(200)

fn correct(coordinator: web.Client, round: Str, trays: Int) {
  correction = json.object()
    .put("title", longest_title)
    .put("due", time.format(Clock.now() + 48h))
    .object("sowing", json.object().put("trays", trays).put("seeds_per_tray", 1_000))
    .finish()
  began = Clock.monotonic()
  _ = coordinator.request("/rounds/{round}", web.Request {
    method: "PATCH",
    body: :bytes("application/json", correction),
  })

  Console.print("A correction took {Clock.monotonic() - began}.")
}

pub fn join(lab: Registered) -> web.Client {
  joining = json.encode(Joining { invitation: lab.invitation, password: "{lab.name} password" })
  _ = stranger().post("/join", :bytes("application/json", joining))
  log_in(lab.name)
}

pub fn report(client: web.Client, round: Str, normal: Int) {
  trays = List.filled(40, Tray { normal, abnormal: 10, ungerminated: 990 - normal })
  for sample in client.get("/rounds/{round}/samples").json().at("samples").items() {
    put(
      client,
      "/rounds/{round}/samples/{sample.at("code").text()}",
      json.object().put("trays", trays).finish(),
    )
  }
}

pub fn check(holds: Bool, what: Literal) {
  if not holds { panic("it isn't so that {what}") }
}

fn main() { play(20) }

pub fn play(reporting: Int) {
  var server = start()
  coordinator = log_in("coordinator")
  labs = List.filled_by(lab_count, at => {
    coordinator.post_json<Registered>("/labs", json.object().put("name", "lab{at}").finish())
  })

  round = open_round(coordinator, labs)
  for trays in [1, 40] { correct(coordinator, round, trays) }
  for at, lab in labs {
    if at < reporting {
      report(join(lab), round, if at == 0 { 950 } else { 900 })
    } else {
      put(coordinator, "/rounds/{round}/entries/{lab.id}/excused", `{"is_excused":true}`)
    }
  }

  correct(coordinator, round, 40)
  entries = coordinator.get("/rounds/{round}/entries").json()
  check(entries.at("entries").items().count() == lab_count, "every laboratory has an entry")
  for lot in ["a", "b"] {
    put(coordinator, "/rounds/{round}/lots/{lot}/uniformity", `{"passed":true}`)
  }

  began = Clock.monotonic()
  _ = coordinator.post("/rounds/{round}/close", :empty)
  Console.print("Closing took {Clock.monotonic() - began}.")

  // It's all really on the disk.
  _ = exec.stop(server, :kill, 0s)
  server = start()
  results = coordinator.get("/rounds/{round}/results").json()
  check(results.at("labs").items().count() == lab_count, "every laboratory has an outcome")
  check(
    results.at("lots").at("a").at("consensus").at("median").float() == 36_000.0,
    "the median is 900 a tray",
  )
  past = coordinator.get("/labs/{labs[0].id}/history").json()
  latest = past.at("items").item(0)
  check(latest.at("title").text() == longest_title, "the history has the corrected title")
  check(
    latest.at("outcome").at("diagnosis").at("pattern").text() == "reads_high",
    "the first reads high",
  )
  check(latest.at("standing").at("status").text() == "warned", "the first is warned")

  for lot in ["a", "b"] {
    put(coordinator, "/rounds/{round}/lots/{lot}/uniformity", `{"passed":false,"reason":"Damp"}`)
  }

  outcomes = coordinator.get("/rounds/{round}/results").json()
  check(
    outcomes.at("labs").items().all(outcome => outcome.at("grade").text() == "ungraded"),
    "nobody is graded once both lots have failed",
  )
  check(exec.stop(server, :term, 10s) is :exited(0), "the server stops cleanly")
}
