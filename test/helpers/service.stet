// The steps that the scripts share. A script runs the built server, with real sockets and files.
import exec
import json { Json }
import settings
import time
import web

// The most that a round can have.
pub const max_labs = 1_000

data Login is Json { name: Text, password: Text }
data Joining is Json { invitation: Text, password: Text }
data Session is Json { token: Text }
pub data Registered is Json { id: Text, name: Text, invitation: Text }
data Tray is Json { normal: Int, abnormal: Int, ungerminated: Int }

pub fn check(holds: Bool, what: Literal) {
  if not holds { panic("it isn't so that {what}") }
}

// Starts the server, and waits until it says that it's ready.
pub fn start() -> exec.Child {
  program = settings.program("PROGRAM") else panic("PROGRAM isn't set")
  options = exec.Start {
    output: :pipe,
    error: :inherit,
    overrides: exec.any_environment(),
    settings: [
      exec.EnvVar { name: "COORDINATOR_NAME", value: "coordinator" },
      exec.EnvVar { name: "COORDINATOR_PASSWORD", value: "coordinator password" },
    ],
  }

  :started(server) = exec.start(program, options) else panic("the server didn't start")
  if Exec.stream(server, :output)?.next() is none { panic("the server didn't start") }
  server
}

// Kills the server and starts it again, so that it has only what's really on the disk.
pub fn restart(take server: exec.Child) -> exec.Child {
  _ = exec.stop(server, :kill, 0s)
  start()
}

pub fn stop(take server: exec.Child) {
  check(exec.stop(server, :term, 10s) is :exited(0), "the server stops cleanly")
}

pub fn put(client: web.Client, path: Url, body: Str) {
  _ = client.request(path, web.Request { method: "PUT", body: :bytes("application/json", body) })
}

fn stranger() -> web.Client {
  web.Client { site: web.site(settings.url("URL") else panic("URL isn't set")) }
}

pub fn log_in(name: Str) -> web.Client {
  url = settings.url("URL") else panic("URL isn't set")
  session = stranger().post_json<Session>("/login", json.encode(Login {
    name,
    password: "{name} password",
  }))

  web.Client { ..stranger(), auth: web.bearer_from_secret(copy session.token, url) }
}

pub fn register_labs(coordinator: web.Client, count: Size) -> List<Registered> {
  List.filled_by(count, at => {
    coordinator.post_json<Registered>("/labs", json.object().put("name", "lab{at}").finish())
  })
}

pub fn join(lab: Registered) -> web.Client {
  joining = json.encode(Joining { invitation: lab.invitation, password: "{lab.name} password" })
  _ = stranger().post("/join", :bytes("application/json", joining))
  log_in(lab.name)
}

// Opens a round whose samples are the largest, 40 trays of 1,000 seeds, and returns its id.
pub fn open_round(
  coordinator: web.Client,
  labs: [Registered],
  number: Int,
  due_in: Duration = 24h,
) -> Text {
  round = json.object()
    .put("title", "Round {number}")
    .put("due", time.format(Clock.now() + due_in))
    .object("sowing", json.object().put("trays", 40).put("seeds_per_tray", 1_000))
    .object("lots", json.object().put("a", "wheat {number}").put("b", "barley {number}"))
    .put("labs", labs.map(lab => copy lab.id))
    .finish()
  coordinator.post("/rounds", :bytes("application/json", round)).json().at("id").text()
}

// Reports this many normal seedlings in each tray of both samples.
pub fn report(client: web.Client, round: Str, normal: Int) {
  trays = List.filled(40, Tray { normal, abnormal: 10, ungerminated: 990 - normal })
  for sample in client.get("/rounds/{round}/samples").json().at("samples").items() {
    put(
      client,
      "/rounds/{round}/samples/{sample.at("code").text()}",
      json.object().put("trays", trays).finish(),
    )
  }
}

pub fn check_lots(coordinator: web.Client, round: Str, a_passes: Bool, b_passes: Bool) {
  for (lot, passed) in [("a", a_passes), ("b", b_passes)] {
    verdict = json.object().put("passed", passed).finish()
    put(coordinator, "/rounds/{round}/lots/{lot}/uniformity", verdict)
  }
}

pub fn close_round(coordinator: web.Client, round: Str) {
  _ = coordinator.post("/rounds/{round}/close", :empty)
}

pub fn fail_late(coordinator: web.Client, round: Str, lot: Str) {
  put(coordinator, "/rounds/{round}/lots/{lot}/uniformity", `{"passed":false,"reason":"Damp"}`)
}
