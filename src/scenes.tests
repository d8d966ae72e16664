// The steps that the scenes share. A scene runs the real server on a simulated network, disk and
// clock.
import json { Json }
import time
import server/scenarios { TestClient, anonymous, as_user, day, Reply }
import ./main
import ./pair { Pair }

pub fn with_server(scene: fn()) {
  settings = ["COORDINATOR_NAME=coordinator", "COORDINATOR_PASSWORD=coordinator password"]
  scenarios.run(main.main, settings: settings, scene)
}

pub fn log_in(name: Str) -> TestClient {
  login = json.object().put("name", name).put("password", "{name} password").finish()
  as_user(name).with_login(anonymous().post("/login", login))
}

pub fn join(invitation: Str, password: Str) -> Int {
  joining = json.object().put("invitation", invitation).put("password", password).finish()
  anonymous().post("/join", joining).status()
}

pub data TestLab { id: Text, client: TestClient }

pub fn register_lab(coordinator: TestClient, name: Str) -> Reply {
  coordinator.post("/labs", json.object().put("name", name).finish())
}

// Registers a laboratory, which joins and logs in.
pub fn add_lab(coordinator: TestClient, name: Str) -> TestLab {
  registered = register_lab(coordinator, name)
  expect join(registered.text_at("invitation"), "{name} password") == 204
  TestLab { id: registered.text_at("id"), client: log_in(name) }
}

pub fn add_labs(coordinator: TestClient, count: Size) -> List<TestLab> {
  List.filled_by(count, at => add_lab(coordinator, "lab{at}"))
}

pub fn ids(labs: [TestLab]) -> List<Text> { labs.map(lab => copy lab.id) }

// The request that opens a round. By default it's due in two weeks, and its lots are named for its
// title. `sowing` is the trays and the seeds in each, and is left out of the request if it's none.
pub fn new_round(
  title: Str,
  labs: [Text],
  due: Str? = none,
  sowing: (Int, Int)? = (1, 100),
  lot_a: Str? = none,
  lot_b: Str? = none,
) -> Text {
  lots = json.object().put("a", lot_a else "{title} wheat").put("b", lot_b else "{title} barley")
  var request = json.object()
    .put("title", title)
    .put("due", due else from_now(day * 14))
    .object("lots", lots)
    .put("labs", labs)
  if sowing is some((trays, seeds)) {
    request =
      request.object("sowing", json.object().put("trays", trays).put("seeds_per_tray", seeds))
  }

  request.finish()
}

// A time as it's written in a request.
pub fn from_now(ahead: Duration) -> Text { time.format(Clock.now() + ahead) }

// Takes a request from `new_round`, and returns the round's path.
pub fn open_as(coordinator: TestClient, request: Str) -> Text {
  "/rounds/" + coordinator.post("/rounds", request).text_at("id")
}

// Opens a round with `new_round`'s defaults, and returns its path.
pub fn open_round(coordinator: TestClient, title: Str, labs: [Text]) -> Text {
  open_as(coordinator, new_round(title, labs))
}

// A refusal's status and code, as in "409 lot_used".
pub fn refusal(reply: Reply) -> Text { "{reply.status()} {reply.text_at("error")}" }

// A laboratory's two sample codes, in the order that it's given them.
pub fn sample_codes(lab: TestClient, round: Str) -> List<Text> {
  reply = lab.get("{round}/samples")
  List.filled_by(2, at => reply.text_at("samples.{at}.code"))
}

// The codes on a laboratory's packets of lots A and B, from the coordinator's list of entries.
pub fn packet_codes(entries: Reply, lab: TestLab) -> Pair<Text> {
  for at in 0..entries.int_at("entries.size") {
    if entries.text_at("entries.{at}.lab") == lab.id {
      return Pair.of(side => entries.text_at("entries.{at}.samples.{side.name}.code"))
    }
  }

  panic("the laboratory isn't in the round")
}

data SentTray is Json { normal: Int, abnormal: Int, ungerminated: Int }

// Reports a tray of `size` seeds for each count of normal seedlings. The rest didn't germinate.
pub fn report_trays(lab: TestClient, round: Str, code: Str, size: Int, counts: [Int]) -> Reply {
  trays = counts.map(normal => SentTray { normal, abnormal: 0, ungerminated: size - normal })
  lab.put("{round}/samples/{code}", json.object().put("trays", trays).finish())
}

// Reports one tray of 100 seeds.
pub fn report(lab: TestClient, round: Str, code: Str, normal: Int) -> Reply {
  report_trays(lab, round, code, 100, [normal])
}

// Returns the coordinator, the laboratories and the round's path.
pub fn five_in_a_round() -> (TestClient, List<TestLab>, Text) {
  coordinator = log_in("coordinator")
  labs = add_labs(coordinator, 5)
  round = open_round(coordinator, "Spring", ids(labs))
  (coordinator, labs, round)
}

pub fn check_lot(coordinator: TestClient, round: Str, lot: Str, passed: Bool) -> Reply {
  coordinator.put("{round}/lots/{lot}/uniformity", json.object().put("passed", passed).finish())
}

pub fn fail_late(
  coordinator: TestClient,
  round: Str,
  lot: Str,
  reason: Str = "Pass entered by mistake",
) -> Reply {
  verdict = json.object().put("passed", false).put("reason", reason).finish()
  coordinator.put("{round}/lots/{lot}/uniformity", verdict)
}

pub fn excuse(coordinator: TestClient, round: Str, lab: TestLab, is_excused: Bool = true) -> Reply {
  coordinator.put(
    "{round}/entries/{lab.id}/excused",
    json.object().put("is_excused", is_excused).finish(),
  )
}

// Has each laboratory report its counts of normal seedlings for lots A and B, or not if it's none.
pub fn report_all(coordinator: TestClient, round: Str, labs: [TestLab], counts: [(Int?, Int?)]) {
  entries = coordinator.get("{round}/entries")
  for at, (a, b) in counts {
    codes = packet_codes(entries, labs[at])
    for (code, count) in [(codes.a, a), (codes.b, b)] {
      if count is some(normal) {
        expect report(labs[at].client, round, code, normal).status() == 200
      }
    }
  }
}

pub fn pass_lots(coordinator: TestClient, round: Str) {
  for lot in ["a", "b"] {
    expect check_lot(coordinator, round, lot, true).status() == 200
  }
}

pub fn send_action(sender: TestClient, lab: Str, text: Str) -> Reply {
  sender.post("/labs/{lab}/actions", json.object().put("text", text).finish())
}

pub fn decide_action(
  coordinator: TestClient,
  lab: Str,
  number: Int,
  accepted: Bool,
  comment: Str = "Thank you",
) -> Reply {
  answer = json.object().put("accepted", accepted).put("comment", comment).finish()
  coordinator.put("/labs/{lab}/actions/{number}/decision", answer)
}

pub fn close_round(coordinator: TestClient, round: Str) -> Reply {
  coordinator.post("{round}/close", "")
}

// A standing as in "warned 2", which is with two rounds to clear.
pub fn standing_at(reply: Reply, path: Str) -> Text {
  "{reply.text_at("{path}.status")} {reply.int_at("{path}.rounds_to_clear")}"
}

// The standing after each round of a history, oldest first.
pub fn standings_in(history: Reply) -> List<Text> {
  List
    .filled_by(history.int_at("items.size"), at => standing_at(history, "items.{at}.standing"))
    .reversed()
}
