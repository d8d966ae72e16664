import json
import random { Rng }
import tasks
import time
import server/scenarios { day, kill, move_clock, Reply, start }
import ./model { Counts, ModelRound, Part }
import ./ring { Ring }
import ./scenes {
  decide_action, excuse, fail_late, join, log_in, refusal, send_action, standing_at, with_server,
}

with scenarios

// Central has had three rounds, and reads high.
fn reading_high() -> Ring {
  var ring = Ring()
  ring.play([(56, 57), (55, 56), (58, 56)])
  ring
}

fn Ring.send(self, text: Str = "Recalibrated the germinator") -> Reply {
  send_action(@central().client, @central().id, text)
}

fn Ring.decide(self, number: Int, accepted: Bool, comment: Str = "Thank you") -> Reply {
  decide_action(@coordinator, @central().id, number, accepted, comment)
}

fn Ring.actions_path(self) -> Text { "/labs/{@central().id}/actions" }
fn Ring.actions(self) -> Reply { @central().client.get(@actions_path()) }
fn Ring.is_waiting(self) -> Bool { @show().json_at("action_waiting") == "true" }

// All that a request about an action could change.
fn Ring.everything(self) -> List<Text> {
  [@coordinator.get("/labs").body, @history().body, @actions().body]
}

test "a laboratory with a finding sends an action, which waits" {
  (a, b) = each((56, 57), (45, 45), (56, 44))
  with_server(() => {
    var ring = Ring()
    ring.play([(a, b); 2])
    expect refusal(ring.send()) == "409 no_finding"
    ring.play([(a, b)])
    expect ring.actions().body == `{"items":[],"next":null}`
    trend = ring.trend()

    move_clock(day)
    began = time.format(Clock.now())
    sent = ring.send(" Recalibrated\n")
    at = sent.text_at("sent_at")
    expect sent.status() == 201 and began <= at <= time.format(Clock.now())
    expect at.size == ring.coordinator.get(ring.round(1)).text_at("closed_at").size
    expect sent.body.replace(at, "")
      == `{"number":1,"text":" Recalibrated\n","sent_at":"","state":"waiting"}`
    kill()
    start([])

    expect refusal(ring.send()) == "409 action_waiting"
    expect ring.is_waiting() and ring.trend() == trend
    expect ring.actions().int_at("items.size") == 1
      and ring.actions().json_at("items.0") == sent.body
    expect ring.coordinator.get(ring.actions_path()).body == ring.actions().body
    listed = ring.coordinator.get("/labs")
    for lab in 0..5 {
      expect listed.json_at("items.{lab}.action_waiting") == "{lab == 4}"
    }
  })
}

test "a laboratory on probation sends an action though its trend is steady, and stays on probation" {
  with_server(() => {
    var ring = Ring()
    ring.play([(50, 50); 4])
    ring.play([(90, 90); 2])
    expect standing_at(ring.show(), "standing") == "probation 2"
    expect ring.show().text_at("trend.finding") == "steady"

    sent = ring.send()
    expect sent.status() == 201 and sent.int_at("number") == 1
    expect refusal(ring.send()) == "409 action_waiting"
    expect ring.decide(1, true).status() == 200
    expect standing_at(ring.show(), "standing") == "probation 2"
    expect ring.trend() == `{finding:too_few,rounds:[],scores:0}`

    other = ring.labs[0]
    shown = other.client.get("/labs/{other.id}")
    expect standing_at(shown, "standing") == "clear 0"
      and shown.text_at("trend.finding") == "steady"
    expect refusal(send_action(other.client, other.id, "Recalibrated")) == "409 no_finding"
  })
}

test "a warned laboratory sends an action with too few scores, which outlasts the warning" {
  with_server(() => {
    var ring = Ring()
    ring.play([(90, 90)])
    expect standing_at(ring.show(), "standing") == "warned 2"
    expect ring.show().text_at("trend.finding") == "too_few"
    expect ring.send().status() == 201

    for lot in ["a", "b"] {
      expect fail_late(ring.coordinator, ring.round(1), lot).status() == 200
    }

    expect standing_at(ring.show(), "standing") == "clear 0" and ring.is_waiting()
    expect ring.decide(1, false).status() == 200
    expect refusal(ring.send()) == "409 no_finding"
  })
}

test "an action is still waiting after its laboratory is invited again" {
  with_server(() => {
    var ring = Ring()
    ring.play([(90, 90)])
    expect ring.send().status() == 201
    invited = ring.coordinator.post("/labs/{ring.central().id}/invitation", "")
    expect join(invited.text_at("invitation"), "Central password") == 204
    ring.labs[4].client = log_in("Central")

    expect ring.actions().text_at("items.0.state") == "waiting"
    expect refusal(ring.send()) == "409 action_waiting"
    expect ring.coordinator.post("/labs/nobody/invitation", "").status() == 404
  })
}

test "an action needs its own laboratory, a text and something to answer, or it changes nothing" {
  with_server(() => {
    ring = reading_high()
    (central, other) = (ring.central(), ring.labs[0])
    before = ring.everything()
    for text in ["", "   ", "\u{a0}\n", "é".repeat(2_001)] {
      expect ring.send(text).status() == 400
    }

    expect central.client.post(ring.actions_path(), `{}`).status() == 400
    for text in ["Recalibrated", ""] {
      expect send_action(ring.coordinator, central.id, text).status() == 403
      expect send_action(other.client, central.id, text).status() == 404
    }

    expect other.client.get(ring.actions_path()).status() == 404
    expect ring.coordinator.get("/labs/nobody/actions").status() == 404
    expect refusal(send_action(other.client, other.id, "Recalibrated")) == "409 no_finding"
    expect ring.everything() == before

    // The longest text still fits in a request when each character is escaped.
    longest = `{"text":"` + `\ud83c\udf31`.repeat(2_000) + `"}`
    expect central.client.post(ring.actions_path(), longest).status() == 201
    expect ring.actions().text_at("items.0.text") == "🌱".repeat(2_000)
  })
}

test "a decision needs the coordinator, a comment and an action, and a refusal changes nothing" {
  with_server(() => {
    ring = reading_high()
    central = ring.central()
    expect ring.send("é".repeat(2_000)).status() == 201
    before = ring.everything()
    for lab in [central, ring.labs[0]] {
      expect decide_action(lab.client, central.id, 1, true).status() == 403
    }

    for answer in [`{"accepted":true}`, `{"accepted":false}`, `{"comment":"Thank you"}`] {
      expect ring.coordinator.put("{ring.actions_path()}/1/decision", answer).status() == 400
    }

    for comment in ["", "   ", "é".repeat(2_001)] {
      expect ring.decide(1, true, comment).status() == 400
    }

    for number in [-1, 0, 2] { expect ring.decide(number, true).status() == 404 }
    for lab in [ring.labs[0].id, "nobody"] {
      expect decide_action(ring.coordinator, lab, 1, true).status() == 404
    }

    expect ring.everything() == before
    expect ring.decide(1, true, "é".repeat(2_000)).status() == 200
  })
}

test "an action is decided once, even if its finding has gone, and the list has the latest first" {
  with_server(() => {
    ring = reading_high()
    trend = ring.trend()
    sent_at = ring.send().text_at("sent_at")
    move_clock(day)
    began = time.format(Clock.now())
    declined = ring.decide(1, false, "Which germinator?")
    at = declined.text_at("decided_at")
    expect declined.status() == 200 and began <= at <= time.format(Clock.now())
    expect at.size == sent_at.size
    expect declined.body.replace(sent_at, "").replace(at, "")
      == `{"number":1,"text":"Recalibrated the germinator","sent_at":"","state":"declined",`
        + `"comment":"Which germinator?","decided_at":""}`
    expect ring.trend() == trend and not ring.is_waiting()

    expect ring.send("The one by the window").int_at("number") == 2
    expect fail_late(ring.coordinator, ring.round(1), "a").status() == 200
    expect ring.trend() == `{finding:too_few,rounds:[3,2,1],scores:5}`
    expect refusal(ring.send()) == "409 action_waiting"
    accepted = ring.decide(2, true)
    expect accepted.status() == 200 and accepted.text_at("state") == "accepted"
    expect ring.trend() == `{finding:too_few,rounds:[],scores:0}`
    expect refusal(ring.send()) == "409 no_finding"
    for number in [1, 2] { expect refusal(ring.decide(number, true)) == "409 decided" }

    kill()
    start([])
    expect ring.actions().body
      == `{"items":[` + "{accepted.body},{declined.body}" + `],"next":null}`
    first = ring.coordinator.get("{ring.actions_path()}?limit=1")
    expect first.int_at("items.size") == 1 and first.json_at("items.0") == accepted.body
    expect ring.coordinator.get("{ring.actions_path()}?limit=1&from={first.text_at("next")}").body
      == `{"items":[` + declined.body + `],"next":null}`
  })
}

test "an accepted action leaves only the rounds that opened after it was sent" {
  with_server(() => {
    var ring = reading_high()
    fourth = ring.open()
    sent = ring.send()
    expect sent.status() == 201
      and sent.int_at("number") == 1
      and sent.text_at("state") == "waiting"
    expect ring.is_waiting()
    ring.play([(50, 50)])
    ring.report(fourth, 70, 70)
    ring.close(fourth)
    expect ring.trend()
      == `{finding:reads_high,rounds:[4,5,3,2,1],scores:10,bias:1.20,scatter:0.30,points:6.00}`
    (standing, history) = (ring.show().json_at("standing"), ring.history().body)
    expect ring.show().text_at("standing.status") == "warned"

    expect ring.decide(1, true).status() == 200
    expect ring.trend() == `{finding:too_few,rounds:[5],scores:2}` and not ring.is_waiting()
    expect ring.show().json_at("standing") == standing and ring.history().body == history
    expect ring.coordinator.get("/labs").int_at("items.0.trend.scores") == 10

    ring.play([(50, 50); 2])
    expect ring.trend()
      == `{finding:steady,rounds:[7,6,5],scores:6,bias:0.00,scatter:0.00,points:0.00}`
    before = ring.everything()
    kill()
    start([])
    expect ring.everything() == before
  })
}

test "the latest accepted action counts, whatever waits or is declined after it" {
  with_server(() => {
    var ring = reading_high()
    expect ring.send().status() == 201 and ring.decide(1, true).status() == 200
    ring.play([(44, 44); 3])
    trend = `{finding:reads_low,rounds:[6,5,4],scores:6,bias:-1.20,scatter:0.00,points:-6.00}`
    expect ring.send().status() == 201 and ring.trend() == trend
    expect ring.decide(2, false).status() == 200 and ring.trend() == trend

    expect ring.send().status() == 201
    ring.play([(50, 50)])
    expect ring.decide(3, true).status() == 200
    expect ring.trend() == `{finding:too_few,rounds:[7],scores:2}`
  })
}

fn set_clock_back(restarts: Bool) {
  if restarts { kill() }
  move_clock(-1h)
  if restarts { start([]) }
}

test "a fresh start goes by what came first, even if the clock is set back" {
  restarts = each(false, true)
  with_server(() => {
    var ring = reading_high()
    fourth = ring.open()
    set_clock_back(restarts)
    expect ring.send().status() == 201
    set_clock_back(restarts)
    ring.play([(50, 50)])
    expect ring.decide(1, true).status() == 200
    ring.report(fourth, 70, 70)
    ring.close(fourth)
    expect ring.trend() == `{finding:too_few,rounds:[5],scores:2}`
  })
}

test "whatever fails, of two actions sent together only one is saved, and it isn't lost" {
  set_time_limit(5m)
  with_server(() => {
    ring = reading_high()
    replies = simulate(() => tasks.map_index(2, at => ring.send("Attempt {at}")))
    saved = ring.actions()
    expect saved.int_at("items.size") == if ring.is_waiting() { 1 } else { 0 }
    for reply in replies {
      if reply.end is :status(201) { expect saved.json_at("items.0") == reply.body }
    }
  })
}

test "whatever fails, of two decisions made together only one holds, and the trend follows it" {
  set_time_limit(5m)
  with_server(() => {
    ring = reading_high()
    expect ring.send().status() == 201
    replies = simulate(() => tasks.map_index(2, at => ring.decide(1, at == 0)))
    saved = ring.actions()
    for reply in replies {
      if reply.end is :status(200) { expect saved.json_at("items.0") == reply.body }
    }

    state = saved.text_at("items.0.state")
    expect ring.is_waiting() == (state == "waiting")
    expect ring.show().int_at("trend.scores") == if state == "accepted" { 0 } else { 6 }
  })
}

// What the model knows of Central. Rounds are places in `rounds`, which is in the order that they
// opened, and `at_closing` has them without their late failures. `waiting` and `start` say how many
// had opened when an action was sent.
data Story {
  rounds: List<ModelRound> = [],
  at_closing: List<ModelRound> = [],
  open: List<Int> = [],
  closed: List<Int> = [],
  sent: Int = 0,
  waiting: Int? = none,
  start: Int = 0,
}

fn Story.trend_json(self, ring: Ring) -> Text {
  model.trend_json(@closed.filter(at => at >= @start).map(at => {
    model.scored(ring.rounds[at].trim_prefix("/rounds/"), @rounds[at], @rounds[at].parts[4])
  }))
}

fn Story.standing_json(self) -> Text {
  model.standing_json(@closed.map(at => {
    part = @rounds[at].parts[4]
    model.counted(model.outcome(@at_closing[at], part, ""), model.outcome(@rounds[at], part, ""))
  }))
}

fn part_with(counts: [Int?; 2]) -> Part {
  trays = List.filled_by(2, lot => counts[lot].map(normal => {
    List.filled(1, Counts { normal, abnormal: 0, ungerminated: 100 - normal })
  }))

  Part { is_excused: true, trays: [trays[0], trays[1]] }
}

// Opens a round and reports on it. Central is excused, and may leave a sample out or get one wrong.
fn Story.open_round(edit self, edit ring: Ring, edit rng: Rng, usual: Int) {
  counts = List.filled_by(2, _ => match rng.below(8) {
    0 => none
    1 => some(90)
    else => some(usual + rng.below(9))
  })

  round = ring.open()
  ring.report(round, counts[0], counts[1])
  expect excuse(ring.coordinator, round, ring.central()).status() == 200
  parts = List.filled(4, part_with([50, 50])) + [part_with([counts[0], counts[1]])]
  @open.push(@rounds.size)
  played = ModelRound { sown: 100, passed: [true, true], parts }
  @rounds.push(played)
  @at_closing.push(played)
}

fn Story.send(edit self, ring: Ring) {
  finding = json.parse(@trend_json(ring)).at("finding").text()
  status = json.parse(@standing_json()).at("status").text()
  reply = ring.send()
  if @waiting is not none {
    expect refusal(reply) == "409 action_waiting"
  } else if status == "clear" and finding is "steady" | "too_few" {
    expect refusal(reply) == "409 no_finding"
  } else {
    @sent += 1
    @waiting = @rounds.size
    expect reply.status() == 201 and reply.int_at("number") == @sent
  }
}

test "over many rounds, failures and actions, a trend and a standing agree with a plain model" (
  seed: u64,
) {
  set_time_limit(5m)
  with_server(() => {
    var rng = random.new(seed), ring = Ring(), story = Story {}
    usual = [39, 41, 51, 53][rng.below(4)]
    for _ in 0..80 {
      match rng.below(12) {
        0..=3 if story.open.size < 3 => story.open_round(edit ring, edit rng, usual)
        0..=7 => {
          if story.open.is_empty() { continue }
          at = story.open.remove(rng.below(story.open.size))
          ring.close(ring.rounds[at])
          story.closed.push(at)
        }
        8 => {
          (at, lot) = (rng.choice(story.closed) else continue, rng.below(2))
          expect fail_late(ring.coordinator, ring.rounds[at], ["a", "b"][lot]).status() == 200
          story.rounds[at].passed[lot] = false
        }
        9 | 10 => story.send(ring)
        else => {
          (opened, is_accepted) = (story.waiting.take() else continue, rng.below(2) == 0)
          expect ring.decide(story.sent, is_accepted).status() == 200
          if is_accepted { story.start = opened }
        }
      }

      expect ring.show().json_at("trend") == story.trend_json(ring)
      expect ring.show().json_at("standing") == story.standing_json()
      expect ring.is_waiting() == (story.waiting is not none)
    }
  })
}
