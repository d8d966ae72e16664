import json
import random { Rng }
import server/scenarios { day, move_clock, TestClient }
import ./model { Counts, ModelRound, Part, Published, Scored }
import ./scenes {
  add_labs, check_lot, close_round, excuse, fail_late, ids, log_in, new_round, open_as, open_round,
  pass_lots, report_all, TestLab, with_server,
}

with scenarios

test "a laboratory that reported and was excused too is scored, and is in the consensus" {
  with_server(() => {
    coordinator = log_in("coordinator")
    labs = add_labs(coordinator, 6)
    round = open_round(coordinator, "Spring", ids(labs))
    report_all(coordinator, round, labs, [
      (60, 70),
      (88, 71),
      (89, 68),
      (90, 70),
      (91, 72),
      (92, none),
    ])
    for at in [0, 5] { expect excuse(coordinator, round, labs[at]).status() == 200 }
    pass_lots(coordinator, round)
    expect close_round(coordinator, round).status() == 204

    // Without the excused, neither lot would have enough reports for a consensus.
    results = coordinator.get("{round}/results")
    expect results.json_at("lots.a.consensus.median") == "89.50"
    expect results.json_at("lots.b.consensus.median") == "70.00"
    expect coordinator.get("/labs/{labs[0].id}/history").text_at("items.0.outcome.grade") == "poor"
  })
}

const lots = ["a", "b"]

// Three trays of 50 seeds. Most laboratories find about 40 normal seedlings in each, plus their
// bias, and a few find anything at all.
fn draw_trays(edit rng: Rng, bias: Int) -> List<Counts> {
  is_wild = rng.below(8) == 0
  List.filled_by(3, _ => {
    normal = if is_wild { rng.below(51) } else { 38 + rng.below(5) + bias }
    abnormal = rng.below(51 - normal)
    Counts { normal, abnormal, ungerminated: 50 - normal - abnormal }
  })
}

// Has a laboratory report on each sample once, twice or not at all, and perhaps be excused.
fn take_part(edit rng: Rng, coordinator: TestClient, round: Str, at: Int, lab: TestLab) -> Part {
  entries = coordinator.get("{round}/entries")
  bias = [0, 0, 0, 0, 4, -4, 7, -7][rng.below(8)]
  var part = Part { is_excused: false, trays: [none, none] }
  for side, lot in lots {
    path = "{round}/samples/{entries.text_at("entries.{at}.samples.{lot}.code")}"
    for _ in 0..[0, 1, 1, 1, 1, 1, 2][rng.below(7)] {
      trays = draw_trays(edit rng, bias)
      expect lab.client.put(path, json.object().put("trays", trays).finish()).status() == 200
      part.trays[side] = trays
    }
  }

  while rng.below(3) == 0 {
    part.is_excused = not part.is_excused
    expect excuse(coordinator, round, lab, part.is_excused).status() == 200
  }

  part
}

// A round that's ready to close, once it's overdue. `members` are places in the list of
// laboratories. `round` takes in the lots that fail after closing, and `at_closing` doesn't.
data Played { path: Text, members: List<Int>, round: ModelRound, at_closing: ModelRound }

fn play(edit rng: Rng, coordinator: TestClient, labs: [TestLab], title: Str) -> Played {
  var members = List.filled_by(labs.size, at => at)
  rng.shuffle(edit members)
  members.truncate(5 + rng.below(labs.size - 4))
  request = new_round(title, members.map(member => copy labs[member].id), sowing: (3, 50))
  path = open_as(coordinator, request)

  members.sort()  // The entries are listed by name.
  parts = List.filled_by(
    members.size,
    at => take_part(edit rng, coordinator, path, at, labs[members[at]]),
  )
  passed = [rng.below(5) > 0, rng.below(5) > 0]
  for side, lot in lots {
    expect check_lot(coordinator, path, lot, passed[side]).status() == 200
  }

  round = ModelRound { sown: 150, passed, parts }
  Played { path, members, round, at_closing: round }
}

// What a laboratory's history should have for one round.
data Past { path: Text, outcome: Published, at_closing: Published, scored: Scored }

// Compares a closed round's results with the model, and returns each member's part in it.
fn check_results(coordinator: TestClient, labs: [TestLab], played: Played) -> List<Past> {
  Played { path, members, round, at_closing } = played
  results = labs[members[0]].client.get("{path}/results")
  expect results.int_at("seeds_sown") == 150 and results.int_at("labs.size") == members.size
  for side, lot in lots {
    published = json.parse(results.json_at("lots.{lot}"))
    expect (published.root().get("consensus").map(found => found.json()) else "null")
      == model.consensus_json(round, side)
    expect (published.root().get("late_failure") is none)
      == (round.passed[side] == at_closing.passed[side])
  }

  entries = coordinator.get("{path}/entries")
  codes = List.filled_by(members.size, at => entries.text_at("entries.{at}.lab_code"))
  List.filled_by(members.size, at => {
    (part, code) = (round.parts[at], codes[at])
    outcome = model.outcome(round, part, code)
    expect results.json_at("labs.{codes.count(other => other < code)}") == json.encode(outcome)
    expect labs[members[at]].client.get("{path}/results").text_at("your_code") == code
    Past {
      path,
      outcome,
      at_closing: model.outcome(at_closing, part, code),
      scored: model.scored(path.trim_prefix("/rounds/"), round, part),
    }
  })
}

fn is_no_worse(standing_json: Str, than_json: Str) -> Bool {
  [standing, than] =
    [standing_json, than_json].map(text => json.decode<Standing>(text)) else panic("there are two")
  Int(standing.status) <= Int(than.status) and standing.rounds_to_clear <= than.rounds_to_clear
}

// `expected` has the laboratory's rounds in the order that they closed.
fn check_history(lab: TestLab, expected: [Past]) {
  grades = expected.map(past => model.counted(past.at_closing, past.outcome))
  grades_at_closing = expected.map(past => copy past.at_closing.grade)
  shown = lab.client.get("/labs/{lab.id}")
  expect shown.json_at("standing") == model.standing_json(grades)
  expect shown.json_at("trend") == model.trend_json(expected.map(past => copy past.scored))

  history = lab.client.get("/labs/{lab.id}/history")
  expect history.int_at("items.size") == expected.size
  for at, past in expected {
    item = "items.{expected.size - 1 - at}"
    expect "/rounds/" + history.text_at("{item}.round") == past.path
    expect history.json_at("{item}.outcome") == json.encode(past.outcome)
    standing = history.json_at("{item}.standing")
    expect standing == model.standing_json(grades[..at + 1])
    expect is_no_worse(standing, model.standing_json(grades_at_closing[..at + 1]))
  }
}

// This takes in the laboratories that weren't in any of the rounds.
fn check_all(coordinator: TestClient, labs: [TestLab], closed: [Played]) {
  var histories = List.filled(labs.size, List<Past>())
  for played in closed {
    for at, past in check_results(coordinator, labs, played) {
      histories[played.members[at]].push(past)
    }
  }

  for member, lab in labs { check_history(lab, histories[member]) }
}

test "what's published, and every history and trend, agrees with a plain model" (seed: u64) {
  set_time_limit(5m)
  with_server(() => {
    var rng = random.new(seed)
    coordinator = log_in("coordinator")
    labs = add_labs(coordinator, 8)
    var rounds = List.filled_by(4, number => play(edit rng, coordinator, labs, "Round {number}"))
    move_clock(day * 14)

    // They close in any order.
    rng.shuffle(edit rounds)
    for closed in 1..=rounds.size {
      expect close_round(coordinator, rounds[closed - 1].path).status() == 204
      check_all(coordinator, labs, rounds[..closed])

      // Any lot of a closed round can fail at any time. It then reads as if it had never passed.
      for _ in 0..rng.below(3) {
        (at, side) = (rng.below(closed), rng.below(2))
        expect fail_late(coordinator, rounds[at].path, lots[side]).status() == 200
        rounds[at].round.passed[side] = false
        check_all(coordinator, labs, rounds[..closed])
      }
    }
  })
}
