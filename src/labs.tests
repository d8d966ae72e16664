import random
import tasks
import server/scenarios { day, kill, move_clock, Reply, start, TestClient }
import ./ring { Ring }
import ./scenes {
  check_lot, close_round, five_in_a_round, ids, join, log_in, open_round, pass_lots, refusal,
  register_lab, report, report_all, sample_codes, TestLab, with_server,
}

with scenarios

fn status(lab: TestLab) -> Text { lab.client.get("/labs/{lab.id}").text_at("standing.status") }

test "two poor rounds lead to probation, and two passes out of it" {
  with_server(() => {
    var ring = Ring()
    expect status(ring.central()) == "clear"
    story = [
      (10, 10, "warned"),
      (50, 50, "warned"),
      (10, 90, "probation"),
      (50, 50, "probation"),
      (50, 50, "clear"),
    ]
    for (a, b, expected) in story {
      ring.play([(a, b)])
      expect status(ring.central()) == expected and status(ring.labs[0]) == "clear"
    }

    past = ring.history()
    expect past.int_at("items.size") == 5 and past.text_at("items.0.title") == "Round 5"
    expect past.text_at("items.4.outcome.diagnosis.pattern") == "reads_low"
    expect past.text_at("items.2.outcome.diagnosis.pattern") == "erratic"
    expect past.json_at("items.2.standing") == `{"status":"probation","rounds_to_clear":2}`
  })
}

test "a wild count on a failed lot doesn't turn a warning into probation" {
  with_server(() => {
    var ring = Ring()
    ring.play([(10, 10)])
    round = ring.prepare(10, 50)
    _ = check_lot(ring.coordinator, round, "a", false)
    ring.close(round)
    expect status(ring.central()) == "warned"
  })
}

test "a laboratory's standing and history are only for itself and the coordinator" {
  with_server(() => {
    var ring = Ring()
    ring.play([(10, 10)])
    (central, other) = (ring.central(), ring.labs[0])
    for path in ["/labs/{central.id}", "/labs/{central.id}/history"] {
      expect ring.coordinator.get(path).contains("warned")
      expect other.client.get(path).status() == 404
    }

    expect ring.coordinator.get("/labs").int_at("items.size") == 5
    expect other.client.get("/labs").status() == 403
  })
}

test "whatever fails, two rounds that close together each count exactly once" {
  set_time_limit(5m)
  with_server(() => {
    var ring = Ring()
    coordinator = ring.coordinator
    rounds = [ring.prepare(10, 10), ring.prepare(10, 10)]
    replies = simulate(() => tasks.map_index(3, at => close_round(coordinator, rounds[at % 2])))
    for at, reply in replies {
      if reply.end is :status(204) {
        expect coordinator.get("{rounds[at % 2]}/results").status() == 200
      }
    }

    for round in rounds { _ = close_round(coordinator, round) }
    expect status(ring.central()) == "probation"
    for lab in ring.labs {
      expect lab.client.get("/labs/{lab.id}/history").int_at("items.size") == 2
    }
  })
}

test "a laboratory that lost its password is invited again, unless that would unseal a report" {
  with_server(() => {
    var ring = Ring()
    (coordinator, path) = (ring.coordinator, "/labs/{ring.central().id}")
    round = ring.prepare(10, 10)
    expect refusal(coordinator.post("{path}/invitation", "")) == "409 has_sealed_report"
    expect refusal(register_lab(coordinator, "Central")) == "409 taken"

    ring.close(round)
    _ = ring.open()
    invitation = coordinator.post("{path}/invitation", "").text_at("invitation")
    expect ring.show().status() == 401
    expect join(invitation, "Central password") == 204
    expect log_in("Central").get(path).text_at("standing.status") == "warned"
  })
}

test "a laboratory that's been invited again keeps its name, its invitation and its history" {
  with_server(() => {
    var ring = Ring()
    ring.play([(56, 57)])
    (coordinator, path) = (ring.coordinator, "/labs/{ring.central().id}")
    invitation = coordinator.post("{path}/invitation", "").text_at("invitation")
    if each(false, true) {
      kill()
      start([])
    }

    for name in ["Central", "CENTRAL"] {
      expect refusal(register_lab(coordinator, name)) == "409 taken"
    }

    expect join(invitation, "Central password") == 204
    expect log_in("Central").get("{path}/history").text_at("items.0.title") == "Round 1"
  })
}

test "a laboratory that has never joined keeps its name and its invitation" {
  with_server(() => {
    coordinator = log_in("coordinator")
    first = register_lab(coordinator, "Delta")
    expect refusal(register_lab(coordinator, "Delta")) == "409 taken"
    expect join(first.text_at("invitation"), "Delta password") == 204
  })
}

test "a name has up to 64 bytes, with no slash or outer spaces" {
  with_server(() => {
    coordinator = log_in("coordinator")
    longest = "é".repeat(32)
    expect register_lab(coordinator, longest).status() == 201
    for name in ["{longest}x", "North/South", " North", "North "] {
      expect refusal(register_lab(coordinator, name)) == "400 bad_name"
    }
  })
}

// Each row has spellings of one name.
const spellings: List<List<Text>> = [
  ["Central", "CENTRAL", "central"],
  ["Z\u{fc}rich", "Zu\u{308}rich", "Z\u{dc}RICH"],
  ["Echo Seed Lab", "echo seed lab"],
]

// A laboratory's latest invitation, and whether that should still work.
data Invited { id: Text, invitation: Text, is_usable: Bool = true }

fn Invited.new(reply: Reply) -> Invited {
  expect reply.status() == 201
  Invited { id: reply.text_at("id"), invitation: reply.text_at("invitation") }
}

test "whatever has happened before, registering adds a new laboratory or changes nothing" (
  seed: u64,
) {
  set_time_limit(5m)
  with_server(() => {
    var rng = random.new(seed), known = Map<Int, Invited>()
    coordinator = log_in("coordinator")
    for _ in 0..20 {
      at = rng.below(spellings.size)
      name = spellings[at][rng.below(spellings[at].size)]
      lab = known.get(at) else {
        added = Invited(register_lab(coordinator, name))
        expect known.all((_, other) => other.id != added.id)
        known[at] = added
        continue
      }

      match rng.below(4) {
        0 => known[at] = Invited(coordinator.post("/labs/{lab.id}/invitation", ""))
        1 => {
          expect join(lab.invitation, "a lab's password") == if lab.is_usable { 204 } else { 403 }
          known[at] = Invited { ..lab, is_usable: false }
        }
        2 if rng.below(4) == 0 => {
          move_clock(day * 7 + 1m)
          for _, edit expired in known { expired.is_usable = false }
        }
        else => {
          before = coordinator.get("/labs").body
          expect refusal(register_lab(coordinator, name)) == "409 taken"
          expect coordinator.get("/labs").body == before
        }
      }
    }

    for _, lab in known {
      expect join(lab.invitation, "a lab's password") == if lab.is_usable { 204 } else { 403 }
    }
  })
}

test "of two registrations of one name that arrive together, one is refused" {
  with_server(() => {
    coordinator = log_in("coordinator")
    replies = simulate(
      only: [],
      () => tasks.map_index(2, at => register_lab(coordinator, spellings[0][at])),
    )

    expect replies.map(reply => reply.status()).sorted() == [201, 409]
    for reply in replies.filter(reply => reply.status() == 201) {
      expect join(reply.text_at("invitation"), "a lab's password") == 204
    }
  })
}

test "a report that races with a new invitation isn't left for whoever holds it" {
  with_server(() => {
    (coordinator, labs, round) = five_in_a_round()
    code = sample_codes(labs[0].client, round)[0]
    (reported, invited) = simulate(
      only: [],
      () => tasks.all(
        () => report(labs[0].client, round, code, 90).status(),
        () => coordinator.post("/labs/{labs[0].id}/invitation", "").status(),
      ),
    )

    expect (reported, invited) is (200, 409) | (401 | 403, 201)
  })
}

test "the fifth laboratory can't escape a poor round by leaving too few reports to score" {
  with_server(() => {
    (coordinator, labs, round) = five_in_a_round()
    report_all(coordinator, round, labs, [(10, 10), (89, 68), (90, 70), (91, 72)])
    pass_lots(coordinator, round)
    move_clock(day * 14)
    expect close_round(coordinator, round).status() == 204
    expect status(labs[0]) == "clear" and status(labs[4]) == "warned"
  })
}

test "an invitation that was replaced can't be used to reach a sealed report" {
  with_server(() => {
    (coordinator, labs, round) = five_in_a_round()
    again = "/labs/{labs[0].id}/invitation"
    kept = coordinator.post(again, "").text_at("invitation")
    expect refusal(register_lab(coordinator, "lab0")) == "409 taken"
    handed_over = coordinator.post(again, "")

    expect join(handed_over.text_at("invitation"), "lab0 password") == 204
    lab = log_in("lab0")
    expect report(lab, round, sample_codes(lab, round)[0], 90).status() == 200
    expect join(kept, "the coordinator's choice") == 403
    expect lab.get("{round}/samples").int_at("samples.0.trays.0.normal") == 90
  })
}

test "one report, on either lot of any open round, is enough to refuse a new invitation" {
  with_server(() => {
    (coordinator, labs, spring) = five_in_a_round()
    autumn = open_round(coordinator, "Autumn", ids(labs))
    counts: (Int?, Int?) = each((some(90), none), (none, some(70)))
    report_all(coordinator, each(spring, autumn), labs, [counts])

    // It's still sealed when it's overdue.
    move_clock(each(0s, day * 14))
    expect refusal(coordinator.post("/labs/{labs[0].id}/invitation", "")) == "409 has_sealed_report"
    expect coordinator.post("/labs/{labs[1].id}/invitation", "").status() == 201
  })
}

// Follows a list from page to page, and returns this field of each item.
fn all_pages(client: TestClient, path: Str, limit: Int, field: Str) -> List<Text> {
  var found = List<Text>(), from = ""
  loop {
    page = client.get("{path}?limit={limit}&from={from}")
    size = page.int_at("items.size")
    expect size <= limit
    for at in 0..size {
      item = page.text_at("items.{at}.{field}")
      expect not found.has(item)
      found.push(item)
    }

    if page.json_at("next") == "null" { return found }
    from = page.text_at("next")
  }
}

test "each paged list gives every item once, in order" {
  with_server(() => {
    var ring = Ring()
    (coordinator, labs) = (ring.coordinator, ring.labs)
    rounds = ["First", "Second", "Third"].map(title => ring.prepare(50, 50, title))
    for at in [1, 2, 0] { ring.close(rounds[at]) }

    for limit in 1..=5 {
      expect all_pages(coordinator, "/labs", limit, "id") == ids(labs)
      for client in [coordinator, labs[0].client] {
        expect all_pages(client, "/rounds", limit, "title") == ["Third", "Second", "First"]
        expect all_pages(client, "/labs/{labs[0].id}/history", limit, "title")
          == ["First", "Third", "Second"]
      }
    }
  })
}

test "a page has 50 items, unless it's asked for 1 to 200" {
  with_server(() => {
    coordinator = log_in("coordinator")
    for at in 0..51 { expect register_lab(coordinator, "lab{at}").status() == 201 }
    first = coordinator.get("/labs")
    expect first.int_at("items.size") == 50
    second = coordinator.get("/labs?from={first.text_at("next")}")
    expect second.int_at("items.size") == 1 and second.json_at("next") == "null"

    expect coordinator.get("/labs?limit=200").int_at("items.size") == 51
    for limit in [0, 201] {
      expect coordinator.get("/labs?limit={limit}").status() == 400
    }
  })
}
