// Scenes that start on the data in test/old/data, which the program at commit 2874b9a wrote.
//
// It has five laboratories and four closed rounds. Three always counted 50/50. The fourth counted
// 90/90, 50/90, 50/50 and 50/50, and Central 90/90, 90/50, 50/50 and 90/90. Both lots of the second
// round failed late, and that program skipped the round for those two, so Central is on probation.
// Two more rounds are open: "Mistyped", which is due in 2207, and "Farthest".
import json
import server/scenarios { kill, set_disk_fault, start }
import ./main
import ./ring { Ring }
import ./scenes { join, log_in, refusal, standings_in, TestLab }

with scenarios

const old_files = embed "../test/old/"

// A real password hash matches nothing in a scene, so these scenes add a coordinator of their own.
fn with_old_data(scene: fn()) {
  scenarios.run(
    main.main,
    autostart: false,
    settings: ["COORDINATOR_NAME=successor", "COORDINATOR_PASSWORD=successor password"],
    files: old_files,
    scene,
  )
}

// Logs everyone in. Each laboratory is invited again, for a password that works here.
fn rejoin() -> Ring {
  coordinator = log_in("successor")
  listed = coordinator.get("/labs")
  labs = List.filled_by(5, at => {
    id = listed.text_at("items.{at}.id")
    invitation = coordinator.post("/labs/{id}/invitation", "").text_at("invitation")
    expect join(invitation, "lab{at} password") == 204
    TestLab { id, client: log_in("lab{at}") }
  })

  // The list has the newest first.
  listed_rounds = coordinator.get("/rounds")
  rounds = List.filled_by(6, at => "/rounds/" + listed_rounds.text_at("items.{5 - at}.id"))
  Ring { coordinator, labs, rounds }
}

fn Ring.check_standings(self) {
  standings = @labs.map(lab => standings_in(@coordinator.get("/labs/{lab.id}/history")))
  for at in 0..3 { expect standings[at] == ["clear 0"; 4] }
  expect standings[3] == ["warned 2", "warned 1", "clear 0", "clear 0"]
  expect standings[4] == ["warned 2", "warned 1", "clear 0", "warned 2"]
}

test "saved standings are put right without a request, and the next round counts on from them" {
  with_old_data(() => {
    start([])
    var ring = rejoin()
    ring.check_standings()
    expect ring.history().text_at("items.2.outcome.grade") == "ungraded"
    kill()
    start([])
    ring.check_standings()

    ring.play([(50, 50)])
    expect ring.show().json_at("standing") == `{"status":"warned","rounds_to_clear":1}`
  })
}

test "whatever fails while saved standings are put right, the next start finishes the work" {
  set_time_limit(5m)
  with_old_data(() => {
    simulate(() => start([]))
    start([])
    rejoin().check_standings()
  })
}

test "once saved standings are right, a start needs no room on the disk for them" {
  with_old_data(() => {
    start([])
    ring = rejoin()
    kill()
    set_disk_fault(:full, optional: true)
    start([])
    ring.check_standings()
  })
}

test "a saved round keeps a far deadline, and can be given it again but no later one" {
  (number, written, shown) = each(
    (5, "2207-03-15T12:00:00Z", "2207-03-15T12:00:00.000Z"),
    (6, "9999-12-31T23:59:59-05:00", "+010000-01-01T04:59:59.000Z"),
  )

  with_old_data(() => {
    start([])
    ring = rejoin()
    (coordinator, round) = (ring.coordinator, ring.round(number))
    expect coordinator.get(round).text_at("due") == shown
    for due in [written, shown] {
      corrected =
        coordinator.patch(round, json.object().put("title", "Spring").put("due", due).finish())
      expect corrected.status() == 200 and corrected.text_at("title") == "Spring"
      expect corrected.text_at("due") == shown
    }

    expect refusal(coordinator.patch(round, `{"due":"9999-12-31T23:59:59-06:00"}`))
      == "400 bad_deadline"

    // The round can still be played.
    ring.report(round, 50, 50)
    ring.close(round)
  })
}
