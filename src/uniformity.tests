// What a late failure does to grades and standings is tested in late_failure.tests.
import time
import server/scenarios { day, move_clock }
import ./ring { Ring }
import ./scenes { check_lot, fail_late, five_in_a_round, refusal, with_server }

with scenarios

test "a lot that has passed can still fail, and one that has failed stays failed" {
  with_server(() => {
    (coordinator, labs, round) = five_in_a_round()
    expect check_lot(labs[0].client, round, "a", false).status() == 403
    expect check_lot(coordinator, round, "c", true).status() == 404
    expect check_lot(coordinator, round, "b", true).text_at("lots.b.uniformity") == "passed"
    expect check_lot(coordinator, round, "b", false).text_at("lots.b.uniformity") == "failed"
    expect refusal(check_lot(coordinator, round, "b", true)) == "409 lot_failed"
    expect coordinator.get(round).text_at("lots.a.uniformity") == "unchecked"
    expect not labs[0].client.get(round).contains("failed")
  })
}

// All that a late failure could change.
fn Ring.everything(self) -> List<Text> {
  ["/rounds", "/labs", "/labs/{@central().id}/history"].map(path => @coordinator.get(path).body)
}

test "a failure needs a reason after closing and can't have one before, and a pass is too late" {
  with_server(() => {
    var ring = Ring()
    ring.play([(90, 50)])
    coordinator = ring.coordinator
    (closed, open) = (ring.round(1), ring.open())
    if each(false, true) { expect fail_late(coordinator, closed, "a").status() == 200 }
    before = ring.everything()

    path = "lots/a/uniformity"
    expect check_lot(coordinator, closed, "a", false).status() == 400
    for reason in ["", "   ", "é".repeat(201)] {
      expect fail_late(coordinator, closed, "a", reason).status() == 400
    }

    for pass in [`{"passed":true}`, `{"passed":true,"reason":"It was fine"}`] {
      expect refusal(coordinator.put("{closed}/{path}", pass)) == "409 closed"
    }

    expect fail_late(ring.central().client, closed, "a").status() == 403
    expect fail_late(coordinator, open, "a").status() == 400
    expect coordinator.put("{open}/{path}", `{"passed":true,"reason":"Fine"}`).status() == 400
    for round in [closed, open] {
      expect coordinator.put("{round}/{path}", `{"passed":false,"reason":null}`).status() == 400
    }

    expect ring.everything() == before
    expect fail_late(coordinator, closed, "b", "é".repeat(200)).status() == 200
  })
}

test "a late failure shows its time in every reply, and failing the lot again changes nothing" {
  with_server(() => {
    var ring = Ring()
    ring.play([(90, 50)])
    round = ring.round(1)
    central = ring.central().client
    closed_at = central.get(round).text_at("closed_at")
    move_clock(day)
    began = time.format(Clock.now())
    failure = fail_late(ring.coordinator, round, "a").json_at("lots.a.late_failure")
    at = central.get(round).text_at("lots.a.late_failure.at")
    expect began <= at <= time.format(Clock.now()) and at.size == closed_at.size
    expect central.get(round).text_at("closed_at") == closed_at
    expect central.get("/rounds").json_at("items.0.lots.a.late_failure") == failure
    expect central.get("{round}/results").json_at("lots.a.late_failure") == failure

    before = ring.everything()
    move_clock(day)
    expect fail_late(ring.coordinator, round, "a", "Again").json_at("lots.a.late_failure")
      == failure
    expect ring.everything() == before
  })
}

test "a lot that failed before closing doesn't become a late failure" {
  with_server(() => {
    var ring = Ring()
    round = ring.prepare(90, 50)
    _ = check_lot(ring.coordinator, round, "a", false)
    ring.close(round)
    before = ring.everything()
    expect fail_late(ring.coordinator, round, "a").json_at("lots.a")
      == `{"name":"Round 1 wheat","uniformity":"failed"}`
    expect ring.everything() == before
  })
}
