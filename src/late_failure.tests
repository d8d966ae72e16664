import tasks
import server/scenarios { day, kill, move_clock, start }
import ./ring { Ring }
import ./scenes { check_lot, close_round, excuse, fail_late, standing_at, with_server }

with scenarios

test "a lot that fails after closing no longer counts, and the probation that it led to is lifted" {
  with_server(() => {
    var ring = Ring()
    ring.play([(90, 50), (90, 90)])
    (first, second) = (ring.round(1), ring.round(2))
    expect ring.standings() == ["warned 2", "probation 2"]
    central = ring.central().client
    second_results = central.get("{second}/results").body

    failed = fail_late(ring.coordinator, first, "a")
    expect failed.status() == 200
    if each(false, true) {
      kill()
      start([])
    }

    results = central.get("{first}/results")
    for shown in [failed, central.get(first), results] {
      expect shown.text_at("lots.a.uniformity") == "failed"
      expect shown.text_at("lots.a.late_failure.reason") == "Pass entered by mistake"
      expect not shown.json_at("lots.a").contains("consensus")
      expect shown.json_at("lots.b")
        == `{"name":"Round 1 barley","uniformity":"passed","consensus":{"median":50.00,"spread":5.00}}`
    }

    for at in 0..5 {
      expect results.text_at("labs.{at}.samples.a.mark") == "not_counted"
    }

    outcome = ring.history().json_at("items.1.outcome")
    expect results.body.contains(outcome)
    expect outcome.replace(results.text_at("your_code"), "")
      == `{"code":"","grade":"satisfactory","samples":{`
        + `"a":{"counts":{"normal":90,"abnormal":0,"ungerminated":10},"mark":"not_counted"},`
        + `"b":{"counts":{"normal":50,"abnormal":0,"ungerminated":50},"z":0.00,"mark":"satisfactory"}}}`

    expect ring.standings() == ["clear 0", "warned 2"]
    expect standing_at(ring.coordinator.get("/labs"), "items.4.standing") == "warned 2"
    expect central.get("{second}/results").body == second_results
  })
}

// Central's grade in the round that closed last.
fn Ring.last_grade(self) -> Text { @history().text_at("items.0.outcome.grade") }

test "a round that was poor on one lot counts as a pass once both fail late, in either order" {
  with_server(() => {
    var ring = Ring()
    ring.play([(90, 90), (90, 50)])
    second = ring.round(2)
    (one, other, grade, standing) =
      each(("a", "b", "satisfactory", "warned 1"), ("b", "a", "poor", "probation 2"))
    expect fail_late(ring.coordinator, second, one).status() == 200
    expect ring.last_grade() == grade and ring.standings() == ["warned 2", standing]
    expect fail_late(ring.coordinator, second, other).status() == 200
    expect ring.last_grade() == "ungraded" and ring.standings() == ["warned 2", "warned 1"]
  })
}

test "failing the lot that a laboratory did well on doesn't put it back on probation" {
  with_server(() => {
    var ring = Ring()
    ring.play([(90, 90), (90, 50), (50, 50), (90, 90)])
    at_closing: List<Text> = ["warned 2", "probation 2", "probation 1", "probation 2"]
    lifted: List<Text> = ["warned 2", "warned 1", "clear 0", "warned 2"]
    expect ring.standings() == at_closing

    (one, other) = each(("a", "b"), ("b", "a"))
    expect fail_late(ring.coordinator, ring.round(2), one).status() == 200
    expect ring.standings() == if one == "a" { lifted } else { at_closing }
    expect fail_late(ring.coordinator, ring.round(2), other).status() == 200
    expect ring.standings() == lifted
    expect ring.history().text_at("items.2.outcome.grade") == "ungraded"
  })
}

test "once both lots fail late, a round is skipped unless one of its samples had passed" {
  with_server(() => {
    var ring = Ring()
    ring.play([(90, 90)])
    second = ring.open()

    has_pass = each(false, true)
    if has_pass { ring.report(second, none, 64) } else { ring.report(second, 90, 90) }
    move_clock(day * 14)
    ring.close(second)
    ring.play([(50, 50), (90, 90)])

    for lot in ["a", "b"] {
      expect fail_late(ring.coordinator, second, lot).status() == 200
    }

    expect ring.standings()
      == if has_pass {
        ["warned 2", "warned 1", "clear 0", "warned 2"]
      } else {
        ["warned 2", "warned 2", "warned 1", "probation 2"]
      }
  })
}

test "after one lot fails before closing and the other late, only a pass on the other counts" {
  with_server(() => {
    var ring = Ring()
    ring.play([(90, 90)])
    (a, b, at_closing, after) = each<(Int, Int, List<Text>, List<Text>)>(
      (90, 50, ["warned 2", "warned 1", "clear 0"], ["warned 2", "warned 1", "clear 0"]),
      (50, 90, ["warned 2", "probation 2", "probation 1"], ["warned 2", "warned 2", "warned 1"]),
    )

    second = ring.prepare(a, b)
    expect check_lot(ring.coordinator, second, "a", false).status() == 200
    ring.close(second)
    ring.play([(50, 50)])
    expect ring.standings() == at_closing

    expect fail_late(ring.coordinator, second, "b").status() == 200
    expect ring.history().text_at("items.1.outcome.grade") == "ungraded"
    expect ring.standings() == after
  })
}

test "a pass still counts after both of its lots fail late" {
  with_server(() => {
    var ring = Ring()
    passing = each(50, 64)
    ring.play([(90, 90), (passing, passing), (50, 50), (90, 90)])
    standings: List<Text> = ["warned 2", "warned 1", "clear 0", "warned 2"]
    expect ring.standings() == standings

    for lot in ["a", "b"] {
      expect fail_late(ring.coordinator, ring.round(2), lot).status() == 200
    }

    results = ring.coordinator.get("{ring.round(2)}/results")
    for at in 0..5 { expect results.text_at("labs.{at}.grade") == "ungraded" }
    expect ring.standings() == standings
  })
}

test "a missing or excused sample of a lot that fails late isn't counted" {
  with_server(() => {
    var ring = Ring()
    round = ring.open()
    ring.report(round, none, 50)
    (is_excused, mark, standing) =
      each((false, "missing", "warned 2"), (true, "excused", "clear 0"))
    expect excuse(ring.coordinator, round, ring.central(), is_excused).status() == 200
    move_clock(day * 14)
    ring.close(round)
    expect ring.history().text_at("items.0.outcome.samples.a.mark") == mark
    expect ring.standings() == [standing]

    expect fail_late(ring.coordinator, round, "a").status() == 200
    expect ring.history().json_at("items.0.outcome.samples.a") == `{"mark":"not_counted"}`
    expect ring.last_grade() == "satisfactory" and ring.standings() == ["clear 0"]
  })
}

test "a round that closes after a late failure counts on from the standing that it left" {
  with_server(() => {
    var ring = Ring()
    ring.play([(90, 50)])
    first = ring.round(1)
    second = ring.open()
    expect fail_late(ring.coordinator, first, "a").status() == 200
    ring.report(second, 90, 90)
    ring.close(second)
    expect ring.standings() == ["clear 0", "warned 2"]
  })
}

test "a late failure carries through every later round, even one that's ungraded" {
  with_server(() => {
    var ring = Ring()
    ring.play([(90, 50)])
    first = ring.round(1)
    abandoned = ring.open()
    for lot in ["a", "b"] { _ = check_lot(ring.coordinator, abandoned, lot, false) }
    ring.close(abandoned)
    ring.play([(90, 90), (50, 50), (90, 90)])
    expect ring.standings() == ["warned 2", "warned 2", "probation 2", "probation 1", "probation 2"]

    expect fail_late(ring.coordinator, first, "a").status() == 200
    expect ring.standings() == ["clear 0", "clear 0", "warned 2", "warned 1", "probation 2"]
  })
}

test "whatever fails, late failures that race with a closing each take effect whole or not at all" {
  set_time_limit(5m)
  with_server(() => {
    var ring = Ring()
    ring.play([(90, 50)])
    (first, second) = (ring.round(1), ring.prepare(90, 90))
    reasons = ["Mixed badly", "Pass entered by mistake"]
    replies = simulate(() => tasks.map_index(3, at => if at < 2 {
      fail_late(ring.coordinator, first, "a", reasons[at])
    } else {
      close_round(ring.coordinator, second)
    }))

    _ = close_round(ring.coordinator, second)
    shown = ring.coordinator.get(first)
    for reply in replies[..2] {
      if reply.end is :status(200) { expect reply.body == shown.body }
    }

    is_failed = shown.text_at("lots.a.uniformity") == "failed"
    expect ring.standings()
      == if is_failed { ["clear 0", "warned 2"] } else { ["warned 2", "probation 2"] }
  })
}
