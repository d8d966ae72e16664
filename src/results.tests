import tasks
import server/scenarios { day, move_clock }
import ./scenes {
  add_lab, add_labs, check_lot, close_round, excuse, five_in_a_round, ids, log_in, open_round,
  pass_lots, refusal, report, report_all, sample_codes, TestLab, with_server,
}

with scenarios

// Both lots' medians are in the middle: 90 and 70.
const agreeing: [(Int?, Int?)] = [(88, 71), (89, 68), (90, 70), (91, 72), (92, 69)]

fn results_for(lab: TestLab, round: Str) -> Results {
  json.decode<Results>(lab.client.get("{round}/results").body)
}

fn own_outcome(lab: TestLab, round: Str) -> OutcomeView {
  results = results_for(lab, round)
  results.labs.first_where(outcome => outcome.code == results.your_code)
    else panic("it has no outcome")
}

test "closing tells a laboratory that reads high from one that scatters" {
  with_server(() => {
    coordinator = log_in("coordinator")
    labs = add_labs(coordinator, 8)
    round = open_round(coordinator, "Spring", ids(labs))
    report_all(coordinator, round, labs, [
      (100, 85),
      (70, 90),
      (82, 55),
      (89, 68),
      (90, 70),
      (90, 70),
      (91, 72),
      (92, 69),
    ])
    pass_lots(coordinator, round)
    expect refusal(labs[0].client.get("{round}/results")) == "409 sealed"
    expect refusal(coordinator.get("{round}/results")) == "409 sealed"
    expect close_round(coordinator, round).status() == 204

    // The laboratories agree closely, so each spread is the sampling error.
    seen = labs[0].client.get("{round}/results")
    expect seen.json_at("lots.a.consensus") == `{"median":90.00,"spread":3.19}`
    expect seen.json_at("lots.b.consensus") == `{"median":70.00,"spread":4.61}`
    high = own_outcome(labs[0], round)
    expect high.samples.a.z == 3.13 and high.samples.b.z == 3.25
    expect high.grade == :poor
      and high.diagnosis == Diagnosis { pattern: :reads_high, bias: 3.19, scatter: 0.06 }
    expect own_outcome(labs[1], round).diagnosis?.pattern == :erratic
    expect own_outcome(labs[2], round).diagnosis?.pattern == :reads_low
    expect own_outcome(labs[3], round).grade == :satisfactory
  })
}

test "the results show laboratories only by code, in the order of the codes" {
  with_server(() => {
    (coordinator, labs, round) = five_in_a_round()
    report_all(coordinator, round, labs, agreeing)
    pass_lots(coordinator, round)
    expect close_round(coordinator, round).status() == 204

    seen = labs[0].client.get("{round}/results")
    expect not labs.any(lab => seen.contains(lab.id) or seen.contains(lab.client.name))
    codes = results_for(labs[0], round).labs.map(outcome => copy outcome.code)
    expect codes.size == 5 and codes.is_sorted()
    expect add_lab(coordinator, "outsider").client.get("{round}/results").status() == 404
    expect labs[0].client.get("{round}/samples").body.contains(`"lot":"a"`)
  })
}

test "neither a wild count nor a missing one on a failed lot counts" {
  with_server(() => {
    (coordinator, labs, round) = five_in_a_round()
    report_all(coordinator, round, labs, [
      (88, each(5, none)),
      (89, 68),
      (90, 70),
      (91, 72),
      (92, 69),
    ])
    pass_lots(coordinator, round)
    _ = check_lot(coordinator, round, "b", false)
    expect close_round(coordinator, round).status() == 204

    outcome = own_outcome(labs[0], round)
    expect outcome.grade == :satisfactory and outcome.diagnosis is none
    expect outcome.samples.b.mark == "not_counted" and outcome.samples.b.z is none
  })
}

test "closing waits for both checks, and for a missing report until it's excused or overdue" {
  with_server(() => {
    coordinator = log_in("coordinator")
    labs = add_labs(coordinator, 6)
    round = open_round(coordinator, "Spring", ids(labs))
    report_all(coordinator, round, labs, agreeing)
    _ = check_lot(coordinator, round, each("a", "b"), true)
    expect refusal(close_round(coordinator, round)) == "409 lot_unchecked"
    pass_lots(coordinator, round)
    expect refusal(close_round(coordinator, round)) == "409 reports_awaited"

    is_excused = each(true, false)
    if is_excused { _ = excuse(coordinator, round, labs[5]) } else { move_clock(day * 14) }
    expect close_round(coordinator, round).status() == 204
    outcome = own_outcome(labs[5], round)
    expect outcome.samples.a.mark == if is_excused { "excused" } else { "missing" }
    expect outcome.grade == if is_excused { Grade.ungraded } else { Grade.poor }
  })
}

test "a closed round refuses a report, a pass, an excuse and a second closing" {
  with_server(() => {
    (coordinator, labs, round) = five_in_a_round()
    report_all(coordinator, round, labs, agreeing)
    pass_lots(coordinator, round)
    expect close_round(coordinator, round).status() == 204

    lab = labs[0].client
    expect refusal(report(lab, round, sample_codes(lab, round)[0], 50)) == "409 closed"
    expect refusal(check_lot(coordinator, round, "a", true)) == "409 closed"
    expect refusal(excuse(coordinator, round, labs[0])) == "409 closed"
    expect refusal(close_round(coordinator, round)) == "409 closed"
  })
}

test "a replaced report or a failed check that races with closing is either scored or refused" {
  with_server(() => {
    (coordinator, labs, round) = five_in_a_round()
    report_all(coordinator, round, labs, agreeing)
    pass_lots(coordinator, round)
    code = coordinator.get("{round}/entries").text_at("entries.0.samples.a.code")
    (replaced, failed, closed) = simulate(
      only: [],
      () => tasks.all(
        () => report(labs[0].client, round, code, 50).status(),
        () => check_lot(coordinator, round, "b", false).status(),
        () => close_round(coordinator, round).status(),
      ),
    )

    samples = own_outcome(labs[0], round).samples
    expect closed == 204
    expect (replaced, samples.a.counts?.normal) is (200, some(50)) | (409, some(88))

    // After closing, the failure would need a reason.
    expect (failed, samples.b.mark[..]) is (200, "not_counted") | (400, "satisfactory")
  })
}
