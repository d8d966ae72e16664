import json
import random
import server/scenarios { day, move_clock }
import ./model { Scored }
import ./ring { Ring }
import ./scenes { excuse, fail_late, pass_lots, with_server }

with scenarios

test "three rounds that are each on target show a small, steady bias" {
  with_server(() => {
    var ring = Ring()
    expect ring.show().json_at("trend") == `{"finding":"too_few","rounds":[],"scores":0}`
    expect ring.show().json_at("action_waiting") == "false"
    ring.play([(56, 57), (55, 56)])
    third = ring.open()
    ring.report(third, 58, 56)
    expect ring.trend() == `{finding:too_few,rounds:[2,1],scores:4}`
    expect ring.coordinator.get("/labs").json_at("items.4") == ring.show().body

    ring.close(third)
    expect ring.trend()
      == `{finding:reads_high,rounds:[3,2,1],scores:6,bias:1.20,scatter:0.10,points:6.00}`
    expect ring.show().text_at("standing.status") == "clear"
    for at in 0..3 {
      expect ring.history().text_at("items.{at}.outcome.diagnosis.pattern") == "on_target"
    }

    listed = ring.coordinator.get("/labs")
    expect listed.json_at("items.4") == ring.show().body
    for at in 0..4 {
      expect listed.text_at("items.{at}.trend.finding") == "steady"
      for figure in ["bias", "scatter", "points"] {
        expect listed.json_at("items.{at}.trend.{figure}") == "0.00"
      }
    }
  })
}

test "the limits apply to the figures shown" {
  (a, b, found, figures) = each(
    (45, 45, "reads_low", "bias:-1.00,scatter:0.00,points:-5.00"),
    (45, 46, "steady", "bias:-0.90,scatter:0.10,points:-4.50"),
    (56, 44, "erratic", "bias:0.00,scatter:1.20,points:0.00"),
    (55, 45, "steady", "bias:0.00,scatter:1.00,points:0.00"),
    (62, 50, "erratic", "bias:1.20,scatter:1.20,points:6.00"),
  )

  with_server(() => {
    var ring = Ring()
    ring.play([(a, b); 3])
    expect ring.trend() == "\{finding:{found},rounds:[3,2,1],scores:6,{figures}}"
  })
}

test "one late failure doesn't turn scatter into a bias" {
  (high, low, failed, before, after) = each(
    (70, 30, 2, "erratic", "erratic,bias:4.00,scatter:0.00,points:20.00"),
    (70, 30, 1, "erratic", "erratic,bias:-4.00,scatter:0.00,points:-20.00"),
    (55, 45, 2, "steady", "steady,bias:1.00,scatter:0.00,points:5.00"),
  )

  with_server(() => {
    var ring = Ring()
    for _ in 0..3 { ring.play([(high, low), (low, high)]) }
    shown = ring.show()
    expect shown.text_at("trend.finding") == before and shown.json_at("trend.bias") == "0.00"
    expect shown.json_at("trend.scatter") == if high == 70 { "4.00" } else { "1.00" }

    expect fail_late(ring.coordinator, ring.round(failed), "a").status() == 200
    expect ring.trend().replace("rounds:[6,5,4,3,2,1],scores:11,", "") == "\{finding:{after}}"
  })
}

test "it isn't a bias if a quarter of the scores are 1.00 or more the other way" {
  (usual, fifth, sixth, found, figures) = each(
    (57, (57, 45), (45, 45), "erratic", "bias:1.40,scatter:0.00,points:7.00"),
    (57, (57, 45), (45, 46), "reads_high", "bias:1.40,scatter:0.00,points:7.00"),
    (43, (43, 55), (55, 55), "erratic", "bias:-1.40,scatter:0.00,points:-7.00"),
    (43, (43, 55), (55, 54), "reads_low", "bias:-1.40,scatter:0.00,points:-7.00"),
  )

  with_server(() => {
    var ring = Ring()
    ring.play([(usual, usual); 4])
    ring.play([fifth, sixth])
    expect ring.trend() == "\{finding:{found},rounds:[6,5,4,3,2,1],scores:12,{figures}}"
  })
}

// None of these is on either side.
const zeros = [0; 6]

expect finding(99, 0, zeros) is :steady and finding(-99, 119, zeros) is :steady
expect finding(100, 99, zeros) is :reads_high and finding(-100, 99, zeros) is :reads_low
expect finding(100, 100, zeros) is :steady and finding(121, 120, zeros) is :reads_high
expect finding(119, 0, [-100; 6]) is :steady and finding(-120, 0, [100; 6]) is :erratic

test "one wild round earns a warning, but doesn't make a trend" {
  with_server(() => {
    var ring = Ring()
    ring.play([(51, 49), (50, 52), (5, 5)])
    expect ring.trend()
      == `{finding:steady,rounds:[3,2,1],scores:6,bias:-0.10,scatter:0.40,points:-0.50}`
    expect ring.show().text_at("standing.status") == "warned"
  })
}

test "a round that late failures leave with no score gives its place to an older one" {
  with_server(() => {
    var ring = Ring()
    ring.play([(50, 50); 3])
    ring.play([(58, 58); 4])
    expect ring.trend()
      == `{finding:reads_high,rounds:[7,6,5,4,3,2],scores:12,bias:1.60,scatter:0.00,points:8.00}`

    expect fail_late(ring.coordinator, ring.round(7), "a").status() == 200
    expect ring.trend()
      == `{finding:reads_high,rounds:[7,6,5,4,3,2],scores:11,bias:1.60,scatter:0.00,points:8.00}`

    expect fail_late(ring.coordinator, ring.round(7), "b").status() == 200
    expect ring.trend()
      == `{finding:steady,rounds:[6,5,4,3,2,1],scores:12,bias:0.80,scatter:0.80,points:4.00}`
  })
}

// Plays a round of three trays of 100, in which the other four count 150 on each lot.
fn play_three_trays(edit ring: Ring, on_a: Int, on_b: Int) {
  round = ring.open(sowing: (3, 100))
  for lab in 0..5 {
    for (lot, count) in [(Side.a, on_a), (Side.b, on_b)] {
      counts = [50, 50, if lab == 4 { count - 100 } else { 50 }]
      expect ring.report_trays(round, lab, lot, 100, counts).status() == 200
    }
  }

  pass_lots(ring.coordinator, round)
  ring.close(round)
}

test "each sample's points are cut first, and a round with no report adds nothing" {
  with_server(() => {
    var ring = Ring()
    for _ in 0..3 { play_three_trays(edit ring, 140, 139) }
    expected = `{finding:reads_low,rounds:[3,2,1],scores:6,bias:-1.21,scatter:0.06,points:-3.49}`
    expect ring.trend() == expected

    fourth = ring.open()
    ring.report(fourth, none, none)
    if each(true, false) {
      expect excuse(ring.coordinator, fourth, ring.central()).status() == 200
    } else {
      move_clock(day * 14)
    }

    ring.close(fourth)
    expect ring.trend() == expected
  })
}

test "the mean of the middle two is cut toward zero, and the scatter is from the bias as shown" {
  sign = each(1, -1)
  rounds = [(0, 99), (99, 100), (200, 200)].map(((a, b)) => ScoredRound {
    id: "{a}",
    readings: [a, b].map(z => Reading {
      z: Figure.units(sign * z),
      points: Figure.units(sign * z),
    }),
  })

  trend = summarize(rounds)
  expect trend.finding is :steady and trend.scatter == 0.5
  expect trend.bias == Figure.units(sign * 99) and trend.points == trend.bias
}

// Takes each round's scores, in hundredths.
fn trend_of(scores: [List<Int>]) -> Trend {
  summarize(scores.map(in_round => ScoredRound {
    id: "",
    readings: in_round.map(z => Reading { z: Figure.units(z), points: 0 }),
  }))
}

test "a laboratory that misses both ways in every round isn't biased, even if two lots fail" (
  seed: u64,
) {
  var rng = random.new(seed)
  miss = 100 + rng.below(400)
  var scores = List.filled_by(3 + rng.below(4), _ => {
    List.filled_by(2, at => [1, -1][at] * (miss + rng.below(miss)))
  })

  for at in 0..rng.below(3) { _ = scores[at].remove(rng.below(2)) }
  expect trend_of(scores).finding is not :reads_high | :reads_low
}

test "with scores on both sides and at each limit, a trend agrees with the plain model" (
  seed: u64,
) {
  var rng = random.new(seed)
  sizes = [0, 99, 100, 119, 120, 121, 400]
  (sign, usual) = ([1, -1][rng.below(2)], sizes[rng.below(sizes.size)])
  scores = List.filled_by(6, _ => List.filled_by(1 + rng.below(2), _ => match rng.below(4) {
    0 => -sign * sizes[rng.below(sizes.size)]
    1 => sign * sizes[rng.below(sizes.size)]
    else => sign * usual
  }))

  expect json.encode(trend_of(scores))
    == model.trend_json(scores.map(z => Scored { round: "", z, points: z.map(_ => 0) }))
}
