import tasks
import server/scenarios { anonymous, checkpoint, day, move_clock, TestClient, wait }
import server/two_worlds
import ./scenes {
  add_labs, check_lot, close_round, five_in_a_round, ids, log_in, new_round, open_as, packet_codes,
  pass_lots, refusal, report, report_trays, sample_codes, send_action, with_server,
}

with scenarios

test "a laboratory can replace its report until the deadline" {
  with_server(() => {
    (_, labs, round) = five_in_a_round()
    lab = labs[0].client
    code = sample_codes(lab, round)[1]
    expect report(lab, round, code, 9).status() == 200
    move_clock(day * 14 - 1m)
    expect report(lab, round, code, 90).status() == 200
    move_clock(1m)
    expect refusal(report(lab, round, code, 95)) == "409 past_due"

    seen = lab.get("{round}/samples")
    expect seen.int_at("samples.1.trays.0.normal") == 90
    expect not seen.json_at("samples.0").contains("trays") and not seen.body.contains(`"lot"`)
  })
}

test "counts that don't add up are refused, and aren't logged" {
  with_server(() => {
    (_, labs, round) = five_in_a_round()
    lab = labs[0].client
    path = "{round}/samples/{sample_codes(lab, round)[0]}"
    since = checkpoint()
    over = lab.put(path, `{"trays":[{"normal":90,"abnormal":5,"ungerminated":6}]}`)
    expect refusal(over) == "400 bad_counts"
    expect over.text_at("message") == "tray 1 doesn't add up to the 100 seeds sown"
    expect not since.was_logged("normal")
    expect refusal(lab.put(path, `{"trays":[]}`)) == "400 bad_counts"
    expect lab.put(path, `{"trays":[{"normal":101,"abnormal":-1,"ungerminated":0}]}`).status()
      == 400
    expect lab.put(path, `{"trays":[{"normal":100}]}`).status() == 400
    expect not lab.get("{round}/samples").contains("trays")
  })
}

test "a report is refused for its code, then for closing, then for the deadline, then for its sum" {
  with_server(() => {
    (coordinator, labs, round) = five_in_a_round()
    lab = labs[4].client
    code = sample_codes(lab, round)[0]
    pass_lots(coordinator, round)
    for expected in ["400 bad_counts", "409 past_due", "409 closed"] {
      if expected == "409 past_due" { move_clock(day * 14) }
      if expected == "409 closed" { expect close_round(coordinator, round).status() == 204 }
      expect refusal(report_trays(lab, round, code, 99, [50])) == expected
      expect report_trays(lab, round, "S-22222222", 99, [50]).status() == 404
    }
  })
}

const not_in_a_word = ascii_set_where(c => not c.is_digit() and not c.is_letter() and c != '.')

// Returns what's logged for a report of 40 trays, and for one that's refused for having 39.
fn logged_for(lab: TestClient, path: Str, tray: Tray) -> Text {
  since = checkpoint()
  for (size, status) in [(40, 200), (39, 400)] {
    body = json.object().put("trays", List.filled(size, tray)).finish()
    expect lab.put(path, body).status() == status
  }

  wait(2s)
  since.log_lines().join("\n")
}

test "the log has neither a report's counts nor its sample's code" {
  with_server(() => {
    coordinator = log_in("coordinator")
    labs = add_labs(coordinator, 5)
    round = open_as(coordinator, new_round("Spring", ids(labs), sowing: (40, 1_000)))
    code = sample_codes(labs[0].client, round)[0]
    tray = Tray { normal: 613, abnormal: 119, ungerminated: 268 }
    log = logged_for(labs[0].client, "{round}/samples/{code}", tray)
    expect log.contains("PUT /rounds/:id/samples/:code") and not log.contains(code)

    // A number has to stand by itself, since an id may have any digits in it.
    words = log.split_in(not_in_a_word).list()
    for count in [tray.normal, tray.abnormal, tray.ungerminated] {
      for trays in [1, 39, 40] { expect not words.has("{count * trays}") }
    }
  })
}

test "nobody can report on another's sample, even with its code" {
  with_server(() => {
    (coordinator, labs, round) = five_in_a_round()
    code = sample_codes(labs[0].client, round)[0]
    expect report(labs[1].client, round, code, 90).status() == 404
    expect report(coordinator, round, code, 90).status() == 404
  })
}

test "neither another laboratory nor the coordinator can tell what was reported" {
  two_worlds.run(with_server, worlds => {
    (coordinator, labs, round) = five_in_a_round()
    lab = labs[0].client
    code = sample_codes(lab, round)[0]
    _ = worlds.secretly_either(
      owner: lab,
      outsiders: [labs[1].client, coordinator, anonymous()],
      () => report(lab, round, code, 90),
      () => report(lab, round, code, 35),
    )

    for outsider in [labs[1].client, coordinator] {
      _ = close_round(outsider, round)
      for about in labs[..2] { _ = send_action(outsider, about.id, "Recalibrated") }
    }
  })
}

// All that a laboratory is sent about one sample as it reports on it, with the code taken out.
fn told_about(lab: TestClient, round: Str, code: Str) -> List<Text> {
  at = sample_codes(lab, round).find(code) else panic("it's another laboratory's code")
  told = [
    lab.get("{round}/samples").json_at("samples.{at}"),
    lab.put("{round}/samples/{code}", `{"trays":[]}`).body,
    report(lab, round, code, 90).body,
    lab.get("{round}/samples").json_at("samples.{at}"),
  ]
  told.map(text => text.replace(code, ""))
}

test "a laboratory is told the same about both samples until closing, and then each one's lot" {
  with_server(() => {
    (coordinator, labs, round) = five_in_a_round()
    lab = labs[0].client
    codes = packet_codes(coordinator.get("{round}/entries"), labs[0])
    expect check_lot(coordinator, round, "a", true).status() == 200
    expect check_lot(coordinator, round, "b", false).status() == 200
    expect told_about(lab, round, codes.a) == told_about(lab, round, codes.b)

    move_clock(day * 14)
    expect close_round(coordinator, round).status() == 204
    for at, code in sample_codes(lab, round) {
      expect lab.get("{round}/samples").text_at("samples.{at}.lot")
        == if code == codes.a { "a" } else { "b" }
    }
  })
}

test "whatever fails, an accepted report is kept" {
  with_server(() => {
    (_, labs, round) = five_in_a_round()
    codes = labs.map(lab => copy sample_codes(lab.client, round)[0])
    replies =
      simulate(() => tasks.map_index(3, at => report(labs[at].client, round, codes[at], 80 + at)))
    for at, reply in replies {
      if reply.end is :status(200) {
        expect labs[at].client.get("{round}/samples").int_at("samples.0.trays.0.normal") == 80 + at
      }
    }
  })
}
