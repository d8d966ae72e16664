import server/scenarios
import ./scenes {
  add_lab, excuse, five_in_a_round, ids, open_round, report, sample_codes, with_server,
}

with scenarios

test "the coordinator sees which lot goes in each packet, and which have been reported" {
  with_server(() => {
    (coordinator, labs, round) = five_in_a_round()
    code = coordinator.get("{round}/entries").text_at("entries.2.samples.b.code")
    expect report(labs[2].client, round, code, 90).status() == 200

    seen = coordinator.get("{round}/entries")
    expect seen.int_at("entries.size") == 5 and seen.text_at("entries.2.name") == "lab2"
    expect seen.json_at("entries.2.samples.b.is_reported") == "true"
    expect seen.json_at("entries.2.samples.a.is_reported") == "false"
    expect labs[2].client.get("{round}/entries").status() == 403
  })
}

test "every code is new in every round, and a sample's place doesn't give away its lot" {
  with_server(() => {
    (coordinator, labs, _) = five_in_a_round()
    var seen = Set<Text>(), a_came_first = Set<Bool>()
    for number in 0..30 {
      round = open_round(coordinator, "Round {number}", ids(labs))
      entries = coordinator.get("{round}/entries")
      for at in 0..5 {
        for field in ["lab_code", "samples.a.code", "samples.b.code"] {
          expect seen.add(entries.text_at("entries.{at}.{field}"))
        }
      }

      a_came_first.add(
        sample_codes(labs[0].client, round)[0] == entries.text_at("entries.0.samples.a.code")
      )
    }

    expect a_came_first.size == 2
  })
}

test "only the coordinator excuses a laboratory, and can take that back" {
  with_server(() => {
    (coordinator, labs, round) = five_in_a_round()
    expect excuse(labs[0].client, round, labs[0]).status() == 403
    expect excuse(coordinator, round, add_lab(coordinator, "outsider")).status() == 404
    expect excuse(coordinator, round, labs[0]).json_at("is_excused") == "true"
    expect excuse(coordinator, round, labs[0], false).json_at("is_excused") == "false"
  })
}
