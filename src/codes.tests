import server/scenarios
import ./scenes { add_labs, check_lot, close_round, ids, log_in, open_round, with_server }

with scenarios

// Expects one laboratory's codes of one kind, from 60 rounds, to have only their prefix in common.
fn expect_no_pattern(issued: [Text], prefix: Str) {
  expect issued.all(code => code.starts_with(prefix) and code.size == 10)

  // Chance gives about 27 of the 31 characters in each position. One that told even which half of
  // the list a laboratory is in, or which lot a sample is from, would give 16 at most.
  for position in 2..10 { expect Set.of(issued.map(code => code[position])).size > 18 }
}

test "neither a code nor its place in the results follows a laboratory from round to round" {
  with_server(() => {
    coordinator = log_in("coordinator")
    labs = ids(add_labs(coordinator, 5))
    var issued = Map<(Int, Text), List<Text>>(), places = Set<(Int, Int)>()
    for number in 0..60 {
      round = open_round(coordinator, "Round {number}", labs)
      for lot in ["a", "b"] { _ = check_lot(coordinator, round, lot, false) }
      expect close_round(coordinator, round).status() == 204

      (entries, results) = (coordinator.get("{round}/entries"), coordinator.get("{round}/results"))
      published = List.filled_by(5, place => results.text_at("labs.{place}.code"))
      for lab in 0..5 {
        for field in ["lab_code", "samples.a.code", "samples.b.code"] {
          issued.get_or_insert((lab, field), []).push(entries.text_at("entries.{lab}.{field}"))
        }

        place = published.find(entries.text_at("entries.{lab}.lab_code"))
        places.add((lab, place else panic("a laboratory isn't in the results")))
      }
    }

    expect places.size == 5 * 5  // Each laboratory has been in each place.
    for (_, field), its_codes in issued {
      expect_no_pattern(its_codes, if field == "lab_code" { "R-" } else { "S-" })
    }
  })
}
