const two_trays = Sowing { trays: 2, seeds_per_tray: 50 }

fn tray(normal: InTray, abnormal: InTray, ungerminated: InTray) -> Tray {
  Tray { normal, abnormal, ungerminated }
}

test "counts that add up in every tray are valid" {
  trays = [tray(45, 3, 2), tray(0, 0, 50)]
  expect two_trays.miscount(trays) is none
  expect totals(trays) == Totals { normal: 45, abnormal: 3, ungerminated: 52 }
}

test "a seed too many in one tray doesn't make up for one too few in another" {
  expect two_trays.miscount([tray(45, 3, 3), tray(45, 3, 1)]) == :wrong_sum(tray: 1)
  expect two_trays.miscount([tray(45, 3, 2), tray(45, 3, 1)]) == :wrong_sum(tray: 2)
}

test "no tray may be left out or added" {
  trays = List.filled(each(0, 1, 3), tray(45, 3, 2))
  expect two_trays.miscount(trays) == :wrong_number_of_trays
}

test "the largest sample can be added up" {
  expect totals(List.filled(40, tray(1_000, 0, 0))).normal == 40_000
}
