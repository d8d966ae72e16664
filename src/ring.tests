// A coordinator and five laboratories, for the scenes that play whole rounds. Four of them always
// count 50 of 100, so each lot's median is 50.00 and its spread 5.00. A scene chooses the counts of
// the fifth, Central: 50 scores 0, 64 is questionable, and 10 and 90 are poor.
import server/scenarios { Reply, TestClient }
import ./pair { Side }
import ./scenes {
  add_lab, add_labs, close_round, ids, log_in, new_round, open_as, packet_codes, pass_lots,
  report_all, standings_in, TestLab,
}

// `rounds` has the path of each round, in the order that they opened.
pub data Ring { coordinator: TestClient, labs: List<TestLab>, rounds: List<Text> = [] }

pub fn Ring.new() -> Ring {
  coordinator = log_in("coordinator")
  Ring { coordinator, labs: add_labs(coordinator, 4) + [add_lab(coordinator, "Central")] }
}

pub fn Ring.central(self) -> TestLab { @labs[4] }

// Rounds are numbered from 1.
pub fn Ring.round(self, number: Int) -> Text { @rounds[number - 1] }

// Returns the round's path. Its title is its number, as in "Round 1", unless it's given one.
pub fn Ring.open(edit self, title: Str? = none, sowing: (Int, Int) = (1, 100)) -> Text {
  request = new_round(title else "Round {@rounds.size + 1}", ids(@labs), sowing: sowing)
  round = open_as(@coordinator, request)
  @rounds.push(round)
  round
}

// Central finds `a` and `b`, and both lots pass.
pub fn Ring.report(self, round: Str, a: Int?, b: Int?) {
  report_all(@coordinator, round, @labs, [(50, 50), (50, 50), (50, 50), (50, 50), (a, b)])
  pass_lots(@coordinator, round)
}

// Reports a tray of `size` seeds for each count, as the laboratory at this place in `labs`.
pub fn Ring.report_trays(self, round: Str, lab: Int, lot: Side, size: Int, counts: [Int]) -> Reply {
  code = packet_codes(@coordinator.get("{round}/entries"), @labs[lab]).at(lot)
  scenes.report_trays(@labs[lab].client, round, code, size, counts)
}

// Returns the path of a new round that's ready to close, in which Central found `a` and `b`.
pub fn Ring.prepare(edit self, a: Int, b: Int, title: Str? = none) -> Text {
  round = @open(title)
  @report(round, a, b)
  round
}

pub fn Ring.close(self, round: Str) { expect close_round(@coordinator, round).status() == 204 }

// Plays a whole round for each pair of Central's counts.
pub fn Ring.play(edit self, counts: [(Int, Int)]) {
  for (a, b) in counts { @close(@prepare(a, b)) }
}

// Central, as it sees itself.
pub fn Ring.show(self) -> Reply { @central().client.get("/labs/{@central().id}") }

pub fn Ring.history(self) -> Reply { @central().client.get("/labs/{@central().id}/history") }

// Central's standing after each round, oldest first.
pub fn Ring.standings(self) -> List<Text> { standings_in(@history()) }

// Central's trend as JSON, without its quotes and with each round's number in place of its id.
pub fn Ring.trend(self) -> Text {
  var trend = @show().json_at("trend")
  for at, round in @rounds {
    trend = trend.replace(round.trim_prefix("/rounds/"), "{at + 1}")
  }

  trend.replace(`"`, "")
}
