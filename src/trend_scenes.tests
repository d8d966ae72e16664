// The steps that the scenes on trends and corrective actions share. Four laboratories always count
// 50 of 100, so each lot's median is 50.00 and its spread 5.00. A scene chooses the fifth's counts.
import server/scenarios { Reply, TestClient }
import ./scenes { add_labs, close_round, ids, log_in, open_round, pass_lots, report_all, TestLab }

// `rounds` has the path of each round, in the order that they opened.
pub data Ring { coordinator: TestClient, labs: List<TestLab>, rounds: List<Text> = [] }

pub fn Ring.new() -> Ring {
  coordinator = log_in("coordinator")
  Ring { coordinator, labs: add_labs(coordinator, 5) }
}

pub fn Ring.central(self) -> TestLab { @labs[4] }

// Rounds are numbered from 1.
pub fn Ring.round(self, number: Int) -> Text { @rounds[number - 1] }

pub fn Ring.open(edit self) -> Text {
  round = open_round(@coordinator, "Round {@rounds.size + 1}", ids(@labs))
  @rounds.push(round)
  round
}

// Central finds `a` and `b`, and both lots pass.
pub fn Ring.report(self, round: Str, a: Int?, b: Int?) {
  report_all(@coordinator, round, @labs, [(50, 50), (50, 50), (50, 50), (50, 50), (a, b)])
  pass_lots(@coordinator, round)
}

pub fn Ring.close(self, round: Str) { expect close_round(@coordinator, round).status() == 204 }

// Plays a whole round for each pair of Central's counts.
pub fn Ring.play(edit self, counts: [(Int, Int)]) {
  for (a, b) in counts {
    round = @open()
    @report(round, a, b)
    @close(round)
  }
}

// Central, as it sees itself.
pub fn Ring.show(self) -> Reply { @central().client.get("/labs/{@central().id}") }

pub fn Ring.history(self) -> Reply { @central().client.get("/labs/{@central().id}/history") }

// Central's trend as JSON, without its quotes and with each round's number in place of its id.
pub fn Ring.trend(self) -> Text {
  var trend = @show().json_at("trend")
  for at, round in @rounds {
    trend = trend.replace(round.trim_prefix("/rounds/"), "{at + 1}")
  }

  trend.replace(`"`, "")
}
