import server/scenarios { kill, Reply, start, TestClient }
import ./main
import ./scenes {
  add_labs, close_round, coordinator_settings, fail_late, ids, log_in, open_round, pass_lots,
  report_all, TestLab,
}

with scenarios

fn with_server(scene: fn()) {
  scenarios.run(main.main, settings: coordinator_settings, scene)
}

// A coordinator and five laboratories. The last is Central, whose counts each scene chooses.
data Ring { coordinator: TestClient, labs: List<TestLab> }

fn Ring.new() -> Ring {
  coordinator = log_in("coordinator")
  Ring { coordinator, labs: add_labs(coordinator, 5) }
}

fn Ring.central(self) -> TestLab { @labs[4] }

fn Ring.open(self, title: Str) -> Text { open_round(@coordinator, title, ids(@labs)) }

// Central finds `a` and `b`. Beside the others' counts, 74 scores -5.01 and 90 scores 0.
fn Ring.report(self, round: Str, a: Int?, b: Int?) {
  report_all(@coordinator, round, @labs, [(91, 91), (88, 88), (90, 90), (92, 92), (a, b)])
  pass_lots(@coordinator, round)
}

fn Ring.close(self, round: Str) { expect close_round(@coordinator, round).status() == 204 }

// Returns the path of a round that has closed with both lots passed.
fn Ring.play(self, title: Str, a: Int, b: Int) -> Text {
  round = @open(title)
  @report(round, a, b)
  @close(round)
  round
}

fn Ring.history(self) -> Reply { @central().client.get("/labs/{@central().id}/history") }

// A standing as in "warned 2", which is with two rounds to clear.
fn standing_at(reply: Reply, path: Str) -> Text {
  "{reply.text_at("{path}.status")} {reply.int_at("{path}.rounds_to_clear")}"
}

// Central's standing after each of its rounds, oldest first.
fn Ring.standings(self) -> List<Text> {
  past = @history()
  List
    .filled_by(past.int_at("items.size"), at => standing_at(past, "items.{at}.standing"))
    .reversed()
}

test "a lot that fails after closing no longer counts, and the probation that it led to is lifted" {
  with_server(() => {
    ring = Ring()
    (first, second) = (ring.play("First", 74, 90), ring.play("Second", 74, 74))
    expect ring.standings() == ["warned 2", "probation 2"]
    central = ring.central().client
    second_results = central.get("{second}/results").body

    failed = fail_late(ring.coordinator, first, "a")
    expect failed.status() == 200
    if each(false, true) {
      kill()
      start([])
    }

    results = central.get("{first}/results")
    for shown in [failed, central.get(first), results] {
      expect shown.text_at("lots.a.uniformity") == "failed"
      expect shown.text_at("lots.a.late_failure.reason") == "Pass entered by mistake"
      expect not shown.json_at("lots.a").contains("consensus")
      expect shown.json_at("lots.b")
        == `{"name":"First barley","uniformity":"passed","consensus":{"median":90.00,"spread":3.19}}`
    }

    for at in 0..5 {
      expect results.text_at("labs.{at}.samples.a.mark") == "not_counted"
    }

    outcome = ring.history().json_at("items.1.outcome")
    expect results.body.contains(outcome)
    expect outcome.replace(results.text_at("your_code"), "")
      == `{"code":"","grade":"satisfactory","samples":{`
        + `"a":{"counts":{"normal":74,"abnormal":0,"ungerminated":26},"mark":"not_counted"},`
        + `"b":{"counts":{"normal":90,"abnormal":0,"ungerminated":10},"z":0.00,"mark":"satisfactory"}}}`

    expect ring.standings() == ["clear 0", "warned 2"]
    expect standing_at(ring.coordinator.get("/labs"), "items.4.standing") == "warned 2"
    expect central.get("{second}/results").body == second_results
  })
}
