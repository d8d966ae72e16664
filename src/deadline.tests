import json
import server/scenarios { day, move_clock, Reply, TestClient }
import ./scenes {
  add_labs, five_in_a_round, from_now, ids, log_in, new_round, open_round, refusal, with_server,
}

with scenarios

fn move_deadline(coordinator: TestClient, round: Str, due: Str) -> Reply {
  coordinator.patch(round, json.object().put("due", due).finish())
}

test "no deadline is set more than 366 days ahead, at opening or in a correction" {
  with_server(() => {
    coordinator = log_in("coordinator")
    labs = ids(add_labs(coordinator, 5))
    too_far: List<Text> = [from_now(day * 366 + 1m), "9999-12-31T23:59:59-05:00"]
    for due in too_far {
      refused = coordinator.post("/rounds", new_round("Spring", labs, due))
      expect refusal(refused) == "400 bad_deadline"
        and refused.text_at("message").contains("366 days")
    }

    round = open_round(coordinator, "Spring", labs)
    was = coordinator.get(round).body
    for due in too_far {
      refused =
        coordinator.patch(round, json.object().put("title", "Fall").put("due", due).finish())
      expect refusal(refused) == "400 bad_deadline"
        and refused.text_at("message").contains("366 days")
      expect coordinator.get(round).body == was
    }

    expect move_deadline(coordinator, round, from_now(day * 366)).status() == 200
  })
}

test "once a deadline has passed, an earlier one and a later past one each have their own message" {
  with_server(() => {
    (coordinator, _, round) = five_in_a_round()
    move_clock(day * 15)
    for (ago, message) in [
      (day + 1h, "a deadline can only move later"),
      (day - 1h, "the new deadline has already passed"),
    ] {
      refused = move_deadline(coordinator, round, from_now(-ago))
      expect refusal(refused) == "400 bad_deadline" and refused.text_at("message") == message
    }
  })
}
