// These tests break each rule in `State.rules` on purpose. The routes never do, so nothing else
// would notice if a rule were weakened or removed.

// Returns whether the rules let `user_id` make this edit.
fn is_allowed(before: State, user_id: Str, make_edit: fn(edit State)) -> Bool {
  role = if user_id == "coordinator" { coordinator_role } else { 0 }
  var after = copy before, tx = saved_state.fake_tx(user_id, Moment.epoch(), role: role)
  make_edit(edit after)
  saved_state.run_rules(before, after, edit tx)
  tx.broken_rule is none
}

fn State.add_lab(edit self, id: Str) { @labs.put(id, Private(id, Lab { name: id })) }

test "only a coordinator registers a laboratory, and none is removed" {
  var before = State {}
  before.add_lab("north")
  expect is_allowed(before, "coordinator", state => state.add_lab("south"))
  expect not is_allowed(before, "north", state => state.add_lab("south"))
  expect not is_allowed(before, "coordinator", state => state.labs.remove("north"))
}
