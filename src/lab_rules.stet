// The rule on the register of laboratories.
part of state

fn keep_lab_rules(before: State, after: State, edit tx: Tx) {
  State { labs, .. } = after
  is_coordinator = tx.role >= coordinator_role

  labs_are_registered = labs.all_changes(before.labs, (id, old_lab, lab) => {
    is_coordinator and old_lab is none and lab is some(row) and row.owner == id
  })

  kept_labs_are_registered = tx.keeps_rule(
    "only a coordinator registers a laboratory, and none is changed or removed",
    labs_are_registered,
  )
  proved require kept_labs_are_registered
}
