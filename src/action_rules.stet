// The rules on corrective actions. They work it out afresh from the stored rows, and call nothing
// in actions.stet.
part of state

fn keep_action_rules(before: State, after: State, edit tx: Tx) {
  State { rounds, outcomes, history, actions, .. } = after
  is_coordinator = tx.role >= coordinator_role

  own_actions = actions.all_changes(before.actions, ((lab, number), old_action, _) => {
    old_action is not none
      or (lab == tx.user_id
        and not is_coordinator
        and after.is_next_action(before, lab, number, tx.now))
  })

  kept_own_actions =
    tx.keeps_rule("only its own laboratory sends an action, and one at a time", own_actions)
  proved require kept_own_actions

  actions_are_kept = actions.all_changes(before.actions, ((lab, number), old_action, _) => {
    old_action is none or (is_coordinator and after.is_decided_now(before, lab, number, tx.now))
  })

  kept_actions_are_kept = tx.keeps_rule(
    "an action changes only by a coordinator's one decision, and none is removed",
    actions_are_kept,
  )
  proved require kept_actions_are_kept

  // Grades and standings are read from these three tables alone.
  actions_stand_apart = actions.all_changes(before.actions, (_, _, _) => false)
    or (rounds.all_changes(before.rounds, (_, _, _) => false)
      and outcomes.all_changes(before.outcomes, (_, _, _) => false)
      and history.all_changes(before.history, (_, _, _) => false))
  kept_actions_stand_apart =
    tx.keeps_rule("an action changes no grade or standing", actions_stand_apart)
  proved require kept_actions_stand_apart
}

pub fn State.action_of(self, lab: Str, number: Int) -> Action? {
  @actions.get((lab, number))?.read(private_rows.read_as(lab))
}

// Whether this action is the laboratory's next, was sent now, and doesn't follow one that's
// waiting.
fn State.is_next_action(self, before: State, lab: Str, number: Int, now: Moment) -> Bool {
  action = @action_of(lab, number) else return false
  number == before.actions.count_under(lab) + 1
    and (number == 1 or before.action_of(lab, number - 1)?.decision is not none)
    and action.sent_at == now
    and action.decision is none
}

// Whether this action was waiting, and all that has changed is that it was decided now.
fn State.is_decided_now(self, before: State, lab: Str, number: Int, now: Moment) -> Bool {
  action = @action_of(lab, number) else return false
  before.action_of(lab, number) == Action { ..action, decision: none }
    and action.decision?.at == now
}
