// What has to be true of a change to the corrective actions. Like closing_rules.stet, these work it
// out afresh from the stored rows, call nothing in actions.stet, and are public only for claims.
part of state

pub fn State.action_of(self, lab: Str, number: Int) -> Action? {
  @actions.get((lab, number))?.read(private_rows.read_as(lab))
}

// Whether this action is the laboratory's next, was sent now, and doesn't follow one that's
// waiting.
fn State.is_next_action(self, before: State, lab: Str, number: Int, now: Moment) -> Bool {
  action = @action_of(lab, number) else return false
  number == before.actions.count_under(lab) + 1
    and (number == 1 or before.action_of(lab, number - 1)?.decision is not none)
    and action.sent_at == now
    and action.decision is none
}

// Whether this action was waiting, and all that has changed is that it was decided now.
fn State.is_decided_now(self, before: State, lab: Str, number: Int, now: Moment) -> Bool {
  action = @action_of(lab, number) else return false
  before.action_of(lab, number) == Action { ..action, decision: none }
    and action.decision?.at == now
}
