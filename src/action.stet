// A corrective action: what a laboratory says it has done about its trend or standing, and the
// answer.
import unicode

pub type Statement = Text
  where not unicode.trim(it).is_empty() and it.char_count() <= 2_000, "needs 1 to 2,000 characters"

pub data Decision { is_accepted: Bool, comment: Statement, at: Moment }

// `stamp` is an id that was made as it was sent, so just the rounds that opened later have ids that
// sort after it. A time wouldn't do, since two can tie and the clock can be set back.
pub data Action { text: Statement, sent_at: Moment, stamp: Text, decision: Decision? = none }

pub type ActionState = waiting | accepted | declined

pub fn Action.state(self) -> ActionState {
  decision = @decision else return :waiting
  if decision.is_accepted { :accepted } else { :declined }
}
