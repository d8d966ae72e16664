// A corrective action: what a laboratory says it has done about its trend.
import unicode

pub type Statement = Text
  where not unicode.trim(it).is_empty() and it.char_count() <= 2_000, "needs 1 to 2,000 characters"

pub data Action { text: Statement, sent_at: Moment }

pub type ActionState = waiting

pub fn Action.state(self) -> ActionState { :waiting }
