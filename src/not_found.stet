// How a reply reports a failed search. Every one does it with this, so it always has the message.
import json { Json }
import ./catalog { Code }

pub type NotFound { message: Text, stuck_on: List<Code>? }
pub NotFound is Json

pub fn NotFound.new(take stuck_on: List<Code>?) -> NotFound {
  NotFound { message: "No plan was found. That doesn't mean that none exists.", stuck_on }
}
