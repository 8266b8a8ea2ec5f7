// Who may call a route. A higher role may do whatever a lower one may.
import server/verbs

pub const instructor = 1
pub const coordinator = 2

pub type Instructor = verbs.HasRole<Text, instructor>
pub type Coordinator = verbs.HasRole<Text, coordinator>
