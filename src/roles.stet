// Who may call a route. A higher role may do whatever a lower one may.
import server/verbs

pub const coordinator = 2

pub type Coordinator = verbs.HasRole<Text, coordinator>
