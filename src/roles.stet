// What a token lets its holder do. Each role may do all that the lower ones may.
import server/verbs

pub const reader_role = 0
pub const agent_role = 1
pub const operator_role = 2

// A caller who's an agent or an operator.
pub type Renewer = verbs.HasRole<Text, agent_role>
