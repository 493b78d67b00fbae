// What a token lets its holder do. Each role may do all that the lower ones may.
pub const agent_role = 0
pub const operator_role = 1
