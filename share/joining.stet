// Who works at what is the community's own business, so a planner has to invite each member.
pub const anyone_may_join = false
