// Who may do what. Everyone with an account may read everything, which is all that a scientist
// needs. Routes that take `Staff` are for coordinators.

pub const coordinator_role = 1
