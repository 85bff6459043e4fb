// Who may do what. Everyone with an account may read everything, which is all that a scientist
// needs. Routes that take `Staff` are for coordinators.

pub const coordinator_role = 1

// The coordinator who comes from the settings, and is the only one who can remove the others.
pub const admin_role = 2
