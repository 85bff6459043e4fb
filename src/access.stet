// Who may do what. Everyone with an account may read everything, which is all that a scientist
// needs. Routes that take `Staff` are for coordinators.
import error
import server/saved_state { Tx }
import ./state { Crew, State }

pub const coordinator_role = 1

// The coordinator who comes from the settings, and is the only one who can remove the others.
pub const admin_role = 2

// A coordinator may speak for any crew, as when it reports by radio.
pub fn speaks_for(tx: Tx, crew: Crew) -> Bool {
  tx.role >= coordinator_role or crew.member_ids.has(tx.user_id)
}

pub fn own_crew(state: State, tx: Tx, name: Str) -> Crew {
  crew = error.found(state.crews.get(name))
  if not speaks_for(tx, crew) {
    fail error.forbidden("You aren't in that crew.", code: "not_your_crew")
  }

  crew
}
