// Who may do what. Everyone with an account may read everything, which is all that a scientist
// needs. Routes that take `Staff` are for coordinators.
import error
import server/members { Members }
import server/saved_state { Tx }
import ./state { Crew, State }

pub const coordinator_role = 1

// A coordinator who comes from the settings outranks everyone before them, and so can remove them.
pub fn admin_role(accounts: Members, admin_name: Str) -> Int {
  admin_id = accounts.any_by_name(admin_name)?.id
  others = accounts.list().items.filter(member => admin_id != some(member.id))
  highest = others.map(member => member.role).max() else coordinator_role
  max(highest, coordinator_role) + 1
}

// A coordinator may speak for any crew, as when it reports by radio.
pub fn speaks_for(tx: Tx, crew: Crew) -> Bool {
  tx.role >= coordinator_role or crew.member_ids.has(tx.user_id)
}

pub fn own_crew(state: State, tx: Tx, name: Str) -> Crew {
  crew = error.found(state.crews.get(name))
  if not speaks_for(tx, crew) {
    fail error.forbidden("You aren't in that crew.", code: "not_your_crew")
  }

  crew
}
