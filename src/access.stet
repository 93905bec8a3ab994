// Who may do what. Handlers don't test the caller themselves.
import error
import ./state { State }

pub fn permit_scout(state: State, member: Str) {
  if not state.roles_of(member).scout {
    fail error.forbidden("Only a scout may do this.", code: "not_a_scout")
  }
}

// Posts belong to the whole company, but anyone can join, so it takes a role to read them.
pub fn permit_employee(state: State, member: Str) {
  roles = state.roles_of(member)
  if not roles.scout and not roles.buyer {
    fail error.forbidden("Ask an admin to make you a scout or a buyer.", code: "no_role")
  }
}
