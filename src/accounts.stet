// Signing up, logging in, and the roles that an admin gives out.
import error
import server/http { Anyone, NoLimit, Request, Response, SignedIn, Staff }
import server/members
import server/verbs { Verbs }
import ./state { database, Roles }

pub fn add_routes(edit router: http.Router<Text>) {
  router.write("POST /logout", log_out)

  // allow(mass-assignment): the admin is meant to set every role.
  router.write("PUT /people/:name/roles", set_roles)

  // These hash a password, so they get a longer time limit.
  router.with(members.slow, group => {
    group.write("POST /join", join)
    group.write("POST /login", log_in)
  })
}

// server/members limits the rate of these two itself.
fn join(_: Anyone<NoLimit>, request: Request) -> Response {
  members.sign_up_by_name(request, database)
}

fn log_in(_: Anyone<NoLimit>, request: Request) -> Response {
  members.log_in_by_name(request, database)
}

fn log_out(caller: SignedIn<Text>, request: Request) -> Response {
  members.log_out(request, caller, database)
}

fn set_roles(admin: Staff<Text>, request: Request, name: Str, roles: Roles) -> Response {
  database.write(request, admin, (state, tx) => {
    member = error.found(tx.members.by_name(name))
    state.roles.put(member.id, roles)

    // Otherwise a repeated request could show them what they may no longer see.
    tx.withhold_stored_responses(member.id)
    http.json_of(200, roles)
  })
}
