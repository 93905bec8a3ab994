// Signing up, logging in, who is admin, and the roles that an admin gives out.
import error
import tasks
import server/http { Anyone, NoLimit, Request, Response, SignedIn, Staff }
import server/members
import server/verbs { Verbs }
import ./state { admin_role, database, Roles }

pub fn add_routes(edit router: http.Router<Text>) {
  router.write("POST /logout", log_out)

  // allow(mass-assignment): the admin is meant to set every role.
  router.write("PUT /people/:name/roles", set_roles)

  // These hash a password, so they get a longer time limit.
  router.with(members.slow, group => {
    group.write("POST /join", join)
    group.write("POST /login", log_in)
  })
}

// Adds ADMIN_NAME as the only admin, unless it's unset or already has an account. The earlier
// admins step down in the same change, so that a crash can't leave two.
pub fn replace_admin_from_env() {
  members.add_admin_from_env_with(
    "ADMIN_NAME",
    "ADMIN_PASSWORD",
    database,
    admin_role,
    (draft, admin) => {
      for member in draft.tx.members.list().items {
        if member.id != admin.id and member.role >= admin_role {
          members.set_role(edit draft.tx, member.id, 0, members.allowed_by_app(), database)
        }
      }
    },
  )
}

// server/members limits the rate of these two itself.
fn join(_: Anyone<NoLimit>, request: Request) -> Response {
  members.sign_up_by_name(request, database)
}

fn log_in(_: Anyone<NoLimit>, request: Request) -> Response {
  members.log_in_by_name(request, database)
}

fn log_out(caller: SignedIn<Text>, request: Request) -> Response {
  members.log_out(request, caller, database)
}

fn set_roles(admin: Staff<Text>, request: Request, name: Str, roles: Roles) -> Response {
  response = database.write(request, admin, (state, tx) => {
    // No address is ever confirmed here, so `by_name` would miss anyone who joined under one.
    member = error.found(tx.members.any_by_name(name))
    had = state.roles_of(member.id)
    state.roles.put(member.id, roles)

    // A repeated request mustn't show them what they may no longer see.
    if (had.scout and not roles.scout) or (had.buyer and not roles.buyer) {
      tx.withhold_stored_responses(member.id)
    }

    http.json_of(200, roles)
  })

  // Replies are withheld by the millisecond, so the member's next write has to be in a later one.
  _ = tasks.sleep(1ms)
  response
}
