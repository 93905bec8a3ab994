// The stored data, and the rules that it follows. Rows are kept in memory, and each change is
// synced to a log on disk before its response is sent.
import json { Json }
import server/saved_state { Tx }
import server/store

pub const admin_role = 1

// What an admin has let a member do. Someone who has just joined is neither.
pub data Roles { scout: Bool, buyer: Bool }
pub Roles is Json

pub type State {
  pub roles: store.Table<Text, Roles> = store.Table(),  // by member
}

pub State is store.Tables

pub const database = saved_state.Database<State>.new()

pub fn State.roles_of(self, member: Str) -> Roles {
  @roles.get(member) else Roles { scout: false, buyer: false }
}

pub State is saved_state.Stored {
  keeps_members = true

  // This runs after every change, whichever route made it. If a rule is broken, nothing is saved.
  fn rules(before: State, after: State, edit tx: Tx) {
    State { roles } = after  // A new table won't compile until it's listed here.

    set_by_admin = roles.all_changes(before.roles, (_, _, _) => tx.role >= admin_role)
    tx.guard_rule("only an admin gives or takes a role", set_by_admin)
  }
}
