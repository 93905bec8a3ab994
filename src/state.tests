// These tests break each rule in `State.rules` on purpose. The routes never do, so nothing else
// would notice if a rule were weakened or removed.

// Sam is a scout, and Ann and Bo are buyers.
fn staffed() -> State {
  var state = State {}
  state.roles.put("sam", Roles { scout: true, buyer: false })
  for name in ["ann", "bo"] { state.roles.put(name, Roles { scout: false, buyer: true }) }
  state
}

fn is_allowed(before: State, user_id: Str, make_edit: fn(edit State)) -> Bool {
  role = if user_id == "admin" { admin_role } else { 0 }
  var after = copy before, tx = saved_state.fake_tx(user_id, Moment.epoch(), role)
  make_edit(edit after)
  saved_state.run_rules(before, after, edit tx)
  tx.broken_rule is none
}

test "only an admin gives or takes a role" {
  both = Roles { scout: true, buyer: true }
  expect is_allowed(staffed(), "admin", state => state.roles.put("ann", both))
  expect not is_allowed(staffed(), "ann", state => state.roles.put("ann", both))
  expect not is_allowed(staffed(), "ann", state => state.roles.remove("bo"))
}
