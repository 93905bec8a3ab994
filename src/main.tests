// These tests run the real server on a simulated network, disk and clock.
import server/scenarios { anonymous }
import ./scene { admin_settings, log_in, set_roles, sign_up }

with scenarios

fn with_server(scene: fn()) { scenarios.run(main, settings: admin_settings, scene) }

test "only an admin sets roles, and only for someone who has joined" {
  with_server(() => {
    ann = sign_up("ann")
    both = `{"scout":true,"buyer":true}`
    expect anonymous().put("/people/ann/roles", both).status() == 401
    expect ann.put("/people/ann/roles", both).status() == 403
    expect log_in("admin").put("/people/bo/roles", both).status() == 404
    expect log_in("admin").put("/people/ann/roles", `{"scout":true}`).status() == 400
    set_roles("ann", buyer: true)
  })
}
