// Helpers for the tests that run the real server on a simulated network, disk and clock.
import server/scenarios { Reply, TestClient, anonymous, as_user }

pub const admin_settings: List<Text> = ["ADMIN_NAME=admin", "ADMIN_PASSWORD=admin has a password"]

fn enter(path: Str, name: Str) -> TestClient {
  reply = anonymous().post(path, "name={name}&password={name}+has+a+password", :form)
  as_user(name).with_login(reply)
}

pub fn sign_up(name: Str) -> TestClient { enter("/join", name) }

pub fn log_in(name: Str) -> TestClient { enter("/login", name) }

pub fn set_roles(name: Str, scout: Bool = false, buyer: Bool = false) {
  roles = "\{\"scout\":{scout},\"buyer\":{buyer}}"
  expect log_in("admin").put("/people/{name}/roles", roles).status() == 200
}
