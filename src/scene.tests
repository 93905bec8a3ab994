// Helpers for the tests that run the real server on a simulated network, disk and clock.
import json
import server/scenarios { Reply, TestClient, anonymous, as_user }

pub const admin_settings: List<Text> = ["ADMIN_NAME=admin", "ADMIN_PASSWORD=admin has a password"]

// Joins or logs in.
pub fn enter(path: Str, name: Str, password: Str) -> Reply {
  anonymous().post(path, json.object().put("name", name).put("password", password).finish())
}

fn signed_in(path: Str, name: Str) -> TestClient {
  as_user(name).with_login(enter(path, name, "{name} has a password"))
}

pub fn sign_up(name: Str) -> TestClient { signed_in("/join", name) }

pub fn log_in(name: Str) -> TestClient { signed_in("/login", name) }

pub fn put_roles(by: TestClient, name: Str, scout: Bool = false, buyer: Bool = false) -> Reply {
  by.put("/people/{name}/roles", "\{\"scout\":{scout},\"buyer\":{buyer}}")
}

pub fn set_roles(name: Str, scout: Bool = false, buyer: Bool = false) {
  expect put_roles(log_in("admin"), name, scout, buyer).status() == 200
}

pub fn hire_scout(name: Str) -> TestClient {
  client = sign_up(name)
  set_roles(name, scout: true)
  client
}

pub fn hire_buyer(name: Str) -> TestClient {
  client = sign_up(name)
  set_roles(name, buyer: true)
  client
}

// The body of a post. A test names only the facts that it's about.
pub data Lot {
  parcel: Text,
  region: Text = "north",
  acres: F64 = 20.0,
  price: Int = 500_000,
  zoning: Text = "residential",
  utilities: List<Text> = ["water", "sewer"],
  note: Text = "",
}

pub Lot is json.Json

// Returns the new post's id.
pub fn post(scout: TestClient, lot: Lot) -> ignorable Text {
  reply = scout.post("/posts", json.encode(lot))
  expect reply.status() == 201
  reply.text_at("id")
}

// Returns one field of each post in a reply's list, with spaces between them.
pub fn column(reply: Reply, field: Str, list: Str = "items") -> Text {
  var values = List<Text>()
  for i in 0..reply.int_at("{list}.size") { values.push(reply.text_at("{list}.{i}.{field}")) }
  values.join(" ")
}

pub fn parcels(reply: Reply, list: Str = "items") -> Text { column(reply, "parcel", list) }

// At least 10 acres, for at most $800,000. Water is essential.
const usual_conditions = `[{"requires":{"min_acres":10}},{"requires":{"max_price":800000}},`
  + `{"requires":{"utility":"water"},"essential":true}]`

pub fn search_body(conditions: Str = usual_conditions) -> Text {
  "\{\"name\":\"Lots\",\"region\":\"north\",\"conditions\":{conditions}}"
}

// Returns the new search's path.
pub fn save_search(buyer: TestClient, conditions: Str = usual_conditions) -> ignorable Text {
  reply = buyer.post("/searches", search_body(conditions))
  expect reply.status() == 201
  "/searches/{reply.text_at("id")}"
}

pub fn mark(buyer: TestClient, id: Str, verdict: Str) {
  expect buyer.put("/marks/{id}", json.object().put("mark", verdict).finish()).status() == 200
}

pub fn standing_body(standing: Str) -> Text { json.object().put("standing", standing).finish() }

pub fn set_standing(scout: TestClient, id: Str, standing: Str) -> ignorable Reply {
  reply = scout.put("/posts/{id}/standing", standing_body(standing))
  expect reply.status() == 200 and reply.text_at("standing") == standing
  reply
}
