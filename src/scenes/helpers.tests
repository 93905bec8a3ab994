// Helpers for the tests that run the real server on a simulated network, disk and clock.
import json
import server/scenarios { Reply, TestClient, anonymous, as_user, start }
import ../main

const admin_settings: List<Text> = ["ADMIN_NAME=admin", "ADMIN_PASSWORD=admin has a password"]

pub fn with_server(scene: fn()) { scenarios.run(main.main, settings: admin_settings, scene) }

pub fn start_with_admin(name: Str) {
  start(["ADMIN_NAME={name}", "ADMIN_PASSWORD={name} has a password"])
}

// Joins or logs in.
pub fn enter(path: Str, name: Str, password: Str) -> Reply {
  anonymous().post(path, json.object().put("name", name).put("password", password).finish())
}

fn signed_in(path: Str, name: Str) -> TestClient {
  as_user(name).with_login(enter(path, name, "{name} has a password"))
}

pub fn sign_up(name: Str) -> TestClient { signed_in("/join", name) }

pub fn log_in(name: Str) -> TestClient { signed_in("/login", name) }

// Returns the same client, whose writes can be retried under this key.
pub fn with_key(client: TestClient, key: Str) -> TestClient {
  client.with_header("idempotency-key", key)
}

pub fn put_roles(by: TestClient, name: Str, scout: Bool = false, buyer: Bool = false) -> Reply {
  by.put("/people/{name}/roles", "\{\"scout\":{scout},\"buyer\":{buyer}}")
}

pub fn set_roles(name: Str, scout: Bool = false, buyer: Bool = false) {
  expect put_roles(log_in("admin"), name, scout, buyer).status() == 200
}

pub fn hire_scout(name: Str) -> TestClient {
  client = sign_up(name)
  set_roles(name, scout: true)
  client
}

pub fn hire_buyer(name: Str) -> TestClient {
  client = sign_up(name)
  set_roles(name, buyer: true)
  client
}

// The body of a post. A test names only the facts that it's about.
pub data Lot {
  parcel: Text,
  region: Text = "north",
  acres: F64 = 20.0,
  price: Int = 500_000,
  zoning: Text = "residential",
  utilities: List<Text> = ["water", "sewer"],
  note: Text = "",
}

pub Lot is json.Json

// Returns the new post's id.
pub fn post(scout: TestClient, lot: Lot) -> ignorable Text {
  reply = scout.post("/posts", json.encode(lot))
  expect reply.status() == 201
  reply.text_at("id")
}

pub fn post_all(scout: TestClient, lots: [Lot]) -> List<Text> { lots.map(lot => post(scout, lot)) }

// Returns a lot at each price, each of its own parcel. Its number is that of `like`, then its
// price, and then an "x" for each earlier lot at that price.
pub fn priced(prices: [Int], like: Lot = Lot { parcel: "" }) -> List<Lot> {
  List.filled_by(prices.size, at => {
    price = prices[at]
    suffix = "x".repeat(prices[..at].count(earlier => earlier == price))
    Lot { ..like, parcel: "{like.parcel}{price}{suffix}", price }
  })
}

// Returns one field of each item in a reply's list.
fn values(reply: Reply, field: Str, list: Str) -> List<Text> {
  List.filled_by(reply.int_at("{list}.size"), i => reply.text_at("{list}.{i}.{field}"))
}

pub fn ids(reply: Reply) -> List<Text> { values(reply, "id", "items") }

// The same values with spaces between them, which is shorter to write in a test.
pub fn column(reply: Reply, field: Str, list: Str = "items") -> Text {
  values(reply, field, list).join(" ")
}

pub fn parcels(reply: Reply, list: Str = "items") -> Text { column(reply, "parcel", list) }

// At least 10 acres, for at most $800,000. Water is essential.
const usual_conditions = `[{"requires":{"min_acres":10}},{"requires":{"max_price":800000}},`
  + `{"requires":{"utility":"water"},"essential":true}]`

pub const up_to_500k = `[{"requires":{"max_price":500000}}]`

pub fn search_body(conditions: Str = usual_conditions) -> Text {
  "\{\"name\":\"Lots\",\"region\":\"north\",\"conditions\":{conditions}}"
}

// Returns the new search's path.
pub fn save_search(buyer: TestClient, conditions: Str = usual_conditions) -> ignorable Text {
  reply = buyer.post("/searches", search_body(conditions))
  expect reply.status() == 201
  "/searches/{reply.text_at("id")}"
}

pub fn mark(buyer: TestClient, id: Str, verdict: Str) {
  expect buyer.put("/marks/{id}", json.object().put("mark", verdict).finish()).status() == 200
}

pub fn standing_body(standing: Str) -> Text { json.object().put("standing", standing).finish() }

pub fn set_standing(scout: TestClient, id: Str, standing: Str) -> ignorable Reply {
  reply = scout.put("/posts/{id}/standing", standing_body(standing))
  expect reply.status() == 200 and reply.text_at("standing") == standing
  reply
}
