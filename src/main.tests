// These tests cover the whole server at once, on a simulated network, disk and clock. Those of one
// subject are in scenes/.
import server/access_test { Customer }
import server/request_search
import server/scenarios
import ./scenes/model
import ./scenes/helpers {
  hire_buyer, hire_scout, log_in, Lot, mark, post, search_body, with_server,
}
import ./scenes/offers { best_offer }

with scenarios

// Posts belong to the whole company, so they're made before any customer is.
fn with_posts(scene: fn()) {
  with_server(() => {
    sam = hire_scout("sam")
    for acres in [20.0, 9.0, 8.0] { post(sam, Lot { parcel: "{acres}", acres }) }
    scene()
  })
}

// Each buyer is a customer, who has accepted one suggestion and has another waiting. The next two
// tests find each route by themselves.
fn set_up_customer(name: Str) -> Customer {
  (person, spare) = (hire_buyer(name), log_in(name))
  saved = person.post("/searches", search_body().replace("Lots", name))
  search = "/searches/{saved.text_at("id")}"
  drawn = person.post("{search}/near-misses", "")
  mark(person, drawn.text_at("items.0.id"), "useful")
  expect person.post(best_offer(person, search), "").status() == 200
  mark(person, drawn.text_at("items.1.id"), "useful")

  Customer {
    people: [person],
    staff: [log_in("admin"), log_in("sam")],
    staff_only: ["/people/*", "POST /posts", "PUT /posts/:id/standing"],
    leavers: [(spare, spare.new_request("POST", "/logout", ""))],
  }
}

test "each route keeps buyers apart" {
  set_time_limit(5m)
  access_test.run(with_posts, set_up_customer, [:shared("/posts/*")])
}

test "no sequence of requests breaks a rule" (seed: request_search.Seed) {
  request_search.run(with_posts, seed, set_up_customer)
}

test "years of two buyers' searches, marks and accepted changes agree with a plain model" {
  set_time_limit(5m)
  seed = u64(each(0..20))
  with_server(() => { expect model.play(seed) > 0 })
}
