// These tests run the real server on a simulated network, disk and clock.
import json
import random
import tasks
import server/access_test { Customer }
import server/request_search
import server/scenarios { anonymous, Call, Reply }
import server/two_worlds
import ./model
import ./scenes/helpers {
  hire_buyer, hire_scout, log_in, Lot, mark, parcels, post, put_roles, save_search, search_body,
  set_roles, set_standing, sign_up, with_key, with_server,
}
import ./scenes/offers { best_offer, quiet_search }

with scenarios

test "a retried acceptance gets its first reply, even once the search is deleted" {
  with_server(() => {
    (sam, ann) = (hire_scout("sam"), hire_buyer("ann"))
    search = quiet_search(sam, ann)
    (offer, retrying) = (best_offer(ann, search), with_key(ann, "k"))
    first = retrying.post(offer, "")
    expect first.status() == 200 and ann.delete(search).status() == 204

    again = retrying.post(offer, "")
    expect again.status() == 200 and again.body == first.body
    expect ann.post(offer, "").status() == 404
  })
}

test "a retried post gets its first reply until its scout loses a role" {
  with_server(() => {
    sam = hire_scout("sam")
    (retrying, lot) = (with_key(sam, "k"), json.encode(Lot { parcel: "A" }))
    first = retrying.post("/posts", lot)
    expect first.status() == 201
    for buyer in [false, true] {
      set_roles("sam", scout: true, buyer: buyer)
      again = retrying.post("/posts", lot)
      expect again.status() == 201 and again.body == first.body
    }

    set_roles("sam", buyer: true)
    refusal = retrying.post("/posts", lot)
    expect refusal.status() == 409 and refusal.text_at("error") == "already_done"
    expect parcels(sam.get("/posts")) == "A"
  })
}

test "a retry gets its first reply unless its caller has lost a role since" (seed: u64) {
  with_server(() => {
    (admin, sam, _) = (log_in("admin"), sign_up("sam"), sign_up("sue"))
    var rng = random.new(seed), is_scout = false, is_buyer = false
    var writes = List<(Call, Reply)>(), before_last_loss = 0
    for _ in 0..12 {
      name = if rng.below(4) == 0 { "sue" } else { "sam" }
      (scout, buyer) = (rng.below(3) > 0, rng.below(3) > 0)
      expect put_roles(admin, name, scout, buyer).status() == 200
      if name == "sam" {
        if scout < is_scout or buyer < is_buyer { before_last_loss = writes.size }
        is_scout = scout
        is_buyer = buyer
      }

      for (may, path, body) in [
        (is_scout, "/posts", json.encode(Lot { parcel: "A" })),
        (is_buyer, "/searches", search_body()),
      ] {
        if not may { continue }
        call = with_key(sam, "{writes.size}").new_request("POST", path, body)
        writes.push((call, call.send()))
      }

      for at, (call, first) in writes {
        again = call.send()
        if at < before_last_loss {
          expect again.status() == 409 and again.text_at("error") == "already_done"
        } else {
          expect again.status() == 201 and again.body == first.body
        }
      }
    }
  })
}

test "a retried join, login, logout or acceptance without the role gets what the README says" {
  with_server(() => {
    retrying = with_key(anonymous(), "k")
    body = `{"name":"ann","password":"ann has a password"}`
    expect retrying.post("/join", body).status() == 200
    expect retrying.post("/join", body).text_at("error") == "taken"

    logging_in = with_key(anonymous(), "l")
    tokens = [0, 1].map(_ => logging_in.post("/login", body).text_at("token"))
    expect tokens[0] != tokens[1]

    leaving = with_key(log_in("ann"), "m")
    expect [0, 1].map(_ => leaving.post("/logout", "").status()) == [204, 401]

    set_roles("ann", buyer: true)
    ann = log_in("ann")
    offer = best_offer(ann, quiet_search(hire_scout("sam"), ann))
    accepting = with_key(ann, "n")
    expect accepting.post(offer, "").status() == 200
    set_roles("ann")
    expect accepting.post(offer, "").text_at("error") == "not_a_buyer"
    set_roles("ann", buyer: true)
    expect accepting.post(offer, "").text_at("error") == "already_done"
  })
}

// Posts belong to the whole company, so they're made before any customer is.
fn with_posts(scene: fn()) {
  with_server(() => {
    sam = hire_scout("sam")
    for acres in [20.0, 9.0, 8.0] { post(sam, Lot { parcel: "{acres}", acres }) }
    scene()
  })
}

// Each buyer is a customer, who has accepted one suggestion and has another waiting. The next three
// tests find each route by themselves.
fn set_up_customer(name: Str) -> Customer {
  (person, spare) = (hire_buyer(name), log_in(name))
  saved = person.post("/searches", search_body().replace("Lots", name))
  search = "/searches/{saved.text_at("id")}"
  drawn = person.post("{search}/near-misses", "")
  mark(person, drawn.text_at("items.0.id"), "useful")
  expect person.post(best_offer(person, search), "").status() == 200
  mark(person, drawn.text_at("items.1.id"), "useful")

  Customer {
    people: [person],
    staff: [log_in("admin"), log_in("sam")],
    staff_only: ["/people/*", "POST /posts", "PUT /posts/:id/standing"],
    leavers: [(spare, spare.new_request("POST", "/logout", ""))],
  }
}

test "each route keeps buyers apart" {
  set_time_limit(5m)
  access_test.run(with_posts, set_up_customer, [:shared("/posts/*")])
}

test "no sequence of requests breaks a rule" (seed: request_search.Seed) {
  request_search.run(with_posts, seed, set_up_customer)
}

test "nobody else can tell what Ann searches for, sees, marks or accepts" {
  two_worlds.run(with_server, worlds => {
    (sam, ann, bo) = (hire_scout("sam"), hire_buyer("ann"), hire_buyer("bo"))
    _ = quiet_search(sam, bo)
    set_standing(sam, post(sam, Lot { parcel: "gone" }), "sold")
    _ = worlds.secretly(owner: ann, outsiders: [bo, sam, anonymous()], () => {
      search = save_search(ann)
      mark(ann, ann.post("{search}/near-misses", "").text_at("items.0.id"), "useful")
      ann.post(best_offer(ann, search), "")
    })
  })
}

// Ids that are made in the same millisecond count upward, so a gap between two would show how many
// searches the first post matched. A scout could then find a buyer's limits by trial.
test "a scout can't tell whether a post matched a search" {
  two_worlds.run(with_server, worlds => {
    (sam, ann) = (hire_scout("sam"), hire_buyer("ann"))
    saved = worlds.secretly_either(
      owner: ann,
      outsiders: [sam],
      () => ann.post("/searches", search_body(`[{"requires":{"max_price":600000}}]`)),
      () => ann.post("/searches", search_body(`[{"requires":{"max_price":400000}}]`)),
    )

    probes = tasks.map_index(2, _ => post(sam, Lot { parcel: "probe", price: 500_000 }))
    set_standing(sam, probes.sorted()[1], "sold")
    expect sam.post("/searches/{saved.text_at("id")}/suggestions/1/accept", "").status() == 403
  })
}

test "a scout can't tell whether a post that's back on the market reached anyone" {
  two_worlds.run(with_server, worlds => {
    (sam, ann) = (hire_scout("sam"), hire_buyer("ann"))
    id = post(sam, Lot { parcel: "probe", price: 500_000 })
    set_standing(sam, id, "sold")
    saved = worlds.secretly_either(
      owner: ann,
      outsiders: [sam],
      () => ann.post("/searches", search_body(`[{"requires":{"max_price":600000}}]`)),
      () => ann.post("/searches", search_body(`[{"requires":{"max_price":400000}}]`)),
    )

    _ = tasks.map_index(2, i => {
      if i == 0 { set_standing(sam, id, "current").body } else { post(sam, Lot { parcel: "next" }) }
    })

    expect sam.post("/searches/{saved.text_at("id")}/suggestions/1/accept", "").status() == 403
  })
}

test "years of two buyers' searches, marks and accepted changes agree with a plain model" {
  set_time_limit(5m)
  seed = u64(each(0..20))
  with_server(() => { expect model.play(seed) > 0 })
}
