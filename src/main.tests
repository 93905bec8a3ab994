// These tests run the real server on a simulated network, disk and clock.
import json
import random
import tasks
import server/access_test { Customer }
import server/request_search
import server/scenarios { anonymous, Call, Reply }
import server/two_worlds
import ./model
import ./scenes/helpers {
  column, hire_buyer, hire_scout, log_in, Lot, mark, parcels, post, post_all, priced, put_roles,
  save_search, search_body, set_roles, set_standing, sign_up, up_to_500k, with_key, with_server,
}
import ./scenes/offers {
  best_offer, draw_and_mark, expect_loosening, expect_offers, noisy_search, quiet_search,
}

with scenarios

test "accepting delivers the gained posts that weren't seen, and later ones that match" {
  with_server(() => {
    (sam, ann) = (hire_scout("sam"), hire_buyer("ann"))
    search = quiet_search(sam, ann)
    offer = best_offer(ann, search)
    expect ann.post(offer, "").int_at("delivered.size") == 1
    expect ann.post(offer, "").status() == 409

    post(sam, Lot { parcel: "later", acres: 8.0 })
    expect parcels(ann.get("/inbox")) == "later unseen match"
    expect parcels(ann.get("{search}/matches")) == "later unseen wanted match"
  })
}

test "a new post puts a suggestion out of date only if it would be gained or lost" {
  with_server(() => {
    (sam, ann) = (hire_scout("sam"), hire_buyer("ann"))
    search = quiet_search(sam, ann)
    stale = best_offer(ann, search)
    post(sam, Lot { parcel: "surprise", acres: 8.5 })
    expect ann.post(stale, "").status() == 409
    expect parcels(ann.get("{search}/matches")) == "match"

    fresh = best_offer(ann, search)
    post(sam, Lot { parcel: "tiny", acres: 1.0 })
    expect ann.post(fresh, "").status() == 200
  })
}

test "of two acceptances that race with a post, at most one is made, and only as it was shown" {
  with_server(() => {
    (sam, ann) = (hire_scout("sam"), hire_buyer("ann"))
    offer = best_offer(ann, quiet_search(sam, ann))
    racer = json.encode(Lot { parcel: "racer", acres: 8.5 })
    replies = simulate(only: [], () => tasks.map_index(3, i => {
      if i == 2 { sam.post("/posts", racer) } else { ann.post(offer, "") }
    }))

    statuses = replies.map(reply => reply.status()).sorted()
    if replies.first_where(reply => reply.status() == 200) is some(accepted) {
      expect statuses == [200, 201, 409] and accepted.int_at("delivered.size") == 1
      expect parcels(ann.get("/inbox")) == "racer unseen match"
    } else {
      expect statuses == [201, 409, 409] and parcels(ann.get("/inbox")) == "match"
    }
  })
}

test "a suggestion can't be accepted once a post that it drops is marked useful" {
  with_server(() => {
    (sam, ann) = (hire_scout("sam"), hire_buyer("ann"))
    search = save_search(ann)
    post(sam, Lot { parcel: "cheap" })
    dear = post(sam, Lot { parcel: "dear", price: 700_000 })
    mark(ann, post(sam, Lot { parcel: "dud", price: 700_000 }), "not_useful")
    offer = best_offer(ann, search)
    mark(ann, dear, "useful")
    expect ann.post(offer, "").status() == 409
  })
}

test "whatever fails, an acceptance is made whole or not at all, and can be retried" {
  with_server(() => {
    (sam, ann) = (hire_scout("sam"), hire_buyer("ann"))
    search = quiet_search(sam, ann)
    (offer, retrying) = (best_offer(ann, search), with_key(ann, "k"))
    reply = simulate(() => retrying.post(offer, ""))
    is_changed = ann.get("{search}/matches").contains("wanted")
    if reply.end is :status(200) { expect is_changed }
    expect parcels(ann.get("/inbox")) == if is_changed { "unseen match" } else { "match" }

    expect retrying.post(offer, "").int_at("delivered.size") == 1
    expect parcels(ann.get("/inbox")) == "unseen match"
  })
}

test "a retried acceptance gets its first reply, even once the search is deleted" {
  with_server(() => {
    (sam, ann) = (hire_scout("sam"), hire_buyer("ann"))
    search = quiet_search(sam, ann)
    (offer, retrying) = (best_offer(ann, search), with_key(ann, "k"))
    first = retrying.post(offer, "")
    expect first.status() == 200 and ann.delete(search).status() == 204

    again = retrying.post(offer, "")
    expect again.status() == 200 and again.body == first.body
    expect ann.post(offer, "").status() == 404
  })
}

test "a retried post gets its first reply until its scout loses a role" {
  with_server(() => {
    sam = hire_scout("sam")
    (retrying, lot) = (with_key(sam, "k"), json.encode(Lot { parcel: "A" }))
    first = retrying.post("/posts", lot)
    expect first.status() == 201
    for buyer in [false, true] {
      set_roles("sam", scout: true, buyer: buyer)
      again = retrying.post("/posts", lot)
      expect again.status() == 201 and again.body == first.body
    }

    set_roles("sam", buyer: true)
    refusal = retrying.post("/posts", lot)
    expect refusal.status() == 409 and refusal.text_at("error") == "already_done"
    expect parcels(sam.get("/posts")) == "A"
  })
}

test "a retry gets its first reply unless its caller has lost a role since" (seed: u64) {
  with_server(() => {
    (admin, sam, _) = (log_in("admin"), sign_up("sam"), sign_up("sue"))
    var rng = random.new(seed), is_scout = false, is_buyer = false
    var writes = List<(Call, Reply)>(), before_last_loss = 0
    for _ in 0..12 {
      name = if rng.below(4) == 0 { "sue" } else { "sam" }
      (scout, buyer) = (rng.below(3) > 0, rng.below(3) > 0)
      expect put_roles(admin, name, scout, buyer).status() == 200
      if name == "sam" {
        if scout < is_scout or buyer < is_buyer { before_last_loss = writes.size }
        is_scout = scout
        is_buyer = buyer
      }

      for (may, path, body) in [
        (is_scout, "/posts", json.encode(Lot { parcel: "A" })),
        (is_buyer, "/searches", search_body()),
      ] {
        if not may { continue }
        call = with_key(sam, "{writes.size}").new_request("POST", path, body)
        writes.push((call, call.send()))
      }

      for at, (call, first) in writes {
        again = call.send()
        if at < before_last_loss {
          expect again.status() == 409 and again.text_at("error") == "already_done"
        } else {
          expect again.status() == 201 and again.body == first.body
        }
      }
    }
  })
}

test "a retried join, login, logout or acceptance without the role gets what the README says" {
  with_server(() => {
    retrying = with_key(anonymous(), "k")
    body = `{"name":"ann","password":"ann has a password"}`
    expect retrying.post("/join", body).status() == 200
    expect retrying.post("/join", body).text_at("error") == "taken"

    logging_in = with_key(anonymous(), "l")
    tokens = [0, 1].map(_ => logging_in.post("/login", body).text_at("token"))
    expect tokens[0] != tokens[1]

    leaving = with_key(log_in("ann"), "m")
    expect [0, 1].map(_ => leaving.post("/logout", "").status()) == [204, 401]

    set_roles("ann", buyer: true)
    ann = log_in("ann")
    offer = best_offer(ann, quiet_search(hire_scout("sam"), ann))
    accepting = with_key(ann, "n")
    expect accepting.post(offer, "").status() == 200
    set_roles("ann")
    expect accepting.post(offer, "").text_at("error") == "not_a_buyer"
    set_roles("ann", buyer: true)
    expect accepting.post(offer, "").text_at("error") == "already_done"
  })
}

test "a suggestion lists replaced posts as such, and accepting it doesn't deliver them" {
  with_server(() => {
    (sam, ann) = (hire_scout("sam"), hire_buyer("ann"))
    search = quiet_search(sam, ann)
    post(sam, Lot { parcel: "wanted", acres: 1.0 })
    advice = ann.get("{search}/suggestions")
    expect column(advice, "standing", "suggestions.0.gained") == "replaced current"
    expect not advice.contains("latest")

    offer = best_offer(ann, search)
    post(sam, Lot { parcel: "unseen", acres: 1.0 })
    expect ann.post(offer, "").json_at("delivered") == "[]"
    expect parcels(ann.get("/inbox")) == "match"
  })
}

test "accepting delivers the gained posts that are current then, and the others if they return" {
  with_server(() => {
    (sam, ann) = (hire_scout("sam"), hire_buyer("ann"))
    search = save_search(ann, up_to_500k)
    posted = post_all(sam, priced([510_000, 520_000, 550_000]))
    set_standing(sam, posted[0], "sold")
    set_standing(sam, posted[1], "withdrawn")
    expect parcels(ann.post("{search}/near-misses", "")) == "550000"
    mark(ann, posted[2], "useful")
    expect_loosening(ann, search, `{"max_price":550000}`, gaining: "510000 520000 550000")

    offer = best_offer(ann, search)
    set_standing(sam, posted[1], "current")
    expect ann.post(offer, "").json_at("delivered") == json.encode([posted[1]])
    set_standing(sam, posted[0], "current")
    expect parcels(ann.get("/inbox")) == "510000 520000"
  })
}

test "a round figure is what's shown, listed, saved and delivered by" {
  with_server(() => {
    (sam, ann) = (hire_scout("sam"), hire_buyer("ann"))
    search = save_search(ann, up_to_500k)
    draw_and_mark(sam, ann, search, Lot { parcel: "512500", price: 512_500 }, "useful")
    posted = post_all(sam, priced([520_000, 520_001]))
    expect_loosening(ann, search, `{"max_price":520000}`, gaining: "512500 520000")

    expect ann.post(best_offer(ann, search), "").json_at("delivered") == json.encode([posted[0]])
    expect column(ann.get(search), "requires", "conditions") == `{"max_price":520000}`
    expect parcels(ann.get("/inbox")) == "520000"
  })
}

test "a limit that a suggestion doesn't change isn't rounded" {
  with_server(() => {
    (sam, ann) = (hire_scout("sam"), hire_buyer("ann"))
    search = save_search(ann, `[{"requires":{"min_acres":20}},{"requires":{"max_price":512345}}]`)
    draw_and_mark(sam, ann, search, Lot { parcel: "A", acres: 14.59, price: 400_000 }, "useful")
    offered = `{"min_acres":14.00} {"max_price":512345}`
    expect_offers(ann, search, [offered])
    expect ann.post(best_offer(ann, search), "").status() == 200
    expect column(ann.get(search), "requires", "conditions") == offered
  })
}

test "acres are rounded to two significant digits, wherever the point is" {
  (limit, acres, offered) = each(
    (`{"min_acres":10}`, 9.99, `{"min_acres":9.90}`),
    (`{"min_acres":0.5}`, 0.37, `{"min_acres":0.37}`),
    (`{"max_acres":90}`, 99.01, `{"max_acres":100.00}`),
  )

  with_server(() => {
    (sam, ann) = (hire_scout("sam"), hire_buyer("ann"))
    search = save_search(ann, "[\{\"requires\":{limit}}]")
    draw_and_mark(sam, ann, search, Lot { parcel: "A", acres }, "useful")
    expect_loosening(ann, search, offered, gaining: "A")
  })
}

test "an added minimum rounds up and an added maximum down, in the order of their exact figures" {
  with_server(() => {
    (sam, ann) = (hire_scout("sam"), hire_buyer("ann"))
    (search, _) = noisy_search(sam, ann)
    (floor, cap) = (`{"min_price":510000}`, `{"max_price":690000}`)
    expect_offers(ann, search, ["{floor} {cap}", cap, floor])
  })
}

test "a round figure may lose an unmarked post, which is listed" {
  with_server(() => {
    (sam, ann) = (hire_scout("sam"), hire_buyer("ann"))
    search = save_search(ann, "[]")
    posted = post_all(sam, priced([300_000, 995_000, 1_000_000]))
    mark(ann, posted[0], "useful")
    mark(ann, posted[2], "not_useful")
    advice = expect_offers(ann, search, [`{"max_price":990000}`])
    expect parcels(advice, "suggestions.0.lost") == "995000 1000000"

    // Once that post is useful, only the exact figure is safe.
    stale = best_offer(ann, search)
    mark(ann, posted[1], "useful")
    expect ann.post(stale, "").status() == 409
    expect_offers(ann, search, [`{"max_price":999999}`])
    expect ann.post(best_offer(ann, search), "").status() == 200
    expect parcels(ann.get("{search}/matches")) == "995000 300000"
  })
}

test "rounding can leave one of two changes with nothing to do" {
  with_server(() => {
    (sam, ann) = (hire_scout("sam"), hire_buyer("ann"))
    search = save_search(ann, "[]")
    mark(ann, post(sam, Lot { parcel: "A", price: 600_000 }), "useful")
    mark(ann, post(sam, Lot { parcel: "B", price: 695_000, utilities: ["sewer"] }), "not_useful")
    post(sam, Lot { parcel: "C", price: 697_000 })
    mark(ann, post(sam, Lot { parcel: "D", price: 700_000 }), "not_useful")
    (cap, water) = (`{"max_price":690000}`, `{"utility":"water"}`)
    advice = expect_offers(ann, search, ["{cap} {water}", cap, water])
    expect [0, 1, 2].map(i => parcels(advice, "suggestions.{i}.lost")) == ["B C D", "B C D", "B"]
  })
}

test "a figure stays exact if the round one would let in an unwanted post" {
  with_server(() => {
    (sam, ann) = (hire_scout("sam"), hire_buyer("ann"))
    search = save_search(ann, up_to_500k)
    draw_and_mark(sam, ann, search, Lot { parcel: "A", price: 512_500 }, "useful")
    draw_and_mark(sam, ann, search, Lot { parcel: "B", price: 518_000 }, "not_useful")
    expect_loosening(ann, search, `{"max_price":512500}`, gaining: "A")
  })
}

test "a figure stays exact if nothing would match the round one" {
  with_server(() => {
    (sam, ann) = (hire_scout("sam"), hire_buyer("ann"))
    search = save_search(ann, "[]")
    mark(ann, post_all(sam, priced([695_000, 700_000]))[1], "not_useful")
    expect_offers(ann, search, [`{"max_price":699999}`])
  })
}

test "a figure stays exact if the round one would loosen its limit by more than half" {
  with_server(() => {
    (sam, ann) = (hire_scout("sam"), hire_buyer("ann"))
    search = save_search(ann, `[{"requires":{"max_price":350000}}]`)
    draw_and_mark(sam, ann, search, Lot { parcel: "A", price: 524_000 }, "useful")
    expect_loosening(ann, search, `{"max_price":524000}`, gaining: "A")
    expect ann.post(best_offer(ann, search), "").status() == 200
  })
}

// Posts belong to the whole company, so they're made before any customer is.
fn with_posts(scene: fn()) {
  with_server(() => {
    sam = hire_scout("sam")
    for acres in [20.0, 9.0, 8.0] { post(sam, Lot { parcel: "{acres}", acres }) }
    scene()
  })
}

// Each buyer is a customer, who has accepted one suggestion and has another waiting. The next three
// tests find each route by themselves.
fn set_up_customer(name: Str) -> Customer {
  (person, spare) = (hire_buyer(name), log_in(name))
  saved = person.post("/searches", search_body().replace("Lots", name))
  search = "/searches/{saved.text_at("id")}"
  drawn = person.post("{search}/near-misses", "")
  mark(person, drawn.text_at("items.0.id"), "useful")
  expect person.post(best_offer(person, search), "").status() == 200
  mark(person, drawn.text_at("items.1.id"), "useful")

  Customer {
    people: [person],
    staff: [log_in("admin"), log_in("sam")],
    staff_only: ["/people/*", "POST /posts", "PUT /posts/:id/standing"],
    leavers: [(spare, spare.new_request("POST", "/logout", ""))],
  }
}

test "each route keeps buyers apart" {
  set_time_limit(5m)
  access_test.run(with_posts, set_up_customer, [:shared("/posts/*")])
}

test "no sequence of requests breaks a rule" (seed: request_search.Seed) {
  request_search.run(with_posts, seed, set_up_customer)
}

test "nobody else can tell what Ann searches for, sees, marks or accepts" {
  two_worlds.run(with_server, worlds => {
    (sam, ann, bo) = (hire_scout("sam"), hire_buyer("ann"), hire_buyer("bo"))
    _ = quiet_search(sam, bo)
    set_standing(sam, post(sam, Lot { parcel: "gone" }), "sold")
    _ = worlds.secretly(owner: ann, outsiders: [bo, sam, anonymous()], () => {
      search = save_search(ann)
      mark(ann, ann.post("{search}/near-misses", "").text_at("items.0.id"), "useful")
      ann.post(best_offer(ann, search), "")
    })
  })
}

// Ids that are made in the same millisecond count upward, so a gap between two would show how many
// searches the first post matched. A scout could then find a buyer's limits by trial.
test "a scout can't tell whether a post matched a search" {
  two_worlds.run(with_server, worlds => {
    (sam, ann) = (hire_scout("sam"), hire_buyer("ann"))
    saved = worlds.secretly_either(
      owner: ann,
      outsiders: [sam],
      () => ann.post("/searches", search_body(`[{"requires":{"max_price":600000}}]`)),
      () => ann.post("/searches", search_body(`[{"requires":{"max_price":400000}}]`)),
    )

    probes = tasks.map_index(2, _ => post(sam, Lot { parcel: "probe", price: 500_000 }))
    set_standing(sam, probes.sorted()[1], "sold")
    expect sam.post("/searches/{saved.text_at("id")}/suggestions/1/accept", "").status() == 403
  })
}

test "a scout can't tell whether a post that's back on the market reached anyone" {
  two_worlds.run(with_server, worlds => {
    (sam, ann) = (hire_scout("sam"), hire_buyer("ann"))
    id = post(sam, Lot { parcel: "probe", price: 500_000 })
    set_standing(sam, id, "sold")
    saved = worlds.secretly_either(
      owner: ann,
      outsiders: [sam],
      () => ann.post("/searches", search_body(`[{"requires":{"max_price":600000}}]`)),
      () => ann.post("/searches", search_body(`[{"requires":{"max_price":400000}}]`)),
    )

    _ = tasks.map_index(2, i => {
      if i == 0 { set_standing(sam, id, "current").body } else { post(sam, Lot { parcel: "next" }) }
    })

    expect sam.post("/searches/{saved.text_at("id")}/suggestions/1/accept", "").status() == 403
  })
}

test "years of two buyers' searches, marks and accepted changes agree with a plain model" {
  set_time_limit(5m)
  seed = u64(each(0..20))
  with_server(() => { expect model.play(seed) > 0 })
}
