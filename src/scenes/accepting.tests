// What accepting a suggestion delivers, and when it's too late to accept one.
import json
import tasks
import server/scenarios
import ./helpers {
  column, hire_buyer, hire_scout, Lot, mark, parcels, post, post_all, priced, save_search,
  set_standing, up_to_500k, with_key, with_server,
}
import ./offers { best_offer, expect_loosening, quiet_search }

with scenarios

test "accepting delivers the gained posts that weren't seen, and later ones that match" {
  with_server(() => {
    (sam, ann) = (hire_scout("sam"), hire_buyer("ann"))
    search = quiet_search(sam, ann)
    offer = best_offer(ann, search)
    expect ann.post(offer, "").int_at("delivered.size") == 1
    expect ann.post(offer, "").status() == 409

    post(sam, Lot { parcel: "later", acres: 8.0 })
    expect parcels(ann.get("/inbox")) == "later unseen match"
    expect parcels(ann.get("{search}/matches")) == "later unseen wanted match"
  })
}

test "accepting delivers the gained posts that are current then, and the others if they return" {
  with_server(() => {
    (sam, ann) = (hire_scout("sam"), hire_buyer("ann"))
    search = save_search(ann, up_to_500k)
    posted = post_all(sam, priced([510_000, 520_000, 550_000]))
    set_standing(sam, posted[0], "sold")
    set_standing(sam, posted[1], "withdrawn")
    expect parcels(ann.post("{search}/near-misses", "")) == "550000"
    mark(ann, posted[2], "useful")
    expect_loosening(ann, search, `{"max_price":550000}`, gaining: "510000 520000 550000")

    offer = best_offer(ann, search)
    set_standing(sam, posted[1], "current")
    expect ann.post(offer, "").json_at("delivered") == json.encode([posted[1]])
    set_standing(sam, posted[0], "current")
    expect parcels(ann.get("/inbox")) == "510000 520000"
  })
}

test "a suggestion lists replaced posts as such, and accepting it doesn't deliver them" {
  with_server(() => {
    (sam, ann) = (hire_scout("sam"), hire_buyer("ann"))
    search = quiet_search(sam, ann)
    post(sam, Lot { parcel: "wanted", acres: 1.0 })
    advice = ann.get("{search}/suggestions")
    expect column(advice, "standing", "suggestions.0.gained") == "replaced current"
    expect not advice.contains("latest")

    offer = best_offer(ann, search)
    post(sam, Lot { parcel: "unseen", acres: 1.0 })
    expect ann.post(offer, "").json_at("delivered") == "[]"
    expect parcels(ann.get("/inbox")) == "match"
  })
}

test "a new post puts a suggestion out of date only if it would be gained or lost" {
  with_server(() => {
    (sam, ann) = (hire_scout("sam"), hire_buyer("ann"))
    search = quiet_search(sam, ann)
    stale = best_offer(ann, search)
    post(sam, Lot { parcel: "surprise", acres: 8.5 })
    expect ann.post(stale, "").status() == 409
    expect parcels(ann.get("{search}/matches")) == "match"

    fresh = best_offer(ann, search)
    post(sam, Lot { parcel: "tiny", acres: 1.0 })
    expect ann.post(fresh, "").status() == 200
  })
}

test "a suggestion can't be accepted once a post that it drops is marked useful" {
  with_server(() => {
    (sam, ann) = (hire_scout("sam"), hire_buyer("ann"))
    search = save_search(ann)
    post(sam, Lot { parcel: "cheap" })
    dear = post(sam, Lot { parcel: "dear", price: 700_000 })
    mark(ann, post(sam, Lot { parcel: "dud", price: 700_000 }), "not_useful")
    offer = best_offer(ann, search)
    mark(ann, dear, "useful")
    expect ann.post(offer, "").status() == 409
  })
}

test "of two acceptances that race with a post, at most one is made, and only as it was shown" {
  with_server(() => {
    (sam, ann) = (hire_scout("sam"), hire_buyer("ann"))
    offer = best_offer(ann, quiet_search(sam, ann))
    racer = json.encode(Lot { parcel: "racer", acres: 8.5 })
    replies = simulate(only: [], () => tasks.map_index(3, i => {
      if i == 2 { sam.post("/posts", racer) } else { ann.post(offer, "") }
    }))

    statuses = replies.map(reply => reply.status()).sorted()
    if replies.first_where(reply => reply.status() == 200) is some(accepted) {
      expect statuses == [200, 201, 409] and accepted.int_at("delivered.size") == 1
      expect parcels(ann.get("/inbox")) == "racer unseen match"
    } else {
      expect statuses == [201, 409, 409] and parcels(ann.get("/inbox")) == "match"
    }
  })
}

test "whatever fails, an acceptance is made whole or not at all, and can be retried" {
  with_server(() => {
    (sam, ann) = (hire_scout("sam"), hire_buyer("ann"))
    search = quiet_search(sam, ann)
    (offer, retrying) = (best_offer(ann, search), with_key(ann, "k"))
    reply = simulate(() => retrying.post(offer, ""))
    is_changed = ann.get("{search}/matches").contains("wanted")
    if reply.end is :status(200) { expect is_changed }
    expect parcels(ann.get("/inbox")) == if is_changed { "unseen match" } else { "match" }

    expect retrying.post(offer, "").int_at("delivered.size") == 1
    expect parcels(ann.get("/inbox")) == "unseen match"
  })
}
