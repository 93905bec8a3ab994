// Which posts reach an inbox, even through races and failures.
import json
import tasks
import server/scenarios
import ./helpers {
  column, hire_buyer, hire_scout, ids, Lot, parcels, post, save_search, set_roles, set_standing,
  standing_body, up_to_500k, with_key, with_server,
}

with scenarios

test "a post reaches each buyer once, however many of their searches match it" {
  with_server(() => {
    (sam, ann, bo) = (hire_scout("sam"), hire_buyer("ann"), hire_buyer("bo"))
    post(sam, Lot { parcel: "early" })
    post(sam, Lot { parcel: "dry", utilities: [] })
    first = save_search(ann)
    save_search(bo)
    save_search(ann, "[]")
    post(sam, Lot { parcel: "late" })
    post(sam, Lot { parcel: "away", region: "south" })
    expect parcels(ann.get("/inbox")) == "late dry early"
    expect parcels(bo.get("/inbox")) == "late early"

    inbox = ann.get("/inbox").body
    expect ann.delete(first).status() == 204
    save_search(ann)
    expect ann.get("/inbox").body == inbox
  })
}

test "a search goes on collecting posts while its buyer has lost the role" {
  with_server(() => {
    (sam, ann) = (hire_scout("sam"), hire_buyer("ann"))
    search = save_search(ann)
    set_roles("ann")
    id = post(sam, Lot { parcel: "A" })
    expect ann.get("/inbox").status() == 403 and ann.get(search).status() == 403

    set_roles("ann", buyer: true)
    expect ids(ann.get("/inbox")) == [id]
  })
}

test "a new search isn't sent prices that no longer stand" {
  with_server(() => {
    (sam, ann) = (hire_scout("sam"), hire_buyer("ann"))
    for price in [490_000, 900_000] { post(sam, Lot { parcel: "5-1", price }) }
    post(sam, Lot { parcel: "6-1", price: 490_000 })
    second = post(sam, Lot { parcel: "6-1", price: 470_000 })
    third = post(sam, Lot { parcel: "6-1", price: 450_000 })
    search = save_search(ann, up_to_500k)
    expect ids(ann.get("/inbox")) == [third]
    expect ann.get("{search}/matches").int_at("items.size") == 4
    expect ids(ann.get("{search}/matches?standing=current")) == [third]
    expect column(ann.get("{search}/matches?standing=replaced"), "price") == "470000 490000 490000"
    expect ann.get("/posts/{second}").text_at("latest") == third
  })
}

test "posts that race with new searches are each delivered once" {
  with_server(() => {
    (sam, ann) = (hire_scout("sam"), hire_buyer("ann"))
    _ = simulate(only: [], () => tasks.map_index(4, i => {
      if i % 2 == 0 { post(sam, Lot { parcel: "{i}" }) } else { save_search(ann) }
    }))

    expect ids(ann.get("/inbox")).sorted() == ids(ann.get("/posts")).sorted()
    expect ann.get("/inbox").int_at("items.size") == 2
  })
}

test "a post that comes back as searches are saved reaches each buyer once" {
  with_server(() => {
    (sam, ann, bob) = (hire_scout("sam"), hire_buyer("ann"), hire_buyer("bob"))
    id = post(sam, Lot { parcel: "A" })
    set_standing(sam, id, "sold")
    _ = simulate(only: [], () => tasks.map_index(4, i => {
      if i < 2 {
        set_standing(sam, id, "current").body
      } else {
        save_search(if i == 2 { ann } else { bob })
      }
    }))

    expect ids(ann.get("/inbox")) == [id] and ids(bob.get("/inbox")) == [id]
  })
}

test "a post that comes back as its parcel is posted again is delivered only if it came first" {
  with_server(() => {
    (sam, ann) = (hire_scout("sam"), hire_buyer("ann"))
    id = post(sam, Lot { parcel: "A" })
    set_standing(sam, id, "sold")
    save_search(ann)
    replies = simulate(only: [], () => tasks.map_index(2, i => {
      if i == 0 {
        sam.put("/posts/{id}/standing", standing_body("current"))
      } else {
        sam.post("/posts", json.encode(Lot { parcel: "a" }))
      }
    }))

    expect (replies[0].status(), parcels(ann.get("/inbox"))) is (200, "a A") | (409, "a")
    expect column(sam.get("/posts"), "standing") == "current replaced"
  })
}

test "whatever fails, a saved post is delivered, and a retry doesn't deliver it twice" {
  with_server(() => {
    (sam, ann) = (with_key(hire_scout("sam"), "k"), hire_buyer("ann"))
    save_search(ann)
    lot = json.encode(Lot { parcel: "A" })
    reply = simulate(() => sam.post("/posts", lot))
    expect parcels(ann.get("/inbox")) == parcels(ann.get("/posts"))
    if reply.end is :status(201) { expect parcels(ann.get("/inbox")) == "A" }

    expect sam.post("/posts", lot).status() == 201
    expect parcels(ann.get("/inbox")) == "A"
  })
}

test "whatever fails, a post that's back is delivered, and a late retry doesn't undo a sale" {
  with_server(() => {
    (sam, ann) = (hire_scout("sam"), hire_buyer("ann"))
    id = post(sam, Lot { parcel: "A" })
    set_standing(sam, id, "withdrawn")
    save_search(ann)
    retrying = with_key(sam, "k")
    reply = simulate(() => retrying.put("/posts/{id}/standing", standing_body("current")))
    expect ids(ann.get("/inbox")) == ids(ann.get("/posts?standing=current"))
    if reply.end is :status(200) { expect ids(ann.get("/inbox")) == [id] }

    first = set_standing(retrying, id, "current")
    set_standing(sam, id, "sold")
    expect set_standing(retrying, id, "current").body == first.body
    expect column(ann.get("/inbox"), "standing") == "sold"
  })
}
