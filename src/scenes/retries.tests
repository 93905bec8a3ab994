// What a write gets when it's sent again under its idempotency key. A retry after a crash is tested
// with the write that it repeats, in delivery.tests and accepting.tests.
import json
import random
import server/scenarios { anonymous, Call, Reply }
import ./helpers {
  hire_buyer, hire_scout, log_in, Lot, parcels, put_roles, search_body, set_roles, sign_up,
  with_key, with_server,
}
import ./offers { best_offer, quiet_search }

with scenarios

test "a retried post gets its first reply until its scout loses a role" {
  with_server(() => {
    sam = hire_scout("sam")
    (retrying, lot) = (with_key(sam, "k"), json.encode(Lot { parcel: "A" }))
    first = retrying.post("/posts", lot)
    expect first.status() == 201
    for buyer in [false, true] {
      set_roles("sam", scout: true, buyer: buyer)
      again = retrying.post("/posts", lot)
      expect again.status() == 201 and again.body == first.body
    }

    set_roles("sam", buyer: true)
    refusal = retrying.post("/posts", lot)
    expect refusal.status() == 409 and refusal.text_at("error") == "already_done"
    expect parcels(sam.get("/posts")) == "A"
  })
}

test "a retried acceptance gets its first reply, even once the search is deleted" {
  with_server(() => {
    (sam, ann) = (hire_scout("sam"), hire_buyer("ann"))
    search = quiet_search(sam, ann)
    (offer, retrying) = (best_offer(ann, search), with_key(ann, "k"))
    first = retrying.post(offer, "")
    expect first.status() == 200 and ann.delete(search).status() == 204

    again = retrying.post(offer, "")
    expect again.status() == 200 and again.body == first.body
    expect ann.post(offer, "").status() == 404
  })
}

test "a retry gets its first reply unless its caller has lost a role since" (seed: u64) {
  with_server(() => {
    (admin, sam, _) = (log_in("admin"), sign_up("sam"), sign_up("sue"))
    var rng = random.new(seed), is_scout = false, is_buyer = false
    var writes = List<(Call, Reply)>(), before_last_loss = 0
    for _ in 0..12 {
      name = if rng.below(4) == 0 { "sue" } else { "sam" }
      (scout, buyer) = (rng.below(3) > 0, rng.below(3) > 0)
      expect put_roles(admin, name, scout, buyer).status() == 200
      if name == "sam" {
        if scout < is_scout or buyer < is_buyer { before_last_loss = writes.size }
        is_scout = scout
        is_buyer = buyer
      }

      for (may, path, body) in [
        (is_scout, "/posts", json.encode(Lot { parcel: "A" })),
        (is_buyer, "/searches", search_body()),
      ] {
        if not may { continue }
        call = with_key(sam, "{writes.size}").new_request("POST", path, body)
        writes.push((call, call.send()))
      }

      for at, (call, first) in writes {
        again = call.send()
        if at < before_last_loss {
          expect again.status() == 409 and again.text_at("error") == "already_done"
        } else {
          expect again.status() == 201 and again.body == first.body
        }
      }
    }
  })
}

test "a retried join, login, logout or acceptance without the role gets what the README says" {
  with_server(() => {
    retrying = with_key(anonymous(), "k")
    body = `{"name":"ann","password":"ann has a password"}`
    expect retrying.post("/join", body).status() == 200
    expect retrying.post("/join", body).text_at("error") == "taken"

    logging_in = with_key(anonymous(), "l")
    tokens = [0, 1].map(_ => logging_in.post("/login", body).text_at("token"))
    expect tokens[0] != tokens[1]

    leaving = with_key(log_in("ann"), "m")
    expect [0, 1].map(_ => leaving.post("/logout", "").status()) == [204, 401]

    set_roles("ann", buyer: true)
    ann = log_in("ann")
    offer = best_offer(ann, quiet_search(hire_scout("sam"), ann))
    accepting = with_key(ann, "n")
    expect accepting.post(offer, "").status() == 200
    set_roles("ann")
    expect accepting.post(offer, "").text_at("error") == "not_a_buyer"
    set_roles("ann", buyer: true)
    expect accepting.post(offer, "").text_at("error") == "already_done"
  })
}
