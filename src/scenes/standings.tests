// How a post is replaced, sold or withdrawn, and the lists that are narrowed to one standing.
import json
import server/scenarios { anonymous, day, kill, start, wait }
import ./helpers {
  column, hire_buyer, hire_scout, ids, log_in, Lot, parcels, post, save_search, set_standing,
  standing_body, up_to_500k, with_server,
}

with scenarios

test "a post is replaced by a later one of its parcel in its region, however that's spelled" {
  with_server(() => {
    (sam, ann) = (hire_scout("sam"), hire_buyer("ann"))
    search = save_search(ann)
    first = post(sam, Lot { parcel: "7-A" })
    longer = post(sam, Lot { parcel: "7-A1" })
    post(sam, Lot { parcel: "7a", region: "south" })
    expect column(ann.get("/inbox"), "standing") == "current current"

    post(sam, Lot { parcel: "7-A", acres: 1.0 })
    posted = sam.post("/posts", json.encode(Lot { parcel: "7 a" }))
    last = posted.text_at("id")
    expect posted.text_at("standing") == "current" and posted.text_at("latest") == last
    expect sam.get("/posts/{first}").text_at("standing") == "replaced"
    expect column(sam.get("/posts"), "standing") == "current replaced current current replaced"
    for list in [ann.get("/inbox"), ann.get("{search}/matches")] {
      expect column(list, "standing") == "current current replaced"
      expect column(list, "latest") == "{last} {longer} {last}"
    }
  })
}

test "separators don't tell two parcels apart, and leading zeros do" {
  with_server(() => {
    sam = hire_scout("sam")
    posted = ["12-3", "1-23", "01-23"].map(parcel => post(sam, Lot { parcel }))
    standings = posted.map(id => sam.get("/posts/{id}").text_at("standing"))
    expect standings == ["replaced", "current", "current"]
  })
}

test "a sold post stays where it was shown, and reaches the others if the sale falls through" {
  with_server(() => {
    (sam, sue) = (hire_scout("sam"), hire_scout("sue"))
    (ann, bob) = (hire_buyer("ann"), hire_buyer("bob"))
    save_search(ann, up_to_500k)
    id = post(sam, Lot { parcel: "A", price: 400_000 })
    shown_at = ann.get("/inbox").text_at("items.0.shown_at")
    expect ann.get("/inbox").json_at("items.0.set_at") == "null"

    wait(day)
    sold = set_standing(sue, id, "sold")
    expect sold.text_at("set_at").starts_with("2027-03-02")
    expect column(ann.get("/inbox"), "standing") == "sold"
    expect column(ann.get("/inbox"), "set_by") == "sue"
    expect ids(ann.get("/inbox?standing=current")) == []

    wait(day)
    expect set_standing(sam, id, "sold").body == sold.body
    save_search(bob, up_to_500k)
    expect ids(bob.get("/inbox")) == []

    expect set_standing(sam, id, "current").text_at("set_by") == "sam"
    expect ids(bob.get("/inbox")) == [id] and ids(ann.get("/inbox")) == [id]
    expect bob.get("/inbox").text_at("items.0.shown_at").starts_with("2027-03-03")
    expect ann.get("/inbox").text_at("items.0.shown_at") == shown_at
  })
}

test "posting a sold parcel again puts it on the market, and replaces the old post for good" {
  with_server(() => {
    (sam, ann, bob) = (hire_scout("sam"), hire_buyer("ann"), hire_buyer("bob"))
    save_search(ann, up_to_500k)
    first = post(sam, Lot { parcel: "7-1", price: 400_000 })
    set_standing(sam, first, "sold")
    second = post(sam, Lot { parcel: "7 1", price: 380_000 })
    expect ids(ann.get("/inbox")) == [second, first]
    expect column(ann.get("/inbox"), "standing") == "current replaced"
    expect sam.get("/posts/{first}").text_at("set_by") == "sam"
    for standing in ["current", "sold", "withdrawn"] {
      refusal = sam.put("/posts/{first}/standing", standing_body(standing))
      expect refusal.status() == 409 and refusal.contains(`"replaced"`)
    }

    set_standing(sam, second, "withdrawn")
    expect column(ann.get("/inbox"), "standing") == "withdrawn replaced"
    save_search(bob, up_to_500k)
    expect ids(bob.get("/inbox")) == []
  })
}

test "it takes a scout, a known post and one of three values to change a standing" {
  with_server(() => {
    (sam, ann) = (hire_scout("sam"), hire_buyer("ann"))
    id = post(sam, Lot { parcel: "A" })
    path = "/posts/{id}/standing"
    expect anonymous().put(path, standing_body("sold")).status() == 401
    for outsider in [ann, log_in("admin")] {
      for standing in ["sold", "current", "replaced"] {
        expect outsider.put(path, standing_body(standing)).status() == 403
      }
    }

    for body in [standing_body("replaced"), standing_body("gone"), `{"standing":null}`, "\{}"] {
      expect sam.put(path, body).status() == 400
    }

    expect sam.put("/posts/unknown/standing", standing_body("sold")).status() == 404
    expect sam.get("/posts/{id}").text_at("standing") == "current"
    expect set_standing(sam, id, "current").json_at("set_by") == "null"
  })
}

test "a new standing is refused for its caller, then its value, and then its post" {
  with_server(() => {
    (sam, ann) = (hire_scout("sam"), hire_buyer("ann"))
    replaced = post(sam, Lot { parcel: "12-3" })
    post(sam, Lot { parcel: "1-23" })
    expect ann.put("/posts/unknown/standing", standing_body("gone")).status() == 403
    expect sam.put("/posts/unknown/standing", standing_body("gone")).status() == 400
    expect sam.put("/posts/{replaced}/standing", standing_body("gone")).status() == 400
    expect sam.put("/posts/{replaced}/standing", standing_body("sold")).status() == 409
  })
}

test "each list of posts can be narrowed to any of the four standings, and to nothing else" {
  with_server(() => {
    (sam, ann) = (hire_scout("sam"), hire_buyer("ann"))
    (search, other) = (save_search(ann, up_to_500k), save_search(ann, up_to_500k))
    standings = ["current", "sold", "withdrawn", "replaced"]
    for standing in standings {
      for price in [400_000, 600_000] {
        parcel = "{standing}{price}"
        id = post(sam, Lot { parcel, price })
        expect ann.post("{if standing == "sold" { other } else { search }}/near-misses", "")
            .status()
          == 200
        if standing == "replaced" {
          post(sam, Lot { parcel, price: 900_000 })
        } else {
          set_standing(sam, id, standing)
        }
      }
    }

    for standing in standings {
      expect parcels(ann.get("/inbox?standing={standing}")) == "{standing}400000"
      expect parcels(ann.get("{search}/matches?standing={standing}")) == "{standing}400000"
      expect parcels(ann.get("/near-misses?standing={standing}")) == "{standing}600000"
      prices = column(sam.get("/posts?standing={standing}"), "price")
      expect prices
        == if standing == "current" { "900000 900000 600000 400000" } else { "600000 400000" }
    }

    for list in ["/posts", "{search}/matches", "/inbox", "/near-misses"] {
      for value in ["gone", "Sold", ""] {
        expect ann.get("{list}?standing={value}").status() == 400
      }
    }
  })
}

test "a list of one standing comes in full pages, after a restart" {
  with_server(() => {
    (sam, ann) = (hire_scout("sam"), hire_buyer("ann"))
    search = save_search(ann, up_to_500k)
    var sold = List<Text>()
    for i in 0..120 {
      id = post(sam, Lot { parcel: "{i}" })
      if i % 2 == 1 { sold.insert(0, id) }
    }

    for id in sold { set_standing(sam, id, "sold") }
    kill()
    start([])
    for list in ["/inbox", "/posts", "{search}/matches"] {
      first = ann.get("{list}?standing=sold&limit=50")
      expect ids(first) == sold[..50]
      rest = ann.get("{list}?standing=sold&limit=50&from={first.text_at("next")}")
      expect ids(rest) == sold[50..] and rest.json_at("next") == "null"
    }
  })
}
