// Saving searches, and marking the posts that they bring.
import server/scenarios
import ./helpers {
  hire_buyer, hire_scout, Lot, mark, parcels, post, save_search, search_body, with_server,
}

with scenarios

test "a search matches posts in its region, and only its buyer can see or delete it" {
  with_server(() => {
    (sam, ann, bo) = (hire_scout("sam"), hire_buyer("ann"), hire_buyer("bo"))
    post(sam, Lot { parcel: "fits" })
    post(sam, Lot { parcel: "small", acres: 9.99 })
    post(sam, Lot { parcel: "away", region: "south" })
    search = save_search(ann)
    expect parcels(ann.get("{search}/matches")) == "fits"
    expect ann.get(search).json_at("conditions.2.essential") == "true"

    expect sam.post("/searches", search_body()).status() == 403
    expect bo.get("/searches").int_at("items.size") == 0
    expect bo.get(search).status() == 404 and bo.delete(search).status() == 404
    expect ann.get("/searches").int_at("items.size") == 1
    expect ann.delete(search).status() == 204
    expect ann.get(search).status() == 404
  })
}

test "a search that makes no sense is refused" {
  with_server(() => {
    ann = hire_buyer("ann")
    for conditions in [
      `[{"requires":{"min_acres":10}},{"requires":{"max_acres":5}}]`,
      `[{"requires":{"max_price":10}},{"requires":{"max_price":5}}]`,
      `[{"requires":{"zoning":[]}}]`,
      `[{"requires":{"min_acres":1,"max_acres":5}}]`,
      `[{"requires":{"utility":"water"},"esential":true}]`,
    ] {
      expect ann.post("/searches", search_body(conditions)).status() == 400
    }
  })
}

test "a search's name has 1 to 200 bytes" {
  with_server(() => {
    ann = hire_buyer("ann")
    longest = "é".repeat(100)
    for (name, status) in [(longest, 201), (longest + "a", 400), ("", 400)] {
      expect ann.post("/searches", search_body().replace("Lots", name)).status() == status
    }
  })
}

test "a buyer can mark a post that they were shown, and change their mind" {
  with_server(() => {
    (sam, ann, bo) = (hire_scout("sam"), hire_buyer("ann"), hire_buyer("bo"))
    for buyer in [ann, bo] { save_search(buyer) }
    shown = post(sam, Lot { parcel: "A" })
    unseen = post(sam, Lot { parcel: "B", acres: 1.0 })
    expect ann.put("/marks/{unseen}", `{"mark":"useful"}`).status() == 404

    for verdict in ["useful", "not_useful"] {
      mark(ann, shown, verdict)
      expect ann.get("/inbox").text_at("items.0.mark") == verdict
      expect bo.get("/inbox").json_at("items.0.mark") == "null"
    }

    expect ann.delete("/marks/{shown}").status() == 204
    expect ann.get("/inbox").json_at("items.0.mark") == "null"
  })
}
