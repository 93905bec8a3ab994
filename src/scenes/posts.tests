// Making posts, and reading them.
import json
import server/scenarios { kill, start }
import ./helpers { hire_buyer, hire_scout, Lot, parcels, post, set_roles, sign_up, with_server }

with scenarios

test "a post outlasts a crash, and lists come newest first, in pages" {
  with_server(() => {
    sam = hire_scout("sam")
    id = post(sam, Lot { parcel: "A", acres: 12.25, utilities: ["gas", "water", "gas"] })
    for parcel in ["B", "C"] { post(sam, Lot { parcel }) }

    kill()
    start([])
    expect sam.get("/posts/{id}").json_at("acres") == "12.25"
    expect sam.get("/posts/{id}").json_at("utilities") == `["water","gas"]`
    first = sam.get("/posts?limit=2")
    expect parcels(first) == "C B"
    expect parcels(sam.get("/posts?from={first.text_at("next")}")) == "A"
  })
}

test "a post with impossible facts is refused" {
  with_server(() => {
    sam = hire_scout("sam")
    for lot in [
      Lot { parcel: "--" },
      Lot { parcel: "A", region: "North" },
      Lot { parcel: "A", acres: 0.0 },
      Lot { parcel: "A", acres: 1.005 },
      Lot { parcel: "A", price: -1 },
      Lot { parcel: "A", zoning: "lunar" },
      Lot { parcel: "A", utilities: ["steam"] },
    ] {
      expect sam.post("/posts", json.encode(lot)).status() == 400
    }
  })
}

test "a note, a parcel number and a region have their limits in bytes" {
  (extra, status) = each(("", 201), ("a", 400))
  with_server(() => {
    sam = hire_scout("sam")
    for lot in [
      Lot { parcel: "A", note: "é".repeat(1_000) + extra },
      Lot { parcel: "a".repeat(60) + extra },
      Lot { parcel: "A", region: "a".repeat(60) + extra },
    ] {
      expect sam.post("/posts", json.encode(lot)).status() == status
    }
  })
}

test "a page's limit is from 1 to 200" {
  with_server(() => {
    sam = hire_scout("sam")
    statuses = [0, 1, 200, 201].map(limit => sam.get("/posts?limit={limit}").status())
    expect statuses == [400, 200, 200, 400]
  })
}

test "it takes a scout to post, and a role to read posts" {
  with_server(() => {
    (sam, ann, stranger) = (hire_scout("sam"), hire_buyer("ann"), sign_up("eve"))
    id = post(sam, Lot { parcel: "A" })
    expect ann.post("/posts", json.encode(Lot { parcel: "B" })).status() == 403
    expect ann.get("/posts/{id}").status() == 200

    set_roles("sam")
    for outsider in [stranger, sam] {
      expect outsider.get("/posts").status() == 403
      expect outsider.get("/posts/{id}").status() == 403
      expect outsider.post("/posts", json.encode(Lot { parcel: "B" })).status() == 403
    }
  })
}
