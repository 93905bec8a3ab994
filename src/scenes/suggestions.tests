// Which changes a search is offered, and why.
import server/scenarios
import ./helpers {
  column, hire_buyer, hire_scout, ids, Lot, mark, parcels, post, priced, save_search, set_standing,
  up_to_500k, with_server,
}
import ./offers {
  best_offer, draw_and_mark, expect_loosening, expect_offers, mark_and_forget, noisy_search,
  quiet_search,
}

with scenarios

test "a useful near miss leads to a suggestion, until another search covers it" {
  with_server(() => {
    (sam, ann) = (hire_scout("sam"), hire_buyer("ann"))
    search = quiet_search(sam, ann)
    post(sam, Lot { parcel: "away", region: "south", acres: 9.0 })
    advice = ann.get("{search}/suggestions")
    expect advice.json_at("health.too_quiet") == "true" and advice.int_at("suggestions.size") == 1
    expect advice.json_at("suggestions.0.changes.0.to.requires") == `{"min_acres":8.00}`
    expect parcels(advice, "suggestions.0.gained") == "wanted unseen"
    expect advice.json_at("suggestions.0.gained.0.seen") == "true"
    expect advice.json_at("suggestions.0.gained.1.seen") == "false"
    expect parcels(advice, "suggestions.0.lost") == ""
    expect parcels(ann.get("{search}/matches")) == "match"

    save_search(ann, `[{"requires":{"max_acres":8}}]`)
    expect ann.get("{search}/suggestions").int_at("suggestions.size") == 0
  })
}

test "a search for lots isn't told to take a farm that was a near miss of another search" {
  with_server(() => {
    (sam, ann) = (hire_scout("sam"), hire_buyer("ann"))
    for i, acres in [0.5, 1.0, 1.5, 2.0, 40.0] { post(sam, Lot { parcel: "{i}", acres }) }
    farm = post(sam, Lot { parcel: "farm", acres: 450.0 })
    lots = save_search(ann, `[{"requires":{"max_acres":2}}]`)
    farms = save_search(ann, `[{"requires":{"min_acres":500}}]`)
    expect parcels(ann.post("{farms}/near-misses", "")) == "farm"
    mark(ann, farm, "useful")

    advice = ann.get("{lots}/suggestions")
    expect advice.json_at("health.too_quiet") == "false"
    expect advice.int_at("health.wanted_but_missed") == 0 and advice.int_at("suggestions.size") == 0
    expect_loosening(ann, farms, `{"min_acres":450.00}`, gaining: "farm")
  })
}

test "a maximum rises by up to half of its present value" {
  with_server(() => {
    (sam, ann) = (hire_scout("sam"), hire_buyer("ann"))
    mark_and_forget(sam, ann, "useful", [
      Lot { parcel: "A", acres: 3.0 },
      Lot { parcel: "B", acres: 3.01 },
    ])
    search = save_search(ann, `[{"requires":{"max_acres":2}}]`)
    expect_loosening(ann, search, `{"max_acres":3.00}`, gaining: "A")
    expect ann.post(best_offer(ann, search), "").status() == 200
    expect_loosening(ann, search, `{"max_acres":3.10}`, gaining: "B")
  })
}

test "a minimum falls by up to half of its present value" {
  with_server(() => {
    (sam, ann) = (hire_scout("sam"), hire_buyer("ann"))
    mark_and_forget(sam, ann, "useful", [50.0, 49.99, 1.0].map(acres => Lot {
      parcel: "{acres}",
      acres,
    }))

    search = save_search(ann, `[{"requires":{"min_acres":100}}]`)
    expect_loosening(ann, search, `{"min_acres":50.00}`, gaining: "50")
  })
}

test "a zoning is added only for a wanted post" {
  with_server(() => {
    (sam, ann) = (hire_scout("sam"), hire_buyer("ann"))
    search = save_search(ann, `[{"requires":{"zoning":["residential"]}}]`)
    mark(ann, post(sam, Lot { parcel: "homes" }), "not_useful")
    works = post(sam, Lot { parcel: "works", zoning: "industrial" })
    expect expect_offers(ann, search, []).json_at("health.too_noisy") == "true"

    expect ids(ann.post("{search}/near-misses", "")) == [works]
    mark(ann, works, "useful")
    advice = expect_offers(ann, search, [`{"zoning":["industrial"]}`])
    expect parcels(advice, "suggestions.0.gained") == "works"
    expect parcels(advice, "suggestions.0.lost") == "homes"
  })
}

test "a search that's only too quiet isn't told to give up its matches" {
  multifamily = each(101, 1)
  with_server(() => {
    (sam, ann) = (hire_scout("sam"), hire_buyer("ann"))
    search = save_search(ann, `[{"requires":{"zoning":["residential","multifamily"]}}]`)
    for i in 0..3 { mark(ann, post(sam, Lot { parcel: "R{i}" }), "useful") }
    for i in 0..multifamily {
      id = post(sam, Lot { parcel: "M{i}", zoning: "multifamily" })
      if i == 0 { mark(ann, id, "not_useful") }
    }

    draw_and_mark(sam, ann, search, Lot { parcel: "mixed", zoning: "mixed_use" }, "useful")
    advice = expect_offers(ann, search, [`{"zoning":["residential","multifamily","mixed_use"]}`])
    expect advice.json_at("health.too_quiet") == "true"
    expect advice.json_at("health.too_noisy") == "false"
    expect parcels(advice, "suggestions.0.gained") == "mixed"
    expect parcels(advice, "suggestions.0.lost") == ""
  })
}

test "removing an unwanted post earns nothing until the search is too noisy" {
  with_server(() => {
    (sam, ann) = (hire_scout("sam"), hire_buyer("ann"))
    search = save_search(ann, up_to_500k)
    for i in 0..3 {
      mark(ann, post(sam, Lot { parcel: "{i}", price: 400_000 }), "useful")
    }

    mark(ann, post(sam, Lot { parcel: "A", price: 300_000 }), "not_useful")
    draw_and_mark(sam, ann, search, Lot { parcel: "B", price: 510_000 }, "not_useful")
    draw_and_mark(sam, ann, search, Lot { parcel: "C", price: 520_000 }, "useful")
    expect_offers(ann, search, [])

    mark(ann, post(sam, Lot { parcel: "D", price: 300_000 }), "not_useful")
    advice = expect_offers(ann, search, [`{"max_price":500000} {"min_price":310000}`])
    expect advice.json_at("health.too_noisy") == "true"
  })
}

test "a useful parcel that's posted again under another spelling isn't dropped" {
  with_server(() => {
    (sam, ann) = (hire_scout("sam"), hire_buyer("ann"))
    search = save_search(ann)
    mark(ann, post(sam, Lot { parcel: "12-A" }), "useful")
    mark(ann, post(sam, Lot { parcel: "dud", price: 700_000 }), "not_useful")
    expect parcels(ann.get("{search}/suggestions"), "suggestions.0.lost") == "dud"

    post(sam, Lot { parcel: "12 a", price: 750_000 })
    advice = ann.get("{search}/suggestions")
    expect advice.json_at("health.too_noisy") == "true" and advice.int_at("suggestions.size") == 0
  })
}

test "a useful mark doesn't protect the same land under a padded number" {
  with_server(() => {
    (sam, ann) = (hire_scout("sam"), hire_buyer("ann"))
    search = save_search(ann, "[]")
    mark(ann, post(sam, Lot { parcel: "1-23", price: 400_000 }), "useful")
    mark(ann, post(sam, Lot { parcel: "dud", price: 440_000 }), "not_useful")
    post(sam, Lot { parcel: "01-23", price: 450_000 })
    advice = expect_offers(ann, search, [`{"max_price":430000}`])
    expect parcels(advice, "suggestions.0.lost") == "dud 01-23"
  })
}

test "a search learns as much from sold land" {
  with_server(() => {
    (sam, ann) = (hire_scout("sam"), hire_buyer("ann"))
    (search, posted) = noisy_search(sam, ann)
    before = ann.get("{search}/suggestions")
    for id in posted[2..] { set_standing(sam, id, "sold") }

    advice = ann.get("{search}/suggestions")
    expect advice.json_at("health") == before.json_at("health")
    expect advice.int_at("health.useful") == 1 and advice.int_at("health.not_useful") == 2
    expect column(advice, "id", "suggestions") == column(before, "id", "suggestions")
    floor = `{"requires":{"min_price":510000},"essential":false}`
    cap = `{"requires":{"max_price":690000},"essential":false}`
    expect advice.int_at("suggestions.size") == 3
    for i, conditions in ["[{floor},{cap}]", "[{cap}]", "[{floor}]"] {
      expect advice.json_at("suggestions.{i}.conditions") == conditions
      expect not parcels(advice, "suggestions.{i}.lost").contains("600000")
    }
  })
}

test "a useful post pulls a limit up even once it's replaced, until its mark is cleared" {
  with_server(() => {
    (sam, ann) = (hire_scout("sam"), hire_buyer("ann"))
    search = save_search(ann, up_to_500k)
    first = draw_and_mark(sam, ann, search, Lot { parcel: "A", price: 740_000 }, "useful")
    second = post(sam, Lot { parcel: "A", price: 490_000 })
    expect ids(ann.get("/inbox")) == [second]
    advice = expect_offers(ann, search, [`{"max_price":740000}`])
    expect column(advice, "id", "suggestions.0.gained") == first
    expect column(advice, "standing", "suggestions.0.gained") == "replaced"

    expect ann.delete("/marks/{first}").status() == 204
    expect_offers(ann, search, [])
  })
}

test "the one helpful price is found among many, and no utility is dropped for nothing" {
  has_dry_posts = each(true, false)
  with_server(() => {
    (sam, ann) = (hire_scout("sam"), hire_buyer("ann"))
    both = List.filled_by(31, i => 501_000 + 1_000 * i)
    mark_and_forget(sam, ann, "useful", priced(both + [532_000, 533_000], Lot { parcel: "A" }))
    mark_and_forget(sam, ann, "not_useful", priced(both + [533_000, 533_000], Lot { parcel: "B" }))
    if has_dry_posts {
      mark_and_forget(sam, ann, "useful", priced([540_000], Lot { parcel: "C", utilities: [] }))
      duds = priced([540_000, 540_000], Lot { parcel: "D", utilities: [] })
      mark_and_forget(sam, ann, "not_useful", duds)
    }

    search =
      save_search(ann, `[{"requires":{"max_price":500000}},{"requires":{"utility":"water"}}]`)
    advice = expect_offers(ann, search, [`{"max_price":532000} {"utility":"water"}`])
    expect advice.int_at("suggestions.0.gained.size") == 63
    expect advice.int_at("suggestions.0.lost.size") == 0
  })
}

test "marking posts that are far out of reach doesn't hide a change to two conditions" {
  far_count = each(0, 199)
  with_server(() => {
    (sam, ann) = (hire_scout("sam"), hire_buyer("ann"))
    liked = [
      Lot { parcel: "A", acres: 25.0, price: 300_000 },
      Lot { parcel: "B", acres: 15.0, price: 600_500 },
    ]
    prices = List.filled_by(far_count, i => 501_000 + 1_000 * i)
    far = priced(prices, Lot { parcel: "D", acres: 1.0 })
    mark_and_forget(sam, ann, "useful", liked)
    mark_and_forget(
      sam,
      ann,
      "not_useful",
      far + [Lot { parcel: "C", acres: 16.0, price: 600_600 }],
    )
    search = save_search(ann, `[{"requires":{"min_acres":20}},{"requires":{"max_price":2000000}}]`)
    expect_offers(ann, search, [`{"min_acres":15.00} {"max_price":600599}`])
  })
}
