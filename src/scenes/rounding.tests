// When a suggestion has round figures, and when it keeps its exact ones.
import json
import server/scenarios
import ./helpers {
  column, hire_buyer, hire_scout, Lot, mark, parcels, post, post_all, priced, save_search,
  up_to_500k, with_server,
}
import ./offers { best_offer, draw_and_mark, expect_loosening, expect_offers, noisy_search }

with scenarios

test "a round figure is what's shown, listed, saved and delivered by" {
  with_server(() => {
    (sam, ann) = (hire_scout("sam"), hire_buyer("ann"))
    search = save_search(ann, up_to_500k)
    draw_and_mark(sam, ann, search, Lot { parcel: "512500", price: 512_500 }, "useful")
    posted = post_all(sam, priced([520_000, 520_001]))
    expect_loosening(ann, search, `{"max_price":520000}`, gaining: "512500 520000")

    expect ann.post(best_offer(ann, search), "").json_at("delivered") == json.encode([posted[0]])
    expect column(ann.get(search), "requires", "conditions") == `{"max_price":520000}`
    expect parcels(ann.get("/inbox")) == "520000"
  })
}

test "a limit that a suggestion doesn't change isn't rounded" {
  with_server(() => {
    (sam, ann) = (hire_scout("sam"), hire_buyer("ann"))
    search = save_search(ann, `[{"requires":{"min_acres":20}},{"requires":{"max_price":512345}}]`)
    draw_and_mark(sam, ann, search, Lot { parcel: "A", acres: 14.59, price: 400_000 }, "useful")
    offered = `{"min_acres":14.00} {"max_price":512345}`
    expect_offers(ann, search, [offered])
    expect ann.post(best_offer(ann, search), "").status() == 200
    expect column(ann.get(search), "requires", "conditions") == offered
  })
}

test "acres are rounded to two significant digits, wherever the point is" {
  (limit, acres, offered) = each(
    (`{"min_acres":10}`, 9.99, `{"min_acres":9.90}`),
    (`{"min_acres":0.5}`, 0.37, `{"min_acres":0.37}`),
    (`{"max_acres":90}`, 99.01, `{"max_acres":100.00}`),
  )

  with_server(() => {
    (sam, ann) = (hire_scout("sam"), hire_buyer("ann"))
    search = save_search(ann, "[\{\"requires\":{limit}}]")
    draw_and_mark(sam, ann, search, Lot { parcel: "A", acres }, "useful")
    expect_loosening(ann, search, offered, gaining: "A")
  })
}

test "an added minimum rounds up and an added maximum down, in the order of their exact figures" {
  with_server(() => {
    (sam, ann) = (hire_scout("sam"), hire_buyer("ann"))
    (search, _) = noisy_search(sam, ann)
    (floor, cap) = (`{"min_price":510000}`, `{"max_price":690000}`)
    expect_offers(ann, search, ["{floor} {cap}", cap, floor])
  })
}

test "a round figure may lose an unmarked post, which is listed" {
  with_server(() => {
    (sam, ann) = (hire_scout("sam"), hire_buyer("ann"))
    search = save_search(ann, "[]")
    posted = post_all(sam, priced([300_000, 995_000, 1_000_000]))
    mark(ann, posted[0], "useful")
    mark(ann, posted[2], "not_useful")
    advice = expect_offers(ann, search, [`{"max_price":990000}`])
    expect parcels(advice, "suggestions.0.lost") == "995000 1000000"

    // Once that post is useful, only the exact figure is safe.
    stale = best_offer(ann, search)
    mark(ann, posted[1], "useful")
    expect ann.post(stale, "").status() == 409
    expect_offers(ann, search, [`{"max_price":999999}`])
    expect ann.post(best_offer(ann, search), "").status() == 200
    expect parcels(ann.get("{search}/matches")) == "995000 300000"
  })
}

test "rounding can leave one of two changes with nothing to do" {
  with_server(() => {
    (sam, ann) = (hire_scout("sam"), hire_buyer("ann"))
    search = save_search(ann, "[]")
    mark(ann, post(sam, Lot { parcel: "A", price: 600_000 }), "useful")
    mark(ann, post(sam, Lot { parcel: "B", price: 695_000, utilities: ["sewer"] }), "not_useful")
    post(sam, Lot { parcel: "C", price: 697_000 })
    mark(ann, post(sam, Lot { parcel: "D", price: 700_000 }), "not_useful")
    (cap, water) = (`{"max_price":690000}`, `{"utility":"water"}`)
    advice = expect_offers(ann, search, ["{cap} {water}", cap, water])
    expect [0, 1, 2].map(i => parcels(advice, "suggestions.{i}.lost")) == ["B C D", "B C D", "B"]
  })
}

test "a figure stays exact if the round one would let in an unwanted post" {
  with_server(() => {
    (sam, ann) = (hire_scout("sam"), hire_buyer("ann"))
    search = save_search(ann, up_to_500k)
    draw_and_mark(sam, ann, search, Lot { parcel: "A", price: 512_500 }, "useful")
    draw_and_mark(sam, ann, search, Lot { parcel: "B", price: 518_000 }, "not_useful")
    expect_loosening(ann, search, `{"max_price":512500}`, gaining: "A")
  })
}

test "a figure stays exact if nothing would match the round one" {
  with_server(() => {
    (sam, ann) = (hire_scout("sam"), hire_buyer("ann"))
    search = save_search(ann, "[]")
    mark(ann, post_all(sam, priced([695_000, 700_000]))[1], "not_useful")
    expect_offers(ann, search, [`{"max_price":699999}`])
  })
}

test "a figure stays exact if the round one would loosen its limit by more than half" {
  with_server(() => {
    (sam, ann) = (hire_scout("sam"), hire_buyer("ann"))
    search = save_search(ann, `[{"requires":{"max_price":350000}}]`)
    draw_and_mark(sam, ann, search, Lot { parcel: "A", price: 524_000 }, "useful")
    expect_loosening(ann, search, `{"max_price":524000}`, gaining: "A")
    expect ann.post(best_offer(ann, search), "").status() == 200
  })
}
