// Which near misses a search gets each week.
import tasks
import server/scenarios { day, wait }
import ./helpers {
  column, hire_buyer, hire_scout, ids, Lot, mark, parcels, post, post_all, priced, save_search,
  set_roles, set_standing, sign_up, up_to_500k, with_server,
}
import ./offers { expect_loosening }

with scenarios

test "a search gets three new near misses a week, however often its buyer asks" {
  with_server(() => {  // The scene starts on Monday, March 1.
    (sam, ann) = (hire_scout("sam"), hire_buyer("ann"))
    draw = "{save_search(ann)}/near-misses"
    post(sam, Lot { parcel: "match" })
    post(sam, Lot { parcel: "dry", utilities: [] })
    post(sam, Lot { parcel: "away", region: "south", acres: 9.9 })
    post(sam, Lot { parcel: "A5", acres: 5.0 })
    expect parcels(ann.post(draw, "")) == "A5"

    for acres in 6..=9 { post(sam, Lot { parcel: "A{acres}", acres: F64(acres) }) }
    replies = simulate(only: [], () => tasks.map_index(2, _ => ann.post(draw, "")))
    for reply in replies { expect parcels(reply) == "A5 A9 A8" }

    wait(day * 6)
    expect parcels(ann.post(draw, "")) == "A5 A9 A8"
    wait(day)
    next_week = ann.post(draw, "")
    expect next_week.text_at("week_of") == "2027-03-08" and parcels(next_week) == "A7 A6"
    expect parcels(ann.get("/near-misses")) == "A6 A7 A8 A9 A5"
    expect parcels(ann.get("/inbox")) == "match"
  })
}

test "two draws at once share the week's three near misses" {
  with_server(() => {
    ann = sign_up("ann")
    set_roles("ann", scout: true, buyer: true)
    draw = "{save_search(ann)}/near-misses"
    for acres in 6..=9 { post(ann, Lot { parcel: "A{acres}", acres: F64(acres) }) }
    replies = simulate(only: [], () => tasks.map_index(2, _ => ann.post(draw, "")))
    for reply in replies { expect parcels(reply) == "A9 A8 A7" }
  })
}

test "of equally near posts that are sent at once, the newest are the near misses" {
  with_server(() => {
    (sam, ann) = (hire_scout("sam"), hire_buyer("ann"))
    draw = "{save_search(ann)}/near-misses"
    _ = tasks.map_index(4, i => post(sam, Lot { parcel: "{i}", acres: 9.0 }))
    expect parcels(ann.post(draw, "")) == parcels(ann.get("/posts?limit=3"))
  })
}

test "a parcel's old prices aren't near misses" {
  falls_within_limit = each(false, true)
  with_server(() => {
    (sam, ann) = (hire_scout("sam"), hire_buyer("ann"))
    draw = "{save_search(ann, up_to_500k)}/near-misses"
    for price in [560_000, 540_000] { post(sam, Lot { parcel: "77-1", price }) }
    third = post(sam, Lot { parcel: "77-1", price: 520_000 })
    others = [
      post(sam, Lot { parcel: "88-1", price: 600_000 }),
      post(sam, Lot { parcel: "99-1", price: 700_000 }),
    ]

    if falls_within_limit {
      fourth = post(sam, Lot { parcel: "77-1", price: 490_000 })
      expect ids(ann.post(draw, "")) == others and ids(ann.get("/inbox")) == [fourth]
    } else {
      expect ids(ann.post(draw, "")) == [third, others[0], others[1]]
    }
  })
}

test "a parcel whose latest post is too far off gives no near miss, however it's spelled" {
  with_server(() => {
    (sam, ann) = (hire_scout("sam"), hire_buyer("ann"))
    draw = "{save_search(ann, up_to_500k)}/near-misses"
    post(sam, Lot { parcel: "77-1", price: 510_000 })
    post(sam, Lot { parcel: "77 1", price: 900_000 })
    expect parcels(ann.post(draw, "")) == ""
  })
}

test "a parcel takes one of a search's places in a week, and its new price waits for the next" {
  with_server(() => {
    (sam, ann) = (hire_scout("sam"), hire_buyer("ann"))
    draw = "{save_search(ann, up_to_500k)}/near-misses"
    first = post(sam, Lot { parcel: "77-1", price: 560_000 })
    expect ids(ann.post(draw, "")) == [first]
    second = post(sam, Lot { parcel: "77-1", price: 540_000 })
    expect ids(ann.post(draw, "")) == [first]

    wait(day * 7)
    expect ids(ann.post(draw, "")) == [second]
    expect ids(ann.get("/near-misses")) == [second, first]
  })
}

test "a parcel's place is taken only in that search, and another region's post doesn't replace it" {
  with_server(() => {
    (sam, ann) = (hire_scout("sam"), hire_buyer("ann"))
    (one, other) = (save_search(ann, up_to_500k), save_search(ann, up_to_500k))
    post(sam, Lot { parcel: "77-1", price: 560_000 })
    expect parcels(ann.post("{one}/near-misses", "")) == "77-1"
    post(sam, Lot { parcel: "77 1", price: 540_000 })
    post(sam, Lot { parcel: "771", price: 520_000, region: "south" })
    expect parcels(ann.post("{one}/near-misses", "")) == "77-1"
    expect parcels(ann.post("{other}/near-misses", "")) == "77 1"
  })
}

test "only current posts are drawn, and one that's then sold keeps its place" {
  with_server(() => {
    (sam, ann) = (hire_scout("sam"), hire_buyer("ann"))
    search = save_search(ann, up_to_500k)
    posted = post_all(sam, priced([510_000, 520_000, 530_000, 540_000, 550_000]))
    set_standing(sam, posted[0], "withdrawn")
    expect parcels(ann.post("{search}/near-misses", "")) == "520000 530000 540000"

    set_standing(sam, posted[1], "sold")
    again = ann.post("{search}/near-misses", "")
    expect parcels(again) == "520000 530000 540000"
    expect column(again, "standing") == "sold current current"

    mark(ann, posted[1], "useful")
    expect_loosening(ann, search, `{"max_price":520000}`, gaining: "510000 520000")
    advice = ann.get("{search}/suggestions")
    expect column(advice, "standing", "suggestions.0.gained") == "withdrawn sold"
  })
}

test "one buyer's near miss can still reach another's inbox" {
  with_server(() => {
    (sam, ann, bob) = (hire_scout("sam"), hire_buyer("ann"), hire_buyer("bob"))
    draw = "{save_search(ann, up_to_500k)}/near-misses"
    save_search(bob, up_to_500k)
    post(sam, Lot { parcel: "A", price: 520_000 })
    expect parcels(ann.post(draw, "")) == "A"
    expect parcels(bob.get("/near-misses")) == ""

    save_search(bob, `[{"requires":{"max_price":600000}}]`)
    expect parcels(bob.get("/inbox")) == "A"
  })
}
