// These tests break each rule in `State.rules` on purpose. The routes never do, so nothing else
// would notice if a rule were weakened or removed.

// Sam is a scout, and Ann and Bo are buyers.
fn staffed() -> State {
  var state = State {}
  state.roles.put("sam", Roles { scout: true, buyer: false })
  for name in ["ann", "bo"] { state.roles.put(name, Roles { scout: false, buyer: true }) }
  state
}

fn is_allowed(before: State, user_id: Str, make_edit: fn(edit State)) -> Bool {
  role = if user_id == "admin" { admin_role } else { 0 }
  var after = copy before, tx = saved_state.fake_tx(user_id, Moment.epoch(), role)
  make_edit(edit after)
  saved_state.run_rules(before, after, edit tx)
  tx.broken_rule is none
}

test "only an admin gives or takes a role" {
  both = Roles { scout: true, buyer: true }
  expect is_allowed(staffed(), "admin", state => state.roles.put("ann", both))
  expect not is_allowed(staffed(), "ann", state => state.roles.put("ann", both))
  expect not is_allowed(staffed(), "ann", state => state.roles.remove("bo"))
}

fn post_by(scout: Str, region: Region = "north", price: land.Dollars = 500) -> Post {
  facts = Facts { acres: 10, price, zoning: :residential, utilities: [] }
  Post { scout, posted_at: Moment.epoch(), region, parcel: "A", facts, note: "" }
}

test "only a scout posts, and in their own name" {
  expect is_allowed(staffed(), "sam", state => state.posts.put("1", post_by("sam")))
  expect not is_allowed(staffed(), "ann", state => state.posts.put("1", post_by("ann")))
  expect not is_allowed(staffed(), "ann", state => state.posts.put("1", post_by("sam")))
}

test "a post never changes" {
  var before = staffed()
  before.posts.put("1", post_by("sam"))
  expect not is_allowed(before, "sam", state => state.posts.put("1", post_by("sam", price: 1)))
  expect not is_allowed(before, "sam", state => state.posts.remove("1"))
}

test "only a scout changes a post's standing" {
  user = each("sam", "ann", "admin", "")
  sold = StandingChange { to: :sold, set_by: user, set_at: Moment.epoch() }
  var before = staffed()
  before.posts.put("1", post_by("sue"))
  expect is_allowed(before, user, state => state.standings.put("1", sold)) == (user == "sam")
  before.standings.put("1", sold)
  expect is_allowed(before, user, state => state.standings.remove("1")) == (user == "sam")
}

test "a region or a scout has at most 50,000 posts" {
  var before = staffed()
  earlier = each(post_by("sue"), post_by("sam", "south"))
  for i in 1..50_000 { before.posts.put("{i}", earlier) }
  expect is_allowed(before, "sam", state => state.posts.put("new", post_by("sam")))
  before.posts.put("last", earlier)
  expect not is_allowed(before, "sam", state => state.posts.put("new", post_by("sam")))
}

fn put_search(edit state: State, buyer: Str, id: Str, conditions: [Condition] = []) {
  search = Search { name: "Lots", region: "north", conditions }
  state.searches.put((buyer, id), Private(buyer, search))
}

test "only its buyer changes a search" {
  var before = staffed()
  put_search(edit before, "ann", "s")
  expect is_allowed(before, "ann", state => state.searches.remove(("ann", "s")))
  expect not is_allowed(before, "bo", state => state.searches.remove(("ann", "s")))
  expect not is_allowed(before, "bo", state => put_search(edit state, "ann", "t"))

  anns = before.searches.get(("ann", "s")) else panic("it was just saved")
  expect not is_allowed(before, "bo", state => state.searches.put(("bo", "s"), anns))
}

test "a buyer has at most 100 searches" {
  count = each(100, 101)
  fits = is_allowed(staffed(), "ann", state => {
    for i in 0..count { put_search(edit state, "ann", "{i}") }
  })

  expect fits == (count == 100)
}

fn put_sighting(edit state: State, post: Str, channel: Channel = :inbox, order: Str = "1") {
  sighting = Sighting { channel, search: "s", at: Moment.epoch(), order }
  state.sightings.put(("ann", post), Private("ann", sighting))
}

// Ann's search matches the post "cheap", and not the post "dear".
fn searching() -> State {
  var state = staffed()
  put_search(edit state, "ann", "s", [Condition { requires: :max_price(600), essential: true }])
  state.posts.put("cheap", post_by("sam"))
  state.posts.put("dear", post_by("sam", price: 700))
  state
}

test "a buyer is shown a post only once" {
  var before = searching()
  put_sighting(edit before, "cheap", each(Channel.all))
  expect not is_allowed(before, "ann", state => put_sighting(edit state, "cheap", order: "2"))
  expect not is_allowed(before, "ann", state => state.sightings.remove(("ann", "cheap")))
}

test "a post goes to the inbox only if it matches the buyer's search" {
  expect is_allowed(searching(), "sam", state => put_sighting(edit state, "cheap"))
  expect not is_allowed(searching(), "sam", state => put_sighting(edit state, "dear"))
  expect not is_allowed(searching(), "sam", state => put_sighting(edit state, "missing"))
}

test "only its buyer records a near miss" {
  user = each("ann", "bo", "sam", "admin", "")
  is_recorded = is_allowed(searching(), user, state => put_sighting(edit state, "dear", :near_miss))
  expect is_recorded == (user == "ann")
}

fn put_mark(edit state: State, post: Str, mark: Mark = :useful) {
  state.marks.put(("ann", post), Private("ann", mark))
}

test "only a buyer who was shown a post marks it" {
  var before = searching()
  put_sighting(edit before, "cheap")
  expect is_allowed(before, "ann", state => put_mark(edit state, "cheap"))
  expect not is_allowed(before, "bo", state => put_mark(edit state, "cheap"))
  expect not is_allowed(before, "ann", state => put_mark(edit state, "dear"))
}

fn may_cap_price(before: State, price: land.Dollars) -> Bool {
  capped = [Condition { requires: :max_price(price), essential: true }]
  is_allowed(before, "ann", state => put_search(edit state, "ann", "s", capped))
}

test "a changed search keeps its essentials and its useful parcels" {
  var before = searching()
  expect may_cap_price(before, 499) and not may_cap_price(before, 601)
  put_mark(edit before, "cheap")
  expect may_cap_price(before, 500) and not may_cap_price(before, 499)
}

test "a useful mark protects the parcel's other posts, for that buyer and in that region" {
  (buyer, region, parcel, mark, protects) = each(
    ("ann", "north", "a-", Mark.useful, true),
    ("bo", "north", "a-", Mark.useful, false),
    ("ann", "south", "a-", Mark.useful, false),
    ("ann", "north", "B", Mark.useful, false),
    ("ann", "north", "a-", Mark.not_useful, false),
  )

  // The marked post doesn't match, so all that's at stake is "cheap", a post of parcel "A".
  var before = searching()
  before.posts.put("marked", Post { ..post_by("sam", region, price: 900), parcel })
  before.marks.put((buyer, "marked"), Private(buyer, mark))
  expect may_cap_price(before, 500) and may_cap_price(before, 499) != protects
}
