// Plays random years against the server, and checks each reply against a plain model that's written
// from the spec and calls none of the server's code. Values are few, so that ties are common.
import json { Json }
import random { Rng }
import server/scenarios { hour, Reply, TestClient, wait }
import ./helpers { hire_buyer, hire_scout, log_in, Lot, post, standing_body, with_key }

type Need =
  | min_acres(F64)
  | max_acres(F64)
  | min_price(Int)
  | max_price(Int)
  | zoning(List<Text>)
  | utility(Text)

data Term is Json { requires: Need, essential: Bool }
data Search is Json { name: Text, region: Text, conditions: List<Term> }
data Searches is Json { items: List<Search> }
data Item is Json { id: Text, mark: Text?, standing: Text, latest: Text, set_by: Text? }
data Items is Json { items: List<Item> }

data Listed {
  id: Text,
  parcel: Text,
  acres: F64,
  price: Int,
  standing: Text,
  mark: Text?,
  seen: Bool,
}

data Change { from: Term?, to: Term? }

data Offer {
  id: Text,
  changes: List<Change>,
  conditions: List<Term>,
  gained: List<Listed>,
  lost: List<Listed>,
}

data Health {
  too_quiet: Bool,
  too_noisy: Bool,
  recent_matches: Int,
  useful: Int,
  not_useful: Int,
  wanted_but_missed: Int,
}

data Advice is Json { health: Health, suggestions: List<Offer> }
data Acceptance is Json { search: Search, delivered: List<Text> }

const week = 168  // hours

const standings: List<Text> = ["current", "sold", "withdrawn", "replaced"]
const zonings: List<Text> = ["residential", "mixed_use", "industrial"]

fn meets(lot: Lot, need: Need) -> Bool {
  match need {
    :min_acres(acres) => not lot.acres < acres
    :max_acres(acres) => not lot.acres > acres
    :min_price(price) => not lot.price < price
    :max_price(price) => not lot.price > price
    :zoning(names) => names.any(name => name == lot.zoning)
    :utility(name) => lot.utilities.any(other => other == name)
  }
}

fn Search.fits(self, lot: Lot) -> Bool {
  lot.region == @region and @conditions.all(term => meets(lot, term.requires))
}

fn Search.essentials(self) -> Search {
  Search { ..self, conditions: @conditions.filter(term => term.essential) }
}

// How far a lot is from a need that it misses, in hundredths of a percent.
fn shortfall(lot: Lot, need: Need) -> Int {
  (limit, actual) = match need {
    :min_acres(acres) | :max_acres(acres) => (hundredths(acres), hundredths(lot.acres))
    :min_price(price) | :max_price(price) => (price, lot.price)
    :zoning(_) | :utility(_) => return 2_500
  }

  (10_000 * (limit - actual).abs()).ceil_div(limit)
}

fn hundredths(acres: F64) -> Int {
  (acres * 100.0).round().to_int() else panic("lots are small")
}

// Returns none unless the lot is a near miss.
fn Search.distance(self, lot: Lot) -> Int? {
  gaps = @conditions
    .filter(term => not meets(lot, term.requires))
    .map(term => shortfall(lot, term.requires))
  if @essentials().fits(lot) and 1 <= gaps.size <= 2 and gaps.all(gap => gap <= 5_000) {
    gaps.sum()
  } else {
    none
  }
}

fn random_region(edit rng: Rng) -> Text {
  if rng.below(8) == 0 { "south" } else { "north" }
}

// Searches start with a minimum of 6 acres and a maximum price of 7. Most lots are close to those,
// and the rest are on either side of half again. Some sizes are odd, and close enough together for
// rounding to pass over one.
const round_sizes: List<F64> = [2.0, 3.0, 4.0, 4.0, 5.0, 5.0, 6.0, 6.0, 7.0, 7.0, 8.0, 8.0]
const sizes: List<F64> = round_sizes + [4.03, 4.07, 5.03, 5.07, 6.95, 7.05]
const prices: List<Int> = [4, 4, 5, 5, 6, 6, 7, 7, 8, 8, 10, 11]

// A parcel's number is spelled in two ways, as in "A-7" and "a7".
fn random_lot(edit rng: Rng) -> Lot {
  prefix = if rng.below(2) == 0 { "A-" } else { "a" }
  Lot {
    parcel: "{prefix}{rng.below(30)}",
    region: random_region(edit rng),
    acres: sizes[rng.below(sizes.size)],
    price: prices[rng.below(prices.size)],
    zoning: zonings[rng.below(3)],
    utilities: if rng.below(3) == 0 { [] } else { ["water"] },
  }
}

fn is_same_parcel(one: Lot, other: Lot) -> Bool {
  one.region == other.region and one.parcel.replace("A-", "a") == other.parcel.replace("A-", "a")
}

// What all buyers share. Its maps are by post, oldest first.
type Market {
  lots: Map<Text, Lot> = Map(),
  posted_at: Map<Text, Int> = Map(),
  standings: Map<Text, Text> = Map(),
  latest: Map<Text, Text> = Map(),
  set_by: Map<Text, Text> = Map(),
  now: Int = 9,  // in hours, from the start of the scene's first Monday
}

fn Market.age(self, id: Str) -> Int { @now - @posted_at[id] }

fn Market.add(edit self, id: Str, lot: Lot) {
  @lots[id] = lot
  @posted_at[id] = @now
  @standings[id] = "current"
  for other, earlier in @lots {
    if not is_same_parcel(earlier, lot) { continue }
    @latest[other] = id
    if other != id { @standings[other] = "replaced" }
  }
}

fn Market.is_current(self, id: Str) -> Bool { @standings[id] == "current" }

fn Market.item(self, id: Str, mark: Text?) -> Item {
  Item { id, mark, standing: @standings[id], latest: @latest[id], set_by: @set_by.get(id) }
}

// Half of these changes are to posts that are off the market, so that many come back to it.
fn Market.set_standing(edit self, scout: TestClient, name: Str, edit rng: Rng) {
  gone = @lots.keys().filter(id => @standings[id] is "sold" | "withdrawn")
  among = if rng.below(2) == 0 { gone } else { @lots.keys() }
  id = rng.choice(among) else return
  standing = standings[rng.below(3)]
  reply = scout.put("/posts/{id}/standing", standing_body(standing))
  expect reply.status() == if @standings[id] == "replaced" { 409 } else { 200 }
  if @standings[id] == "replaced" { return }

  if @standings[id] != standing { @set_by[id] = name }
  @standings[id] = standing
  expect json.decode<Item>(reply.body) == @item(id, none)
}

fn Market.fitting_only(self, this: Search, other: Search) -> List<Text> {
  @lots.keys().filter(id => this.fits(@lots[id]) and not other.fits(@lots[id]))
}

data Write { key: Text, method: Text, path: Text, body: Text }

// What one buyer should have, which depends on nothing that another does.
type Buyer {
  name: Text,
  client: TestClient,
  searches: Map<Text, Search> = Map(),  // by path, oldest first
  marks: Map<Text, Text> = Map(),
  inbox: List<Text> = [],
  seen: List<Text> = [],
  near_misses: List<Text> = [],
  drawn: Map<(Text, Int), List<Text>> = Map(),  // by path and week
  put_off: Map<Text, Offer> = Map(),            // a suggestion that was seen earlier, by path
  accepted: Int = 0,
  writes: Int = 0,
  saved: List<(Write, Reply)> = [],  // the writes since the last pause
}

fn Buyer.send(self, write: Write) -> Reply {
  with_key(@client, write.key).call(write.method, write.path, write.body)
}

fn Buyer.write(edit self, method: Str, path: Str, body: Str = "") -> Reply {
  @writes += 1
  write = Write { key: "{@writes}", method, path, body }
  reply = @send(write)
  if reply.status() < 300 { @saved.push((write, reply)) }
  reply
}

// A write that was saved gets the same reply again, whatever has happened since.
fn Buyer.retry_writes(self) {
  for (write, first) in @saved {
    again = @send(write)
    expect again.status() == first.status() and again.body == first.body
  }
}

fn Buyer.add_search(edit self, edit rng: Rng) {
  needs: List<Need> = [:min_acres(6.0), :max_price(7), :zoning(zonings[..2]), :utility("water")]
  var conditions = List<Term>()
  for requires in needs {
    if rng.below(4) > 0 {
      conditions.push(Term { requires, essential: rng.below(3) == 0 })
    }
  }

  search = Search { name: @name, region: random_region(edit rng), conditions }
  id = @write("POST", "/searches", json.encode(search)).text_at("id")
  @searches["/searches/{id}"] = search
}

fn Buyer.delete_search(edit self, path: Str) {
  expect @write("DELETE", path).status() == 204
  @searches.retain((other, _) => other != path)
}

fn Buyer.mark_one(edit self, edit rng: Rng) {
  id = rng.choice(@seen) else return
  verdict = if rng.below(2) == 0 { "useful" } else { "not_useful" }
  expect @write("PUT", "/marks/{id}", json.object().put("mark", verdict).finish()).status() == 200
  @marks[id] = verdict
}

fn Buyer.clear_one(edit self, edit rng: Rng) {
  id = rng.choice(@seen) else return
  expect @write("DELETE", "/marks/{id}").status() == if @marks.has(id) { 204 } else { 404 }
  _ = @marks.swap_remove(id)
}

fn Buyer.draw(edit self, market: Market, path: Str) {
  search = @searches[path]
  near = market.lots.keys()
    .reversed()
    .filter(id => market.is_current(id))
    .filter(id => not @seen.has(id) and search.distance(market.lots[id]) is not none)
    .sorted_by(id => (market.age(id) > week, search.distance(market.lots[id]) else 0))

  reply = json.decode<Items>(@write("POST", "{path}/near-misses").body)
  edit this_week = @drawn.get_or_insert((path, market.now / week), [])
  for id in near {
    has_place = this_week.any(other => is_same_parcel(market.lots[other], market.lots[id]))
    if has_place or this_week.size == 3 { continue }
    this_week.push(id)
    @seen.push(id)
    @near_misses.insert(0, id)
  }

  expect reply.items == this_week.map(id => market.item(id, @marks.get(id)))
}

fn Buyer.wants(self, market: Market, search: Search, id: Str) -> Bool {
  @marks.get(id) == "useful"
    and search.distance(market.lots[id]) is not none
    and not @searches.any((_, other) => other.fits(market.lots[id]))
}

fn Buyer.health(self, market: Market, search: Search) -> Health {
  matching = market.lots.keys().filter(id => search.fits(market.lots[id]))
  recent_matches = matching.count(id => market.age(id) <= 4 * week)
  useful = matching.count(id => @marks.get(id) == "useful")
  not_useful = matching.count(id => @marks.get(id) == "not_useful")
  wanted_but_missed = market.lots.keys().count(id => @wants(market, search, id))
  Health {
    too_quiet: recent_matches < 4 or wanted_but_missed > 0,
    too_noisy: 3 * not_useful > useful,
    recent_matches,
    useful,
    not_useful,
    wanted_but_missed,
  }
}

fn Buyer.listed(self, market: Market, ids: [Text]) -> List<Listed> {
  ids.map(id => {
    Lot { parcel, acres, price, .. } = market.lots[id]
    Listed {
      id,
      parcel,
      acres,
      price,
      standing: market.standings[id],
      mark: @marks.get(id),
      seen: @seen.has(id),
    }
  })
}

fn is_reordered(these: [Term], others: [Term]) -> Bool {
  these.size == others.size and others.all(term => these.has(term))
}

// Steps until a figure is written with at most two significant digits.
fn first_round(figure: Int, step: Int) -> Int {
  var at = figure
  while "{at}".trim_chars("0").size > 2 { at += step }
  at
}

fn level(need: Need) -> Int? {
  match need {
    :min_acres(acres) | :max_acres(acres) => hundredths(acres)
    :min_price(price) | :max_price(price) => price
    :zoning(_) | :utility(_) => none
  }
}

// What a change would lead to if its limit went on, in the same direction, to a round figure.
fn Change.rounded(self) -> Term? {
  to = try @to
  figure = level(to.requires) else return to
  rises = match @from {
    some(from) => level(from.requires) is some(was) and was < figure
    none => to.requires is :min_acres(_) | :min_price(_)
  }

  round = first_round(figure, if rises { 1 } else { -1 })
  requires: Need = match to.requires {
    :min_acres(_) => :min_acres(F64(round) / 100.0)
    :max_acres(_) => :max_acres(F64(round) / 100.0)
    :min_price(_) => :min_price(round)
    else => :max_price(round)
  }

  Term { ..to, requires }
}

fn Change.is_loosened_far(self) -> Bool {
  from = level((@from else return false).requires) else return false
  to = @to else return true
  figure = level(to.requires) else return true
  if to.requires is :min_acres(_) | :min_price(_) {
    2 * figure < from
  } else {
    2 * figure > 3 * from
  }
}

// An offer has odd figures only if round ones would be poorer, or would break a rule.
fn Buyer.check_figures(self, market: Market, before: Search, offer: Offer) {
  changes = offer.changes.map(change => Change { ..change, to: change.rounded() })
  if changes == offer.changes { return }

  untouched = offer.conditions.filter(term => before.conditions.has(term))
  round = Search { ..before, conditions: untouched + changes.filter_map(change => change.to) }
  exact = Search { ..before, conditions: offer.conditions }
  expect market.fitting_only(round, exact).any(id => @marks.get(id) == "not_useful")
    or market.fitting_only(exact, round).any(id => @wants(market, before, id))
    or not market.lots.any((_, lot) => round.fits(lot))
    or market.fitting_only(before, round).any(id => @likes_parcel(market, id))
    or changes.any(change => change.is_loosened_far())
}

fn Buyer.likes_parcel(self, market: Market, id: Str) -> Bool {
  @marks.any((other, verdict) => {
    verdict == "useful" and is_same_parcel(market.lots[other], market.lots[id])
  })
}

fn Buyer.check_offer(self, market: Market, before: Search, offer: Offer, edit rng: Rng) {
  after = Search { ..before, conditions: offer.conditions }
  expect offer.gained == @listed(market, market.fitting_only(after, before))
  expect offer.lost == @listed(market, market.fitting_only(before, after))

  dropped = before.conditions.filter(term => not after.conditions.has(term))
  added = after.conditions.filter(term => not before.conditions.has(term))
  expect 1 <= offer.changes.size <= 2
  expect is_reordered(offer.changes.filter_map(change => change.from), dropped)
  expect is_reordered(offer.changes.filter_map(change => change.to), added)

  // Rounding may add to the margin that an offer was chosen for, but never takes from it.
  is_noisy = @health(market, before).too_noisy
  expect offer.gained.count(item => @wants(market, before, item.id))
      + offer.lost.count(item => is_noisy and item.mark == "not_useful")
    > offer.gained.count(item => item.mark == "not_useful")

  @check_figures(market, before, offer)
  expect not offer.lost.any(item => @likes_parcel(market, item.id))
  expect offer.gained.all(item => before.distance(market.lots[item.id]) is not none)
  for _ in 0..100 {
    lot = Lot { ..random_lot(edit rng), region: before.region }
    if after.essentials().fits(lot) { expect before.essentials().fits(lot) }
  }
}

fn Buyer.offers(self, market: Market, path: Str, edit rng: Rng) -> List<Offer> {
  advice = json.decode<Advice>(@client.get("{path}/suggestions").body)
  expect advice.health == @health(market, @searches[path])
  for offer in advice.suggestions { @check_offer(market, @searches[path], offer, edit rng) }
  advice.suggestions
}

fn Buyer.accept(edit self, market: Market, path: Str, offer: Offer) {
  reply = @write("POST", "{path}/suggestions/{offer.id}/accept")
  expect reply.status() == 200
  @searches[path].conditions = offer.conditions
  delivered =
    offer.gained.map(item => item.id).filter(id => market.is_current(id) and not @seen.has(id))
  expect json.decode<Acceptance>(reply.body) == Acceptance { search: @searches[path], delivered }
  @accepted += 1
}

fn Offer.promise(self) -> (List<Term>, List<Change>, List<Text>, List<Text>) {
  (@conditions, @changes, @gained.map(item => item.id), @lost.map(item => item.id))
}

// Accepts a suggestion, or puts it off until the next look, when it may be out of date.
fn Buyer.consider(edit self, market: Market, path: Str, edit rng: Rng) {
  offers = @offers(market, path, edit rng)
  if @put_off.swap_remove(path) is some(earlier) {
    if offers.first_where(offer => offer.id == earlier.id) is some(same) {
      expect same.promise() == earlier.promise()
      return @accept(market, path, same)
    }

    expect @client.post("{path}/suggestions/{earlier.id}/accept", "").status() == 409
  }

  chosen = rng.choice(offers) else return
  if rng.below(3) == 0 { @put_off[path] = chosen } else { @accept(market, path, chosen) }
}

// The inbox has just the posts that matched a search while current and unseen, each once. A search
// is as it was saved, apart from the suggestions that were accepted.
fn Buyer.check_lists(edit self, market: Market) {
  for id, lot in market.lots {
    if market.is_current(id)
        and not @seen.has(id)
        and @searches.any((_, search) => search.fits(lot)) {
      @seen.push(id)
      @inbox.insert(0, id)
    }
  }

  expect json.decode<Items>(@client.get("/inbox?limit=200").body).items
    == @inbox.map(id => market.item(id, @marks.get(id)))
  expect json.decode<Items>(@client.get("/near-misses?limit=200").body).items
    == @near_misses.map(id => market.item(id, @marks.get(id)))
  expect json.decode<Searches>(@client.get("/searches").body).items == @searches.values()
}

fn Buyer.check_filters(self, market: Market, path: Str) {
  posts = market.lots.keys().reversed()
  matches = posts.filter(id => @searches[path].fits(market.lots[id]))
  lists: List<(Text, List<Text>)> = [
    ("/posts", posts),
    ("{path}/matches", matches),
    ("/inbox", @inbox),
    ("/near-misses", @near_misses),
  ]
  for (list, ids) in lists {
    for standing in standings {
      items = json.decode<Items>(@client.get("{list}?standing={standing}&limit=200").body).items
      expect items.map(item => item.id) == ids.filter(id => market.standings[id] == standing)
    }
  }
}

fn Buyer.pick_search(self, edit rng: Rng) -> Text { @searches.keys()[rng.below(@searches.size)] }

fn Buyer.act(edit self, market: Market, edit rng: Rng) {
  path = @pick_search(edit rng)
  match rng.below(24) {
    0..=10 => @mark_one(edit rng)
    11..=12 => @clear_one(edit rng)
    13..=15 => @draw(market, path)
    16..=21 => @consider(market, path, edit rng)
    else => if @searches.size == 1 { @add_search(edit rng) } else { @delete_search(path) }
  }
}

// In hours. They're multiples of 25, so that no post is exactly one or four weeks old, when the
// time that requests take would matter.
const pauses: List<Int> = [25, 75, 150, 175, 500, 10_000]

// Returns how many suggestions were accepted.
pub fn play(seed: u64) -> Int {
  var rng = random.new(seed), market = Market {}
  scout_names: List<Text> = ["sam", "sue"]
  var scouts = scout_names.map(name => hire_scout(name))
  var buyers = ["ann", "bo"].map(name => Buyer { name, client: hire_buyer(name) })
  for edit buyer in buyers { buyer.add_search(edit rng) }

  for _ in 0..10 {
    pause = pauses[rng.below(pauses.size)]
    wait(hour * pause)
    market.now += pause

    // A session lasts 30 days, and an idempotency key lasts one.
    scouts = scout_names.map(name => log_in(name))
    for edit buyer in buyers {
      buyer.client = log_in(buyer.name)
      buyer.saved.clear()
    }

    for _ in 0..33 {
      who = rng.below(2)
      match rng.below(4) {
        0 => {
          lot = random_lot(edit rng)
          market.add(post(scouts[who], lot), lot)
        }
        1 => market.set_standing(scouts[who], scout_names[who], edit rng)
        else => buyers[who].act(market, edit rng)
      }

      for edit buyer in buyers { buyer.check_lists(market) }
    }

    for edit buyer in buyers {
      buyer.retry_writes()
      buyer.check_lists(market)
      buyer.check_filters(market, buyer.pick_search(edit rng))
    }
  }

  buyers.sum(buyer => buyer.accepted)
}
