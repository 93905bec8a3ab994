// Plays random years against the server, and checks each reply against a plain model that's written
// from the spec and calls none of the server's code. Values are few, so that ties are common.
import json { Json }
import random { Rng }
import server/scenarios { hour, TestClient, wait }
import ./scene { hire_buyer, hire_scout, log_in, Lot, mark, post }

type Need =
  | min_acres(F64)
  | max_acres(F64)
  | min_price(Int)
  | max_price(Int)
  | zoning(List<Text>)
  | utility(Text)

data Term is Json { requires: Need, essential: Bool }
data Search is Json { name: Text, region: Text, conditions: List<Term> }
data Searches is Json { items: List<Search> }
data Item is Json { id: Text, mark: Text? }
data Items is Json { items: List<Item> }
data Offer { id: Text, conditions: List<Term>, gained: List<Item>, lost: List<Item> }
data Offers is Json { suggestions: List<Offer> }

const zonings: List<Text> = ["residential", "mixed_use", "industrial"]

fn meets(lot: Lot, need: Need) -> Bool {
  match need {
    :min_acres(acres) => not lot.acres < acres
    :max_acres(acres) => not lot.acres > acres
    :min_price(price) => not lot.price < price
    :max_price(price) => not lot.price > price
    :zoning(names) => names.any(name => name == lot.zoning)
    :utility(name) => lot.utilities.any(other => other == name)
  }
}

fn Search.fits(self, lot: Lot) -> Bool {
  lot.region == @region and @conditions.all(term => meets(lot, term.requires))
}

fn Search.essentials(self) -> Search {
  Search { ..self, conditions: @conditions.filter(term => term.essential) }
}

fn random_region(edit rng: Rng) -> Text {
  if rng.below(8) == 0 { "south" } else { "north" }
}

// A parcel's number is spelled in two ways, as in "A-7" and "a7".
fn random_lot(edit rng: Rng) -> Lot {
  prefix = if rng.below(2) == 0 { "A-" } else { "a" }
  Lot {
    parcel: "{prefix}{rng.below(30)}",
    region: random_region(edit rng),
    acres: F64(4 + rng.below(5)),
    price: 4 + rng.below(5),
    zoning: zonings[rng.below(3)],
    utilities: if rng.below(3) == 0 { [] } else { ["water"] },
  }
}

fn is_same_parcel(one: Lot, other: Lot) -> Bool {
  one.region == other.region and one.parcel.replace("A-", "a") == other.parcel.replace("A-", "a")
}

// What all buyers share. Its maps are by post, oldest first.
type Market { lots: Map<Text, Lot> = Map() }

fn Market.fitting_only(self, this: Search, other: Search) -> List<Text> {
  @lots.keys().filter(id => this.fits(@lots[id]) and not other.fits(@lots[id]))
}

// What one buyer should have, which depends on nothing that another does.
type Buyer {
  name: Text,
  client: TestClient,
  searches: Map<Text, Search> = Map(),  // by path, oldest first
  marks: Map<Text, Text> = Map(),
  inbox: List<Text> = [],
  seen: List<Text> = [],
  accepted: Int = 0,
}

fn Buyer.add_search(edit self, edit rng: Rng) {
  needs: List<Need> = [:min_acres(6.0), :max_price(7), :zoning(zonings[..2]), :utility("water")]
  var conditions = List<Term>()
  for requires in needs {
    if rng.below(4) > 0 {
      conditions.push(Term { requires, essential: rng.below(3) == 0 })
    }
  }

  search = Search { name: @name, region: random_region(edit rng), conditions }
  @searches["/searches/{@client.post("/searches", json.encode(search)).text_at("id")}"] = search
}

fn Buyer.delete_search(edit self, path: Str) {
  expect @client.delete(path).status() == 204
  @searches.retain((other, _) => other != path)
}

fn Buyer.mark_one(edit self, edit rng: Rng) {
  id = rng.choice(@seen) else return
  verdict = if rng.below(2) == 0 { "useful" } else { "not_useful" }
  mark(@client, id, verdict)
  @marks[id] = verdict
}

fn Buyer.clear_one(edit self, edit rng: Rng) {
  id = rng.choice(@seen) else return
  expect @client.delete("/marks/{id}").status() == if @marks.has(id) { 204 } else { 404 }
  _ = @marks.swap_remove(id)
}

fn Buyer.draw(edit self, market: Market, path: Str) {
  for item in json.decode<Items>(@client.post("{path}/near-misses", "").body).items {
    (search, lot) = (@searches[path], market.lots[item.id])
    unmet = search.conditions.filter(term => not meets(lot, term.requires))
    expect lot.region == search.region and 1 <= unmet.size <= 2
    expect unmet.all(term => not term.essential) and not @seen.has(item.id)
    @seen.push(item.id)
  }
}

fn Buyer.check_offer(self, market: Market, before: Search, offer: Offer, edit rng: Rng) {
  after = Search { ..before, conditions: offer.conditions }
  expect offer.gained.map(item => item.id) == market.fitting_only(after, before)
  expect offer.lost.map(item => item.id) == market.fitting_only(before, after)
  expect (offer.gained + offer.lost).all(item => item.mark == @marks.get(item.id))
  expect before.conditions.count(term => not after.conditions.has(term)) <= 2
  expect after.conditions.count(term => not before.conditions.has(term)) <= 2

  for id, verdict in @marks {
    if verdict == "useful" {
      expect offer.lost.all(item => not is_same_parcel(market.lots[item.id], market.lots[id]))
    }
  }

  for _ in 0..100 {
    lot = Lot { ..random_lot(edit rng), region: before.region }
    if after.essentials().fits(lot) { expect before.essentials().fits(lot) }
  }
}

fn Buyer.accept_one(edit self, market: Market, path: Str, edit rng: Rng) {
  offers = json.decode<Offers>(@client.get("{path}/suggestions").body).suggestions
  for offer in offers { @check_offer(market, @searches[path], offer, edit rng) }

  chosen = rng.choice(offers) else return
  expect @client.post("{path}/suggestions/{chosen.id}/accept", "").status() == 200
  @searches[path].conditions = chosen.conditions
  @accepted += 1
}

// The inbox has just the posts that matched a search before they were seen, each once. A search
// is as it was saved, apart from the suggestions that were accepted.
fn Buyer.check_lists(edit self, market: Market) {
  for id, lot in market.lots {
    if not @seen.has(id) and @searches.any((_, search) => search.fits(lot)) {
      @seen.push(id)
      @inbox.insert(0, id)
    }
  }

  expect json.decode<Items>(@client.get("/inbox?limit=200").body).items
    == @inbox.map(id => Item { id, mark: @marks.get(id) })
  expect json.decode<Searches>(@client.get("/searches").body).items == @searches.values()
}

fn Buyer.pick_search(self, edit rng: Rng) -> Text { @searches.keys()[rng.below(@searches.size)] }

fn Buyer.act(edit self, market: Market, edit rng: Rng) {
  path = @pick_search(edit rng)
  match rng.below(24) {
    0..=13 => @mark_one(edit rng)
    14..=16 => @clear_one(edit rng)
    17..=21 => @accept_one(market, path, edit rng)
    else => if @searches.size == 1 { @add_search(edit rng) } else { @delete_search(path) }
  }
}

// Returns how many suggestions were accepted.
pub fn play(seed: u64) -> Int {
  var rng = random.new(seed), market = Market {}, scout = hire_scout("sam")
  var buyers = ["ann", "bo"].map(name => Buyer { name, client: hire_buyer(name) })
  for edit buyer in buyers { buyer.add_search(edit rng) }

  for _ in 0..6 {
    // Half of the pauses are of over a year, which outlasts a session.
    wait(hour * if rng.below(2) == 0 { 175 } else { 10_000 })
    scout = log_in("sam")
    for edit buyer in buyers {
      buyer.client = log_in(buyer.name)
      buyer.draw(market, buyer.pick_search(edit rng))
    }

    for _ in 0..30 {
      if rng.below(3) == 0 {
        lot = random_lot(edit rng)
        market.lots[post(scout, lot)] = lot
      } else {
        buyers[rng.below(2)].act(market, edit rng)
      }

      for edit buyer in buyers { buyer.check_lists(market) }
    }
  }

  buyers.sum(buyer => buyer.accepted)
}
