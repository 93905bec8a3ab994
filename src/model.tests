// Plays random weeks against the server, and checks each reply against a plain model that's written
// from the spec and calls none of the server's code. Values are few, so that ties are common.
import json { Json }
import random { Rng }
import server/scenarios { day, TestClient, wait }
import ./scene { hire_buyer, hire_scout, Lot, mark, post, save_search }

type Need =
  | min_acres(F64)
  | max_acres(F64)
  | min_price(Int)
  | max_price(Int)
  | zoning(List<Text>)
  | utility(Text)

data Term is Json { requires: Need, essential: Bool }
data Item is Json { id: Text }
data Items is Json { items: List<Item> }
data Offer { id: Text, conditions: List<Term>, gained: List<Item>, lost: List<Item> }
data Offers is Json { suggestions: List<Offer> }

const zonings: List<Text> = ["residential", "mixed_use", "industrial"]

fn meets(lot: Lot, need: Need) -> Bool {
  match need {
    :min_acres(acres) => not lot.acres < acres
    :max_acres(acres) => not lot.acres > acres
    :min_price(price) => not lot.price < price
    :max_price(price) => not lot.price > price
    :zoning(names) => names.any(name => name == lot.zoning)
    :utility(name) => lot.utilities.any(other => other == name)
  }
}

fn fits(lot: Lot, terms: [Term]) -> Bool {
  lot.region == "north" and terms.all(term => meets(lot, term.requires))
}

fn random_lot(edit rng: Rng) -> Lot {
  Lot {
    parcel: "{rng.below(30)}",
    region: if rng.below(8) == 0 { "south" } else { "north" },
    acres: F64(4 + rng.below(5)),
    price: 4 + rng.below(5),
    zoning: zonings[rng.below(3)],
    utilities: if rng.below(3) == 0 { [] } else { ["water"] },
  }
}

type Model {
  scout: TestClient,
  buyer: TestClient,
  rng: Rng,
  lots: Map<Text, Lot> = Map(),
  searches: Map<Text, List<Term>> = Map(),  // by path
  is_useful: Map<Text, Bool> = Map(),
  inbox: List<Text> = [],
  seen: List<Text> = [],
  accepted: Int = 0,
}

fn Model.add_search(edit self) {
  needs: List<Need> = [:min_acres(6.0), :max_price(7), :zoning(zonings[..2]), :utility("water")]
  var terms = List<Term>()
  for requires in needs {
    if @rng.below(4) > 0 { terms.push(Term { requires, essential: @rng.below(3) == 0 }) }
  }

  @searches[save_search(@buyer, json.encode(terms))] = terms
}

fn Model.add_post(edit self) {
  lot = random_lot(edit @rng)
  @lots[post(@scout, lot)] = lot
}

fn Model.mark_one(edit self) {
  id = @rng.choice(@seen) else return
  is_useful = @rng.below(2) == 0
  mark(@buyer, id, if is_useful { "useful" } else { "not_useful" })
  @is_useful[id] = is_useful
}

fn Model.draw_next_week(edit self, search: Str) {
  wait(day * 7)
  for item in json.decode<Items>(@buyer.post("{search}/near-misses", "").body).items {
    lot = @lots[item.id]
    unmet = @searches[search].filter(term => not meets(lot, term.requires))
    expect lot.region == "north" and 1 <= unmet.size <= 2 and unmet.all(term => not term.essential)
    expect not @seen.has(item.id)
    @seen.push(item.id)
  }
}

fn Model.fitting_only(self, these: [Term], others: [Term]) -> List<Text> {
  @lots.keys().filter(id => fits(@lots[id], these) and not fits(@lots[id], others))
}

fn Model.check_offer(edit self, before: [Term], offer: Offer) {
  after = offer.conditions
  expect offer.gained.map(item => item.id) == @fitting_only(after, before)
  expect offer.lost.map(item => item.id) == @fitting_only(before, after)
  expect before.count(term => not after.has(term)) <= 2
  expect after.count(term => not before.has(term)) <= 2

  for id, is_useful in @is_useful {
    if is_useful and @lots[id].region == "north" {
      expect offer.lost.all(item => @lots[item.id].parcel != @lots[id].parcel)
    }
  }

  for _ in 0..100 {
    lot = random_lot(edit @rng)
    if fits(lot, after.filter(term => term.essential)) {
      expect fits(lot, before.filter(term => term.essential))
    }
  }
}

fn Model.accept_one(edit self, search: Str) {
  offers = json.decode<Offers>(@buyer.get("{search}/suggestions").body).suggestions
  for offer in offers { @check_offer(@searches[search], offer) }

  chosen = @rng.choice(offers) else return
  expect @buyer.post("{search}/suggestions/{chosen.id}/accept", "").status() == 200
  @searches[search] = chosen.conditions
  @accepted += 1
}

// The inbox has just the posts that matched a search before they were seen, each once.
fn Model.check_inbox(edit self) {
  for id in @lots.keys() {
    if not @seen.has(id) and @searches.any((_, terms) => fits(@lots[id], terms)) {
      @seen.push(id)
      @inbox.insert(0, id)
    }
  }

  listed = json.decode<Items>(@buyer.get("/inbox?limit=200").body)
  expect listed.items.map(item => item.id) == @inbox
}

// Returns how many suggestions were accepted.
pub fn play(seed: u64) -> Int {
  var model = Model { scout: hire_scout("sam"), buyer: hire_buyer("ann"), rng: random.new(seed) }
  for week in 0..4 {
    if week % 2 == 0 { model.add_search() }
    paths = model.searches.keys()
    model.draw_next_week(paths[model.rng.below(paths.size)])
    for _ in 0..25 {
      match model.rng.below(7) {
        0..=2 => model.add_post()
        3..=5 => model.mark_one()
        else => model.accept_one(paths[model.rng.below(paths.size)])
      }

      model.check_inbox()
    }
  }

  model.accepted
}
