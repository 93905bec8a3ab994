// Helpers that lead a search to its suggestions, and check what it's offered.
import server/scenarios { Reply, TestClient }
import ./helpers { column, Lot, mark, parcels, post, post_all, priced, save_search }

// Saves a search that's too quiet, and returns its path. It misses "wanted", a near miss that the
// buyer found useful, and "unseen", which they've never been shown.
pub fn quiet_search(scout: TestClient, buyer: TestClient) -> Text {
  search = save_search(buyer)
  post(scout, Lot { parcel: "match" })
  wanted = post(scout, Lot { parcel: "wanted", acres: 8.0 })
  expect buyer.post("{search}/near-misses", "").contains(wanted)
  mark(buyer, wanted, "useful")
  post(scout, Lot { parcel: "unseen", acres: 9.0 })
  search
}

// Saves a search with no conditions that's too noisy, and returns its path and its four posts. The
// one at 600,000 is useful, those at 500,000 and 700,000 aren't, and the cheapest has no mark.
pub fn noisy_search(scout: TestClient, buyer: TestClient) -> (Text, List<Text>) {
  search = save_search(buyer, "[]")
  posted = post_all(scout, priced([100_000, 500_000, 600_000, 700_000]))
  mark(buyer, posted[2], "useful")
  for id in [posted[1], posted[3]] { mark(buyer, id, "not_useful") }
  (search, posted)
}

// Posts a lot, which the buyer draws as a near miss and marks. Returns its id.
pub fn draw_and_mark(
  scout: TestClient,
  buyer: TestClient,
  search: Str,
  lot: Lot,
  verdict: Str,
) -> ignorable Text {
  id = post(scout, lot)
  expect buyer.post("{search}/near-misses", "").contains(id)
  mark(buyer, id, verdict)
  id
}

// Has a buyer mark these lots, and then delete the search that delivered them.
pub fn mark_and_forget(scout: TestClient, buyer: TestClient, verdict: Str, lots: [Lot]) {
  search = save_search(buyer, "[]")
  for lot in lots { mark(buyer, post(scout, lot), verdict) }
  expect buyer.delete(search).status() == 204
}

// Returns the path that accepts a search's best suggestion.
pub fn best_offer(buyer: TestClient, search: Str) -> Text {
  id = buyer.get("{search}/suggestions").text_at("suggestions.0.id")
  "{search}/suggestions/{id}/accept"
}

// Expects a search's suggestions to leave it with these requirements, best first.
pub fn expect_offers(buyer: TestClient, search: Str, offers: [Str]) -> ignorable Reply {
  advice = buyer.get("{search}/suggestions")
  expect advice.int_at("suggestions.size") == offers.size
  for i, offer in offers {
    expect column(advice, "requires", "suggestions.{i}.conditions") == offer
  }

  advice
}

// Expects a search of one limit to miss one wanted post, and to be offered just this for it.
pub fn expect_loosening(buyer: TestClient, search: Str, to: Str, gaining: Str) {
  advice = expect_offers(buyer, search, [to])
  expect advice.int_at("health.wanted_but_missed") == 1
  expect column(advice, "to.requires", "suggestions.0.changes") == to
  expect parcels(advice, "suggestions.0.gained") == gaining
}
