// Proves that what's worked out for one buyer doesn't depend on another's rows. Nothing calls this
// code. A proof can't compare two walks of a table that has changed, so the lists of searches and
// of the inbox are left to the two-worlds tests in scenes/privacy.tests.
import error
import server/private_rows { Private }
import ./access { Buyer }
import ./buyer_history { past_posts }
import ./core/history { Mark }
import ./state { Search, State }

type Lookup = found(Search) | refused(error.Error)

fn look_up(state: State, buyer: Buyer, id: Str) -> Lookup {
  :found(buyer.search(state, id) catch refusal { return :refused(refusal) })
}

// Every route that names a search starts by looking it up. What that finds, or how it refuses, is
// the same whatever another buyer has saved, even under that id.
pub fn others_searches_are_hidden(
  edit state: State,
  buyer: Buyer,
  id: Str,
  key: (Text, Text),
  row: Private<Search>?,
) -> ProofOnly<Bool> fails nothing {
  claim result

  if key.0 == buyer.id() { return proof_only(true) }
  before = look_up(state, buyer, id)
  if row is some(search) { state.searches.put(key, search) } else { state.searches.remove(key) }
  after = look_up(state, buyer, id)
  proof_only(identical(before, after))
}

// A search's health and suggestions are worked out from its past posts, and another buyer's marks
// make no difference to those.
pub fn others_marks_are_hidden(
  edit state: State,
  buyer: Buyer,
  search: Search,
  now: Moment,
  key: (Text, Text),
  row: Private<Mark>?,
) -> ProofOnly<Bool> fails nothing {
  claim result

  if key.0 == buyer.id() { return proof_only(true) }
  before = past_posts(state, buyer, search, now)
  if row is some(mark) { state.marks.put(key, mark) } else { state.marks.remove(key) }
  after = past_posts(state, buyer, search, now)
  proof_only(identical(before, after))
}
