// Puts posts in front of buyers, in the same change as whatever made them match.
import server/private_rows { Private }
import server/saved_state { Tx }
import ./access
import ./standings
import ./state { Channel, Post, Search, Sighting, State }
import ./stored {
  adds_just, fits, has_seen, is_current, only_fills_inboxes, saved_search, saved_sighting,
}

pub fn sighting(edit tx: Tx, channel: Channel, search: Str) -> Sighting {
  Sighting { channel, search, at: tx.now, order: tx.new_id() }
}

// Shows a buyer a post, unless they've seen it. Returns whether it was new to them.
pub fn show_once(edit state: State, buyer: Str, post: Str, how: Sighting) -> ignorable Bool {
  claim result == not has_seen(old state, buyer, post)
  claim if result { saved_sighting(state, buyer, post) == how }
  claim every key: (Text, Text) {
    (result and key == (buyer, post)) or state.sightings.row(key) == (old state).sightings.row(key)
  }

  if state.sightings.has((buyer, post)) { return false }
  state.sightings.insert((buyer, post), Private(buyer, how))
  true
}

// Delivers a post that has just become current to each buyer who has a search that it matches, and
// hasn't seen it. Its sightings all share one `order`. If each took a new id, the gap before the
// scout's next one would tell them how many searches had matched.
pub fn deliver_post(edit state: State, id: Str, post: Post, at: Moment, order: Str) {
  proved require state.posts.row(id) == post
  require standings.of_post(state, id, post) is :current

  claim is_current(state, id)
  claim only_fills_inboxes(old state, state)
  claim every key: (Text, Text) {
    key.1 == id or state.sightings.row(key) == (old state).sightings.row(key)
  }

  claim every key: (Text, Text) {
    if saved_search(state, key.0, key.1) is some(saved) and saved.matches(post) {
      has_seen(state, key.0, id)
    }
  }

  for (buyer, search) in access.searches_matching(state, post) {
    how = Sighting { channel: :inbox, search, at, order }
    show_once(edit state, buyer, id, how)
  }
}

// Delivers the current posts that a new or changed search matches, apart from those that its buyer
// has seen. Returns the ids of the ones that it delivered.
pub fn catch_up(edit state: State, edit tx: Tx, id: Str, search: Search) -> ignorable List<Text> {
  proved require saved_search(state, tx.user_id, id) == search

  claim only_fills_inboxes(old state, state)
  claim every post: Text {
    result.has(post) == is_owed(old state, tx.user_id, search, post)
  }

  claim result.all_distinct(post => post)
  claim adds_just(result, tx.user_id, old state, state)

  how = sighting(edit tx, :inbox, id)
  owed = owed_posts(state, tx.user_id, search)
  var delivered = List<Text>()
  for at, post in owed {
    invariant adds_just(delivered, tx.user_id, old state, state)
    invariant every each: Text { delivered.has(each) == owed[..at].has(each) }

    if show_once(edit state, tx.user_id, post, how) { delivered.push(post) }
  }

  delivered
}

fn owed_posts(state: State, buyer: Str, search: Search) -> List<Text> {
  claim every id: Text { result.has(id) == is_owed(state, buyer, search, id) }

  var ids = List<Text>()
  for row in state.posts.all_with_key(it => it.region, search.region) {
    invariant every id: Text {
      ids.has(id) == (is_owed(state, buyer, search, id) and not _rest.rows_left().has(id))
    }

    post = row.value()
    if not search.matches(post) or state.sightings.has((buyer, row.key())) { continue }
    if standings.of_post(state, row.key(), post) is :current { ids.push(row.key()) }
  }

  ids
}

spec fn is_owed(state: State, buyer: Text, search: Search, post: Text) -> Bool {
  fits(state, post, search.region, search.conditions)
    and is_current(state, post)
    and not has_seen(state, buyer, post)
}
