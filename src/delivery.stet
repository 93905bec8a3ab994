// Puts posts in front of buyers, in the same change as whatever made them match.
import server/private_rows { Private }
import server/saved_state { Tx }
import ./access
import ./state { Channel, Post, Search, Sighting, State }

pub fn sighting(edit tx: Tx, channel: Channel, search: Str) -> Sighting {
  Sighting { channel, search, at: tx.now, order: tx.new_id() }
}

// Shows a buyer a post, unless they've seen it. Returns whether it was new to them.
pub fn show_once(edit state: State, buyer: Str, post: Str, how: Sighting) -> ignorable Bool {
  if state.sightings.has((buyer, post)) { return false }
  state.sightings.insert((buyer, post), Private(buyer, how))
  true
}

// Delivers a new post to each buyer who has a search that it matches. The post's own id
// orders its sightings. If each took a new one, the gap before the scout's next id would tell them
// how many searches had matched.
pub fn deliver_post(edit state: State, id: Str, post: Post) {
  for (buyer, search) in access.searches_matching(state, post) {
    how = Sighting { channel: :inbox, search, at: post.posted_at, order: id }
    show_once(edit state, buyer, id, how)
  }
}

// Delivers the past posts that a new or changed search matches, apart from those that its buyer has
// seen. Returns the ids of the ones that it delivered.
pub fn catch_up(edit state: State, edit tx: Tx, id: Str, search: Search) -> ignorable List<Text> {
  how = sighting(edit tx, :inbox, id)
  var matching = List<Text>(), delivered = List<Text>()
  for row in state.posts.all_with_key(it => it.region, search.region) {
    if search.matches(row.value()) { matching.push(row.key()) }
  }

  for post in take matching {
    if show_once(edit state, tx.user_id, post, how) { delivered.push(post) }
  }

  delivered
}
