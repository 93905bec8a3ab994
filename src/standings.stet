// Works out the standing of stored posts. That one is replaced isn't stored, but read from the
// order of its parcel's posts, so it can't be out of date. Ids are in the order of posting.
//
// Use `of_post`, unless you need a whole region's. The two ways to do that are only for speed, and
// differ from it just in how they learn that a post is its parcel's latest.
import ./core/history { PastPost }
import ./core/land { Facts, parcel_key }
import ./core/standing { Standing }
import ./state { Post, State }
import ./stored { is_current, is_latest, is_taken_off }

fn standing(state: State, id: Str, is_its_parcels_latest: Bool) -> Standing {
  claim (result == :current) == (is_its_parcels_latest and not is_taken_off(state, id))

  if not is_its_parcels_latest { return :replaced }
  state.standings.read(id, change => change.to.standing) else :current
}

// Returns the id of the latest post of this post's parcel.
pub fn latest_of(state: State, post: Post) -> Text {
  claim state.posts.row(result)?.parcel_in_region() == post.parcel_in_region()
  claim is_latest(state, result)

  var newest_first = state.posts.all_with_key(it => it.parcel, post.parcel_in_region()).reversed()
  row = newest_first.next() else panic("a stored post is one of its parcel's")
  row.key()
}

pub fn of_post(state: State, id: Str, post: Post) -> Standing {
  claim if state.posts.row(id) == post { (result == :current) == is_current(state, id) }

  standing(state, id, latest_of(state, post) == id)
}

// The latest post of each parcel in a region's history. Five suggestions may each list the whole
// region, which takes half as long again if each post is looked up in the index of parcels.
pub type LatestPosts { by_parcel: Map<Text, Text> }

pub fn LatestPosts.new(past: [PastPost]) -> LatestPosts {
  // A later post takes an earlier one's place.
  LatestPosts { by_parcel: Map.of(past, post => (post.parcel, post.id)) }
}

pub fn of_past_post(state: State, post: PastPost, latest: LatestPosts) -> Standing {
  standing(state, post.id, latest.by_parcel[post.parcel] == post.id)
}

pub data CurrentPost { id: Text, facts: Facts, posted_at: Moment }

// Returns a region's current posts, newest first. A draw of near misses needs them all while other
// writers wait, and has no history at hand. It also has to prove that they're current, which
// nothing claims of `of_past_post`.
pub fn current_in(state: State, region: Str) -> List<CurrentPost> {
  claim every post in result { is_current(state, post.id) }

  ids = state.posts.all_with_key(it => it.region, region).keys()
  var passed = Set<Text>(), found = List<CurrentPost>()
  for at, id in reverse ids {
    invariant every later in ids[at..] {
      state.posts.row(later) is some(other) and passed.has(parcel_key(other.parcel))
    }

    (parcel, facts, posted_at) =
      state.read_post(id, post => (parcel_key(post.parcel), post.facts, post.posted_at))
    is_first_met = passed.add(parcel)
    prove if is_first_met { is_latest(state, id) }
    if standing(state, id, is_first_met) is :current {
      found.push(CurrentPost { id, facts, posted_at })
    }
  }

  found
}
