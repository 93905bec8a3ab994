// What the tables hold, in the words that claims use. None of this is built into the server, so it
// may look inside any buyer's rows.
import server/private_rows
import ./core/changes { loosens_no_essential, loosens_no_limit_far, subjects_changed }
import ./core/conditions { Condition, makes_sense, matches }
import ./core/history { Mark }
import ./core/land { parcel_key }
import ./state { Search, Sighting, State }

pub spec fn saved_search(state: State, buyer: Text, id: Text) -> Search? {
  row = try state.searches.row((buyer, id))
  try row.read(private_rows.read_as(row.owner))
}

pub spec fn saved_sighting(state: State, buyer: Text, post: Text) -> Sighting? {
  row = try state.sightings.row((buyer, post))
  try row.read(private_rows.read_as(row.owner))
}

pub spec fn has_seen(state: State, buyer: Text, post: Text) -> Bool {
  state.sightings.row((buyer, post)) is not none
}

pub spec fn saved_mark(state: State, buyer: Text, post: Text) -> Mark? {
  row = try state.marks.row((buyer, post))
  try row.read(private_rows.read_as(row.owner))
}

// Whether there's such a post in the region, and it meets these conditions.
pub spec fn fits(state: State, id: Text, region: Text, conditions: [Condition]) -> Bool {
  state.posts.row(id) is some(post) and post.region == region and matches(conditions, post.facts)
}

pub spec fn is_gained(state: State, id: Text, was: Search, after: [Condition]) -> Bool {
  fits(state, id, was.region, after) and not fits(state, id, was.region, was.conditions)
}

pub spec fn is_lost(state: State, id: Text, was: Search, after: [Condition]) -> Bool {
  fits(state, id, was.region, was.conditions) and not fits(state, id, was.region, after)
}

spec fn are_of_one_parcel(state: State, first: Text, second: Text) -> Bool {
  state.posts.row(first) is some(one)
    and state.posts.row(second) is some(other)
    and one.region == other.region
    and parcel_key(one.parcel) == parcel_key(other.parcel)
}

// Whether a buyer's search may be given these conditions, by rules 2, 3, 6 and 8 of NOTES.md.
pub spec fn is_fair_change(state: State, buyer: Text, was: Search, after: [Condition]) -> Bool {
  makes_sense(after)
    and 1 <= subjects_changed(was.conditions, after) <= 2
    and loosens_no_limit_far(was.conditions, after)
    and loosens_no_essential(was.conditions, after)
    and every marked: Text {
      every id: Text {
        if saved_mark(state, buyer, marked) == :useful and are_of_one_parcel(state, marked, id) {
          not is_lost(state, id, was, after)
        }
      }
    }
}

pub spec fn searches_make_sense(state: State) -> Bool {
  every key: (Text, Text) {
    if saved_search(state, key.0, key.1) is some(search) { makes_sense(search.conditions) }
  }
}

// Whether each search that outlasts a change is as it was, or has only had a fair change.
pub spec fn changes_searches_fairly(before: State, after: State) -> Bool {
  every key: (Text, Text) {
    if saved_search(before, key.0, key.1) is some(was)
        and saved_search(after, key.0, key.1) is some(now) {
      now == was
        or (now.region == was.region and is_fair_change(before, key.0, was, now.conditions))
    }
  }
}

// Whether a buyer has such a search, and it matches this post.
pub spec fn is_match(state: State, buyer: Text, search: Text, post: Text) -> Bool {
  saved_search(state, buyer, search) is some(saved)
    and fits(state, post, saved.region, saved.conditions)
}

// Whether a post is in a buyer's inbox, for a search of theirs that matches it.
spec fn is_delivered_match(state: State, buyer: Text, post: Text) -> Bool {
  saved_sighting(state, buyer, post) is some(how)
    and how.channel is :inbox
    and is_match(state, buyer, how.search, post)
}

// Whether every sighting is as it was, apart from new matches in inboxes.
pub spec fn only_fills_inboxes(before: State, after: State) -> Bool {
  every key: (Text, Text) {
    after.sightings.row(key) == before.sightings.row(key)
      or (not has_seen(before, key.0, key.1) and is_delivered_match(after, key.0, key.1))
  }
}

// Whether all that a change puts in an inbox matches one of that buyer's searches.
pub spec fn delivers_only_matches(before: State, after: State) -> Bool {
  every key: (Text, Text) {
    if saved_sighting(after, key.0, key.1)?.channel == :inbox
        and not has_seen(before, key.0, key.1) {
      is_delivered_match(after, key.0, key.1)
    }
  }
}

// Whether no later post in the region is of the same parcel. Ids are in the order of posting.
pub spec fn is_latest(state: State, post: Text) -> Bool {
  every other: Text {
    if are_of_one_parcel(state, post, other) { other <= post }
  }
}

pub spec fn is_taken_off(state: State, post: Text) -> Bool {
  state.standings.row(post) is some(change) and change.to is :sold | :withdrawn
}

pub spec fn is_current(state: State, post: Text) -> Bool {
  is_latest(state, post) and not is_taken_off(state, post)
}

// Whether each post that a change puts in an inbox, or records as a near miss, is current.
pub spec fn shows_only_current_posts(before: State, after: State) -> Bool {
  every key: (Text, Text) {
    if has_seen(after, key.0, key.1) and not has_seen(before, key.0, key.1) {
      is_current(after, key.1)
    }
  }
}

// Whether this buyer is shown these posts, and nobody is shown anything else.
pub spec fn adds_just(posts: [Text], buyer: Text, before: State, after: State) -> Bool {
  every key: (Text, Text) {
    has_seen(after, key.0, key.1)
      == (has_seen(before, key.0, key.1) or (key.0 == buyer and posts.has(key.1)))
  }
}

// Whether every buyer has been shown every current post that one of their searches matches.
pub spec fn owes_nothing(state: State) -> Bool {
  every buyer: Text {
    every search: Text {
      every post: Text {
        if is_match(state, buyer, search, post) and is_current(state, post) {
          has_seen(state, buyer, post)
        }
      }
    }
  }
}

// Whether each current match that its buyer hadn't seen before a change is in their inbox after it.
pub spec fn delivers_new_matches(before: State, after: State) -> Bool {
  every buyer: Text {
    every search: Text {
      every post: Text {
        if is_match(after, buyer, search, post)
            and is_current(after, post)
            and not has_seen(before, buyer, post) {
          saved_sighting(after, buyer, post)?.channel == :inbox
        }
      }
    }
  }
}

// `State.rules` shows that every route keeps these true.
pub proof fn hold_of_a_new_server() {
  claim owes_nothing(State {}) and searches_make_sense(State {})
}
