// Gathers what a buyer has made of a region's posts, which is all that the core needs to work out
// a search's health and suggestions.
import ./access { Buyer }
import ./core/history { PastPost }
import ./core/land
import ./state { Search, State }
import ./stored { saved_mark }

// Whether `past` has each of a region's posts once, however old, and no others.
pub spec fn is_whole_history(past: [PastPost], state: State, buyer: Text, region: Text) -> Bool {
  past.all_distinct(each => each.id)
    and (every each in past { is_as_stored(each, state, buyer, region) })
    and every id: Text {
      if state.posts.row(id)?.region == region {
        any each in past { each.id == id }
      }
    }
}

// Whether a past post has its own facts and parcel, and this buyer's mark.
spec fn is_as_stored(past: PastPost, state: State, buyer: Text, region: Text) -> Bool {
  state.posts.row(past.id) is some(post)
    and post.region == region
    and past.facts == post.facts
    and past.parcel == land.parcel_key(post.parcel)
    and past.mark == saved_mark(state, buyer, past.id)
}

// Returns every post in a search's region, oldest first, with what the buyer has made of it.
pub fn past_posts(state: State, buyer: Buyer, search: Search, now: Moment) -> List<PastPost> {
  claim is_whole_history(result, state, buyer.id(), search.region)

  saved = state.searches.all().under(buyer.id()).values().map(row => buyer.open(row))
  ids = state.posts.all_with_key(it => it.region, search.region).keys()
  prove every id in ids { state.posts.row(id)?.region == search.region }
  ids.map(id => past_post(state, buyer, saved, id, now))
}

fn past_post(state: State, buyer: Buyer, saved: [Search], id: Str, now: Moment) -> PastPost {
  claim result.id == id
  claim state.posts.row(id) is some(post) and is_as_stored(result, state, buyer.id(), post.region)

  mark = buyer.mark(state, id)
  state.read_post(id, post => PastPost {
    id,
    parcel: land.parcel_key(post.parcel),
    facts: post.facts,
    mark,
    age: now - post.posted_at,
    is_covered: mark == :useful and saved.any(other => other.matches(post)),
  })
}
