// Writes the reply that shows a buyer a search's health and suggestions.
import format { Flat }
import json { Json }
import ./access { Buyer }
import ./buyer_history { past_posts }
import ./core/changes { Change }
import ./core/conditions { Condition, makes_sense }
import ./core/health { Health }
import ./core/history { Mark, PastPost }
import ./core/land { Facts }
import ./core/preview { Preview, Promise }
import ./core/standing { Standing }
import ./core/suggest
import ./promises { holds_of_store, is_truthful }
import ./standings { LatestPosts }
import ./state { Search, State }

// These lists aren't in pages, so they leave out the scout's note.
data ListedPost {
  id: Text,
  parcel: Text,
  facts: Flat<Facts>,
  standing: Standing,
  mark: Mark?,
  seen: Bool,
}

ListedPost is Json { writes_null = true }

fn listed(state: State, buyer: Buyer, post: PastPost, latest: LatestPosts) -> ListedPost {
  claim result.id == post.id

  ListedPost {
    id: post.id,
    parcel: state.read_post(post.id, stored => stored.parcel),
    facts: Flat(post.facts),
    standing: standings.of_past_post(state, post, latest),
    mark: post.mark,
    seen: state.sightings.has(buyer.key(post.id)),
  }
}

data Suggestion is Json {
  id: Text,
  changes: List<Change>,
  conditions: List<Condition>,
  gained: List<ListedPost>,
  lost: List<ListedPost>,
}

// Whether a reply makes this promise, under that promise's id.
spec fn Suggestion.makes(self, promise: Promise) -> Bool {
  @id == promise.id()
    and @conditions == promise.conditions
    and @changes == promise.changes
    and @gained.map(post => post.id) == promise.gained
    and @lost.map(post => post.id) == promise.lost
}

fn view(state: State, buyer: Buyer, shown: Preview, latest: LatestPosts) -> Suggestion {
  claim result.makes(shown.promise())

  Suggestion {
    id: shown.id(),
    changes: shown.changes,
    conditions: shown.conditions,
    gained: shown.gained.map(post => listed(state, buyer, post, latest)),
    lost: shown.lost.map(post => listed(state, buyer, post, latest)),
  }
}

pub data Advice { health: Health, suggestions: List<Suggestion> }
pub Advice is Json

pub fn for_search(state: State, buyer: Buyer, search: Search, now: Moment) -> Advice {
  claim if makes_sense(search.conditions) {
    every offer in result.suggestions {
      any promise: Promise {
        offer.makes(promise) and is_truthful(promise, state, buyer.id(), search)
      }
    }
  }

  past = past_posts(state, buyer, search, now)
  latest = LatestPosts(past)
  var offers = List<Suggestion>()
  for shown in suggest.suggestions(search.conditions, past) {
    proof holds_of_store(shown, past, state, buyer.id(), search)
    offers.push(view(state, buyer, shown, latest))
  }

  Advice { health: health.assess(search.conditions, past), suggestions: offers }
}
