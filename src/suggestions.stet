// The routes for a search's suggestions. They aren't stored, but worked out from the posts and
// marks as they are, so they're never out of date.
import error
import format { Flat }
import json { Json }
import server/http { Request, Response, SignedIn }
import server/saved_state { Tx }
import server/verbs { Verbs }
import ./access { Buyer }
import ./core/changes { Change, tell_all }
import ./core/conditions { Condition, makes_sense }
import ./core/health { Health }
import ./core/history { Mark, PastPost }
import ./core/land { Facts }
import ./core/preview { Preview, Promise }
import ./core/standing { Standing }
import ./core/suggest
import ./delivery
import ./searches { SearchView }
import ./standings { LatestPosts }
import ./state { database, Search, State }
import ./stored {
  adds_just, has_seen, is_current, is_fair_change, is_gained, is_lost, only_fills_inboxes,
  owes_nothing, saved_mark, saved_search,
}
import ./time_limits

pub fn add_routes(edit router: http.Router<Text>) {
  router.with(time_limits.long, group => {
    group.read("GET /searches/:id/suggestions", list)
    group.write("POST /searches/:id/suggestions/:suggestion/accept", accept)
  })
}

// Whether `past` has each of a region's posts once, however old, and no others.
spec fn is_whole_history(past: [PastPost], state: State, buyer: Text, region: Text) -> Bool {
  past.all_distinct(each => each.id)
    and (every each in past { is_as_stored(each, state, buyer, region) })
    and every id: Text {
      if state.posts.row(id)?.region == region {
        any each in past { each.id == id }
      }
    }
}

// Whether a past post has its own facts and parcel, and this buyer's mark.
spec fn is_as_stored(past: PastPost, state: State, buyer: Text, region: Text) -> Bool {
  state.posts.row(past.id) is some(post)
    and post.region == region
    and past.facts == post.facts
    and past.parcel == land.parcel_key(post.parcel)
    and past.mark == saved_mark(state, buyer, past.id)
}

// Returns every post in a search's region, oldest first, with what the buyer has made of it.
pub fn past_posts(state: State, buyer: Buyer, search: Search, now: Moment) -> List<PastPost> {
  claim is_whole_history(result, state, buyer.id(), search.region)

  saved = state.searches.all().under(buyer.id()).values().map(row => buyer.open(row))
  ids = state.posts.all_with_key(it => it.region, search.region).keys()
  prove every id in ids { state.posts.row(id)?.region == search.region }
  ids.map(id => past_post(state, buyer, saved, id, now))
}

fn past_post(state: State, buyer: Buyer, saved: [Search], id: Str, now: Moment) -> PastPost {
  claim result.id == id
  claim state.posts.row(id) is some(post) and is_as_stored(result, state, buyer.id(), post.region)

  mark = buyer.mark(state, id)
  state.read_post(id, post => PastPost {
    id,
    parcel: land.parcel_key(post.parcel),
    facts: post.facts,
    mark,
    age: now - post.posted_at,
    is_covered: mark == :useful and saved.any(other => other.matches(post)),
  })
}

// These lists aren't in pages, so they leave out the scout's note.
data ListedPost {
  id: Text,
  parcel: Text,
  facts: Flat<Facts>,
  standing: Standing,
  mark: Mark?,
  seen: Bool,
}

ListedPost is Json { writes_null = true }

fn listed(state: State, buyer: Buyer, post: PastPost, latest: LatestPosts) -> ListedPost {
  claim result.id == post.id

  ListedPost {
    id: post.id,
    parcel: state.read_post(post.id, stored => stored.parcel),
    facts: Flat(post.facts),
    standing: standings.of_past_post(state, post, latest),
    mark: post.mark,
    seen: state.sightings.has(buyer.key(post.id)),
  }
}

data Suggestion is Json {
  id: Text,
  changes: List<Change>,
  conditions: List<Condition>,
  gained: List<ListedPost>,
  lost: List<ListedPost>,
}

// Whether a reply makes this promise, under that promise's id.
spec fn Suggestion.makes(self, promise: Promise) -> Bool {
  @id == promise.id()
    and @conditions == promise.conditions
    and @changes == promise.changes
    and @gained.map(post => post.id) == promise.gained
    and @lost.map(post => post.id) == promise.lost
}

// Whether a promise is of a fair change, and is the whole truth about it and the stored posts.
spec fn is_truthful(promise: Promise, state: State, buyer: Text, was: Search) -> Bool {
  Promise { conditions, changes, gained, lost } = promise
  is_fair_change(state, buyer, was, conditions)
    and tell_all(changes, was.conditions, conditions)
    and 1 <= changes.size <= 2
    and gained.all_distinct(id => id)
    and lost.all_distinct(id => id)
    and (every id: Text { gained.has(id) == is_gained(state, id, was, conditions) })
    and every id: Text { lost.has(id) == is_lost(state, id, was, conditions) }
}

// What a preview claims of a whole history is true of the store.
proof fn holds_of_store(shown: Preview, past: [PastPost], state: State, buyer: Text, was: Search) {
  require is_whole_history(past, state, buyer, was.region)
  require preview.preview(was.conditions, shown.conditions, past) == some(shown)

  claim if makes_sense(was.conditions) { is_truthful(shown.promise(), state, buyer, was) }
}

fn view(state: State, buyer: Buyer, shown: Preview, latest: LatestPosts) -> Suggestion {
  claim result.makes(shown.promise())

  Suggestion {
    id: shown.id(),
    changes: shown.changes,
    conditions: shown.conditions,
    gained: shown.gained.map(post => listed(state, buyer, post, latest)),
    lost: shown.lost.map(post => listed(state, buyer, post, latest)),
  }
}

data Advice is Json { health: Health, suggestions: List<Suggestion> }

fn advice(state: State, buyer: Buyer, search: Search, now: Moment) -> Advice {
  claim if makes_sense(search.conditions) {
    every offer in result.suggestions {
      any promise: Promise {
        offer.makes(promise) and is_truthful(promise, state, buyer.id(), search)
      }
    }
  }

  past = past_posts(state, buyer, search, now)
  latest = LatestPosts(past)
  var offers = List<Suggestion>()
  for shown in suggest.suggestions(search.conditions, past) {
    proof holds_of_store(shown, past, state, buyer.id(), search)
    offers.push(view(state, buyer, shown, latest))
  }

  Advice { health: health.assess(search.conditions, past), suggestions: offers }
}

fn list(caller: SignedIn<Text>, request: Request, id: Str) -> Advice {
  now = Clock.now()
  database.read(request, state => {
    buyer = access.reading_buyer(state, caller)
    advice(state, buyer, buyer.search(state, id), now)
  })
}

data Acceptance is Json { search: SearchView, delivered: List<Text> }

fn accept(caller: SignedIn<Text>, request: Request, id: Str, suggestion: Str) -> Response {
  // Finding the suggestion is the slow part, so it's done before other writers have to wait. If it
  // or its search is gone, that's refused inside the write, so that a retry with an idempotency key
  // gets its reply.
  now = Clock.now()
  proposed = database.read(request, state => {
    buyer = access.reading_buyer(state, caller)
    search = buyer.search(state, id) catch error.Error { status: 404, .. } { return none }
    offered = suggest.suggestions(search.conditions, past_posts(state, buyer, search, now))
    offered.first_where(shown => shown.id() == suggestion).map(shown => copy shown.conditions)
  })

  database.write(request, caller, (state, tx) => {
    buyer = access.writing_buyer(state, tx)
    http.json_of(200, make_change(edit state, edit tx, buyer, id, suggestion, proposed))
  })
}

// Gives a search the conditions of the suggestion that has this id, or fails if it's out of date.
fn make_change(
  edit state: State,
  edit tx: Tx,
  buyer: Buyer,
  id: Str,
  suggestion: Str,
  proposed: List<Condition>?,
) -> Acceptance {
  require buyer.id() == tx.user_id

  // The search that's saved is the one in the reply, and only its conditions have changed.
  claim if succeeds {
    saved_search(old state, buyer.id(), id) is some(was)
      and saved_search(state, buyer.id(), id)
        == Search { ..was, conditions: result.search.conditions }
      and state.searches.differs_only_at((old state).searches, buyer.key(id))
  }

  // Those conditions were promised under this id, and all of that promise is still true.
  claim if succeeds
      and saved_search(old state, buyer.id(), id) is some(was)
      and makes_sense(was.conditions) {
    any promise: Promise {
      promise.id() == suggestion
        and promise.conditions == result.search.conditions
        and is_truthful(promise, old state, buyer.id(), was)
    }
  }

  // The gained posts that are current and unseen go to the inbox, and nothing else is delivered.
  claim if succeeds
      and saved_search(old state, buyer.id(), id) is some(was)
      and owes_nothing(old state) {
    every post: Text {
      result.delivered.has(post)
        == (is_gained(old state, post, was, result.search.conditions)
          and is_current(old state, post)
          and not has_seen(old state, buyer.id(), post))
    }
  }

  claim if succeeds {
    result.delivered.all_distinct(post => post)
      and adds_just(result.delivered, buyer.id(), old state, state)
      and only_fills_inboxes(old state, state)
  }

  var search = buyer.search(state, id)
  after = proposed else fail out_of_date()

  // A post, a mark or another change may have come since the suggestion was found.
  promise = still_promised(state, buyer, search, after, suggestion, tx.now) else fail out_of_date()
  search.conditions = promise.conditions
  state.searches.put(buyer.key(id), buyer.own(search))
  delivered = delivery.catch_up(edit state, edit tx, id, search)
  Acceptance { search: searches.view(id, search), delivered }
}

// Returns the promise that has this id, if changing a search to `after` would still keep it.
fn still_promised(
  state: State,
  buyer: Buyer,
  was: Search,
  after: [Condition],
  id: Str,
  now: Moment,
) -> Promise? {
  claim if result is some(promise) and makes_sense(was.conditions) {
    promise.id() == id and is_truthful(promise, state, buyer.id(), was)
  }

  past = past_posts(state, buyer, was, now)
  shown = try preview.preview(was.conditions, after, past)
  proof holds_of_store(shown, past, state, buyer.id(), was)
  promise = shown.promise()
  if promise.id() == id { promise } else { none }
}

fn out_of_date() -> error.Error {
  error.conflict(
    "That isn't one of this search's suggestions now. Look again.",
    code: "out_of_date",
  )
}
