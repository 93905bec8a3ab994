// The routes for a search's suggestions. They aren't stored, but worked out from the posts and
// marks as they are, so they're never out of date.
import error
import format { Flat }
import json { Json }
import server/http { Request, Response, SignedIn }
import server/verbs { Verbs }
import ./access { Buyer }
import ./core/changes { Change, tell_all }
import ./core/conditions { Condition, makes_sense }
import ./core/health { Health }
import ./core/history { Mark, PastPost }
import ./core/land { Facts }
import ./core/preview { Preview }
import ./core/suggest
import ./delivery
import ./searches { SearchView }
import ./state { database, Search, State }
import ./stored { is_fair_change, is_gained, is_lost, saved_mark }

pub fn add_routes(edit router: http.Router<Text>) {
  router.read("GET /searches/:id/suggestions", list)
  router.write("POST /searches/:id/suggestions/:suggestion/accept", accept)
}

// Whether `past` has each of a region's posts once, however old, and no others.
spec fn is_whole_history(past: [PastPost], state: State, buyer: Text, region: Text) -> Bool {
  past.all_distinct(each => each.id)
    and (every each in past { is_as_stored(each, state, buyer, region) })
    and every id: Text {
      if state.posts.row(id)?.region == region {
        any each in past { each.id == id }
      }
    }
}

// Whether a past post has its own facts and parcel, and this buyer's mark.
spec fn is_as_stored(past: PastPost, state: State, buyer: Text, region: Text) -> Bool {
  state.posts.row(past.id) is some(post)
    and post.region == region
    and past.facts == post.facts
    and past.parcel == land.parcel_key(post.parcel)
    and past.mark == saved_mark(state, buyer, past.id)
}

// Returns every post in a search's region, oldest first, with what the buyer has made of it.
fn past_posts(state: State, buyer: Buyer, search: Search, now: Moment) -> List<PastPost> {
  claim is_whole_history(result, state, buyer.id(), search.region)

  saved = state.searches.all().under(buyer.id()).map(row => buyer.open(row.value()))
  ids = state.posts.all_with_key(it => it.region, search.region).keys()
  prove every id in ids { state.posts.row(id)?.region == search.region }
  ids.map(id => past_post(state, buyer, saved, id, now))
}

fn past_post(state: State, buyer: Buyer, saved: [Search], id: Str, now: Moment) -> PastPost {
  claim result.id == id
  claim state.posts.row(id) is some(post) and is_as_stored(result, state, buyer.id(), post.region)

  post = state.posts.get(id) else panic("posts are never removed")
  mark = buyer.mark(state, id)
  PastPost {
    id,
    parcel: land.parcel_key(post.parcel),
    facts: post.facts,
    mark,
    age: now - post.posted_at,
    is_covered: mark == :useful and saved.any(other => other.matches(post)),
  }
}

// These lists aren't in pages, so they leave out the scout's note.
data ListedPost { id: Text, parcel: Text, facts: Flat<Facts>, mark: Mark?, seen: Bool }
ListedPost is Json { writes_null = true }

fn listed(state: State, buyer: Buyer, post: PastPost) -> ListedPost {
  claim result.id == post.id

  ListedPost {
    id: post.id,
    parcel: state.posts.read(post.id, stored => stored.parcel)
      else panic("posts are never removed"),
    facts: Flat(post.facts),
    mark: post.mark,
    seen: state.sightings.has(buyer.key(post.id)),
  }
}

data Suggestion is Json {
  id: Text,
  changes: List<Change>,
  conditions: List<Condition>,
  gained: List<ListedPost>,
  lost: List<ListedPost>,
}

// Whether a suggestion is fair, and tells the whole truth about its changes and the stored posts.
spec fn is_truthful(offer: Suggestion, state: State, buyer: Text, search: Search) -> Bool {
  is_fair_change(state, buyer, search, offer.conditions)
    and tell_all(offer.changes, search.conditions, offer.conditions)
    and 1 <= offer.changes.size <= 2
    and lists_exactly(
      offer.gained.map(post => post.id),
      offer.lost.map(post => post.id),
      state,
      search,
      offer.conditions,
    )
}

spec fn lists_exactly(
  gained: [Text],
  lost: [Text],
  state: State,
  was: Search,
  after: [Condition],
) -> Bool {
  gained.all_distinct(id => id)
    and lost.all_distinct(id => id)
    and (every id: Text { gained.has(id) == is_gained(state, id, was, after) })
    and every id: Text { lost.has(id) == is_lost(state, id, was, after) }
}

// What a preview claims of a whole history is true of the store.
proof fn holds_of_store(
  shown: Preview,
  past: [PastPost],
  state: State,
  buyer: Text,
  search: Search,
) {
  require is_whole_history(past, state, buyer, search.region)
  require preview.preview(search.conditions, shown.conditions, past) == some(shown)

  claim if makes_sense(search.conditions) { is_fair_change(state, buyer, search, shown.conditions) }
  claim lists_exactly(
    shown.gained.map(post => post.id),
    shown.lost.map(post => post.id),
    state,
    search,
    shown.conditions,
  )
}

fn view(state: State, buyer: Buyer, shown: Preview) -> Suggestion {
  claim result.gained.map(post => post.id) == shown.gained.map(post => post.id)
  claim result.lost.map(post => post.id) == shown.lost.map(post => post.id)
  claim result.changes == shown.changes and result.conditions == shown.conditions
  claim result.id == shown.id()

  Suggestion {
    id: shown.id(),
    changes: shown.changes,
    conditions: shown.conditions,
    gained: shown.gained.map(post => listed(state, buyer, post)),
    lost: shown.lost.map(post => listed(state, buyer, post)),
  }
}

data Advice is Json { health: Health, suggestions: List<Suggestion> }

fn advice(state: State, buyer: Buyer, search: Search, now: Moment) -> Advice {
  claim if makes_sense(search.conditions) {
    every offer in result.suggestions { is_truthful(offer, state, buyer.id(), search) }
  }

  past = past_posts(state, buyer, search, now)
  var offers = List<Suggestion>()
  for shown in suggest.suggestions(search.conditions, past) {
    proof holds_of_store(shown, past, state, buyer.id(), search)
    offers.push(view(state, buyer, shown))
  }

  Advice { health: health.assess(search.conditions, past), suggestions: offers }
}

fn list(caller: SignedIn<Text>, request: Request, id: Str) -> Advice {
  now = Clock.now()
  database.read(request, state => {
    buyer = access.reading_buyer(state, caller)
    advice(state, buyer, buyer.search(state, id), now)
  })
}

data Acceptance is Json { search: SearchView, delivered: List<Text> }

fn accept(caller: SignedIn<Text>, request: Request, id: Str, suggestion: Str) -> Response {
  // Finding the suggestion is the slow part, so it's done before other writers have to wait. One
  // that's gone is refused inside the write, so that a retry with an idempotency key gets its
  // reply.
  now = Clock.now()
  proposed = database.read(request, state => {
    buyer = access.reading_buyer(state, caller)
    search = buyer.search(state, id)
    offered = suggest.suggestions(search.conditions, past_posts(state, buyer, search, now))
    offered.first_where(shown => shown.id() == suggestion).map(shown => copy shown.conditions)
  })

  database.write(request, caller, (state, tx) => {
    buyer = access.writing_buyer(state, tx)
    var search = buyer.search(state, id)

    // A post, a mark or another change may have come since the read.
    after = proposed else fail out_of_date()
    past = past_posts(state, buyer, search, tx.now)
    shown = preview.preview(search.conditions, after, past) else fail out_of_date()
    if shown.id() != suggestion { fail out_of_date() }

    search.conditions = shown.conditions
    state.searches.put(buyer.key(id), buyer.own(search))
    delivered = delivery.catch_up(edit state, edit tx, id, search)
    http.json_of(200, Acceptance { search: searches.view(id, search), delivered })
  })
}

fn out_of_date() -> error.Error {
  error.conflict(
    "That isn't one of this search's suggestions now. Look again.",
    code: "out_of_date",
  )
}
