// The routes for each week's near misses. They're drawn when the buyer asks, and not on a timer,
// because a near miss counts as seen and will never go to the inbox.
import json { Json }
import time
import server/http { Request, Response, SignedIn }
import server/verbs { Verbs }
import ./access { Buyer }
import ./core/land { parcel_key }
import ./core/nearness { Unseen }
import ./delivery
import ./inbox { SeenPost }
import ./paging { Filter, Listing, Paging }
import ./state { database, Search, State, week_of, weekly_near_misses }
import ./stored { is_current, is_latest }

pub fn add_routes(edit router: http.Router<Text>) {
  router.write("POST /searches/:id/near-misses", draw)
  router.read("GET /near-misses", list)
}

data Week { week_of: time.Date, items: List<SeenPost> }
Week is Json

// Brings a search's near misses for this week up to their number, and returns them all.
fn draw(caller: SignedIn<Text>, request: Request, id: Str) -> Response {
  database.write(request, caller, (state, tx) => {
    buyer = access.writing_buyer(state, tx)
    search = buyer.search(state, id)
    week = week_of(tx.now)
    placed = state.sightings.all_with_key(it => it.week, (id, week)).map(row => row.key().1)
    room = weekly_near_misses - placed.size
    if room > 0 {
      posts = drawable(state, buyer, search, placed, tx.now)
      for post in nearness.nearest(search.conditions, posts, room) {
        delivery.show_once(edit state, buyer.id(), post, delivery.sighting(edit tx, :near_miss, id))
      }
    }

    var drawn = state.sightings
      .all_with_key(it => it.week, (id, week))
      .map(row => (row.key().1, buyer.open(row.value())))
    drawn.sort_by(((_, sighting)) => sighting.order)
    items = drawn.map(((post, sighting)) => inbox.view(state, buyer, post, sighting))
    http.json_of(200, Week { week_of: week, items })
  })
}

// Returns the region's current posts, oldest first. It leaves out those that the buyer has been
// shown, and the parcels of the posts that are already `placed` in this week's list.
fn drawable(
  state: State,
  buyer: Buyer,
  search: Search,
  placed: [Text],
  now: Moment,
) -> List<Unseen> {
  claim every post in result { is_current(state, post.id) }

  ids = state.posts.all_with_key(it => it.region, search.region).keys()
  var passed = Set.of(placed.map(id => parcel_of(state, id))), found = List<Unseen>()
  for at, id in reverse ids {
    invariant every each in found { is_current(state, each.id) }
    invariant every later in ids[at..] {
      state.posts.row(later) is some(other) and passed.has(parcel_key(other.parcel))
    }

    post = state.posts.get(id) else panic("posts are never removed")
    is_first_met = passed.add(parcel_key(post.parcel))
    prove if is_first_met { is_latest(state, id) }
    if is_first_met
        and state.standing_as_set(id) is :current
        and not state.sightings.has(buyer.key(id)) {
      found.push(Unseen { id, facts: post.facts, age: now - post.posted_at })
    }
  }

  found.reverse()
  found
}

fn parcel_of(state: State, id: Str) -> Text {
  state.posts.read(id, post => parcel_key(post.parcel)) else panic("posts are never removed")
}

fn list(
  caller: SignedIn<Text>,
  request: Request,
  wanted: Paging,
  filter: Filter,
) -> Listing<SeenPost> {
  database.read(request, state => {
    inbox.page(state, access.reading_buyer(state, caller), :near_miss, wanted, filter)
  })
}
