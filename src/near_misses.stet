// The route that draws each week's near misses. That's when the buyer asks, and not on a timer,
// because a near miss counts as seen and will never go to the inbox.
import json { Json }
import time
import server/http { Request, Response, SignedIn }
import server/verbs { Verbs }
import ./access { Buyer }
import ./core/nearness { Unseen }
import ./delivery
import ./inbox { SeenPost }
import ./standings { CurrentPost }
import ./state { database, Search, State, week_of }
import ./stored { is_current }
import ./time_limits

const weekly_near_misses = 3  // for one search

pub fn add_routes(edit router: http.Router<Text>) {
  router.with(time_limits.long, group => group.write("POST /searches/:id/near-misses", draw))
}

data Week { week_of: time.Date, items: List<SeenPost> }
Week is Json

// Brings a search's near misses for this week up to their number, and returns them all.
fn draw(caller: SignedIn<Text>, request: Request, id: Str) -> Response {
  database.write(request, caller, (state, tx) => {
    buyer = access.writing_buyer(state, tx)
    search = buyer.search(state, id)
    week = week_of(tx.now)
    placed = state.sightings.all_with_key(it => it.week, (id, week)).map(row => row.key().1)
    room = weekly_near_misses - placed.size
    if room > 0 {
      posts = drawable(state, buyer, search, placed, tx.now)
      for post in nearness.nearest(search.conditions, posts, room) {
        delivery.show_once(edit state, buyer.id(), post, delivery.sighting(edit tx, :near_miss, id))
      }
    }

    var drawn = state.sightings
      .all_with_key(it => it.week, (id, week))
      .map(row => (row.key().1, buyer.open(row.value())))
    drawn.sort_by(((_, sighting)) => sighting.order)
    items = drawn.map(((post, sighting)) => inbox.view(state, buyer, post, sighting))
    http.json_of(200, Week { week_of: week, items })
  })
}

// Returns the region's current posts, oldest first. It leaves out those that the buyer has been
// shown, and the parcels of the posts that are already `placed` in this week's list.
fn drawable(
  state: State,
  buyer: Buyer,
  search: Search,
  placed: [Text],
  now: Moment,
) -> List<Unseen> {
  claim every post in result { is_current(state, post.id) }

  // Only the latest post of a placed parcel can be current.
  taken = placed.map(id => state.read_post(id, post => standings.latest_of(state, post)))
  var found = List<Unseen>()
  for post in take standings.current_in(state, search.region) {
    CurrentPost { id, facts, posted_at } = take post
    if not taken.has(id) and not state.sightings.has(buyer.key(id)) {
      found.push(Unseen { id, facts, age: now - posted_at })
    }
  }

  found.reverse()
  found
}
