// The routes for each week's near misses. They're drawn when the buyer asks, and not on a timer,
// because a near miss counts as seen and will never go to the inbox.
import json { Json }
import time
import server/http { Request, Response, SignedIn }
import server/verbs { Verbs }
import ./access { Buyer }
import ./core/nearness { Unseen }
import ./delivery
import ./inbox { SeenPost }
import ./paging { Listing, Paging }
import ./state { database, Search, State, week_of, weekly_near_misses }

pub fn add_routes(edit router: http.Router<Text>) {
  router.write("POST /searches/:id/near-misses", draw)
  router.read("GET /near-misses", list)
}

data Week { week_of: time.Date, items: List<SeenPost> }
Week is Json

// Brings a search's near misses for this week up to their number, and returns them all.
fn draw(caller: SignedIn<Text>, request: Request, id: Str) -> Response {
  database.write(request, caller, (state, tx) => {
    buyer = access.writing_buyer(state, tx)
    search = buyer.search(state, id)
    week = week_of(tx.now)
    room = weekly_near_misses - state.sightings.count_by(it => it.week, (id, week))
    if room > 0 {
      for post in nearness.nearest(search.conditions, unseen(state, buyer, search, tx.now), room) {
        delivery.show_once(edit state, buyer.id(), post, delivery.sighting(edit tx, :near_miss, id))
      }
    }

    var drawn = state.sightings
      .all_with_key(it => it.week, (id, week))
      .map(row => (row.key().1, buyer.open(row.value())))
    drawn.sort_by(((_, sighting)) => sighting.order)
    items = drawn.map(((post, sighting)) => inbox.view(state, buyer, post, sighting))
    http.json_of(200, Week { week_of: week, items })
  })
}

// Returns the region's posts that the buyer hasn't been shown, oldest first.
fn unseen(state: State, buyer: Buyer, search: Search, now: Moment) -> List<Unseen> {
  var found = List<Unseen>()
  for row in state.posts.all_with_key(it => it.region, search.region) {
    if state.sightings.has(buyer.key(row.key())) { continue }
    post = row.value()
    found.push(Unseen { id: row.key(), facts: post.facts, age: now - post.posted_at })
  }

  found
}

fn list(caller: SignedIn<Text>, request: Request, wanted: Paging) -> Listing<SeenPost> {
  database.read(request, state => {
    inbox.page(state, access.reading_buyer(state, caller), :near_miss, wanted)
  })
}
