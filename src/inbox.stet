// The routes for the posts that a buyer has been shown, and their marks on them.
import error
import format { Flat }
import json { Json }
import server/http { Request, Response, SignedIn }
import server/verbs { Verbs }
import ./access { Buyer }
import ./core/history { Mark }
import ./paging { Filter, Listing, Paging, listing }
import ./posts { PostView }
import ./state { Channel, database, Sighting, State }
import ./time_limits

pub fn add_routes(edit router: http.Router<Text>) {
  router.with(time_limits.long, group => {
    group.read("GET /inbox", list_inbox)
    group.read("GET /near-misses", list_near_misses)
  })

  router.write("PUT /marks/:id", set_mark)
  router.write("DELETE /marks/:id", clear_mark)
}

pub data SeenPost { post: Flat<PostView>, search: Text, shown_at: Moment, mark: Mark? }
pub SeenPost is Json { writes_null = true }

pub fn view(state: State, buyer: Buyer, id: Str, sighting: Sighting) -> SeenPost {
  SeenPost {
    post: Flat(state.read_post(id, post => posts.view(state, id, post))),
    search: sighting.search,
    shown_at: sighting.at,
    mark: buyer.mark(state, id),
  }
}

// Lists what came by one channel, with the latest first.
fn page(
  state: State,
  buyer: Buyer,
  channel: Channel,
  wanted: Paging,
  filter: Filter,
) -> Listing<SeenPost> {
  rows = state.sightings.all_by(it => it.channel).under((buyer.id(), channel.name)).reversed()
  listing(rows.page<SeenPost>(wanted.from, wanted.limit, ((_, id), stored) => {
    is_listed = state.read_post(id, post => posts.passes(state, id, post, filter))
    if is_listed { view(state, buyer, id, buyer.open(stored)) } else { none }
  }))
}

fn list_inbox(
  caller: SignedIn<Text>,
  request: Request,
  wanted: Paging,
  filter: Filter,
) -> Listing<SeenPost> {
  database.read(request, state => {
    page(state, access.reading_buyer(state, caller), :inbox, wanted, filter)
  })
}

fn list_near_misses(
  caller: SignedIn<Text>,
  request: Request,
  wanted: Paging,
  filter: Filter,
) -> Listing<SeenPost> {
  database.read(request, state => {
    page(state, access.reading_buyer(state, caller), :near_miss, wanted, filter)
  })
}

data Verdict is Json { mark: Mark }

fn set_mark(caller: SignedIn<Text>, request: Request, id: Str, verdict: Verdict) -> Response {
  database.write(request, caller, (state, tx) => {
    buyer = access.writing_buyer(state, tx)
    sighting = buyer.open(error.found(state.sightings.get(buyer.key(id))))
    state.marks.put(buyer.key(id), buyer.own(verdict.mark))
    http.json_of(200, view(state, buyer, id, sighting))
  })
}

fn clear_mark(caller: SignedIn<Text>, request: Request, id: Str) -> Response {
  database.write(request, caller, (state, tx) => {
    buyer = access.writing_buyer(state, tx)
    _ = error.found(buyer.mark(state, id))
    state.marks.remove(buyer.key(id))
    http.empty(204)
  })
}
