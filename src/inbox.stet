// The routes for the posts that a buyer has been shown.
import format { Flat }
import json { Json }
import server/http { Request, SignedIn }
import server/verbs { Verbs }
import ./access { Buyer }
import ./paging { Listing, Paging, listing }
import ./posts { PostView }
import ./state { Channel, database, Sighting, State }

pub fn add_routes(edit router: http.Router<Text>) { router.read("GET /inbox", list) }

pub data SeenPost { post: Flat<PostView>, search: Text, shown_at: Moment }
pub SeenPost is Json { writes_null = true }

fn view(state: State, id: Str, sighting: Sighting) -> SeenPost {
  post = state.posts.get(id) else panic("posts are never removed")
  SeenPost { post: Flat(posts.view(id, post)), search: sighting.search, shown_at: sighting.at }
}

// Lists what came by one channel, with the latest first.
pub fn page(state: State, buyer: Buyer, channel: Channel, wanted: Paging) -> Listing<SeenPost> {
  rows = state.sightings.all_by(it => it.channel).under((buyer.id(), channel.name)).reversed()
  listing(rows.page(wanted.from, wanted.limit, ((_, id), stored) => {
    view(state, id, buyer.open(stored))
  }))
}

fn list(caller: SignedIn<Text>, request: Request, wanted: Paging) -> Listing<SeenPost> {
  database.read(request, state => page(state, access.reading_buyer(state, caller), :inbox, wanted))
}
