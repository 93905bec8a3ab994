// The routes for scouts' posts.
import error
import format { Flat }
import json { Json }
import server/http { Created, Reply, Request, Response, SignedIn }
import server/verbs { Verbs }
import ./access
import ./core/land { Acres, Dollars, Facts, ParcelNumber, Region, Utility, Zoning }
import ./core/standing { Settable, Standing }
import ./delivery
import ./paging { Filter, Listing, Paging, listing }
import ./standings
import ./state { database, Note, Post, StandingChange, State }
import ./time_limits

pub fn add_routes(edit router: http.Router<Text>) {
  router.write("POST /posts", create)
  router.with(time_limits.long, group => group.read("GET /posts", list))
  router.read("GET /posts/:id", show)
  router.write("PUT /posts/:id/standing", set_standing)
}

pub data PostView {
  id: Text,
  region: Text,
  parcel: Text,
  facts: Flat<Facts>,
  note: Text,
  posted_at: Moment,
  standing: Standing,
  latest: Text,
  set_by: Text?,
  set_at: Moment?,
}

pub PostView is Json { writes_null = true }

pub fn view(state: State, id: Str, post: Post) -> PostView {
  Post { region, parcel, facts, note, posted_at, .. } = post
  change = state.standings.get(id)
  PostView {
    id,
    region,
    parcel,
    facts: Flat(facts),
    note,
    posted_at,
    standing: standings.of_post(state, id, post),
    latest: standings.latest_of(state, post),
    set_by: change?.set_by,
    set_at: change?.set_at,
  }
}

pub fn passes(state: State, id: Str, post: Post, filter: Filter) -> Bool {
  filter.standing is none or filter.standing == standings.of_post(state, id, post)
}

data NewPost is Json {
  region: Region,
  parcel: ParcelNumber,
  acres: Acres,
  price: Dollars,
  zoning: Zoning,
  utilities: List<Utility>,
  note: Note = "",
}

fn create(caller: SignedIn<Text>, request: Request, new: NewPost) -> Response {
  database.write(request, caller, (state, tx) => {
    access.permit_scout(state, tx.user_id)
    NewPost { region, parcel, acres, price, zoning, note, .. } = new
    utilities = Utility.all.filter(utility => new.utilities.has(utility))  // Each is kept once.
    facts = Facts { acres, price, zoning, utilities }
    post = Post { scout: tx.user_id, posted_at: tx.now, region, parcel, facts, note }
    id = tx.new_id()
    state.posts.insert(id, post)
    delivery.deliver_post(edit state, id, post, tx.now, order: id)
    Created(view(state, id, post)).respond()
  })
}

fn list(
  caller: SignedIn<Text>,
  request: Request,
  wanted: Paging,
  filter: Filter,
) -> Listing<PostView> {
  database.read(request, state => {
    access.permit_employee(state, caller.id)
    rows = state.posts.all().reversed()
    listing(rows.page<PostView>(wanted.from, wanted.limit, (id, post) => {
      if passes(state, id, post, filter) { view(state, id, post) } else { none }
    }))
  })
}

fn show(caller: SignedIn<Text>, request: Request, id: Str) -> PostView {
  database.read(request, state => {
    access.permit_employee(state, caller.id)
    view(state, id, error.found(state.posts.get(id)))
  })
}

data NewStanding is Json { standing: Settable }

fn set_standing(
  caller: SignedIn<Text>,
  request: Request,
  id: Str,
  body: http.Later<NewStanding>,
) -> Response {
  database.write(request, caller, (state, tx) => {
    access.permit_scout(state, tx.user_id)
    to = body.read().standing
    post = error.found(state.posts.get(id))
    was = standings.of_post(state, id, post)
    if was is :replaced {
      fail error.conflict("This parcel has been posted again since.", code: "replaced")
    }

    if to.standing != was {
      scout = tx.members.get(tx.user_id) else panic("accounts aren't deleted")
      state.standings.put(id, StandingChange { to, set_by: scout.name, set_at: tx.now })
      if to is :current {
        delivery.deliver_post(edit state, id, post, tx.now, order: tx.new_id())
      }
    }

    http.json_of(200, view(state, id, post))
  })
}
