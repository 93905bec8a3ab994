// The routes for buyers' saved searches.
import error
import json { Json }
import server/http { Created, Reply, Request, Response, SignedIn }
import server/verbs { Verbs }
import ./access
import ./core/conditions { Condition, flaw }
import ./core/land { Region }
import ./delivery
import ./paging { Filter, Listing, Paging, listing }
import ./posts { PostView }
import ./state { database, Search, SearchName }
import ./time_limits

pub fn add_routes(edit router: http.Router<Text>) {
  router.with(time_limits.long, group => {
    group.write("POST /searches", create)
    group.read("GET /searches", list)
    group.read("GET /searches/:id", show)
    group.read("GET /searches/:id/matches", list_matches)
    group.write("DELETE /searches/:id", delete)
  })
}

pub data SearchView { id: Text, name: Text, region: Text, conditions: List<Condition> }
pub SearchView is Json

pub fn view(id: Str, search: Search) -> SearchView {
  SearchView { id, name: search.name, region: search.region, conditions: search.conditions }
}

type SentConditions = List<Condition> where it.size <= 9  // There are nine subjects.
data NewSearch is Json { name: SearchName, region: Region, conditions: SentConditions }

fn create(caller: SignedIn<Text>, request: Request, new: NewSearch) -> Response {
  database.write(request, caller, (state, tx) => {
    buyer = access.writing_buyer(state, tx)
    match flaw(new.conditions) {
      some(:repeated_subject) => fail error.bad_request("Two conditions are about the same thing.")
      some(:empty_range) => fail error.bad_request("A minimum is above its maximum.")
      none => {}
    }

    id = tx.new_id()
    search = Search { name: new.name, region: new.region, conditions: new.conditions }
    state.searches.insert(buyer.key(id), buyer.own(search))
    delivery.catch_up(edit state, edit tx, id, search)
    Created(view(id, search)).respond()
  })
}

fn list(caller: SignedIn<Text>, request: Request, wanted: Paging) -> Listing<SearchView> {
  database.read(request, state => {
    buyer = access.reading_buyer(state, caller)
    rows = state.searches.all().under(buyer.id())
    listing(rows.page(wanted.from, wanted.limit, ((_, id), stored) => view(id, buyer.open(stored))))
  })
}

fn show(caller: SignedIn<Text>, request: Request, id: Str) -> SearchView {
  database.read(request, state => view(id, access.reading_buyer(state, caller).search(state, id)))
}

fn list_matches(
  caller: SignedIn<Text>,
  request: Request,
  id: Str,
  wanted: Paging,
  filter: Filter,
) -> Listing<PostView> {
  database.read(request, state => {
    search = access.reading_buyer(state, caller).search(state, id)
    rows = state.posts.all_with_key(it => it.region, search.region).reversed()
    listing(rows.page<PostView>(wanted.from, wanted.limit, (post_id, post) => {
      if search.matches(post) and posts.passes(state, post_id, post, filter) {
        posts.view(state, post_id, post)
      } else {
        none
      }
    }))
  })
}

fn delete(caller: SignedIn<Text>, request: Request, id: Str) -> Response {
  database.write(request, caller, (state, tx) => {
    buyer = access.writing_buyer(state, tx)
    _ = buyer.search(state, id)  // This fails unless the buyer has such a search.
    state.searches.remove(buyer.key(id))
    http.empty(204)
  })
}
