// The routes for a search's suggestions. They aren't stored, but worked out from the posts and
// marks as they are, so they're never out of date.
import error
import server/http { Request, Response, SignedIn }
import server/verbs { Verbs }
import ./acceptance { make_change }
import ./access
import ./advice { Advice }
import ./buyer_history { past_posts }
import ./core/suggest
import ./state { database }
import ./time_limits

pub fn add_routes(edit router: http.Router<Text>) {
  router.with(time_limits.long, group => {
    group.read("GET /searches/:id/suggestions", list)
    group.write("POST /searches/:id/suggestions/:suggestion/accept", accept)
  })
}

fn list(caller: SignedIn<Text>, request: Request, id: Str) -> Advice {
  now = Clock.now()
  database.read(request, state => {
    buyer = access.reading_buyer(state, caller)
    advice.for_search(state, buyer, buyer.search(state, id), now)
  })
}

fn accept(caller: SignedIn<Text>, request: Request, id: Str, suggestion: Str) -> Response {
  // Finding the suggestion is the slow part, so it's done before other writers have to wait. If it
  // or its search is gone, that's refused inside the write, so that a retry with an idempotency key
  // gets its reply.
  now = Clock.now()
  proposed = database.read(request, state => {
    buyer = access.reading_buyer(state, caller)
    search = buyer.search(state, id) catch error.Error { status: 404, .. } { return none }
    offered = suggest.suggestions(search.conditions, past_posts(state, buyer, search, now))
    offered.first_where(shown => shown.id() == suggestion).map(shown => copy shown.conditions)
  })

  database.write(request, caller, (state, tx) => {
    buyer = access.writing_buyer(state, tx)
    http.json_of(200, make_change(edit state, edit tx, buyer, id, suggestion, proposed))
  })
}
