// Makes the change that a buyer has accepted, if all that they were promised still holds.
import error
import json { Json }
import server/saved_state { Tx }
import ./access { Buyer }
import ./buyer_history { past_posts }
import ./core/conditions { Condition, makes_sense }
import ./core/preview { Promise }
import ./delivery
import ./promises { holds_of_store, is_truthful }
import ./searches { SearchView }
import ./state { Search, State }
import ./stored {
  adds_just, has_seen, is_current, is_gained, only_fills_inboxes, owes_nothing, saved_search,
}

pub data Acceptance { search: SearchView, delivered: List<Text> }
pub Acceptance is Json

// Gives a search the conditions of the suggestion that has this id, or fails if it's out of date.
pub fn make_change(
  edit state: State,
  edit tx: Tx,
  buyer: Buyer,
  id: Str,
  suggestion: Str,
  proposed: List<Condition>?,
) -> Acceptance {
  require buyer.id() == tx.user_id

  // The search that's saved is the one in the reply, and only its conditions have changed.
  claim if succeeds {
    saved_search(old state, buyer.id(), id) is some(was)
      and saved_search(state, buyer.id(), id)
        == Search { ..was, conditions: result.search.conditions }
      and state.searches.differs_only_at((old state).searches, buyer.key(id))
  }

  // Those conditions were promised under this id, and all of that promise is still true.
  claim if succeeds
      and saved_search(old state, buyer.id(), id) is some(was)
      and makes_sense(was.conditions) {
    any promise: Promise {
      promise.id() == suggestion
        and promise.conditions == result.search.conditions
        and is_truthful(promise, old state, buyer.id(), was)
    }
  }

  // The gained posts that are current and unseen go to the inbox, and nothing else is delivered.
  claim if succeeds
      and saved_search(old state, buyer.id(), id) is some(was)
      and owes_nothing(old state) {
    every post: Text {
      result.delivered.has(post)
        == (is_gained(old state, post, was, result.search.conditions)
          and is_current(old state, post)
          and not has_seen(old state, buyer.id(), post))
    }
  }

  claim if succeeds {
    result.delivered.all_distinct(post => post)
      and adds_just(result.delivered, buyer.id(), old state, state)
      and only_fills_inboxes(old state, state)
  }

  var search = buyer.search(state, id)
  after = proposed else fail out_of_date()

  // A post, a mark or another change may have come since the suggestion was found.
  promise = still_promised(state, buyer, search, after, suggestion, tx.now) else fail out_of_date()
  search.conditions = promise.conditions
  state.searches.put(buyer.key(id), buyer.own(search))
  delivered = delivery.catch_up(edit state, edit tx, id, search)
  Acceptance { search: searches.view(id, search), delivered }
}

// Returns the promise that has this id, if changing a search to `after` would still keep it.
fn still_promised(
  state: State,
  buyer: Buyer,
  was: Search,
  after: [Condition],
  id: Str,
  now: Moment,
) -> Promise? {
  claim if result is some(promise) and makes_sense(was.conditions) {
    promise.id() == id and is_truthful(promise, state, buyer.id(), was)
  }

  past = past_posts(state, buyer, was, now)
  shown = try preview.preview(was.conditions, after, past)
  proof holds_of_store(shown, past, state, buyer.id(), was)
  promise = shown.promise()
  if promise.id() == id { promise } else { none }
}

fn out_of_date() -> error.Error {
  error.conflict(
    "That isn't one of this search's suggestions now. Look again.",
    code: "out_of_date",
  )
}
