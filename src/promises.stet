// Ties a preview to the store. The core proves that a preview is true of a list of past posts, and
// this proves that its promise is then true of the stored ones.
import ./buyer_history { is_whole_history }
import ./core/changes { tell_all }
import ./core/conditions { makes_sense }
import ./core/history { PastPost }
import ./core/preview { Preview, Promise }
import ./state { Search, State }
import ./stored { is_fair_change, is_gained, is_lost }

// Whether a promise is of a fair change, and is the whole truth about it and the stored posts.
pub spec fn is_truthful(promise: Promise, state: State, buyer: Text, was: Search) -> Bool {
  Promise { conditions, changes, gained, lost } = promise
  is_fair_change(state, buyer, was, conditions)
    and tell_all(changes, was.conditions, conditions)
    and 1 <= changes.size <= 2
    and gained.all_distinct(id => id)
    and lost.all_distinct(id => id)
    and (every id: Text { gained.has(id) == is_gained(state, id, was, conditions) })
    and every id: Text { lost.has(id) == is_lost(state, id, was, conditions) }
}

// What a preview claims of a whole history is true of the store.
pub proof fn holds_of_store(
  shown: Preview,
  past: [PastPost],
  state: State,
  buyer: Text,
  was: Search,
) {
  require is_whole_history(past, state, buyer, was.region)
  require preview.preview(was.conditions, shown.conditions, past) == some(shown)

  claim if makes_sense(was.conditions) { is_truthful(shown.promise(), state, buyer, was) }
}
