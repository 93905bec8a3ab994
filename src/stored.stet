// What the tables hold, in the words that claims use. None of this is built into the server, so it
// may look inside any buyer's rows.
import server/private_rows
import ./core/changes { loosens_no_essential, subjects_changed }
import ./core/conditions { Condition, makes_sense, matches }
import ./core/history { Mark }
import ./core/land { parcel_key }
import ./state { Search, State }

pub spec fn saved_mark(state: State, buyer: Text, post: Text) -> Mark? {
  row = try state.marks.row((buyer, post))
  try row.read(private_rows.read_as(row.owner))
}

// Whether there's such a post in the region, and it meets these conditions.
pub spec fn fits(state: State, id: Text, region: Text, conditions: [Condition]) -> Bool {
  state.posts.row(id) is some(post) and post.region == region and matches(conditions, post.facts)
}

pub spec fn is_gained(state: State, id: Text, was: Search, after: [Condition]) -> Bool {
  fits(state, id, was.region, after) and not fits(state, id, was.region, was.conditions)
}

pub spec fn is_lost(state: State, id: Text, was: Search, after: [Condition]) -> Bool {
  fits(state, id, was.region, was.conditions) and not fits(state, id, was.region, after)
}

spec fn are_of_one_parcel(state: State, first: Text, second: Text) -> Bool {
  state.posts.row(first) is some(one)
    and state.posts.row(second) is some(other)
    and one.region == other.region
    and parcel_key(one.parcel) == parcel_key(other.parcel)
}

// Whether a buyer's search may be given these conditions, by rules 2, 3 and 6 of NOTES.md.
pub spec fn is_fair_change(state: State, buyer: Text, was: Search, after: [Condition]) -> Bool {
  makes_sense(after)
    and 1 <= subjects_changed(was.conditions, after) <= 2
    and loosens_no_essential(was.conditions, after)
    and every marked: Text {
      every id: Text {
        if saved_mark(state, buyer, marked) == :useful and are_of_one_parcel(state, marked, id) {
          not is_lost(state, id, was, after)
        }
      }
    }
}
