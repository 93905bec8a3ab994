// Who may do what. Handlers don't test the caller themselves.
import error
import server/http
import server/private_rows { Private, Reader }
import server/saved_state { Tx }
import ./core/history { Mark }
import ./state { Post, Search, State }
import ./stored { saved_search }

pub fn permit_scout(state: State, member: Str) {
  if not state.roles_of(member).scout {
    fail error.forbidden("Only a scout may do this.", code: "not_a_scout")
  }
}

// Posts belong to the whole company, but anyone can join, so it takes a role to read them.
pub fn permit_employee(state: State, member: Str) {
  roles = state.roles_of(member)
  if not roles.scout and not roles.buyer {
    fail error.forbidden("Ask an admin to make you a scout or a buyer.", code: "no_role")
  }
}

// A caller who has the buyer's role. It opens that buyer's private rows, and nobody else's.
pub check Buyer { reader: Reader }

pub fn reading_buyer(state: State, caller: http.SignedIn<Text>) -> Buyer {
  claim if succeeds {
    result.reader.owner == caller.id and state.roles_of(caller.id).buyer
  }

  permit_buyer(state, caller.id)
  Buyer { reader: private_rows.read_as(caller.id) }
}

pub fn writing_buyer(state: State, tx: Tx) -> Buyer {
  claim if succeeds {
    result.reader.owner == tx.user_id and state.roles_of(tx.user_id).buyer
  }

  permit_buyer(state, tx.user_id)
  Buyer { reader: private_rows.read_as(tx.user_id) }
}

fn permit_buyer(state: State, member: Str) {
  if not state.roles_of(member).buyer {
    fail error.forbidden("Only a buyer may do this.", code: "not_a_buyer")
  }
}

pub fn Buyer.id(self) -> Str { @reader.owner }

// The key of one of the buyer's rows.
pub fn Buyer.key(self, id: Str) -> (Text, Text) { (@id(), id) }

pub fn Buyer.own<T>(self, take row: T) -> Private<T> { Private(@id(), row) }

// Opens a row that was found under the buyer's id.
pub fn Buyer.open<T: Copy>(self, stored: Private<T>) -> T {
  stored.read(@reader) else panic("a private row is stored under its owner's id")
}

// Someone else's search gets 404, as if it didn't exist.
pub fn Buyer.search(self, state: State, id: Str) -> Search {
  @open(error.found(state.searches.get(@key(id))))
}

pub fn Buyer.mark(self, state: State, post: Str) -> Mark? { @open(try state.marks.get(@key(post))) }

// Returns the key of every search that a post matches. This looks inside all buyers' searches on a
// scout's behalf, so it gives out only their keys.
pub fn searches_matching(state: State, post: Post) -> List<(Text, Text)> {
  claim every key: (Text, Text) {
    result.has(key) == (saved_search(state, key.0, key.1) is some(search) and search.matches(post))
  }

  var keys = List<(Text, Text)>()
  for row in state.searches.all_with_key(it => it.region, post.region) {
    invariant every key: (Text, Text) {
      keys.has(key)
        == (not _rest.rows_left().has(key)
          and saved_search(state, key.0, key.1) is some(saved)
          and saved.matches(post))
    }

    stored = row.value()
    search = stored.read(private_rows.read_as(stored.owner)) else panic("an owner can read a row")
    if search.matches(post) { keys.push(row.key()) }
  }

  keys
}
