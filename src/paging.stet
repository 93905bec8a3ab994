// What every list takes and returns.
import json { Json }
import server/http
import server/store
import ./core/standing { Standing }

type PageSize = Int where 1 <= it <= 200

// `from` is the `next` of the page before.
pub data Paging { from: Text = "", limit: PageSize = 50 }
pub Paging is http.Query

// Narrows a list of posts. An empty `?standing=` is refused, like any other unknown value.
pub data Filter { standing: Standing? }
pub Filter is http.Query { null_is_none = false }

pub data Listing<T> { items: List<T>, next: Text? }
pub Listing<T: Json> is Json { writes_null = true }

pub fn listing<T: Owned>(take page: store.Page<T>) -> Listing<T> {
  store.Page { items, next } = take page
  Listing { items, next }
}
