// What a buyer has made of the past posts.
import json { Json }
import ./land { Facts }

pub type Mark = useful | not_useful
pub Mark is Json

// One post in a search's region.
pub data PastPost {
  id: Text,
  parcel: List<u8>,  // its `land.parcel_key`
  facts: Facts,
  mark: Mark? = none,
  age: Duration = 0s,
  // It's useful, and one of the buyer's searches already matches it.
  is_covered: Bool = false,
}

// Whether a search should reach for this post. Without `is_covered`, a buyer's search for small
// lots would be told to admit all that they liked in their search for farms.
pub fn PastPost.is_wanted(self) -> Bool { @mark == :useful and not @is_covered }

pub fn PastPost.is_unwanted(self) -> Bool { @mark == :not_useful }

// Returns the parcels that no suggestion may drop, which have a useful mark on any of their posts.
pub fn useful_parcels(past: [PastPost]) -> Set<List<u8>> {
  claim every post in past {
    if post.mark == :useful { result.has(post.parcel) }
  }

  claim every parcel in result {
    any post in past { post.mark == :useful and post.parcel == parcel }
  }

  Set.of(past.filter(post => post.mark == :useful).map(post => post.parcel))
}
