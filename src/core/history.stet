// What a buyer has made of the past posts.
import json { Json }
import ./land { Facts }

pub type Mark = useful | not_useful
pub Mark is Json

// One post in a search's region. `parcel` is its `land.parcel_key`.
pub data PastPost { id: Text, parcel: List<u8>, facts: Facts, mark: Mark? = none }

// Returns the parcels that no suggestion may drop, which have a useful mark on any of their posts.
pub fn useful_parcels(past: [PastPost]) -> Set<List<u8>> {
  claim every post in past {
    if post.mark == :useful { result.has(post.parcel) }
  }

  Set.of(past.filter(post => post.mark == :useful).map(post => post.parcel))
}
