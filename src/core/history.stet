// What a buyer has made of the past posts.
import json { Json }
import ./conditions { Condition, matches }
import ./land { Facts }
import ./nearness { distance }

pub type Mark = useful | not_useful
pub Mark is Json

// One post in a search's region.
pub data PastPost {
  id: Text,
  parcel: Text,  // its `land.parcel_key`
  facts: Facts,
  mark: Mark? = none,
  age: Duration = 0s,
  // It's useful, and one of the buyer's searches already matches it.
  is_covered: Bool = false,
}

// Whether a search should reach for this post. Marks hold for all of a buyer's searches, so it has
// to be as close to this one as a near miss, or a search for lots would be told to take farms.
pub fn PastPost.is_wanted_by(self, conditions: [Condition]) -> Bool {
  @mark == :useful and not @is_covered and distance(conditions, @facts) is not none
}

pub fn PastPost.is_unwanted(self) -> Bool { @mark == :not_useful }

// Whether a change to a search is the better for leaving this post out. A few unwanted matches are
// to be expected, so those count only if the search is too noisy. Any other post counts only if a
// change could admit it, which is when it's as close as a near miss.
pub fn PastPost.counts_against(self, conditions: [Condition], is_noisy: Bool) -> Bool {
  if not @is_unwanted() { return false }
  if matches(conditions, @facts) { is_noisy } else { distance(conditions, @facts) is not none }
}

// Returns the parcels that no suggestion may drop, which have a useful mark on any of their posts.
pub fn useful_parcels(past: [PastPost]) -> Set<Text> {
  claim every post in past {
    if post.mark == :useful { result.has(post.parcel) }
  }

  claim every parcel in result {
    any post in past { post.mark == :useful and post.parcel == parcel }
  }

  Set.of(past.filter(post => post.mark == :useful).map(post => post.parcel))
}
