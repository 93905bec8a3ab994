// Whether a change to a search is worth suggesting, and how it compares with another.
import bitset { BitSet }
import ./conditions { Condition, matches }
import ./history { PastPost, useful_parcels }
import ./sieve { posts_where }

// The margin is the wanted posts that a change admits, less the unwanted ones that it admits, plus
// the noise that it removes. The other posts are those that don't add to it.
pub data Rank { margin: Int, others_lost: Int, changes: Int, others_gained: Int }

// Sorts the best first. That's the widest margin, and then the fewest of each other count.
pub fn Rank.order(self) -> (Int, Int, Int, Int) {
  (-@margin, @others_lost, @changes, @others_gained)
}

// Ranks the changes to one search.
pub type Judge {
  matching: BitSet,
  protected: BitSet,  // These match, and are of a useful parcel.
  noise: BitSet,      // These match, and count against the search.
  wanted_outside: BitSet,
  unwanted_outside: BitSet,
  // Every change needs these two, so they're counted once.
  matching_count: Size,
  noise_count: Size,
}

pub fn Judge.new(before: [Condition], past: [PastPost], is_noisy: Bool) -> Judge {
  useful = useful_parcels(past)
  matching = posts_where(past, post => matches(before, post.facts))
  noise =
    posts_where(past, post => post.counts_against(before, is_noisy) and matches(before, post.facts))
  Judge {
    matching_count: matching.count(),
    noise_count: noise.count(),
    matching,
    protected: posts_where(past, post => useful.has(post.parcel) and matches(before, post.facts)),
    noise,
    wanted_outside: posts_where(past, post => post.is_wanted_by(before)),
    unwanted_outside: posts_where(
      past,
      post => post.is_unwanted() and not matches(before, post.facts),
    ),
  }
}

// Ranks a change after which just these posts match. Returns none if it isn't worth suggesting.
pub fn Judge.rank(self, posts: BitSet, changes: Int) -> Rank? {
  // Matching nothing would cure any noise, and help nobody.
  if posts.is_empty() or not posts.has_all(@protected) { return none }

  wanted_gained = posts.count_shared(@wanted_outside)
  unwanted_gained = posts.count_shared(@unwanted_outside)
  noise_lost = @noise_count - posts.count_shared(@noise)
  margin = wanted_gained - unwanted_gained + noise_lost
  if margin <= 0 { return none }

  kept = posts.count_shared(@matching)
  Rank {
    margin,
    others_lost: @matching_count - kept - noise_lost,
    changes,
    others_gained: posts.count() - kept - wanted_gained,
  }
}
