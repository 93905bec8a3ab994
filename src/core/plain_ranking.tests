// A slow model of ranking.stet, which has to stay apart from it.
import ./conditions { Condition, matches }
import ./health
import ./history { PastPost }
import ./preview

// How a change ranks, by the words of NOTES.md. The lowest is the best.
pub data PlainRank {
  minus_margin: Int = 0,
  others_lost: Int = 0,
  changes: Int = 0,
  others_gained: Int = 0,
}

pub PlainRank is Ordered

// A change that isn't to be suggested ranks as no change does.
pub fn plain_rank(before: [Condition], after: [Condition], past: [PastPost]) -> PlainRank {
  shown = preview.preview(before, after, past) else return PlainRank {}
  wanted = shown.gained.count(post => post.is_wanted_by(before))
  is_noisy = health.assess(before, past).too_noisy
  noise = shown.lost.count(post => is_noisy and post.mark == :not_useful)
  margin = wanted + noise - shown.gained.count(post => post.mark == :not_useful)
  if margin <= 0 or not past.any(post => matches(after, post.facts)) { return PlainRank {} }

  PlainRank {
    minus_margin: -margin,
    others_lost: shown.lost.size - noise,
    changes: shown.changes.size,
    others_gained: shown.gained.size - wanted,
  }
}

// No limit is tightened to keep out an unmarked post, so the best change may gain more of those
// than one that ties with it otherwise.
pub fn rank_ignoring_others_gained(
  before: [Condition],
  after: [Condition],
  past: [PastPost],
) -> PlainRank {
  PlainRank { ..plain_rank(before, after, past), others_gained: 0 }
}
