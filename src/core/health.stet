// Whether a search is too quiet or too noisy. It can be both.
import json { Json }
import ./conditions { Condition, matches }
import ./history { PastPost }

const four_weeks = 672h
const enough_recent_matches = 4

pub data Health {
  too_quiet: Bool,
  too_noisy: Bool,
  recent_matches: Int,
  useful: Int,
  not_useful: Int,
  wanted_but_missed: Int,
}

pub Health is Json

pub fn assess(conditions: [Condition], past: [PastPost]) -> Health {
  matching = past.filter(post => matches(conditions, post.facts))
  recent_matches = matching.count(post => post.age <= four_weeks)
  useful = matching.count(post => post.mark == :useful)
  not_useful = matching.count(post => post.is_unwanted())
  wanted_but_missed = past.count(post => post.is_wanted_by(conditions))
  Health {
    too_quiet: recent_matches < enough_recent_matches or wanted_but_missed > 0,
    too_noisy: 4 * not_useful > useful + not_useful,  // More than a quarter of the marked ones.
    recent_matches,
    useful,
    not_useful,
    wanted_but_missed,
  }
}
