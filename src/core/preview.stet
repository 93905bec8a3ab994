// What a change would have gained and lost. Every suggestion that's shown or accepted is a Preview,
// and only `preview` can make one, so the code that looks for changes needn't be trusted.
import codec
import json { Json }
import sha256
import ./changes {
  Change, keeps_essentials, keeps_limits_close, loosens_no_essential, loosens_no_limit_far,
  meets_essentials, subjects_changed, tell_all,
}
import ./conditions { Condition, flaw, has_one_per_subject, makes_sense, matches }
import ./history { PastPost, useful_parcels }
import ./land { Facts }

pub type Preview {
  pub readonly conditions: List<Condition>,  // as they would be after the change
  pub readonly changes: List<Change>,
  pub readonly gained: List<PastPost>,
  pub readonly lost: List<PastPost>,
}

pub spec fn is_small_and_safe(before: [Condition], after: [Condition], past: [PastPost]) -> Bool {
  makes_sense(after)
    and 1 <= subjects_changed(before, after) <= 2
    and loosens_no_limit_far(before, after)
    and loosens_no_essential(before, after)
    and drops_no_useful_parcel(before, after, past)
}

spec fn drops_no_useful_parcel(before: [Condition], after: [Condition], past: [PastPost]) -> Bool {
  every marked in past {
    every post in past {
      if marked.mark == :useful and post.parcel == marked.parcel and matches(before, post.facts) {
        matches(after, post.facts)
      }
    }
  }
}

// Returns none unless going from `before` to `after` is a small and safe change.
pub fn preview(before: [Condition], after: [Condition], past: [PastPost]) -> Preview? {
  // The lists have exactly the posts that start or stop matching, in the order of `past`.
  claim if result is some(shown) {
    shown.conditions == after
      and shown.gained
        == past.filter(post => matches(after, post.facts) and not matches(before, post.facts))
      and shown.lost
        == past.filter(post => matches(before, post.facts) and not matches(after, post.facts))
  }

  // It names one or two changes, and nothing else differs.
  claim if result is some(shown) and has_one_per_subject(before) {
    1 <= shown.changes.size <= 2 and tell_all(shown.changes, before, after) and makes_sense(after)
  }

  // Nothing that an essential condition rules out can match, and the new essentials rule it out
  // too, so the same holds after any number of changes.
  claim if result is some(shown) {
    every facts: Facts {
      if not meets_essentials(before, facts) {
        not matches(shown.conditions, facts) and not meets_essentials(shown.conditions, facts)
      }
    }
  }

  // No post of a useful parcel stops matching.
  claim if result is some(shown) { drops_no_useful_parcel(before, shown.conditions, past) }

  // It refuses nothing else, so every small and safe change passes.
  claim if has_one_per_subject(before) {
    (result is not none) == is_small_and_safe(before, after, past)
  }

  differences = changes.between(before, after)
  if not 1 <= differences.size <= 2 or flaw(after) is not none { return none }
  if not keeps_essentials(before, after) or not keeps_limits_close(before, after) { return none }

  lost = matched_only_by(before, after, past)
  useful = useful_parcels(past)
  if lost.any(post => useful.has(post.parcel)) { return none }

  gained = matched_only_by(after, before, past)
  Preview { conditions: after, changes: differences, gained, lost }
}

fn matched_only_by(these: [Condition], others: [Condition], past: [PastPost]) -> List<PastPost> {
  past.filter(post => matches(these, post.facts) and not matches(others, post.facts))
}

// All that a suggestion tells the buyer will happen. Posts are given by their ids.
pub data Promise {
  conditions: List<Condition>,
  changes: List<Change>,
  gained: List<Text>,
  lost: List<Text>,
}

Promise is Json

// If a new post or another change makes a preview untrue, its id changes, so the buyer can't accept
// something that they weren't shown.
pub fn Promise.id(self) -> Text { codec.hex(sha256.sha256(json.encode(self))[..16]) }

pub fn Preview.promise(self) -> Promise {
  Promise {
    conditions: @conditions,
    changes: @changes,
    gained: @gained.map(post => post.id),
    lost: @lost.map(post => post.id),
  }
}

pub fn Preview.id(self) -> Text { @promise().id() }
