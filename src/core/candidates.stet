// The changes to one condition that are worth trying. Each goes just far enough to admit a wanted
// post or to shut out an unwanted one, since a value in between does no better on the buyer's
// marks.
import ./changes { condition_on }
import ./conditions { Condition, matches, Requirement, Subject }
import ./history { PastPost, useful_parcels }
import ./land { Facts, Zoning }
import ./limits { Limit, limit_on }
import ./nearness { missed }

// For a change to two conditions, every pair of candidates is tried, so this bounds the work
// however many posts are marked.
pub const max_steps_in_a_pair = 32

// The posts that give a reason to change a condition, or a point at which to stop.
pub type Evidence {
  to_admit: List<Facts> = [],     // They're wanted.
  to_shut_out: List<Facts> = [],  // They're noise, or unwanted posts that a change could let in.
  to_keep: List<Facts> = [],      // They match, and are of a useful parcel.
}

pub fn Evidence.new(conditions: [Condition], past: [PastPost], is_noisy: Bool) -> Evidence {
  useful = useful_parcels(past)
  var evidence = Evidence {}
  for post in past {
    misses = missed(conditions, post.facts)
    if misses.any(condition => condition.essential) { continue }
    if post.is_wanted_by(conditions) { evidence.to_admit.push(post.facts) }

    // It takes both of a suggestion's changes to let in a post that misses two conditions, which
    // leaves none to shut it out again.
    if post.counts_against(conditions, is_noisy) and misses.size <= 1 {
      evidence.to_shut_out.push(post.facts)
    }

    if misses.is_empty() and useful.has(post.parcel) { evidence.to_keep.push(post.facts) }
  }

  evidence
}

// Leaves out the posts that stay out whatever a change does, because they miss a condition that it
// doesn't touch. They would use up the steps that are tried.
pub fn Evidence.meeting(self, untouched: [Condition]) -> Evidence {
  Evidence {
    to_admit: @to_admit.filter(facts => matches(untouched, facts)),
    to_shut_out: @to_shut_out.filter(facts => matches(untouched, facts)),
    to_keep: @to_keep,
  }
}

// Returns what the search might require on a subject instead, where none drops its condition. A
// limit's looser values come before its tighter ones, each with the smallest step first. It gets
// them all, unless `max_steps` thins those in each direction.
pub fn Evidence.candidates(
  self,
  conditions: [Condition],
  subject: Subject,
  max_steps: Int? = none,
) -> List<Requirement?> {
  current = condition_on(conditions, subject)?.requires
  if limit_on(subject) is some(limit) { return @other_values(limit, current, max_steps) }
  if subject is :utility(utility) {
    return if current is none { [:utility(utility)] } else { [none] }
  }

  @other_zonings(current)
}

fn Evidence.other_values(
  self,
  limit: Limit,
  current: Requirement?,
  max_steps: Int?,
) -> List<Requirement?> {
  looser = @to_admit.filter(facts => not passes(current, facts)).map(facts => limit.level(facts))
  strictest = @to_keep.map(facts => limit.level(facts)).max() else Int.min_value()
  tighter = @to_shut_out
    .filter(facts => passes(current, facts))
    .map(facts => limit.level(facts) - 1)
    .filter(level => level >= strictest)

  var values = List<Requirement?>()
  for level in steps(looser, max_steps) + steps(tighter, max_steps).reversed() {
    if limit.at(level) is some(requirement) { values.push(requirement) }
  }

  values
}

fn passes(current: Requirement?, facts: Facts) -> Bool { current?.is_met_by(facts) else true }

// Returns each level once, lowest first. If there are too many, it returns an even spread that has
// the first and the last.
fn steps(levels: [Int], max_steps: Int?) -> List<Int> {
  var sorted = levels.sorted()
  sorted.dedup()
  count = max_steps else return sorted
  if sorted.size <= count { return sorted }
  List.filled_by(count, step => sorted[step * (sorted.size - 1) / (count - 1)])
}

// Returns every way to add some of the wanted posts' zonings and remove some of the unwanted ones'.
fn Evidence.other_zonings(self, current: Requirement?) -> List<Requirement?> {
  allowed: List<Zoning> = if current is some(:zoning(listed)) { listed } else { Zoning.all }
  var choices: List<List<Zoning>> = [allowed]
  for zoning in Zoning.all {
    reasons = if allowed.has(zoning) { @to_shut_out } else { @to_admit }
    if reasons.any(facts => facts.zoning == zoning) {
      choices += choices.map(choice => toggled(choice, zoning))
    }
  }

  var others = List<Requirement?>()
  for choice in choices[1..] {
    if not choice.is_empty() { others.push(:zoning(choice)) }
  }

  others
}

fn toggled(zonings: [Zoning], zoning: Zoning) -> List<Zoning> {
  Zoning.all.filter(other => zonings.has(other) != (other == zoning))
}
