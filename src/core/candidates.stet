// The changes to one condition that are worth trying. Each goes just far enough to admit a wanted
// post or to shut out an unwanted one, since a value in between does no better on the buyer's
// marks.
import ./changes { condition_on }
import ./conditions { Condition, matches, Requirement, Subject }
import ./history { PastPost, useful_parcels }
import ./land { Acres, Dollars, Facts, Hundredths, Utility, Zoning }
import ./nearness { missed }

// For a change to two conditions, every pair of candidates is tried, so this bounds the work
// however many posts are marked.
const max_steps = 32

// The marked posts that a change to two conditions could affect.
pub type Evidence {
  wanted: List<Facts> = [],    // They don't match, and could be admitted.
  unwanted: List<Facts> = [],  // They're noise, or might match once another condition is loosened.
  kept: List<Facts> = [],      // They match, and have to go on matching.
}

pub fn Evidence.new(conditions: [Condition], past: [PastPost], is_noisy: Bool) -> Evidence {
  useful = useful_parcels(past)
  var evidence = Evidence {}
  for post in past {
    misses = missed(conditions, post.facts)
    if misses.any(condition => condition.essential) { continue }
    if post.is_wanted_by(conditions) { evidence.wanted.push(post.facts) }
    if post.counts_against(conditions, is_noisy) and misses.size <= 1 {
      evidence.unwanted.push(post.facts)
    }

    if misses.is_empty() and useful.has(post.parcel) { evidence.kept.push(post.facts) }
  }

  evidence
}

// Leaves out the posts that stay out whatever a change does, because they miss a condition that it
// doesn't touch. They would use up the steps that are tried.
pub fn Evidence.meeting(self, untouched: [Condition]) -> Evidence {
  Evidence {
    wanted: @wanted.filter(facts => matches(untouched, facts)),
    unwanted: @unwanted.filter(facts => matches(untouched, facts)),
    kept: @kept,
  }
}

// Returns what the search might require on a subject instead, where none drops its condition. A
// smaller step comes before a larger one in the same direction. A limit gets only a spread of its
// steps, which won't do for finding the best change to it alone.
pub fn Evidence.candidates(self, conditions: [Condition], subject: Subject) -> List<Requirement?> {
  current = condition_on(conditions, subject)?.requires
  match subject {
    :min_acres => @some_steps(:min_acres, current)
    :max_acres => @some_steps(:max_acres, current)
    :min_price => @some_steps(:min_price, current)
    :max_price => @some_steps(:max_price, current)
    :zoning => @other_zonings(current)
    :utility(utility) => if current is none { [:utility(utility)] } else { [none] }
  }
}

fn passes(current: Requirement?, facts: Facts) -> Bool { current?.is_met_by(facts) else true }

// A minimum is treated as a maximum on the negated amount, so that lower is always stricter.
pub table Limit | subject: Subject {
  min_acres     | :min_acres
  max_acres     | :max_acres
  min_price     | :min_price
  max_price     | :max_price
}

pub fn Limit.level(self, facts: Facts) -> Int {
  match self {
    :min_acres => -facts.acres.units
    :max_acres => facts.acres.units
    :min_price => -facts.price
    :max_price => facts.price
  }
}

// Returns none if no parcel could be at that level, as with a price below 0.
fn Limit.at(self, level: Int) -> Requirement? {
  match self {
    :min_acres => :min_acres(try Acres.of(Hundredths.units(-level)))
    :max_acres => :max_acres(try Acres.of(Hundredths.units(level)))
    :min_price => :min_price(try Dollars.of(-level))
    :max_price => :max_price(try Dollars.of(level))
  }
}

// The levels that a limit might move to in each direction, lowest first.
data Steps { looser: List<Int>, tighter: List<Int> }

fn Evidence.steps(self, limit: Limit, current: Requirement?) -> Steps {
  looser = @wanted.filter(facts => not passes(current, facts)).map(facts => limit.level(facts))
  strictest = @kept.map(facts => limit.level(facts)).max() else Int.min_value()
  tighter = @unwanted
    .filter(facts => passes(current, facts))
    .map(facts => limit.level(facts) - 1)
    .filter(level => level >= strictest)

  Steps { looser: in_order(looser), tighter: in_order(tighter) }
}

fn in_order(levels: [Int]) -> List<Int> {
  var sorted = levels.sorted()
  sorted.dedup()
  sorted
}

// Returns all that a limit might be moved to, from the loosest to the strictest.
pub fn Evidence.every_step(self, conditions: [Condition], limit: Limit) -> List<Requirement> {
  Steps { looser, tighter } = @steps(limit, condition_on(conditions, limit.subject)?.requires)
  (tighter + looser).reversed().filter_map(level => limit.at(level))
}

fn Evidence.some_steps(self, limit: Limit, current: Requirement?) -> List<Requirement?> {
  Steps { looser, tighter } = @steps(limit, current)
  var moved = List<Requirement?>()
  for level in spread(looser) + spread(tighter).reversed() {
    if limit.at(level) is some(requirement) { moved.push(requirement) }
  }

  moved
}

// Thins the levels evenly if there are too many, keeping the first and the last.
fn spread(levels: [Int]) -> List<Int> {
  if levels.size <= max_steps { return levels }
  List.filled_by(max_steps, step => levels[step * (levels.size - 1) / (max_steps - 1)])
}

// Returns every way to add some of the wanted posts' zonings and remove some of the unwanted ones'.
fn Evidence.other_zonings(self, current: Requirement?) -> List<Requirement?> {
  allowed: List<Zoning> = if current is some(:zoning(listed)) { listed } else { Zoning.all }
  var choices: List<List<Zoning>> = [allowed]
  for zoning in Zoning.all {
    reasons = if allowed.has(zoning) { @unwanted } else { @wanted }
    if reasons.any(facts => facts.zoning == zoning) {
      choices += choices.map(choice => toggled(choice, zoning))
    }
  }

  var others = List<Requirement?>()
  for choice in choices[1..] {
    if not choice.is_empty() { others.push(:zoning(choice)) }
  }

  others
}

fn toggled(zonings: [Zoning], zoning: Zoning) -> List<Zoning> {
  Zoning.all.filter(other => zonings.has(other) != (other == zoning))
}
