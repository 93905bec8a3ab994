// Which posts nearly match a search, and which of those to show first.
import ./conditions { Condition, matches, Requirement }
import ./land { Facts }

// Distances are in hundredths of a percent of the limit that a parcel misses.
const whole_limit = 10_000
const farthest = 5_000
const missing_feature = 2_500  // The wrong zoning or a missing utility counts as 25% off.

const fresh_for = 168h

pub fn missed(conditions: [Condition], facts: Facts) -> List<Condition> {
  conditions.filter(condition => not condition.requires.is_met_by(facts))
}

// Returns how far a parcel is from matching, or none if it isn't a near miss.
pub fn distance(conditions: [Condition], facts: Facts) -> Int? {
  claim if result is not none {
    not matches(conditions, facts)
      and conditions.count(condition => not condition.requires.is_met_by(facts)) <= 2
      and conditions.all(
        condition => not condition.essential or condition.requires.is_met_by(facts)
      )
  }

  misses = missed(conditions, facts)
  if not 1 <= misses.size <= 2 or misses.any(condition => condition.essential) { return none }

  var total = 0
  for condition in misses { total += try gap(condition.requires, facts) }
  total
}

// Returns how far a parcel is from a requirement that it misses, or none if that's too far.
fn gap(requirement: Requirement, facts: Facts) -> Int? {
  match requirement {
    :min_acres(limit) | :max_acres(limit) => gap_from(limit.units, facts.acres.units)
    :min_price(limit) | :max_price(limit) => gap_from(limit, facts.price)
    :zoning(_) | :utility(_) => missing_feature
  }
}

fn gap_from(limit: Int, actual: Int) -> Int? {
  if limit == 0 { return none }
  share = ((actual - limit).abs() * whole_limit).ceil_div(limit)
  if share <= farthest { share } else { none }
}

pub data Unseen { id: Text, facts: Facts, age: Duration }

// Returns the ids of up to `count` near misses. The last week's posts come first, since older land
// may be sold, then the nearest, and then the newest. `posts` are in the order that they were
// posted, which their ages don't always show.
pub fn nearest(conditions: [Condition], posts: [Unseen], count: Size) -> List<Text> {
  claim result.size <= count
  claim every id in result {
    any post in posts { post.id == id }
  }

  var ranked = List<(Bool, Int, Int, Text)>()
  for at, post in posts {
    how_far = distance(conditions, post.facts) else continue
    ranked.push((post.age > fresh_for, how_far, -at, post.id))
  }

  ranked.sort()
  ranked.first_items(count).map(entry => entry.3)
}
