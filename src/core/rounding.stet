// Gives a chosen change round figures, unless they'd make it a poorer suggestion.
import ./changes { condition_on }
import ./conditions { Condition, has_one_per_subject, matches, Requirement }
import ./figures { Figure, is_first_round, round_down, round_up }
import ./history { PastPost }
import ./land { Hundredths }
import ./preview { is_small_and_safe, Preview }

// A limit's dollars, or its hundredths of an acre.
spec fn figure_in(requirement: Requirement) -> Int? {
  match requirement {
    :min_acres(acres) | :max_acres(acres) => acres.units
    :min_price(price) | :max_price(price) => price
    :zoning(_) | :utility(_) => none
  }
}

// Whether `round` is `exact`, taken on to the first round figure if it's a limit that has changed.
spec fn is_rounded(round: Requirement, exact: Requirement, was: Requirement?) -> Bool {
  if was == exact { return round == exact }
  start = figure_in(exact) else return round == exact
  goes_up = if was is some(earlier) and figure_in(earlier) is some(from) {
    start > from
  } else {
    exact is :min_acres(_) | :min_price(_)
  }

  round.subject() == exact.subject()
    and figure_in(round) is some(reached)
    and is_first_round(reached, start, goes_up)
}

// Whether the buyer's marks are served as well by `shown` as by `exact`.
spec fn is_no_poorer(
  shown: [Condition],
  exact: [Condition],
  before: [Condition],
  past: [PastPost],
) -> Bool {
  (every post in past {
    if post.is_unwanted() and matches(shown, post.facts) { matches(exact, post.facts) }
  })
    and every post in past {
      if post.is_wanted_by(before) and matches(exact, post.facts) { matches(shown, post.facts) }
    }
}

spec fn matches_something(conditions: [Condition], past: [PastPost]) -> Bool {
  any post in past { matches(conditions, post.facts) }
}

// Previews the change from `before` to `exact`, as the buyer is to be shown it.
pub fn offer(before: [Condition], exact: [Condition], past: [PastPost]) -> Preview? {
  claim if result is some(shown) {
    preview.preview(before, shown.conditions, past) == some(shown)
  }

  // Rounding never costs a suggestion, or makes it poorer.
  claim if preview.preview(before, exact, past) is not none { result is not none }
  claim if result is some(shown) {
    is_no_poorer(shown.conditions, exact, before, past)
      and if matches_something(exact, past) { matches_something(shown.conditions, past) }
  }

  // Its figures are all round unless there's a reason, and then they're all exact.
  claim if result is some(shown) and has_one_per_subject(before) {
    ideal = rounded(before, exact)
    if is_no_poorer(ideal, exact, before, past)
        and matches_something(ideal, past)
        and is_small_and_safe(before, ideal, past) {
      shown.conditions == ideal
    } else {
      shown.conditions == exact
    }
  }

  round = rounded(before, exact)

  // The preview refuses round figures that drop a useful parcel, or loosen a limit too far.
  if does_as_well(before, exact, round, past)
      and preview.preview(before, round, past) is some(shown) {
    return shown
  }

  preview.preview(before, exact, past)
}

// Whether the round figures get no marked post wrong that the exact ones get right, and still match
// something.
fn does_as_well(
  before: [Condition],
  exact: [Condition],
  round: [Condition],
  past: [PastPost],
) -> Bool {
  claim result == (is_no_poorer(round, exact, before, past) and matches_something(round, past))

  past.any(post => matches(round, post.facts)) and past.all(post => {
    match (matches(exact, post.facts), matches(round, post.facts)) {
      (false, true) => not post.is_unwanted()
      (true, false) => not post.is_wanted_by(before)
      else => true
    }
  })
}

// Rounds each limit that a change moves or adds.
fn rounded(before: [Condition], exact: [Condition]) -> List<Condition> {
  claim result.size == exact.size
  claim every at, now in exact {
    was = condition_on(before, now.requires.subject())?.requires
    is_rounded(result[at].requires, now.requires, was) and result[at].essential == now.essential
  }

  // A condition that the change leaves alone stays exactly as it was.
  claim if has_one_per_subject(before) {
    every at, now in exact {
      if before.has(now) { result[at] == now }
    }
  }

  exact.map(condition => {
    was = condition_on(before, condition.requires.subject())?.requires
    Condition { ..condition, requires: rounded_limit(was, condition.requires) }
  })
}

// A limit that's added counts as tightened, so a maximum goes down and a minimum up.
fn rounded_limit(was: Requirement?, now: Requirement) -> Requirement {
  claim if was is none or was?.subject() == now.subject() { is_rounded(result, now, was) }

  match (was, now) {
    (some(:min_acres(from)), :min_acres(to)) =>
      :min_acres(Hundredths.units(onward(from.units, to.units)))
    (some(:max_acres(from)), :max_acres(to)) =>
      :max_acres(Hundredths.units(onward(from.units, to.units)))
    (some(:min_price(from)), :min_price(to)) => :min_price(onward(from, to))
    (some(:max_price(from)), :max_price(to)) => :max_price(onward(from, to))
    (_, :min_acres(to)) => :min_acres(Hundredths.units(round_up(to.units)))
    (_, :max_acres(to)) => :max_acres(Hundredths.units(round_down(to.units)))
    (_, :min_price(to)) => :min_price(round_up(to))
    (_, :max_price(to)) => :max_price(round_down(to))
    (_, :zoning(_) | :utility(_)) => now
  }
}

// Goes on in the same direction to the first round figure. One that hasn't moved stays as it is.
fn onward(from: Figure, to: Figure) -> Figure {
  if to > from { round_up(to) } else if to < from { round_down(to) } else { to }
}
