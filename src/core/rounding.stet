// Gives a chosen change round figures, unless they'd make it a poorer suggestion.
import ./changes { condition_on }
import ./conditions { Condition, matches, Requirement }
import ./figures { Figure, round_down, round_up }
import ./history { PastPost }
import ./land { Hundredths }
import ./preview { Preview }

// Previews the change from `before` to `exact`, as the buyer is to be shown it.
pub fn offer(before: [Condition], exact: [Condition], past: [PastPost]) -> Preview? {
  round = rounded(before, exact)

  // The preview refuses round figures that drop a useful parcel, or loosen a limit too far.
  if does_as_well(before, exact, round, past)
      and preview.preview(before, round, past) is some(shown) {
    return shown
  }

  preview.preview(before, exact, past)
}

// Whether the round figures get no marked post wrong that the exact ones get right, and still match
// something.
fn does_as_well(
  before: [Condition],
  exact: [Condition],
  round: [Condition],
  past: [PastPost],
) -> Bool {
  past.any(post => matches(round, post.facts)) and past.all(post => {
    match (matches(exact, post.facts), matches(round, post.facts)) {
      (false, true) => not post.is_unwanted()
      (true, false) => not post.is_wanted_by(before)
      else => true
    }
  })
}

// Rounds each limit that a change moves or adds.
fn rounded(before: [Condition], exact: [Condition]) -> List<Condition> {
  exact.map(condition => {
    was = condition_on(before, condition.requires.subject())?.requires
    Condition { ..condition, requires: rounded_limit(was, condition.requires) }
  })
}

// A limit that's added counts as tightened, so a maximum goes down and a minimum up.
fn rounded_limit(was: Requirement?, now: Requirement) -> Requirement {
  match (was, now) {
    (some(:min_acres(from)), :min_acres(to)) =>
      :min_acres(Hundredths.units(onward(from.units, to.units)))
    (some(:max_acres(from)), :max_acres(to)) =>
      :max_acres(Hundredths.units(onward(from.units, to.units)))
    (some(:min_price(from)), :min_price(to)) => :min_price(onward(from, to))
    (some(:max_price(from)), :max_price(to)) => :max_price(onward(from, to))
    (_, :min_acres(to)) => :min_acres(Hundredths.units(round_up(to.units)))
    (_, :max_acres(to)) => :max_acres(Hundredths.units(round_down(to.units)))
    (_, :min_price(to)) => :min_price(round_up(to))
    (_, :max_price(to)) => :max_price(round_down(to))
    (_, :zoning(_) | :utility(_)) => now
  }
}

// Goes on in the same direction to the first round figure. One that hasn't moved stays as it is.
fn onward(from: Figure, to: Figure) -> Figure {
  if to > from { round_up(to) } else if to < from { round_down(to) } else { to }
}
