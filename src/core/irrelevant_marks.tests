// Adds marks that shouldn't matter to random histories, and checks that they don't.
import random
import ./changes { revised }
import ./conditions { Condition, matches, Requirement }
import ./health
import ./history { Mark, PastPost }
import ./land { Facts, Hundredths, Utility }
import ./plain_ranking { rank_ignoring_others_gained }
import ./preview
import ./random_posts { lot_within, Odds, posts_within }
import ./samples { lot, posted, wish }
import ./suggest { best_changes, proposed, suggestions }

test "useful posts that are too far off change no search's health or suggestions" (seed: u64) {
  search = [
    wish(:min_acres(2)),
    wish(:max_price(300)),
    wish(:utility(:water)),
    wish(:utility(:sewer)),
  ]
  var rng = random.new(seed)
  near = posts_within(edit rng, reach: 100, count: 20)
  far = List.filled_by(90, i => {
    close = lot_within(edit rng, 100)
    facts = match i % 3 {
      0 => Facts { ..close, acres: Hundredths.units(1 + rng.below(99)) }
      1 => Facts { ..close, price: 451 + rng.below(900) }
      else => Facts { ..close, price: 301, utilities: [] }
    }

    posted("far {i}", facts, :useful)
  })

  expect health.assess(search, near + far) == health.assess(search, near)
  expect suggestions(search, near + far) == suggestions(search, near)
}

// Whether the smallest change that admits a post is allowed, as the safety check has it.
fn can_admit(search: [Condition], facts: Facts) -> Bool {
  var after = copy search
  for condition in search {
    if condition.requires.is_met_by(facts) { continue }
    to: Requirement? = match condition.requires {
      :min_acres(_) => :min_acres(facts.acres)
      :max_acres(_) => :max_acres(facts.acres)
      :min_price(_) => :min_price(facts.price)
      :max_price(_) => :max_price(facts.price)
      :zoning(allowed) => :zoning(allowed + [facts.zoning])
      :utility(_) => none
    }

    after = revised(after, condition.requires.subject(), to)
  }

  preview.preview(search, after, []) is not none
}

test "a not-useful mark on a post that no change could admit changes no suggestion" (seed: u64) {
  var rng = random.new(seed)
  needs: List<Requirement> = [
    :min_acres(2.5),
    :max_acres(2.5),
    :min_price(300),
    :max_price(300),
    :utility(:water),
  ]
  search = needs
    .filter(_ => rng.below(2) == 0)
    .map(requires => Condition { requires, essential: rng.below(8) == 0 })

  // Only posts that don't match are marked, so that one limit is often loosened and another
  // tightened to keep out some of what that lets in.
  near = List.filled_by(20, i => {
    facts = lot_within(edit rng, 70)
    posted(
      "{i}",
      facts,
      if matches(search, facts) { none } else { Odds { unmarked: 0 }.draw(edit rng) },
    )
  })

  far = List
    .filled_by(300, _ => Facts {
      ..lot_within(edit rng, 199),
      utilities: Utility.all.filter(_ => rng.below(8) > 0),
    })
    .filter(facts => not matches(search, facts) and not can_admit(search, facts))

  marked = near + far.map(facts => posted("far", facts, :not_useful))
  unmarked = near + far.map(facts => posted("far", facts))
  expect best_changes(search, marked) == best_changes(search, unmarked)
  expect suggestions(search, marked) == suggestions(search, unmarked)
}

// Marked posts at many sizes and prices, all without water. Each is unwanted twice over, so it's
// never worth admitting.
fn dry_crowd(edit rng: random.Rng) -> List<PastPost> {
  var crowd = List<PastPost>()
  for i in 0..300 {
    facts = Facts { ..lot_within(edit rng, 150), utilities: [] }
    for mark in [Mark.useful, :not_useful, :not_useful] {
      crowd.push(posted("dry {i}", facts, mark))
    }
  }

  crowd
}

// Dropping water would admit many of the crowd. But while that condition stays, they mustn't use up
// the values that are tried for the limits.
test "marks on posts that another condition keeps out never make the best suggestion worse" (
  seed: u64,
) {
  search = [wish(:min_acres(2)), wish(:max_price(300)), wish(:utility(:water))]
  var rng = random.new(seed)
  near = posts_within(edit rng, reach: 10, count: 30, odds: Odds { unmarked: 2, not_useful: 2 })
  crowded = near + dry_crowd(edit rng)
  best_alone = proposed(search, near).first() else copy search[..]
  best = proposed(search, crowded).first() else copy search[..]
  expect rank_ignoring_others_gained(search, best, crowded)
    <= rank_ignoring_others_gained(search, best_alone, crowded)
}

test "unless a search is noisy, marking its matches not useful changes no suggestion" (seed: u64) {
  search = [wish(:min_acres(2)), wish(:max_price(400))]
  var rng = random.new(seed)
  drawn = posts_within(edit rng, reach: 100, count: 300)
  marked = List.filled(3 * drawn.size, posted("liked", lot(acres: 2, price: 200), :useful))
    + drawn.filter(post => post.mark != :useful or not matches(search, post.facts))
  unmarked = marked.map(post => {
    if post.is_unwanted() and matches(search, post.facts) {
      PastPost { ..post, mark: none }
    } else {
      post
    }
  })

  expect not health.assess(search, marked).too_noisy
  expect proposed(search, marked) == proposed(search, unmarked)
}
