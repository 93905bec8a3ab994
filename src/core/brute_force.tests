// Compares the changes that are chosen with the best of all that could be made.
import random
import ./changes { condition_on, revised, subjects }
import ./conditions { Condition, matches, Requirement, Subject }
import ./history { PastPost }
import ./land { Facts, Hundredths, Utility }
import ./plain_ranking { plain_rank, PlainRank, rank_ignoring_others_gained }
import ./random_posts { lot_within, Odds }
import ./samples { lot, must, posted, wish }
import ./suggest { best_changes, max_suggestions, proposed }

// A post whose acres and price are each from 1 to 4.
fn small_post(edit rng: random.Rng, id: Str) -> PastPost {
  facts = lot(
    acres: Hundredths.units(100 + 100 * rng.below(4)),
    price: 1 + rng.below(4),
    zoning: if rng.below(3) == 0 { :industrial } else { :residential },
    utilities: if rng.below(3) == 0 { [] } else { [:gas] },
  )

  posted(id, facts, Odds { not_useful: 2 }.draw(edit rng))
}

// Every change to one condition that could matter when acres and prices are from 1 to 4.
fn every_revision(search: [Condition]) -> List<List<Condition>> {
  var needs: List<Requirement> = [:zoning([:residential]), :zoning([:industrial]), :utility(:gas)]
  for n in 1..=4 {
    acres = Hundredths.units(100 * n)
    needs += [:min_acres(acres), :max_acres(acres), :min_price(n), :max_price(n)]
  }

  needs.map(need => revised(search, need.subject(), need))
    + search.map(condition => revised(search, condition.requires.subject(), none))
}

test "the best suggestion does as well as the best of all small changes" (seed: u64) {
  search = [wish(:min_acres(2)), must(:max_price(3)), wish(:zoning([:residential]))]
  var rng = random.new(seed)

  // With more of these, the search is less often noisy.
  liked = posted("liked", lot(acres: 3, price: 2, utilities: [:gas]), :useful)
  var past = List.filled(1 + rng.below(8), liked)
  for i in 0..12 { past.push(small_post(edit rng, "{i}")) }

  all = every_revision(search).flat_map(halfway => every_revision(halfway))
  best = proposed(search, past).first() else copy search[..]
  ranks = all.map(after => rank_ignoring_others_gained(search, after, past))
  expect rank_ignoring_others_gained(search, best, past) == ranks.min()
}

// Posts at far more prices than a change to two conditions tries. Some crowds differ only in price,
// so that changes to two conditions don't take all five places. In some, no match is useful, so a
// limit can be tightened until it all but matches nothing.
fn marked_crowd(edit rng: random.Rng, search: [Condition]) -> List<PastPost> {
  (is_varied, likes_matches) = (rng.below(2) == 0, rng.below(2) == 0)
  List.filled_by(300, i => {
    varied = Facts {
      ..lot_within(edit rng, 100),
      zoning: if rng.below(4) == 0 { :industrial } else { :residential },
      utilities: Utility.all.filter(_ => rng.below(4) > 0),
    }

    facts = if is_varied { varied } else { lot(price: varied.price) }
    mark = Odds { useful: 2, not_useful: 2 }.draw(edit rng)
    posted(
      "{i}",
      facts,
      if likes_matches or not matches(search, facts) { mark } else { :not_useful },
    )
  })
}

// Every setting of one condition that could matter to a marked crowd.
fn every_setting(subject: Subject) -> List<Requirement?> {
  match subject {
    :min_acres => List.filled_by(201, i => :min_acres(Hundredths.units(100 + i)))
    :max_acres => List.filled_by(201, i => :max_acres(Hundredths.units(100 + i)))
    :min_price => List.filled_by(201, i => :min_price(200 + i))
    :max_price => List.filled_by(201, i => :max_price(200 + i))
    :zoning => [:zoning([:residential]), :zoning([:industrial])]
    :utility(utility) => [:utility(utility), none]
  }
}

test "among many marks, the best change to each condition is found, and a pair has to beat it" {
  search = [wish(:min_acres(2)), wish(:max_price(300)), wish(:utility(:water))]
  var rng = random.new(u64(each(0..40)))
  past = marked_crowd(edit rng, search)
  chosen = best_changes(search, past)
  ranks = chosen.map(after => plain_rank(search, after, past))
  expect ranks.is_sorted()

  // A change that's left out can be no better than this.
  last_place = ranks.get(max_suggestions - 1) else PlainRank {}
  for subject in subjects {
    alone = every_setting(subject).map(to => plain_rank(search, revised(search, subject, to), past))
    best = alone.min() else panic("each subject has settings")
    var is_offered = false
    for at, after in chosen {
      if condition_on(after, subject) == condition_on(search, subject) { continue }
      expect if ranks[at].changes == 1 { ranks[at] == best } else { ranks[at] < best }
      if ranks[at].changes == 1 { is_offered = true }
    }

    expect is_offered or last_place <= best
  }
}
