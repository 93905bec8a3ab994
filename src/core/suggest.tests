import random
import ./changes { condition_on }
import ./conditions { matches, Requirement }
import ./history { Mark }
import ./land { Facts, Hundredths, Utility }
import ./samples { ids, lot, must, posted, wish }

fn proposed(search: [Condition], past: [PastPost]) -> List<List<Condition>> {
  suggestions(search, past).map(shown => shown.conditions)
}

test "a quiet search is loosened just enough, unless the condition is essential" {
  past = [
    posted("wanted", lot(acres: 8), :useful),
    posted("between", lot(acres: 9)),
    posted("beyond", lot(acres: 7)),
  ]

  expect proposed([wish(:min_acres(10))], past) == [[wish(:min_acres(8))]]
  expect ids(suggestions([wish(:min_acres(10))], past)[0].gained) == "wanted between"
  expect proposed([must(:min_acres(10))], past) == []
}

type Percent = Int where 1 <= it <= 99

// Each kind of limit at 100, and a lot that misses it by this much.
fn missing_by(off: Percent) -> List<(Requirement, Facts)> {
  [
    (:min_acres(100), lot(acres: Hundredths.units(100 * (100 - off)))),
    (:max_acres(100), lot(acres: Hundredths.units(100 * (100 + off)))),
    (:min_price(100), lot(price: 100 - off)),
    (:max_price(100), lot(price: 100 + off)),
  ]
}

test "a useful post is missed, and reached for, only if it's within half of the limit" {
  for off in 1..=99 {
    for (limit, facts) in missing_by(off) {
      (search, past) = ([wish(limit)], [posted("a", facts, :useful)])
      expected = if off <= 50 { 1 } else { 0 }
      expect health.assess(search, past).wanted_but_missed == expected
      expect suggestions(search, past).size == expected
    }
  }
}

test "two conditions change when neither would help alone, but never three" {
  search = [wish(:min_acres(10)), wish(:utility(:sewer)), wish(:max_price(900))]
  expect proposed(search, [posted("a", lot(acres: 8, utilities: []), :useful)])
    == [[wish(:min_acres(8)), wish(:max_price(900))]]
  expect proposed(search, [posted("a", lot(acres: 8, price: 901, utilities: []), :useful)]) == []
}

test "one condition is tightened to keep out what loosening another lets in" {
  past = [
    posted("good", lot(acres: 8), :useful),
    posted("septic", lot(acres: 8, utilities: [:water]), :not_useful),
  ]

  expect proposed([wish(:min_acres(10))], past) == [[wish(:min_acres(8)), wish(:utility(:sewer))]]
}

test "a noisy search is tightened, but not past a useful post" {
  past = [
    posted("a", lot(price: 600), :not_useful),
    posted("b", lot(price: 650), :not_useful),
    posted("c", lot(price: 700), :useful),
    posted("d", lot(price: 800), :not_useful),
  ]

  expect best_changes([must(:max_price(900))], past) == [
    [must(:max_price(799)), wish(:min_price(651))],
    [must(:max_price(900)), wish(:min_price(651))],
    [must(:max_price(799))],
  ]
}

test "the change that loses the fewest unmarked posts comes first" {
  past = [
    posted("a", lot()),
    posted("b", lot(price: 900)),
    posted("c", lot(price: 800, utilities: [:water]), :not_useful),
  ]

  expect best_changes([], past)
    == [[wish(:utility(:sewer))], [wish(:min_price(801))], [wish(:max_price(799))]]
}

test "a change keeps its place, though its round figure loses more posts than the next change" {
  past = [
    posted("a", lot(), :useful),
    posted("b", lot(price: 795)),
    posted("c", lot(price: 795)),
    posted("d", lot(utilities: [:water])),
    posted("e", lot(price: 800, utilities: [:water]), :not_useful),
  ]

  expect proposed([], past) == [[wish(:max_price(790))], [wish(:utility(:sewer))]]
  expect suggestions([], past).map(shown => ids(shown.lost)) == ["b c e", "d e"]
}

test "nothing is suggested without a reason, or a way to tell the posts apart" {
  dud = posted("dud", lot(price: 800), :not_useful)
  expect proposed([], []) == []
  expect proposed([], [dud]) == []
  expect proposed([], [dud, posted("twin", lot(price: 800), :useful)]) == []
  expect proposed([], List.filled(3, posted("good", lot(), :useful)) + [dud]) == []
}

// Half a year of near misses that the buyer turned down. They have no sewer, so no change to the
// price alone could admit them.
fn turned_down() -> List<PastPost> {
  List.filled_by(78, i => posted("{i}", lot(price: 100 + 10 * i, utilities: []), :not_useful))
}

test "near misses that were turned down don't hide a price limit, or push it too far" {
  search = [wish(:utility(:sewer))]
  past = [posted("fine", lot(price: 521)), posted("dud", lot(price: 525), :not_useful)]
  cheap = each(List<PastPost>(), [posted("cheap", lot(price: 50))])
  expect best_changes(search, turned_down() + past + cheap) == [search + [wish(:max_price(524))]]
}

test "no history makes the search for changes panic" (
  search: List<Condition>,
  past: List<PastPost>,
) {
  if flaw(search) is none { expect suggestions(search, past).size <= 5 }
}

// Every change to one condition that could matter when acres and prices are from 1 to 4.
fn every_revision(search: [Condition]) -> List<List<Condition>> {
  var needs: List<Requirement> = [:zoning([:residential]), :zoning([:industrial]), :utility(:gas)]
  for n in 1..=4 {
    acres = Hundredths.units(100 * n)
    needs += [:min_acres(acres), :max_acres(acres), :min_price(n), :max_price(n)]
  }

  needs.map(need => revised(search, need.subject(), need))
    + search.map(condition => revised(search, condition.requires.subject(), none))
}

// How a change ranks, by the words of NOTES.md. The lowest is the best.
data PlainRank {
  minus_margin: Int = 0,
  others_lost: Int = 0,
  changes: Int = 0,
  others_gained: Int = 0,
}

PlainRank is Ordered

// A change that isn't to be suggested ranks as no change does.
fn plain_rank(before: [Condition], after: [Condition], past: [PastPost]) -> PlainRank {
  shown = preview.preview(before, after, past) else return PlainRank {}
  wanted = shown.gained.count(post => post.is_wanted_by(before))
  is_noisy = health.assess(before, past).too_noisy
  noise = shown.lost.count(post => is_noisy and post.mark == :not_useful)
  margin = wanted + noise - shown.gained.count(post => post.mark == :not_useful)
  if margin <= 0 or not past.any(post => matches(after, post.facts)) { return PlainRank {} }

  PlainRank {
    minus_margin: -margin,
    others_lost: shown.lost.size - noise,
    changes: shown.changes.size,
    others_gained: shown.gained.size - wanted,
  }
}

// The same without the other posts gained, which no limit is tightened to keep out.
fn cost(before: [Condition], after: [Condition], past: [PastPost]) -> PlainRank {
  PlainRank { ..plain_rank(before, after, past), others_gained: 0 }
}

fn random_post(edit rng: random.Rng, id: Str) -> PastPost {
  facts = lot(
    acres: Hundredths.units(100 + 100 * rng.below(4)),
    price: 1 + rng.below(4),
    zoning: if rng.below(3) == 0 { :industrial } else { :residential },
    utilities: if rng.below(3) == 0 { [] } else { [:gas] },
  )

  marks: List<Mark?> = [none, :useful, :not_useful, :not_useful]
  posted(id, facts, marks[rng.below(4)])
}

test "the best suggestion does as well as the best of all small changes" (seed: u64) {
  search = [wish(:min_acres(2)), must(:max_price(3)), wish(:zoning([:residential]))]
  var rng = random.new(seed)

  // With more of these, the search is less often noisy.
  liked = posted("liked", lot(acres: 3, price: 2, utilities: [:gas]), :useful)
  var past = List.filled(1 + rng.below(8), liked)
  for i in 0..12 { past.push(random_post(edit rng, "{i}")) }

  all = every_revision(search).flat_map(halfway => every_revision(halfway))
  best = proposed(search, past).first() else copy search[..]
  expect cost(search, best, past) == all.map(after => cost(search, after, past)).min()
}

// A lot that's this close to 2.00 acres and $300.
fn lot_within(edit rng: random.Rng, reach: Int) -> Facts {
  acres = Hundredths.units(200 - reach + rng.below(2 * reach))
  lot(acres: acres, price: 300 - reach + rng.below(2 * reach))
}

// Marked posts at many sizes and prices, all without water. Each is unwanted twice over, so it's
// never worth admitting.
fn dry_crowd(edit rng: random.Rng) -> List<PastPost> {
  var crowd = List<PastPost>()
  for i in 0..300 {
    facts = Facts { ..lot_within(edit rng, 150), utilities: [] }
    for mark in [Mark.useful, :not_useful, :not_useful] {
      crowd.push(posted("dry {i}", facts, mark))
    }
  }

  crowd
}

test "useful posts that are too far off change no search's health or suggestions" (seed: u64) {
  search = [
    wish(:min_acres(2)),
    wish(:max_price(300)),
    wish(:utility(:water)),
    wish(:utility(:sewer)),
  ]
  var rng = random.new(seed)
  marks: List<Mark?> = [none, :useful, :not_useful]
  near = List.filled_by(20, i => posted("{i}", lot_within(edit rng, 100), marks[rng.below(3)]))
  far = List.filled_by(90, i => {
    close = lot_within(edit rng, 100)
    facts = match i % 3 {
      0 => Facts { ..close, acres: Hundredths.units(1 + rng.below(99)) }
      1 => Facts { ..close, price: 451 + rng.below(900) }
      else => Facts { ..close, price: 301, utilities: [] }
    }

    posted("far {i}", facts, :useful)
  })

  expect health.assess(search, near + far) == health.assess(search, near)
  expect suggestions(search, near + far) == suggestions(search, near)
}

test "marks on posts that a change can't reach never make the best suggestion worse" (seed: u64) {
  search = [wish(:min_acres(2)), wish(:max_price(300)), wish(:utility(:water))]
  var rng = random.new(seed)
  marks: List<Mark?> = [none, none, :useful, :not_useful, :not_useful]
  var near = List<PastPost>()
  for i in 0..30 {
    near.push(posted("{i}", lot_within(edit rng, 10), marks[rng.below(5)]))
  }

  crowded = near + dry_crowd(edit rng)
  best_alone = proposed(search, near).first() else copy search[..]
  best = proposed(search, crowded).first() else copy search[..]
  expect cost(search, best, crowded) <= cost(search, best_alone, crowded)
}

test "unless a search is noisy, marking its matches not useful changes no suggestion" (seed: u64) {
  search = [wish(:min_acres(2)), wish(:max_price(400))]
  var rng = random.new(seed)
  marks: List<Mark?> = [none, :useful, :not_useful]
  drawn = List.filled_by(300, i => posted("{i}", lot_within(edit rng, 100), marks[rng.below(3)]))
  marked = List.filled(3 * drawn.size, posted("liked", lot(acres: 2, price: 200), :useful))
    + drawn.filter(post => post.mark != :useful or not matches(search, post.facts))
  unmarked = marked.map(post => {
    if post.is_unwanted() and matches(search, post.facts) {
      PastPost { ..post, mark: none }
    } else {
      post
    }
  })

  expect not health.assess(search, marked).too_noisy
  expect proposed(search, marked) == proposed(search, unmarked)
}

// Posts at far more prices than a change to two conditions tries. Some crowds differ only in price,
// so that changes to two conditions don't take all five places. In some, no match is useful, so a
// limit can be tightened until it all but matches nothing.
fn marked_crowd(edit rng: random.Rng, search: [Condition]) -> List<PastPost> {
  (is_varied, likes_matches) = (rng.below(2) == 0, rng.below(2) == 0)
  marks: List<Mark?> = [none, :useful, :useful, :not_useful, :not_useful]
  List.filled_by(300, i => {
    varied = Facts {
      ..lot_within(edit rng, 100),
      zoning: if rng.below(4) == 0 { :industrial } else { :residential },
      utilities: Utility.all.filter(_ => rng.below(4) > 0),
    }

    facts = if is_varied { varied } else { lot(price: varied.price) }
    mark = marks[rng.below(5)]
    posted(
      "{i}",
      facts,
      if likes_matches or not matches(search, facts) { mark } else { :not_useful },
    )
  })
}

// Every setting of one condition that could matter to a marked crowd.
fn every_setting(subject: Subject) -> List<Requirement?> {
  match subject {
    :min_acres => List.filled_by(201, i => :min_acres(Hundredths.units(100 + i)))
    :max_acres => List.filled_by(201, i => :max_acres(Hundredths.units(100 + i)))
    :min_price => List.filled_by(201, i => :min_price(200 + i))
    :max_price => List.filled_by(201, i => :max_price(200 + i))
    :zoning => [:zoning([:residential]), :zoning([:industrial])]
    :utility(utility) => [:utility(utility), none]
  }
}

test "among many marks, the best change to each condition is found, and a pair has to beat it" {
  search = [wish(:min_acres(2)), wish(:max_price(300)), wish(:utility(:water))]
  var rng = random.new(u64(each(0..40)))
  past = marked_crowd(edit rng, search)
  chosen = best_changes(search, past)
  ranks = chosen.map(after => plain_rank(search, after, past))
  expect ranks.is_sorted()

  // A change that's left out can be no better than this.
  last_place = ranks.get(max_suggestions - 1) else PlainRank {}
  for subject in subjects {
    alone = every_setting(subject).map(to => plain_rank(search, revised(search, subject, to), past))
    best = alone.min() else panic("each subject has settings")
    var is_offered = false
    for at, after in chosen {
      if condition_on(after, subject) == condition_on(search, subject) { continue }
      expect if ranks[at].changes == 1 { ranks[at] == best } else { ranks[at] < best }
      if ranks[at].changes == 1 { is_offered = true }
    }

    expect is_offered or last_place <= best
  }
}

// Whether the smallest change that admits a post is allowed, as the safety check has it.
fn can_admit(search: [Condition], facts: Facts) -> Bool {
  var after = copy search
  for condition in search {
    if condition.requires.is_met_by(facts) { continue }
    to: Requirement? = match condition.requires {
      :min_acres(_) => :min_acres(facts.acres)
      :max_acres(_) => :max_acres(facts.acres)
      :min_price(_) => :min_price(facts.price)
      :max_price(_) => :max_price(facts.price)
      :zoning(allowed) => :zoning(allowed + [facts.zoning])
      :utility(_) => none
    }

    after = revised(after, condition.requires.subject(), to)
  }

  preview.preview(search, after, []) is not none
}

test "a not-useful mark on a post that no change could admit changes no suggestion" (seed: u64) {
  var rng = random.new(seed)
  needs: List<Requirement> = [
    :min_acres(2.5),
    :max_acres(2.5),
    :min_price(300),
    :max_price(300),
    :utility(:water),
  ]
  search = needs
    .filter(_ => rng.below(2) == 0)
    .map(requires => Condition { requires, essential: rng.below(8) == 0 })

  // Only posts that don't match are marked, so that one limit is often loosened and another
  // tightened to keep out some of what that lets in.
  near = List.filled_by(20, i => {
    facts = lot_within(edit rng, 70)
    posted("{i}", facts, if matches(search, facts) { none } else { rng.choice(Mark.all) })
  })

  far = List
    .filled_by(300, _ => Facts {
      ..lot_within(edit rng, 199),
      utilities: Utility.all.filter(_ => rng.below(8) > 0),
    })
    .filter(facts => not matches(search, facts) and not can_admit(search, facts))

  marked = near + far.map(facts => posted("far", facts, :not_useful))
  unmarked = near + far.map(facts => posted("far", facts))
  expect best_changes(search, marked) == best_changes(search, unmarked)
  expect suggestions(search, marked) == suggestions(search, unmarked)
}

test "a not-useful mark still counts at the very edge of what a change could admit" {
  past = [posted("a", lot(acres: 5), :useful), posted("b", lot(acres: 5, price: 600), :not_useful)]
  expect best_changes([wish(:min_acres(10))], past)
    == [[wish(:min_acres(5)), wish(:max_price(599))]]
}
