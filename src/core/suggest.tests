// Small examples. brute_force.tests and irrelevant_marks.tests have the random histories.
import ./conditions { Requirement }
import ./land { Facts, Hundredths }
import ./samples { ids, lot, must, posted, wish }

pub fn proposed(search: [Condition], past: [PastPost]) -> List<List<Condition>> {
  suggestions(search, past).map(shown => shown.conditions)
}

test "a quiet search is loosened just enough, unless the condition is essential" {
  past = [
    posted("wanted", lot(acres: 8), :useful),
    posted("between", lot(acres: 9)),
    posted("beyond", lot(acres: 7)),
  ]

  expect proposed([wish(:min_acres(10))], past) == [[wish(:min_acres(8))]]
  expect ids(suggestions([wish(:min_acres(10))], past)[0].gained) == "wanted between"
  expect proposed([must(:min_acres(10))], past) == []
}

type Percent = Int where 1 <= it <= 99

// Each kind of limit at 100, and a lot that misses it by this much.
fn missing_by(off: Percent) -> List<(Requirement, Facts)> {
  [
    (:min_acres(100), lot(acres: Hundredths.units(100 * (100 - off)))),
    (:max_acres(100), lot(acres: Hundredths.units(100 * (100 + off)))),
    (:min_price(100), lot(price: 100 - off)),
    (:max_price(100), lot(price: 100 + off)),
  ]
}

test "a useful post is missed, and reached for, only if it's within half of the limit" {
  for off in 1..=99 {
    for (limit, facts) in missing_by(off) {
      (search, past) = ([wish(limit)], [posted("a", facts, :useful)])
      expected = if off <= 50 { 1 } else { 0 }
      expect health.assess(search, past).wanted_but_missed == expected
      expect suggestions(search, past).size == expected
    }
  }
}

test "two conditions change when neither would help alone, but never three" {
  search = [wish(:min_acres(10)), wish(:utility(:sewer)), wish(:max_price(900))]
  expect proposed(search, [posted("a", lot(acres: 8, utilities: []), :useful)])
    == [[wish(:min_acres(8)), wish(:max_price(900))]]
  expect proposed(search, [posted("a", lot(acres: 8, price: 901, utilities: []), :useful)]) == []
}

test "one condition is tightened to keep out what loosening another lets in" {
  past = [
    posted("good", lot(acres: 8), :useful),
    posted("septic", lot(acres: 8, utilities: [:water]), :not_useful),
  ]

  expect proposed([wish(:min_acres(10))], past) == [[wish(:min_acres(8)), wish(:utility(:sewer))]]
}

test "a noisy search is tightened, but not past a useful post" {
  past = [
    posted("a", lot(price: 600), :not_useful),
    posted("b", lot(price: 650), :not_useful),
    posted("c", lot(price: 700), :useful),
    posted("d", lot(price: 800), :not_useful),
  ]

  expect best_changes([must(:max_price(900))], past) == [
    [must(:max_price(799)), wish(:min_price(651))],
    [must(:max_price(900)), wish(:min_price(651))],
    [must(:max_price(799))],
  ]
}

test "the change that loses the fewest unmarked posts comes first" {
  past = [
    posted("a", lot()),
    posted("b", lot(price: 900)),
    posted("c", lot(price: 800, utilities: [:water]), :not_useful),
  ]

  expect best_changes([], past)
    == [[wish(:utility(:sewer))], [wish(:min_price(801))], [wish(:max_price(799))]]
}

test "a change keeps its place, though its round figure loses more posts than the next change" {
  past = [
    posted("a", lot(), :useful),
    posted("b", lot(price: 795)),
    posted("c", lot(price: 795)),
    posted("d", lot(utilities: [:water])),
    posted("e", lot(price: 800, utilities: [:water]), :not_useful),
  ]

  expect proposed([], past) == [[wish(:max_price(790))], [wish(:utility(:sewer))]]
  expect suggestions([], past).map(shown => ids(shown.lost)) == ["b c e", "d e"]
}

test "nothing is suggested without a reason, or a way to tell the posts apart" {
  dud = posted("dud", lot(price: 800), :not_useful)
  expect proposed([], []) == []
  expect proposed([], [dud]) == []
  expect proposed([], [dud, posted("twin", lot(price: 800), :useful)]) == []
  expect proposed([], List.filled(3, posted("good", lot(), :useful)) + [dud]) == []
}

// Half a year of near misses that the buyer turned down. They have no sewer, so no change to the
// price alone could admit them.
fn turned_down() -> List<PastPost> {
  List.filled_by(78, i => posted("{i}", lot(price: 100 + 10 * i, utilities: []), :not_useful))
}

test "near misses that were turned down don't hide a price limit, or push it too far" {
  search = [wish(:utility(:sewer))]
  past = [posted("fine", lot(price: 521)), posted("dud", lot(price: 525), :not_useful)]
  cheap = each(List<PastPost>(), [posted("cheap", lot(price: 50))])
  expect best_changes(search, turned_down() + past + cheap) == [search + [wish(:max_price(524))]]
}

test "a not-useful mark still counts at the very edge of what a change could admit" {
  past = [posted("a", lot(acres: 5), :useful), posted("b", lot(acres: 5, price: 600), :not_useful)]
  expect best_changes([wish(:min_acres(10))], past)
    == [[wish(:min_acres(5)), wish(:max_price(599))]]
}

test "no history makes the search for changes panic" (
  search: List<Condition>,
  past: List<PastPost>,
) {
  if flaw(search) is none { expect suggestions(search, past).size <= 5 }
}
