import ./samples { ids, lot, must, posted, wish }

fn proposed(search: [Condition], past: [PastPost]) -> List<List<Condition>> {
  suggestions(search, past).map(shown => shown.conditions)
}

test "a quiet search is loosened just enough, unless the condition is essential" {
  past = [
    posted("wanted", lot(acres: 8), :useful),
    posted("between", lot(acres: 9)),
    posted("beyond", lot(acres: 7)),
  ]

  expect proposed([wish(:min_acres(10))], past) == [[wish(:min_acres(8))]]
  expect ids(suggestions([wish(:min_acres(10))], past)[0].gained) == "wanted between"
  expect proposed([must(:min_acres(10))], past) == []
}

test "two conditions change when neither would help alone, but never three" {
  search = [wish(:min_acres(10)), wish(:utility(:sewer)), wish(:max_price(900))]
  expect proposed(search, [posted("a", lot(acres: 8, utilities: []), :useful)])
    == [[wish(:min_acres(8)), wish(:max_price(900))]]
  expect proposed(search, [posted("a", lot(acres: 8, price: 901, utilities: []), :useful)]) == []
}

test "one condition is tightened to keep out what loosening another lets in" {
  past = [
    posted("good", lot(acres: 8), :useful),
    posted("septic", lot(acres: 8, utilities: [:water]), :not_useful),
  ]

  expect proposed([wish(:min_acres(10))], past) == [[wish(:min_acres(8)), wish(:utility(:sewer))]]
}

test "a noisy search is tightened, but not past a useful post" {
  past = [
    posted("a", lot(price: 600), :not_useful),
    posted("b", lot(price: 650), :not_useful),
    posted("c", lot(price: 700), :useful),
    posted("d", lot(price: 800), :not_useful),
  ]

  expect proposed([must(:max_price(900))], past) == [
    [must(:max_price(799)), wish(:min_price(651))],
    [must(:max_price(900)), wish(:min_price(651))],
    [must(:max_price(799))],
  ]
}

test "the change that loses the fewest unmarked posts comes first" {
  past = [
    posted("a", lot()),
    posted("b", lot(price: 900)),
    posted("c", lot(price: 800, utilities: [:water]), :not_useful),
  ]

  expect proposed([], past)
    == [[wish(:utility(:sewer))], [wish(:min_price(801))], [wish(:max_price(799))]]
}

test "nothing is suggested without a reason, or a way to tell the posts apart" {
  dud = posted("dud", lot(price: 800), :not_useful)
  expect proposed([], []) == []
  expect proposed([], [dud]) == []
  expect proposed([], [dud, posted("twin", lot(price: 800), :useful)]) == []
  expect proposed([], List.filled(3, posted("good", lot(), :useful)) + [dud]) == []
}

test "no history makes the search for changes panic" (
  search: List<Condition>,
  past: List<PastPost>,
) {
  if flaw(search) is none { expect suggestions(search, past).size <= 5 }
}
