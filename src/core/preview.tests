import ./samples { ids, lot, must, posted, wish }

fn search() -> List<Condition> { [wish(:min_acres(10)), must(:max_price(900))] }

fn smaller_and_cheaper() -> List<Condition> { [wish(:min_acres(8)), must(:max_price(700))] }

fn past() -> List<PastPost> {
  [
    posted("kept", lot(), :useful),
    posted("small", lot(acres: 8)),
    posted("dear", lot(price: 800), :not_useful),
    posted("both", lot(acres: 8, price: 800), :useful),
  ]
}

test "a preview lists the posts that start and stop matching" {
  shown = preview(search(), smaller_and_cheaper(), past()) else panic("it's a safe change")
  expect ids(shown.gained) == "small" and ids(shown.lost) == "dear" and shown.changes.size == 2
}

test "there's no preview of a change that loosens an essential or drops a useful post" {
  expect preview(search(), [wish(:min_acres(10)), must(:max_price(901))], []) is none
  expect preview(search(), [wish(:min_acres(10)), must(:max_price(499))], past()) is none
}

test "a limit may be loosened by exactly half, but not by more, and isn't dropped" {
  (limit, half, beyond) = each(
    (wish(:min_acres(100)), wish(:min_acres(50)), wish(:min_acres(49.99))),
    (wish(:max_acres(2)), wish(:max_acres(3)), wish(:max_acres(3.01))),
    (wish(:min_price(101)), wish(:min_price(51)), wish(:min_price(50))),
    (wish(:max_price(101)), wish(:max_price(151)), wish(:max_price(152))),
  )

  expect preview([limit], [half], []) is not none
  expect preview([limit], [beyond], []) is none and preview([limit], [], []) is none
}

test "a useful mark protects the parcel's other posts" {
  again = PastPost { ..posted("kept", lot(price: 800)), id: "again" }
  expect preview(search(), smaller_and_cheaper(), past() + [again]) is none
}

test "a change is to one or two conditions, and leaves them making sense" {
  expect preview(search(), search(), []) is none
  expect preview(search(), smaller_and_cheaper() + [wish(:utility(:water))], []) is none
  expect preview(search(), search() + [wish(:max_acres(9))], []) is none
}

test "a preview's id changes only when what it promises does" {
  id = preview(search(), smaller_and_cheaper(), past())?.id()
  for (facts, matters) in [(lot(), false), (lot(acres: 9), true), (lot(price: 701), true)] {
    later = preview(search(), smaller_and_cheaper(), past() + [posted("new", facts)])
    expect later is not none and (later?.id() != id) == matters
  }
}

test "two changes that gain and lose the same posts have different ids" {
  first = preview(search(), [wish(:min_acres(8)), must(:max_price(900))], past())
  second = preview(search(), [wish(:min_acres(7)), must(:max_price(900))], past())
  expect first?.gained == second?.gained and first?.lost == second?.lost
  expect first?.id() != second?.id()
}
