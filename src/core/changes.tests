import ./samples { must, wish }

test "a revision adds, replaces or drops one condition" {
  before = [must(:max_price(900)), wish(:utility(:gas))]
  expect revised(before, :max_price, :max_price(800))
    == [must(:max_price(800)), wish(:utility(:gas))]

  after = revised(revised(before, :utility(:gas), none), :min_acres, :min_acres(5))
  expect between(before, after) == [
    Change { from: none, to: wish(:min_acres(5)) },
    Change { from: wish(:utility(:gas)), to: none },
  ]
}

test "every subject is listed" (subject: Subject) { expect subjects.has(subject) }

test "an essential condition may be tightened, but not loosened, dropped or made optional" {
  before = [must(:max_price(900)), wish(:min_acres(5))]
  expect keeps_essentials(before, [must(:max_price(900))])
  expect keeps_essentials(before, [must(:max_price(899))])
  expect not keeps_essentials(before, [must(:max_price(901))])
  expect not keeps_essentials(before, [wish(:max_price(900))])
  expect not keeps_essentials(before, [wish(:min_acres(5))])
}

test "swapping one essential zoning for another loosens it" {
  before = [must(:zoning([:residential, :mixed_use]))]
  expect keeps_essentials(before, [must(:zoning([:mixed_use]))])
  expect not keeps_essentials(before, [must(:zoning([:residential, :industrial]))])
}
