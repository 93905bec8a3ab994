import ./conditions { Requirement }
import ./samples { ids, lot, must, posted, wish }

test rounded_limit {
  :max_price(500_000), :max_price(512_500) => :max_price(520_000)
  :max_price(999_999), :max_price(950_999) => :max_price(950_000)
  none, :max_price(950_999)                => :max_price(950_000)
  :min_price(500_000), :min_price(487_500) => :min_price(480_000)
  :min_price(500_000), :min_price(500_001) => :min_price(510_000)
  none, :min_price(500_001)                => :min_price(510_000)
  :max_acres(90), :max_acres(99.01)        => :max_acres(100)
  :max_acres(20), :max_acres(14.59)        => :max_acres(14)
  none, :max_acres(1.09)                   => :max_acres(1)
  :min_acres(10), :min_acres(9.99)         => :min_acres(9.9)
  :min_acres(10), :min_acres(14.01)        => :min_acres(15)
  none, :min_acres(1.01)                   => :min_acres(1.1)
}

test "a limit stays if it's round, or if it hasn't moved" {
  for now in [Requirement.min_acres(0.37), :max_acres(0.01), :min_price(1_900_000), :max_price(0)] {
    expect rounded_limit(none, now) == now
  }

  for now in [Requirement.min_acres(1.23), :max_acres(1.23), :min_price(123), :max_price(123)] {
    expect rounded_limit(now, now) == now
  }
}

test "the largest limits round up to ones that are still allowed" {
  expect rounded_limit(none, :min_acres(9_999_999.99)) == :min_acres(10_000_000)
  expect rounded_limit(none, :min_price(999_999_999_999)) == :min_price(1_000_000_000_000)
}

fn shown(before: [Condition], exact: [Condition], past: [PastPost]) -> List<Condition> {
  offer(before, exact, past)?.conditions else panic("the exact change is safe")
}

test "an essential limit stays essential, and the lists are those of the round figures" {
  past = [
    posted("a", lot(price: 600)),
    posted("b", lot(price: 795)),
    posted("c", lot(price: 800), :not_useful),
  ]

  made = offer([must(:max_price(900))], [must(:max_price(799))], past) else panic("it's safe")
  expect made.conditions == [must(:max_price(790))] and ids(made.lost) == "b c"
}

// Each of the next tests changes two limits, and only the price is ever at fault.
fn limits(acres: Hundredths, price: Int) -> List<Condition> {
  [wish(:min_acres(acres)), wish(:max_price(price))]
}

test "all figures stay exact if round ones would match an unwanted post that those keep out" {
  (before, exact) = (limits(20, 500), limits(14.59, 512))
  past = [posted("a", lot(acres: 14.59, price: 512), :useful), posted("b", lot(), :not_useful)]
  expect shown(before, exact, past + [posted("c", lot(price: 520), :not_useful)]) == exact
  expect shown(before, exact, past + [posted("c", lot(price: 521), :not_useful)]) == limits(14, 520)
}

test "an unwanted post can't be swapped for another" {
  (before, exact) = (limits(20, 900), limits(14.59, 799))
  past = [
    posted("a", lot(acres: 14.59), :useful),
    posted("let in", lot(acres: 14), :not_useful),
    posted("shut out", lot(price: 795), :not_useful),
  ]

  expect shown(before, exact, past) == exact
}

test "all figures stay exact if round ones would miss a wanted post that those admit" {
  (before, exact) = (limits(20, 900), limits(14.59, 799))
  wanted = posted("b", lot(acres: 14.59, price: 795), :useful)
  covered = PastPost { ..wanted, is_covered: true }
  expect shown(before, exact, [posted("a", lot()), wanted]) == exact
  expect shown(before, exact, [posted("a", lot()), covered]) == limits(14, 790)
}

test "all figures stay exact if round ones would drop any post of a useful parcel" {
  (before, exact) = (limits(20, 900), limits(14.59, 799))
  liked = posted("a", lot(), :useful)
  expect shown(before, exact, [liked, posted("b", lot(price: 795), :useful)]) == exact
  expect shown(before, exact, [liked, PastPost { ..posted("a", lot(price: 795)), id: "b" }])
    == exact
  expect shown(before, exact, [liked, posted("b", lot(price: 790), :useful)]) == limits(14, 790)
}

test "all figures stay exact if round ones would loosen a limit by more than half" {
  past = [posted("a", lot())]
  expect shown(limits(20, 350), limits(14.59, 524), past) == limits(14.59, 524)
  expect shown(limits(20, 360), limits(14.59, 534), past) == limits(14, 540)
  expect shown(limits(25, 500), limits(12.5, 512), past) == limits(12.5, 512)
}

test "figures stay exact if round ones would match nothing, or cross the other limit" {
  past = [posted("a", lot(price: 695)), posted("b", lot(price: 700), :not_useful)]
  floor = each(List<Condition>(), [wish(:min_price(692))])
  expect shown(floor, floor + [wish(:max_price(699))], past) == floor + [wish(:max_price(699))]
}
