import ./samples { lot, must, posted, wish }

fn tried(search: [Condition], subject: Subject, past: [PastPost]) -> List<Requirement?> {
  Evidence(search, past, is_noisy: true).candidates(search, subject)
}

test "a limit moves just far enough, never past a useful post, and only inward if it's essential" {
  past = [
    posted("a", lot(acres: 7), :useful),
    posted("b", lot(acres: 9), :useful),
    posted("c", lot(acres: 12), :not_useful),
    posted("d", lot(acres: 15), :useful),
    posted("e", lot(acres: 15), :not_useful),
  ]

  expect tried([wish(:min_acres(10))], :min_acres, past)
    == [:min_acres(9), :min_acres(7), :min_acres(12.01)]
  expect tried([must(:min_acres(10))], :min_acres, past) == [:min_acres(12.01)]
}

test "a limit isn't moved out of range" {
  least = [posted("a", lot(acres: 0.01, price: 0), :not_useful)]
  expect tried([], :max_price, least) == [] and tried([], :max_acres, least) == []
  most = [posted("a", lot(acres: 10_000_000, price: 1_000_000_000_000), :not_useful)]
  expect tried([], :min_price, most) == [] and tried([], :min_acres, most) == []
}

test "thinning many steps keeps the smallest and the largest" {
  past = List.filled_by(500, i => posted("{i}", lot(price: 1_001 + i), :not_useful))
  all: List<Requirement?> = List.filled_by(500, i => :max_price(1_499 - i))
  expect tried([], :max_price, past) == all

  few = Evidence([], past, is_noisy: true).candidates([], :max_price, max_steps_in_a_pair)
  expect few.size == 32 and few[0] == :max_price(1_499) and few[31] == :max_price(1_000)
}

test "zonings are added and removed as the marks point" {
  past = [posted("a", lot(zoning: :mixed_use), :useful), posted("b", lot(), :not_useful)]
  expect tried([wish(:zoning([:residential]))], :zoning, past)
    == [:zoning([:residential, :mixed_use]), :zoning([:mixed_use])]
}
