import ./samples { lot, must, wish }

test "a limit includes its own value, and nothing past it" {
  acres = [wish(:min_acres(10)), wish(:max_acres(30))]
  expect matches(acres, lot(acres: 10)) and matches(acres, lot(acres: 30))
  expect not matches(acres, lot(acres: 9.99)) and not matches(acres, lot(acres: 30.01))

  price = [wish(:min_price(100)), wish(:max_price(900))]
  expect matches(price, lot(price: 100)) and matches(price, lot(price: 900))
  expect not matches(price, lot(price: 99)) and not matches(price, lot(price: 901))
}

test "a parcel needs one of the zonings, and all of the utilities" {
  search = [
    wish(:zoning([:residential, :mixed_use])),
    must(:utility(:water)),
    wish(:utility(:sewer)),
  ]

  expect matches(search, lot(zoning: :mixed_use, utilities: [:gas, :sewer, :water]))
  expect not matches(search, lot(zoning: :industrial))
  expect not matches(search, lot(utilities: [:water]))
  expect not matches(search, lot(utilities: [:sewer]))
}

test "a search with no conditions matches everything" (facts: Facts) { expect matches([], facts) }

test "conditions can't repeat or contradict each other" {
  expect flaw([wish(:max_price(5)), must(:max_price(9))]) == :repeated_subject
  expect flaw([wish(:max_price(5)), wish(:min_price(6))]) == :empty_range
  expect flaw([wish(:min_acres(5.01)), wish(:max_acres(5))]) == :empty_range
  expect flaw([wish(:min_acres(5)), wish(:max_acres(5))]) is none
  expect flaw([wish(:utility(:water)), wish(:utility(:gas))]) is none
}
