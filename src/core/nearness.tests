import random
import ./samples { lot, must, wish }

fn search() -> List<Condition> {
  [wish(:min_acres(10)), wish(:max_price(1_000)), wish(:utility(:sewer)), must(:utility(:water))]
}

test "a near miss fails one or two conditions, and no essential one" {
  expect distance(search(), lot()) is none
  expect distance(search(), lot(acres: 9)) == 1_000
  expect distance(search(), lot(acres: 9, utilities: [:water])) == 3_500
  expect distance(search(), lot(acres: 9, price: 1_001, utilities: [:water])) is none
  expect distance(search(), lot(utilities: [:sewer])) is none
}

test "a near miss is within half of each limit" {
  expect distance(search(), lot(acres: 5, price: 1_500)) == 10_000
  expect distance(search(), lot(acres: 4.99)) is none
  expect distance(search(), lot(price: 1_501)) is none
  expect distance([wish(:max_price(0))], lot(price: 1)) is none
}

test "any near miss is some way off, and not too far" (conditions: List<Condition>, facts: Facts) {
  if distance(conditions, facts) is some(how_far) { expect 0 < how_far <= 10_000 }
}

test "fresh posts come first, then the nearest, then the newest" {
  posts = [
    Unseen { id: "stale", facts: lot(price: 1_001), age: 169h },
    Unseen { id: "far", facts: lot(price: 1_400), age: 1h },
    Unseen { id: "match", facts: lot(), age: 1h },
    Unseen { id: "near", facts: lot(price: 1_100), age: 168h },
    Unseen { id: "newer", facts: lot(price: 1_100), age: 2h },
  ]

  expect nearest(search(), posts, 9) == ["newer", "near", "far", "stale"]
  expect nearest(search(), posts, 1) == ["newer"]
}

// Posts can share a millisecond, and the clock can be set back, so a later post isn't always
// younger.
test "of two posts that are as fresh and as near, the later one comes first" (seed: u64) {
  var rng = random.new(seed)
  ages: List<Duration> = [0s - 1h, 0s, 1ms, 168h, 169h, 500h]
  posts = List.filled_by(9, i => {
    Unseen { id: "{i}", facts: lot(price: 1_001 + rng.below(2)), age: ages[rng.below(6)] }
  })

  picks = nearest(search(), posts, 9)
  expect picks.size == 9
  for at, later in posts {
    for earlier in posts[..at] {
      if earlier.facts == later.facts and (earlier.age > 168h) == (later.age > 168h) {
        expect (picks.find(later.id) else 9) < (picks.find(earlier.id) else 0)
      }
    }
  }
}
