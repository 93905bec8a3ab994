import random
import ./conditions { matches }
import ./land { Hundredths }
import ./samples { lot, posted, wish }

// Values are few, so that posts tie with each other and with the limits.
test "a sieve agrees with testing each post, whatever it was asked before" (seed: u64) {
  var rng = random.new(seed)
  past = List.filled_by(rng.below(150), i => {
    posted(
      "{i}",
      lot(
        acres: Hundredths.units(2 + rng.below(5)),
        price: 2 + rng.below(5),
        zoning: if rng.below(2) == 0 { :residential } else { :industrial },
        utilities: if rng.below(2) == 0 { [] } else { [:gas] },
      ),
    )
  })

  var sieve = Sieve(past)
  for _ in 0..50 {
    figure = 1 + rng.below(7)
    choices: List<Requirement?> = [
      :min_acres(Hundredths.units(figure)),
      :max_acres(Hundredths.units(figure)),
      :min_price(figure),
      :max_price(figure),
      :zoning([:residential]),
      :zoning([:industrial]),
      :utility(:gas),
      none,
    ]

    requires = choices[rng.below(choices.size)]
    posts = posts_where(past, _ => rng.below(4) > 0)
    expect sieve.sift(posts, requires).list()
      == posts.list().filter(at => requires?.is_met_by(past[at].facts) else true)

    search = choices.filter_map(choice => choice).filter(_ => rng.below(4) == 0).map(wish)
    expect sieve.matching(search).list()
      == posts_where(past, post => matches(search, post.facts)).list()
  }
}
