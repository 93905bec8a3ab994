// Draws the posts and marks that the tests of suggestions share.
import random
import ./history { Mark, PastPost }
import ./land { Facts, Hundredths }
import ./samples { lot, posted }

// How likely a post is to get each mark. By default they're all as likely.
pub data Odds { unmarked: Int = 1, useful: Int = 1, not_useful: Int = 1 }

pub fn Odds.draw(self, edit rng: random.Rng) -> Mark? {
  drawn = rng.below(@unmarked + @useful + @not_useful)
  if drawn < @unmarked { return none }
  if drawn < @unmarked + @useful { :useful } else { :not_useful }
}

// A lot that's this close to 2.00 acres and $300.
pub fn lot_within(edit rng: random.Rng, reach: Int) -> Facts {
  acres = Hundredths.units(200 - reach + rng.below(2 * reach))
  lot(acres: acres, price: 300 - reach + rng.below(2 * reach))
}

pub fn posts_within(
  edit rng: random.Rng,
  reach: Int,
  count: Size,
  odds: Odds = Odds {},
) -> List<PastPost> {
  List.filled_by(count, i => posted("{i}", lot_within(edit rng, reach), odds.draw(edit rng)))
}
