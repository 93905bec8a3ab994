import ./history { Mark }
import ./samples { lot, must, posted, wish }

fn health_of(past: [PastPost]) -> Health {
  assess([wish(:min_acres(10)), must(:max_price(900))], past)
}

fn matching(count: Size, mark: Mark? = none, age: Duration = 1h) -> List<PastPost> {
  List.filled(count, PastPost { ..posted("a", lot(), mark), age })
}

test "a search is too quiet with under four matches in four weeks" {
  expect health_of([]).too_quiet and health_of(matching(3)).too_quiet
  expect not health_of(matching(4, age: 672h)).too_quiet
  expect health_of(matching(4, age: 673h)).too_quiet
}

test "a busy search is still too quiet if it misses a wanted post that it could admit" {
  small = posted("b", lot(acres: 9), :useful)
  expect health_of(matching(4) + [small]).too_quiet
  expect not health_of(matching(4) + [PastPost { ..small, is_covered: true }]).too_quiet
  expect not health_of(matching(4) + [posted("b", lot(price: 901), :useful)]).too_quiet
}

test "a search is too noisy when over a quarter of its marked matches aren't useful" {
  expect not health_of(matching(9)).too_noisy
  expect not health_of(matching(3, :useful) + matching(1, :not_useful)).too_noisy
  expect health_of(matching(9) + matching(2, :useful) + matching(1, :not_useful)).too_noisy
  expect not health_of([posted("b", lot(acres: 9), :not_useful)]).too_noisy
}
