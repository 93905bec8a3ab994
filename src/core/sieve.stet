// Finds the past posts that meet a requirement. Posts are kept in bit sets, by their place in the
// list, since tens of thousands of changes may be tried on them.
import bitset { BitSet }
import ./conditions { Condition, Requirement }
import ./history { PastPost }
import ./limits { Limit, limit_on }

pub fn posts_where(past: [PastPost], is_included: fn(PastPost) -> Bool) -> BitSet {
  var posts = BitSet()
  for at, post in past {
    if is_included(post) { posts.add(at) }
  }

  posts
}

pub fn in_both(these: BitSet, others: BitSet) -> BitSet {
  var both = copy these
  both.retain_all(others)
  both
}

// It answers as `posts_where` would, without a pass over every post for each question.
pub type Sieve {
  past: [PastPost],
  sliders: Map<Limit, Slider> = Map(),
  sifted: Map<Requirement, BitSet> = Map(),  // Zonings and utilities are few enough to remember.
}

pub fn Sieve.new(past: [PastPost]) -> Sieve { Sieve { past } }

pub fn Sieve.matching(edit self, conditions: [Condition]) -> BitSet {
  var posts = BitSet()
  _ = posts.add_range(0, @past.size)
  for condition in conditions { posts = @sift(posts, condition.requires) }
  posts
}

// Returns those of `posts` that meet a requirement, or all of them if it's none.
pub fn Sieve.sift(edit self, posts: BitSet, to: Requirement?) -> BitSet {
  requires = to else return posts
  past = @past
  if limit_on(requires.subject()) is some(limit) {
    edit slider = @sliders.get_or_insert_by(limit, () => Slider(limit, past))
    slider.move_to(requires, past)
    return in_both(posts, slider.passing)
  }

  passing = @sifted.get_or_insert_by(requires, () => {
    posts_where(past, post => requires.is_met_by(post.facts))
  })

  in_both(posts, passing)
}

// The posts that pass a limit at its latest value, which are the first `count` of `by_level`. A
// limit can have as many values as there are posts, so a move looks only at the posts that it
// crosses.
type Slider { by_level: List<Size>, count: Int = 0, passing: BitSet = BitSet() }

fn Slider.new(limit: Limit, past: [PastPost]) -> Slider {
  var by_level: List<Size> = List.filled_by(past.size, at => at)
  by_level.sort_by_int(at => limit.level(past[at].facts))
  Slider { by_level }
}

fn Slider.move_to(edit self, requires: Requirement, past: [PastPost]) {
  while @by_level.get(@count) is some(at) and requires.is_met_by(past[at].facts) {
    @passing.add(at)
    @count += 1
  }

  while @by_level.get(@count - 1) is some(at) and not requires.is_met_by(past[at].facts) {
    @passing.remove(at)
    @count -= 1
  }
}
