// Tries changes to one or two conditions against the past posts, and picks the best. Posts are
// counted in bit sets, by their place in the list, since there can be tens of thousands of trials.
import bitset { BitSet }
import ./candidates { Evidence, Limit }
import ./changes { keeps_essentials, revised, subjects }
import ./conditions { Condition, flaw, matches, Requirement, Subject }
import ./health
import ./history { PastPost, useful_parcels }
import ./preview { Preview }
import ./rounding

const max_suggestions = 5

// Changes are chosen and ordered by their exact figures, and only then rounded.
pub fn suggestions(conditions: [Condition], past: [PastPost]) -> List<Preview> {
  claim every shown in result {
    preview.preview(conditions, shown.conditions, past) == some(shown)
  }

  // Each change that was chosen is offered, in its own place.
  claim result.size == best_changes(conditions, past).size
  claim every at, exact in best_changes(conditions, past) {
    rounding.offer(conditions, exact, past) == some(result[at])
  }

  best_changes(conditions, past).map(exact => {
    rounding.offer(conditions, exact, past) else panic("only safe changes are ranked")
  })
}

// Returns the conditions after each of the best changes, with exact figures. The best comes first,
// and each is on a different subject or pair of subjects.
fn best_changes(conditions: [Condition], past: [PastPost]) -> List<List<Condition>> {
  is_noisy = health.assess(conditions, past).too_noisy
  judge = Judge(conditions, past, is_noisy)
  evidence = Evidence(conditions, past, is_noisy)
  var sieve = Sieve { past }
  singles = subjects.map(subject => {
    judge.best_single(Room(conditions, [subject], evidence, past), edit sieve)
  })

  var trials = singles.filter_map(single => single)
  for i in 0..subjects.size {
    for j in i + 1..subjects.size {
      room = Room(conditions, [subjects[i], subjects[j]], evidence, past)
      pair = judge.best_pair(room, edit sieve) else continue

      // A second change has to earn its place.
      if pair.rank.beats(singles[i]) and pair.rank.beats(singles[j]) { trials.push(pair) }
    }
  }

  trials.sort_by(trial => trial.rank)
  trials.first_items(max_suggestions).map(trial => trial.after)
}

fn posts_where(past: [PastPost], is_included: fn(PastPost) -> Bool) -> BitSet {
  var posts = BitSet()
  for at, post in past {
    if is_included(post) { posts.add(at) }
  }

  posts
}

// A requirement on one subject, or none, with the posts that it lets through.
type Setting { requires: Requirement?, passing: BitSet }

// Sifts the past posts once for each requirement, since most are tried in several pairs.
type Sieve { past: [PastPost], sifted: Map<Requirement?, BitSet> = Map() }

fn Sieve.setting(edit self, requires: Requirement?) -> Setting {
  past = @past
  passing = @sifted.get_or_insert_by(requires, () => {
    posts_where(past, post => requires?.is_met_by(post.facts) else true)
  })

  Setting { requires, passing }
}

// What a change on some subjects has to work with. `posts` are those that meet the search's other
// conditions.
type Room { changing: List<Subject>, evidence: Evidence, posts: BitSet }

fn Room.new(
  conditions: [Condition],
  changing: [Subject],
  evidence: Evidence,
  past: [PastPost],
) -> Room {
  untouched = conditions.filter(condition => not changing.has(condition.requires.subject()))
  Room {
    changing,
    evidence: evidence.meeting(untouched),
    posts: posts_where(past, post => matches(untouched, post.facts)),
  }
}

// How else a search might be set on one subject.
type Dial { subject: Subject, others: List<Setting> }

fn Room.dials(self, conditions: [Condition], edit sieve: Sieve) -> List<Dial> {
  @changing.map(subject => {
    others = @evidence.candidates(conditions, subject).map(requires => sieve.setting(requires))
    Dial { subject, others }
  })
}

// The lowest rank is the best, and earlier fields count first. A mistake is a wanted post that
// doesn't match, or one that does and counts against the search.
data Rank { added_mistakes: Int, others_lost: Int, changes: Int, others_gained: Int }
Rank is Ordered

type Trial { after: List<Condition>, rank: Rank }

fn Rank.beats(self, best: Trial?) -> Bool {
  if best is some(trial) { self < trial.rank } else { true }
}

type Judge {
  before: List<Condition>,
  matching: BitSet,
  protected: BitSet,  // These match, and are of a useful parcel.
  wanted_outside: BitSet,
  unwanted_outside: BitSet,
  noise: BitSet,  // These match, and count against the search.
}

fn Judge.new(before: [Condition], past: [PastPost], is_noisy: Bool) -> Judge {
  useful = useful_parcels(past)
  Judge {
    before,
    matching: posts_where(past, post => matches(before, post.facts)),
    protected: posts_where(past, post => useful.has(post.parcel) and matches(before, post.facts)),
    wanted_outside: posts_where(past, post => post.is_wanted_by(before)),
    unwanted_outside: posts_where(
      past,
      post => post.is_unwanted() and not matches(before, post.facts),
    ),
    noise: posts_where(
      past,
      post => post.counts_against(before, is_noisy) and matches(before, post.facts),
    ),
  }
}

fn narrowed(posts: BitSet, setting: Setting) -> BitSet {
  var left = copy posts
  left.retain_all(setting.passing)
  left
}

fn Judge.best_single(self, room: Room, edit sieve: Sieve) -> Trial? {
  if Limit.all.first_where(limit => limit.subject == room.changing[0]) is some(limit) {
    return @best_step(room, limit, sieve.past)
  }

  var best: Trial? = none
  @try_each(edit best, room.dials(@before, edit sieve)[0], @before, room.posts, changes: 1)
  best
}

// Tries every step of a limit. There can be as many as there are posts, which is too many to sift
// for, so it takes the posts out one by one as the limit tightens.
fn Judge.best_step(self, room: Room, limit: Limit, past: [PastPost]) -> Trial? {
  var posts = copy room.posts, by_level = room.posts.list()
  by_level.sort_by_int(at => limit.level(past[at].facts))

  var best: Trial? = none
  for step in room.evidence.every_step(@before, limit) {
    while by_level.last() is some(at) and not step.is_met_by(past[at].facts) {
      posts.remove(at)
      _ = by_level.pop()
    }

    @try_one(edit best, @before, limit.subject, step, posts, changes: 1)
  }

  best
}

fn Judge.best_pair(self, room: Room, edit sieve: Sieve) -> Trial? {
  dials = room.dials(@before, edit sieve)
  first = dials[0]
  var best: Trial? = none
  for setting in first.others {
    halfway = revised(@before, first.subject, setting.requires)
    @try_each(edit best, dials[1], halfway, narrowed(room.posts, setting), changes: 2)
  }

  best
}

// Tries each of a dial's other settings on `start`, whose other conditions let `posts` through.
fn Judge.try_each(
  self,
  edit best: Trial?,
  dial: Dial,
  start: [Condition],
  posts: BitSet,
  changes: Int,
) {
  for setting in dial.others {
    @try_one(edit best, start, dial.subject, setting.requires, narrowed(posts, setting), changes)
  }
}

// Tries one revision of `start`, after which just these posts match.
fn Judge.try_one(
  self,
  edit best: Trial?,
  start: [Condition],
  subject: Subject,
  to: Requirement?,
  posts: BitSet,
  changes: Int,
) {
  rank = @rank(posts, changes) else return
  if not rank.beats(best) { return }
  after = revised(start, subject, to)
  if flaw(after) is none and keeps_essentials(@before, after) { best = Trial { after, rank } }
}

// Ranks a change after which just these posts match. Returns none if it isn't worth suggesting.
fn Judge.rank(self, posts: BitSet, changes: Int) -> Rank? {
  // Matching nothing would cure any noise, and help nobody.
  if posts.is_empty() or not posts.has_all(@protected) { return none }

  wanted_gained = posts.count_shared(@wanted_outside)
  unwanted_gained = posts.count_shared(@unwanted_outside)
  noise_lost = @noise.count() - posts.count_shared(@noise)
  added_mistakes = unwanted_gained - wanted_gained - noise_lost
  if added_mistakes >= 0 { return none }

  kept = posts.count_shared(@matching)
  Rank {
    added_mistakes,
    others_lost: @matching.count() - kept - noise_lost,
    changes,
    others_gained: posts.count() - kept - wanted_gained,
  }
}
