// Tries changes to one or two conditions against the past posts, and picks the best. Each is tried
// in the same way: the evidence gives a candidate, the sieve finds the posts that would then match,
// and the judge ranks that.
import bitset { BitSet }
import ./candidates { Evidence, max_steps_in_a_pair }
import ./changes { keeps_essentials, revised, subjects }
import ./conditions { Condition, flaw, Subject }
import ./health
import ./history { PastPost }
import ./preview { Preview }
import ./ranking { Judge, Rank }
import ./rounding
import ./sieve { in_both, Sieve }

internal const max_suggestions = 5

// Changes are chosen and ordered by their exact figures, and only then rounded.
pub fn suggestions(conditions: [Condition], past: [PastPost]) -> List<Preview> {
  claim every shown in result {
    preview.preview(conditions, shown.conditions, past) == some(shown)
  }

  // Each change that was chosen is offered, in its own place.
  claim result.size == best_changes(conditions, past).size
  claim every at, exact in best_changes(conditions, past) {
    rounding.offer(conditions, exact, past) == some(result[at])
  }

  best_changes(conditions, past).map(exact => {
    rounding.offer(conditions, exact, past) else panic("only safe changes are ranked")
  })
}

// Returns the conditions after each of the best changes, with exact figures. The best comes first,
// and each is on a different subject or pair of subjects.
internal fn best_changes(conditions: [Condition], past: [PastPost]) -> List<List<Condition>> {
  var finder = Finder(conditions, past)
  singles = subjects.map(subject => finder.best_single(subject))
  var trials = singles.filter_map(single => single)
  for i in 0..subjects.size {
    for j in i + 1..subjects.size {
      pair = finder.best_pair(subjects[i], subjects[j]) else continue

      // A second change has to earn its place.
      if beats(pair.rank, singles[i]) and beats(pair.rank, singles[j]) { trials.push(pair) }
    }
  }

  trials.sort_by(trial => trial.rank.order())
  trials.first_items(max_suggestions).map(trial => trial.after)
}

type Trial { after: List<Condition>, rank: Rank }

// A tie goes to the change that was tried first.
fn beats(rank: Rank, best: Trial?) -> Bool {
  if best is some(trial) { rank.order() < trial.rank.order() } else { true }
}

// Finds the best changes to the conditions in `before`.
type Finder { before: [Condition], evidence: Evidence, sieve: Sieve, judge: Judge }

fn Finder.new(before: [Condition], past: [PastPost]) -> Finder {
  is_noisy = health.assess(before, past).too_noisy
  Finder {
    before,
    evidence: Evidence(before, past, is_noisy),
    sieve: Sieve(past),
    judge: Judge(before, past, is_noisy),
  }
}

// Tries every candidate for one subject.
fn Finder.best_single(edit self, subject: Subject) -> Trial? {
  (evidence, posts) = @within_reach([subject])
  var best: Trial? = none
  for to in evidence.candidates(@before, subject) {
    rank = @judge.rank(@sieve.sift(posts, to), changes: 1) else continue
    if not beats(rank, best) { continue }
    after = revised(@before, subject, to)
    if @allows(after) { best = Trial { after, rank } }
  }

  best
}

// Tries each candidate for one subject with each for another, so they're thinned first.
fn Finder.best_pair(edit self, first: Subject, second: Subject) -> Trial? {
  (evidence, posts) = @within_reach([first, second])
  seconds = evidence.candidates(@before, second, max_steps_in_a_pair)
  passing_second = seconds.map(to => @sieve.sift(posts, to))
  var best: Trial? = none
  for first_to in evidence.candidates(@before, first, max_steps_in_a_pair) {
    passing_first = @sieve.sift(posts, first_to)
    for at, second_to in seconds {
      rank = @judge.rank(in_both(passing_first, passing_second[at]), changes: 2) else continue
      if not beats(rank, best) { continue }
      after = revised(revised(@before, first, first_to), second, second_to)
      if @allows(after) { best = Trial { after, rank } }
    }
  }

  best
}

// Returns the evidence and the posts that meet every condition which a change leaves alone.
fn Finder.within_reach(edit self, changing: [Subject]) -> (Evidence, BitSet) {
  untouched = @before.filter(condition => not changing.has(condition.requires.subject()))
  (@evidence.meeting(untouched), @sieve.matching(untouched))
}

fn Finder.allows(self, after: [Condition]) -> Bool {
  flaw(after) is none and keeps_essentials(@before, after)
}
