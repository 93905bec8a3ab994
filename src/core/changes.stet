// Changes to a search's conditions, and which of them leave its essential ones intact and its
// limits close to where they were.
import json { Json }
import ./conditions { Condition, has_one_per_subject, Requirement, Subject }
import ./land { Facts, Utility }

pub const subjects: List<Subject> = all_subjects()

fn all_subjects() -> List<Subject> {
  var all: List<Subject> = [:min_acres, :max_acres, :min_price, :max_price, :zoning]
  for utility in Utility.all { all.push(:utility(utility)) }
  all
}

pub fn condition_on(conditions: [Condition], subject: Subject) -> Condition? {
  claim if result is some(found) {
    conditions.has(found) and found.requires.subject() == subject
  }

  claim if has_one_per_subject(conditions) {
    every condition in conditions {
      if condition.requires.subject() == subject { result == condition }
    }
  }

  conditions.first_where(condition => condition.requires.subject() == subject)
}

// Returns the conditions with this requirement on a subject, or with none on it. A condition keeps
// its place, and stays essential if it was.
pub fn revised(conditions: [Condition], subject: Subject, to: Requirement?) -> List<Condition> {
  var after = copy conditions
  match (conditions.find_where(condition => condition.requires.subject() == subject), to) {
    (some(at), some(requires)) => after[at].requires = requires
    (some(at), none) => _ = after.remove(at)
    (none, some(requires)) => after.push(Condition { requires })
    (none, none) => {}
  }

  after
}

// A condition that's added has no `from`, and one that's dropped has no `to`.
pub data Change { from: Condition?, to: Condition? }
pub Change is Json { writes_null = true }

// Whether these changes are all that differs between two lists of conditions, and each is real.
pub spec fn tell_all(changes: [Change], before: [Condition], after: [Condition]) -> Bool {
  (every was in before { is_kept_or_told(was, after, changes) })
    and (every now in after { is_old_or_told(now, before, changes) })
    and every change in changes { is_real(change, before, after) }
}

spec fn is_kept_or_told(was: Condition, after: [Condition], changes: [Change]) -> Bool {
  after.has(was) or any change in changes { change.from == was }
}

spec fn is_old_or_told(now: Condition, before: [Condition], changes: [Change]) -> Bool {
  before.has(now) or any change in changes { change.to == now }
}

// Whether a change takes one condition away, brings one in, or does both on the same subject.
spec fn is_real(change: Change, before: [Condition], after: [Condition]) -> Bool {
  match (change.from, change.to) {
    (some(was), some(now)) => is_only_in(before, after, was)
      and is_only_in(after, before, now)
      and was.requires.subject() == now.requires.subject()
    (some(was), none) => is_only_in(before, after, was)
    (none, some(now)) => is_only_in(after, before, now)
    (none, none) => false
  }
}

spec fn is_only_in(these: [Condition], others: [Condition], condition: Condition) -> Bool {
  these.has(condition) and not others.has(condition)
}

// The number of subjects on which a condition is added, dropped or replaced.
pub spec fn subjects_changed(before: [Condition], after: [Condition]) -> Int {
  subjects.count(subject => differ_on(subject, before, after))
}

spec fn differ_on(subject: Subject, before: [Condition], after: [Condition]) -> Bool {
  (any was in before { was.requires.subject() == subject and not after.has(was) })
    or any now in after { now.requires.subject() == subject and not before.has(now) }
}

pub fn between(before: [Condition], after: [Condition]) -> List<Change> {
  claim if has_one_per_subject(before) and has_one_per_subject(after) {
    tell_all(result, before, after) and result.size == subjects_changed(before, after)
  }

  var changes = List<Change>()
  for at, subject in subjects {
    invariant if has_one_per_subject(before) and has_one_per_subject(after) {
      done = subjects[..at]
      changes.size == done.count(each => differ_on(each, before, after))
        and (every change in changes { is_real(change, before, after) })
        and (every was in before {
          if done.has(was.requires.subject()) { is_kept_or_told(was, after, changes) }
        })
        and every now in after {
          if done.has(now.requires.subject()) { is_old_or_told(now, before, changes) }
        }
    }

    change = Change { from: condition_on(before, subject), to: condition_on(after, subject) }
    if change.from != change.to { changes.push(change) }
  }

  changes
}

pub spec fn meets_essentials(conditions: [Condition], facts: Facts) -> Bool {
  every condition in conditions {
    if condition.essential { condition.requires.is_met_by(facts) }
  }
}

// Whether a requirement is on the same subject as an earlier one, and admits no parcel that the
// earlier one refused.
spec fn admits_no_more(now: Requirement, was: Requirement) -> Bool {
  now.subject() == was.subject() and every facts: Facts {
    if now.is_met_by(facts) { was.is_met_by(facts) }
  }
}

pub spec fn loosens_no_essential(before: [Condition], after: [Condition]) -> Bool {
  every was in before {
    if was.essential {
      any now in after { now.essential and admits_no_more(now.requires, was.requires) }
    }
  }
}

// Returns whether each essential condition is still essential, and at least as strict.
pub fn keeps_essentials(before: [Condition], after: [Condition]) -> Bool {
  claim result == loosens_no_essential(before, after)

  // Any parcel that the essentials ruled out is still ruled out by them, posted yet or not.
  claim if result {
    every facts: Facts {
      if meets_essentials(after, facts) { meets_essentials(before, facts) }
    }
  }

  before.all(was => {
    not was.essential
      or after.any(now => now.essential and is_as_strict(now.requires, was.requires))
  })
}

fn is_as_strict(now: Requirement, was: Requirement) -> Bool {
  claim result == admits_no_more(now, was)

  // If it isn't as strict, this parcel shows it.
  spec edge = at_the_edge(now, was)
  prove now.is_met_by(edge)
  match (now, was) {
    (:min_acres(limit), :min_acres(earlier)) => limit >= earlier
    (:max_acres(limit), :max_acres(earlier)) => limit <= earlier
    (:min_price(limit), :min_price(earlier)) => limit >= earlier
    (:max_price(limit), :max_price(earlier)) => limit <= earlier
    (:zoning(allowed), :zoning(earlier)) => allowed.all(zoning => earlier.has(zoning))
    (:utility(utility), :utility(earlier)) => utility == earlier
    else => false
  }
}

// Whether a parcel meets a limit, or misses it by at most half of its value.
spec fn is_within_half(limit: Requirement, facts: Facts) -> Bool {
  match limit {
    :min_acres(least) => 2 * facts.acres.units >= least.units
    :max_acres(most) => 2 * facts.acres.units <= 3 * most.units
    :min_price(least) => 2 * facts.price >= least
    :max_price(most) => 2 * facts.price <= 3 * most
    :zoning(_) | :utility(_) => true
  }
}

// Whether a requirement is on the same subject as an earlier limit, and admits no parcel that's far
// beyond it.
spec fn admits_nothing_far(now: Requirement, was: Requirement) -> Bool {
  now.subject() == was.subject() and every facts: Facts {
    if now.is_met_by(facts) { is_within_half(was, facts) }
  }
}

// Whether no limit is dropped, or loosened by more than half of its value.
pub spec fn loosens_no_limit_far(before: [Condition], after: [Condition]) -> Bool {
  every was in before {
    if was.requires.is_limit() {
      any now in after { admits_nothing_far(now.requires, was.requires) }
    }
  }
}

// Returns whether each limit is still there, and is looser by at most half of its value.
pub fn keeps_limits_close(before: [Condition], after: [Condition]) -> Bool {
  claim result == loosens_no_limit_far(before, after)

  before.all(was => {
    not was.requires.is_limit() or after.any(now => is_close(now.requires, was.requires))
  })
}

fn is_close(now: Requirement, was: Requirement) -> Bool {
  claim if was.is_limit() { result == admits_nothing_far(now, was) }

  // If it isn't close, this parcel shows it.
  spec edge = at_the_edge(now, was)
  prove now.is_met_by(edge)
  match (now, was) {
    (:min_acres(limit), :min_acres(earlier)) => 2 * limit.units >= earlier.units
    (:max_acres(limit), :max_acres(earlier)) => 2 * limit.units <= 3 * earlier.units
    (:min_price(limit), :min_price(earlier)) => 2 * limit >= earlier
    (:max_price(limit), :max_price(earlier)) => 2 * limit <= 3 * earlier
    else => false
  }
}

// A parcel that only just meets `now`, and misses `was` if any such parcel does.
spec fn at_the_edge(now: Requirement, was: Requirement) -> Facts {
  plain = Facts { acres: 1, price: 0, zoning: :unzoned, utilities: [] }
  match now {
    :min_acres(acres) | :max_acres(acres) => Facts { ..plain, acres }
    :min_price(price) | :max_price(price) => Facts { ..plain, price }
    :utility(utility) => Facts { ..plain, utilities: [utility] }
    :zoning(allowed) => Facts {
      ..plain,
      zoning: allowed.first_where(zoning => not was.is_met_by(Facts { ..plain, zoning }))
        else allowed[0],
    }
  }
}
