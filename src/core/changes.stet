// Changes to a search's conditions, and which of them leave its essential ones intact.
import json { Json }
import ./conditions { Condition, Requirement, Subject }
import ./land { Facts, Utility }

pub const subjects: List<Subject> = all_subjects()

fn all_subjects() -> List<Subject> {
  var all: List<Subject> = [:min_acres, :max_acres, :min_price, :max_price, :zoning]
  for utility in Utility.all { all.push(:utility(utility)) }
  all
}

pub fn condition_on(conditions: [Condition], subject: Subject) -> Condition? {
  conditions.first_where(condition => condition.requires.subject() == subject)
}

// Returns the conditions with this requirement on a subject, or with none on it. A condition keeps
// its place, and stays essential if it was.
pub fn revised(conditions: [Condition], subject: Subject, to: Requirement?) -> List<Condition> {
  var after = copy conditions
  match (conditions.find_where(condition => condition.requires.subject() == subject), to) {
    (some(at), some(requires)) => after[at].requires = requires
    (some(at), none) => _ = after.remove(at)
    (none, some(requires)) => after.push(Condition { requires })
    (none, none) => {}
  }

  after
}

// A condition that's added has no `from`, and one that's dropped has no `to`.
pub data Change { from: Condition?, to: Condition? }
pub Change is Json { writes_null = true }

pub fn between(before: [Condition], after: [Condition]) -> List<Change> {
  subjects
    .map(subject => Change {
      from: condition_on(before, subject),
      to: condition_on(after, subject),
    })
    .filter(change => change.from != change.to)
}

pub spec fn meets_essentials(conditions: [Condition], facts: Facts) -> Bool {
  every condition in conditions {
    if condition.essential { condition.requires.is_met_by(facts) }
  }
}

// Returns whether each essential condition is still essential, and at least as strict.
pub fn keeps_essentials(before: [Condition], after: [Condition]) -> Bool {
  // Any parcel that the essentials ruled out is still ruled out by them, posted yet or not.
  claim if result {
    every facts: Facts {
      if meets_essentials(after, facts) { meets_essentials(before, facts) }
    }
  }

  before.all(was => {
    not was.essential
      or after.any(now => now.essential and is_as_strict(now.requires, was.requires))
  })
}

fn is_as_strict(now: Requirement, was: Requirement) -> Bool {
  claim if result {
    every facts: Facts {
      if now.is_met_by(facts) { was.is_met_by(facts) }
    }
  }

  match (now, was) {
    (:min_acres(limit), :min_acres(earlier)) => limit >= earlier
    (:max_acres(limit), :max_acres(earlier)) => limit <= earlier
    (:min_price(limit), :min_price(earlier)) => limit >= earlier
    (:max_price(limit), :max_price(earlier)) => limit <= earlier
    (:zoning(allowed), :zoning(earlier)) => allowed.all(zoning => earlier.has(zoning))
    (:utility(utility), :utility(earlier)) => utility == earlier
    else => false
  }
}
