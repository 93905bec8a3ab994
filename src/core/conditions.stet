// What a saved search asks of a parcel.
import json { Json }
import ./land { Acres, Dollars, Facts, Utility, Zoning }

pub type Zonings = List<Zoning> where 1 <= it.size <= 7

// Limits include their own value.
pub type Requirement =
  | min_acres(Acres)
  | max_acres(Acres)
  | min_price(Dollars)
  | max_price(Dollars)
  | zoning(Zonings)
  | utility(Utility)

pub Requirement is Json

pub data Condition { requires: Requirement, essential: Bool = false }
pub Condition is Json

// What a requirement is about. A search has at most one condition on each subject.
pub type Subject = min_acres | max_acres | min_price | max_price | zoning | utility(Utility)

pub fn Requirement.subject(self) -> Subject {
  match self {
    :min_acres(_) => :min_acres
    :max_acres(_) => :max_acres
    :min_price(_) => :min_price
    :max_price(_) => :max_price
    :zoning(_) => :zoning
    :utility(utility) => :utility(utility)
  }
}

pub fn Requirement.is_limit(self) -> Bool {
  self is :min_acres(_) | :max_acres(_) | :min_price(_) | :max_price(_)
}

pub fn Requirement.is_met_by(self, facts: Facts) -> Bool {
  match self {
    :min_acres(least) => facts.acres >= least
    :max_acres(most) => facts.acres <= most
    :min_price(least) => facts.price >= least
    :max_price(most) => facts.price <= most
    :zoning(allowed) => allowed.has(facts.zoning)
    :utility(utility) => facts.utilities.has(utility)
  }
}

pub fn matches(conditions: [Condition], facts: Facts) -> Bool {
  conditions.all(condition => condition.requires.is_met_by(facts))
}

pub type Flaw = repeated_subject | empty_range

pub spec fn has_one_per_subject(conditions: [Condition]) -> Bool {
  every i, first in conditions {
    every j, second in conditions {
      if first.requires.subject() == second.requires.subject() { i == j }
    }
  }
}

pub spec fn makes_sense(conditions: [Condition]) -> Bool {
  has_one_per_subject(conditions) and every lower in conditions {
    every upper in conditions {
      match (lower.requires, upper.requires) {
        (:min_acres(least), :max_acres(most)) => least <= most
        (:min_price(least), :max_price(most)) => least <= most
        else => true
      }
    }
  }
}

// Returns why these conditions make no sense together, or none if they do.
pub fn flaw(conditions: [Condition]) -> Flaw? {
  claim (result is none) == makes_sense(conditions)

  for i, first in conditions {
    for j, second in conditions {
      if i != j and first.requires.subject() == second.requires.subject() {
        return :repeated_subject
      }

      if contradict(first.requires, second.requires) { return :empty_range }
    }
  }

  none
}

fn contradict(lower: Requirement, upper: Requirement) -> Bool {
  match (lower, upper) {
    (:min_acres(least), :max_acres(most)) => least > most
    (:min_price(least), :max_price(most)) => least > most
    else => false
  }
}
