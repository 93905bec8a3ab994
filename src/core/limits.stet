// Lets the four kinds of limit be treated alike. A minimum is taken as a maximum on the negated
// amount, so that a lower level is always stricter.
import ./conditions { Requirement, Subject }
import ./land { Acres, Dollars, Facts, Hundredths }

pub type Limit = min_acres | max_acres | min_price | max_price

pub table limit_on(subject: Subject) -> Limit? {
  :min_acres             => :min_acres
  :max_acres             => :max_acres
  :min_price             => :min_price
  :max_price             => :max_price
  :zoning or :utility(_) => none
}

// Returns the strictest level that admits a parcel.
pub fn Limit.level(self, facts: Facts) -> Int {
  match self {
    :min_acres => -facts.acres.units
    :max_acres => facts.acres.units
    :min_price => -facts.price
    :max_price => facts.price
  }
}

// Returns none if no parcel could be at that level, as with a price below 0.
pub fn Limit.at(self, level: Int) -> Requirement? {
  match self {
    :min_acres => :min_acres(try Acres.of(Hundredths.units(-level)))
    :max_acres => :max_acres(try Acres.of(Hundredths.units(level)))
    :min_price => :min_price(try Dollars.of(-level))
    :max_price => :max_price(try Dollars.of(level))
  }
}
