// Short ways to write the values that the core's tests use.
import ./conditions { Condition, Requirement }
import ./land { Acres, Dollars, Facts, Utility, Zoning }

pub fn lot(
  acres: Acres = 20,
  price: Dollars = 500,
  zoning: Zoning = :residential,
  take utilities: List<Utility> = [:water, :sewer],
) -> Facts {
  Facts { acres, price, zoning, utilities }
}

pub fn wish(take requires: Requirement) -> Condition { Condition { requires } }

pub fn must(take requires: Requirement) -> Condition { Condition { requires, essential: true } }
