// Short ways to write the values that the core's tests use.
import ./conditions { Condition, Requirement }
import ./history { Mark, PastPost }
import ./land { Acres, Dollars, Facts, Utility, Zoning }

pub fn lot(
  acres: Acres = 20,
  price: Dollars = 500,
  zoning: Zoning = :residential,
  take utilities: List<Utility> = [:water, :sewer],
) -> Facts {
  Facts { acres, price, zoning, utilities }
}

pub fn wish(take requires: Requirement) -> Condition { Condition { requires } }

pub fn must(take requires: Requirement) -> Condition { Condition { requires, essential: true } }

// A post whose parcel has no other.
pub fn posted(id: Str, take facts: Facts, mark: Mark? = none) -> PastPost {
  PastPost { id, parcel: id, facts, mark }
}

pub fn ids(posts: [PastPost]) -> Text { posts.map(post => post.id).join(" ") }
