// Whether the land in a post can still be had on those terms.
import json { Json }

// A post is replaced, for good, once its parcel has a later post in that region.
pub type Standing = current | sold | withdrawn | replaced
pub Standing is Json

// What a scout may say of a parcel's latest post.
pub table Settable | standing: Standing {
  current          | :current
  sold             | :sold
  withdrawn        | :withdrawn
}
