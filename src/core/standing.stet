// Whether the land in a post can still be had on those terms.
import json { Json }

// A post is replaced, for good, once its parcel has a later post in that region.
pub type Standing = current | replaced
pub Standing is Json
