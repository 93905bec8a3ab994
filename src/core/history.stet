// What a buyer has made of the past posts.
import json { Json }

pub type Mark = useful | not_useful
pub Mark is Json
