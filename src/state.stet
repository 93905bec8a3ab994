// The stored data, whose rules are in rules.stet. Rows are kept in memory, and each change is
// synced to a log on disk before its response is sent.
part rules

import json { Json }
import time
import server/private_rows { Private, Reader }
import server/saved_state { Tx }
import server/store
import ./core/changes { keeps_essentials }
import ./core/conditions { Condition }
import ./core/history { Mark }
import ./core/land { Facts, parcel_key, ParcelNumber, Region }
import ./core/standing { Settable }
import ./stored {
  changes_searches_fairly, delivers_new_matches, delivers_only_matches, owes_nothing,
  searches_make_sense, shows_only_current_posts,
}

pub const admin_role = 1

// What an admin has let a member do. Someone who has just joined is neither.
pub data Roles { scout: Bool, buyer: Bool }
pub Roles is Json

pub type Note = Text where it.size <= 2_000

pub data Post {
  scout: Text,
  posted_at: Moment,
  region: Region,
  parcel: ParcelNumber,
  facts: Facts,
  note: Note,
}

pub fn Post.parcel_in_region(self) -> (Text, Text) { (@region, parcel_key(@parcel)) }

pub data PostIndexes {
  region: store.Index<Text>,
  scout: store.Index<Text>,
  parcel: store.Index<(Text, Text)>,
}

pub PostIndexes is store.Indexes<Text, Post> {
  fn add_keys(edit self, _id: Text, post: Post) {
    @region.add(post.region)
    @scout.add(post.scout)
    @parcel.add(post.parcel_in_region())
  }
}

// The last change that a scout made to a post's standing. `set_by` is their name.
pub data StandingChange { to: Settable, set_by: Text, set_at: Moment }

pub type SearchName = Text where 1 <= it.size <= 200
pub data Search { name: SearchName, region: Region, conditions: List<Condition> }

pub fn Search.matches(self, post: Post) -> Bool {
  post.region == @region and conditions.matches(@conditions, post.facts)
}

pub data SearchIndexes { region: store.Index<Text> }

pub SearchIndexes is store.Indexes<(Text, Text), Private<Search>> {
  fn add_keys(edit self, _key: (Text, Text), stored: Private<Search>) {
    @region.add(stored.read_for_index(@region).region)
  }
}

pub type Channel = inbox | near_miss

// How a buyer came to see a post, and for which search. `order` is an id that sorts sightings by
// when they were made, even if the clock is set back.
pub data Sighting { channel: Channel, search: Text, at: Moment, order: Text }

pub fn week_of(moment: Moment) -> time.Date { time.date(moment).monday() }

pub data SightingIndexes {
  channel: store.Index<(Text, Text, Text)>,  // by buyer, channel and order
  week: store.Index<(Text, time.Date)>,      // only near misses, by search and week
}

pub SightingIndexes is store.Indexes<(Text, Text), Private<Sighting>> {
  fn add_keys(edit self, key: (Text, Text), stored: Private<Sighting>) {
    sighting = stored.read_for_index(@channel)
    @channel.add((key.0, sighting.channel.name, sighting.order))
    if sighting.channel is :near_miss { @week.add((sighting.search, week_of(sighting.at))) }
  }
}

pub type State {
  pub roles: store.Table<Text, Roles> = store.Table(),  // by member
  pub posts: store.Table<Text, Post, store.InMemory, PostIndexes> = store.Table(),
  // By post. A post has no row until a scout changes its standing.
  pub standings: store.Table<Text, StandingChange> = store.Table(),
  // By buyer and search.
  pub searches: store.Table<(Text, Text), Private<Search>, store.InMemory, SearchIndexes> =
    store.Table(),
  // By buyer and post, so nobody can have two of the same post.
  pub sightings: store.Table<(Text, Text), Private<Sighting>, store.InMemory, SightingIndexes> =
    store.Table(),
  // By buyer and post.
  pub marks: store.Table<(Text, Text), Private<Mark>> = store.Table(),
}

pub State is store.Tables

pub const database = saved_state.Database<State>.new()

pub fn State.roles_of(self, member: Str) -> Roles {
  @roles.get(member) else Roles { scout: false, buyer: false }
}

// Reads a post whose id came from the tables, without copying its note.
pub fn State.read_post<R: Owned>(self, id: Str, f: fn(Post) -> R) -> R {
  @posts.read(id, f) else panic("posts are never removed")
}
