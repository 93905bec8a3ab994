// The stored data, and the rules that it follows. Rows are kept in memory, and each change is
// synced to a log on disk before its response is sent.
import json { Json }
import time
import server/private_rows { Private, Reader }
import server/saved_state { Tx }
import server/store
import ./core/changes { keeps_essentials }
import ./core/conditions { Condition }
import ./core/history { Mark }
import ./core/land { Facts, parcel_key, ParcelNumber, Region }
import ./core/standing { Settable }
import ./stored {
  changes_searches_fairly, delivers_new_matches, delivers_only_matches, owes_nothing,
  searches_make_sense, shows_only_current_posts,
}

pub const admin_role = 1
pub const weekly_near_misses = 3  // for one search

const max_posts = 50_000  // in one region, or by one scout
const max_searches = 100  // for one buyer

// What an admin has let a member do. Someone who has just joined is neither.
pub data Roles { scout: Bool, buyer: Bool }
pub Roles is Json

pub type Note = Text where it.size <= 2_000

pub data Post {
  scout: Text,
  posted_at: Moment,
  region: Region,
  parcel: ParcelNumber,
  facts: Facts,
  note: Note,
}

pub fn Post.parcel_in_region(self) -> (Text, Text) { (@region, parcel_key(@parcel)) }

pub data PostIndexes {
  region: store.Index<Text>,
  scout: store.Index<Text>,
  parcel: store.Index<(Text, Text)>,
}

pub PostIndexes is store.Indexes<Text, Post> {
  fn add_keys(edit self, _id: Text, post: Post) {
    @region.add(post.region)
    @scout.add(post.scout)
    @parcel.add(post.parcel_in_region())
  }
}

// The last change that a scout made to a post's standing. `set_by` is their name.
pub data StandingChange { to: Settable, set_by: Text, set_at: Moment }

pub type SearchName = Text where 1 <= it.size <= 200
pub data Search { name: SearchName, region: Region, conditions: List<Condition> }

pub fn Search.matches(self, post: Post) -> Bool {
  post.region == @region and conditions.matches(@conditions, post.facts)
}

pub data SearchIndexes { region: store.Index<Text> }

pub SearchIndexes is store.Indexes<(Text, Text), Private<Search>> {
  fn add_keys(edit self, _key: (Text, Text), stored: Private<Search>) {
    @region.add(stored.read_for_index(@region).region)
  }
}

pub type Channel = inbox | near_miss

// How a buyer came to see a post, and for which search. `order` is an id that sorts sightings by
// when they were made, even if the clock is set back.
pub data Sighting { channel: Channel, search: Text, at: Moment, order: Text }

pub fn week_of(moment: Moment) -> time.Date { time.date(moment).monday() }

pub data SightingIndexes {
  channel: store.Index<(Text, Text, Text)>,  // by buyer, channel and order
  week: store.Index<(Text, time.Date)>,      // only near misses, by search and week
}

pub SightingIndexes is store.Indexes<(Text, Text), Private<Sighting>> {
  fn add_keys(edit self, key: (Text, Text), stored: Private<Sighting>) {
    sighting = stored.read_for_index(@channel)
    @channel.add((key.0, sighting.channel.name, sighting.order))
    if sighting.channel is :near_miss { @week.add((sighting.search, week_of(sighting.at))) }
  }
}

pub type State {
  pub roles: store.Table<Text, Roles> = store.Table(),  // by member
  pub posts: store.Table<Text, Post, store.InMemory, PostIndexes> = store.Table(),
  // By post. A post has no row until a scout changes its standing.
  pub standings: store.Table<Text, StandingChange> = store.Table(),
  // By buyer and search.
  pub searches: store.Table<(Text, Text), Private<Search>, store.InMemory, SearchIndexes> =
    store.Table(),
  // By buyer and post, so nobody can have two of the same post.
  pub sightings: store.Table<(Text, Text), Private<Sighting>, store.InMemory, SightingIndexes> =
    store.Table(),
  // By buyer and post.
  pub marks: store.Table<(Text, Text), Private<Mark>> = store.Table(),
}

pub State is store.Tables

pub const database = saved_state.Database<State>.new()

pub fn State.roles_of(self, member: Str) -> Roles {
  @roles.get(member) else Roles { scout: false, buyer: false }
}

// Reads a post whose id came from the tables, without copying its note.
pub fn State.read_post<R: Owned>(self, id: Str, f: fn(Post) -> R) -> R {
  @posts.read(id, f) else panic("posts are never removed")
}

pub State is saved_state.Stored {
  keeps_members = true

  // This runs after every change, whichever route made it. If a rule is broken, nothing is saved.
  fn rules(before: State, after: State, edit tx: Tx) {
    // A new table won't compile until it's listed here.
    State { roles, posts, standings, searches, sightings, marks } = after

    set_by_admin = roles.all_changes(before.roles, (_, _, _) => tx.role >= admin_role)
    kept_set_by_admin = tx.keeps_rule("only an admin gives or takes a role", set_by_admin)
    proved require kept_set_by_admin

    by_scout = posts.all_new_values(
      before.posts,
      post => post.scout,
      scout => scout == tx.user_id and before.roles_of(scout).scout,
    )
    kept_by_scout = tx.keeps_rule("only a scout posts, and in their own name", by_scout)
    proved require kept_by_scout

    // A mark is a verdict on a post's facts, so it would mean nothing if those could change.
    kept_posts = tx.keeps_rule("a post never changes", posts.all_old_rows(before.posts, _ => false))
    proved require kept_posts

    posts_fit = posts.all_new_values(
      before.posts,
      post => (post.region, post.scout),
      ((region, scout)) => posts.count_by(it => it.region, region) <= max_posts
        and posts.count_by(it => it.scout, scout) <= max_posts,
    )
    tx.guard_rule(
      "posts are within their quota",
      posts_fit,
      message: "A region or a scout can have at most 50,000 posts.",
    )

    set_by_scout =
      standings.all_changes(before.standings, (_, _, _) => before.roles_of(tx.user_id).scout)
    kept_set_by_scout = tx.keeps_rule("only a scout changes a post's standing", set_by_scout)
    proved require kept_set_by_scout

    own_searches = searches.all_changes(before.searches, ((buyer, _), _, _) => buyer == tx.user_id)
      and searches.all_new_values(before.searches, row => row.owner, owner => owner == tx.user_id)
    kept_own_searches = tx.keeps_rule("only its buyer changes a search", own_searches)
    proved require kept_own_searches

    tx.guard_rule(
      "searches are within their quota",
      searches.count_under(tx.user_id) <= max_searches,
      message: "A buyer can have at most 100 searches.",
    )

    // Delivering a post again would have to replace or remove its sighting.
    shown_once = sightings.all_old_rows(before.sightings, _ => false)
    kept_shown_once = tx.keeps_rule("a buyer is shown a post only once", shown_once)
    proved require kept_shown_once

    // A near miss never reaches the inbox, so someone else's request may only deliver a post.
    own_near_misses = sightings.all_changes(before.sightings, ((buyer, _), _, stored) => {
      row = stored else return true  // The rule above refuses a removal.
      buyer == tx.user_id or row.read(private_rows.read_as(row.owner))?.channel == :inbox
    })

    kept_own_near_misses = tx.keeps_rule("only its buyer records a near miss", own_near_misses)
    proved require kept_own_near_misses

    only_matches = sightings.all_changes(before.sightings, ((buyer, post_id), _, stored) => {
      reader = private_rows.read_as(buyer)
      sighting = stored?.read(reader) else return false
      stored_search = searches.get((buyer, sighting.search)) else return false
      search = stored_search.read(reader) else return false
      post = posts.get(post_id) else return false
      search.matches(post) == (sighting.channel is :inbox)
    })

    tx.guard_rule("a post goes to the inbox only if it matches the buyer's search", only_matches)

    own_marks = marks.all_changes(before.marks, ((buyer, _), _, _) => buyer == tx.user_id)
      and marks.all_new_values(before.marks, row => row.owner, owner => owner == tx.user_id)
    kept_own_marks = tx.keeps_rule("only its buyer changes a mark", own_marks)
    proved require kept_own_marks

    was_shown = marks.all_changes(before.marks, (key, _, _) => sightings.has(key))
    tx.guard_rule("only a buyer who was shown a post marks it", was_shown)

    safely_changed = searches.all_changes(before.searches, ((buyer, _), old_row, new_row) => {
      reader = private_rows.read_as(buyer)
      was = old_row?.read(reader) else return true  // It's a new search.
      now = new_row?.read(reader) else return true  // Its buyer deleted it.
      keeps_essentials(was.conditions, now.conditions)
        and not after.drops_useful_parcel(reader, was, now)
    })

    tx.guard_rule("a changed search keeps its essentials and its useful parcels", safely_changed)

    // These are proved of every route, and never run.
    if not tx.skips_proof {
      proved require if searches_make_sense(before) { searches_make_sense(after) }
      proved require if searches_make_sense(before) { changes_searches_fairly(before, after) }
      proved require if owes_nothing(before) { owes_nothing(after) }
      proved require if owes_nothing(before) { delivers_new_matches(before, after) }
      proved require delivers_only_matches(before, after)
      proved require shows_only_current_posts(before, after)
    }
  }
}

// Returns whether a change to a search stops any post of a useful parcel from matching. It reads
// the tables itself, so that a slip in gathering the posts for a preview isn't repeated here.
fn State.drops_useful_parcel(self, reader: Reader, was: Search, now: Search) -> Bool {
  var useful = Set<Text>()
  for row in @marks.all().under(reader.owner) {
    if row.value().read(reader) is not some(:useful) { continue }
    (region, parcel) = @read_post(row.key().1, post => post.parcel_in_region())
    if region == was.region { useful.add(parcel) }
  }

  @posts.all_with_key(it => it.region, was.region).any(row => row.read(post => {
    was.matches(post) and not now.matches(post) and useful.has(parcel_key(post.parcel))
  }))
}
