// The rules that every change to the tables has to pass. `State.rules` lists them by how they're
// enforced, and the functions below it define them, table by table.
part of state

const max_posts = 50_000  // in one region, or by one scout
const max_searches = 100  // for one buyer

pub State is saved_state.Stored {
  keeps_members = true

  // This runs after every change, whichever route made it. If a rule is broken, nothing is saved.
  // Each `proved require` has to stay in this function. In a helper, it would have to hold of any
  // change at all, and not just those that the routes make.
  fn rules(before: State, after: State, edit tx: Tx) {
    // A new table won't compile until it's listed here.
    State { roles: _, posts: _, standings: _, searches: _, sightings: _, marks: _ } = after

    // These are proved of every route, and checked on every write too.
    kept_roles = tx.keeps_rule(
      "only an admin gives or takes a role",
      roles_are_set_by_admin(before, after, tx.role),
    )
    proved require kept_roles

    kept_posting = tx.keeps_rule(
      "only a scout posts, and in their own name",
      posts_are_by_scout(before, after, tx.user_id),
    )
    proved require kept_posting

    kept_posts = tx.keeps_rule("a post never changes", posts_are_kept(before, after))
    proved require kept_posts

    kept_standings = tx.keeps_rule(
      "only a scout changes a post's standing",
      standings_are_set_by_scout(before, after, tx.user_id),
    )
    proved require kept_standings

    kept_searches =
      tx.keeps_rule("only its buyer changes a search", searches_are_own(before, after, tx.user_id))
    proved require kept_searches

    kept_sightings =
      tx.keeps_rule("a buyer is shown a post only once", sightings_are_kept(before, after))
    proved require kept_sightings

    kept_near_misses = tx.keeps_rule(
      "only its buyer records a near miss",
      near_misses_are_own(before, after, tx.user_id),
    )
    proved require kept_near_misses

    kept_marks =
      tx.keeps_rule("only its buyer changes a mark", marks_are_own(before, after, tx.user_id))
    proved require kept_marks

    // These are only checked, on every write.
    tx.guard_rule(
      "posts are within their quota",
      posts_fit_quota(before, after),
      message: "A region or a scout can have at most 50,000 posts.",
    )
    tx.guard_rule(
      "searches are within their quota",
      searches_fit_quota(after, tx.user_id),
      message: "A buyer can have at most 100 searches.",
    )
    tx.guard_rule(
      "a changed search keeps its essentials and its useful parcels",
      searches_change_safely(before, after),
    )
    tx.guard_rule(
      "a post goes to the inbox only if it matches the buyer's search",
      sightings_fit_channel(before, after),
    )
    tx.guard_rule("only a buyer who was shown a post marks it", marks_were_shown(before, after))

    // These are proved of every route, and never run. stored.stet defines them.
    if not tx.skips_proof {
      proved require if searches_make_sense(before) { searches_make_sense(after) }
      proved require if searches_make_sense(before) { changes_searches_fairly(before, after) }
      proved require if owes_nothing(before) { owes_nothing(after) }
      proved require if owes_nothing(before) { delivers_new_matches(before, after) }
      proved require delivers_only_matches(before, after)
      proved require shows_only_current_posts(before, after)
    }
  }
}

// Roles

fn roles_are_set_by_admin(before: State, after: State, role: Int) -> Bool {
  after.roles.all_changes(before.roles, (_, _, _) => role >= admin_role)
}

// Posts

fn posts_are_by_scout(before: State, after: State, user: Str) -> Bool {
  after.posts.all_new_values(
    before.posts,
    post => post.scout,
    scout => scout == user and before.roles_of(scout).scout,
  )
}

// A mark is a verdict on a post's facts, so it would mean nothing if those could change.
fn posts_are_kept(before: State, after: State) -> Bool {
  after.posts.all_old_rows(before.posts, _ => false)
}

fn posts_fit_quota(before: State, after: State) -> Bool {
  after.posts.all_new_values(
    before.posts,
    post => (post.region, post.scout),
    ((region, scout)) => after.posts.count_by(it => it.region, region) <= max_posts
      and after.posts.count_by(it => it.scout, scout) <= max_posts,
  )
}

// Standings

fn standings_are_set_by_scout(before: State, after: State, user: Str) -> Bool {
  after.standings.all_changes(before.standings, (_, _, _) => before.roles_of(user).scout)
}

// Searches

fn searches_are_own(before: State, after: State, user: Str) -> Bool {
  after.searches.all_changes(before.searches, ((buyer, _), _, _) => buyer == user)
    and after.searches.all_new_values(before.searches, row => row.owner, owner => owner == user)
}

fn searches_fit_quota(after: State, user: Str) -> Bool {
  after.searches.count_under(user) <= max_searches
}

// This checks a part of what `changes_searches_fairly` proves.
fn searches_change_safely(before: State, after: State) -> Bool {
  after.searches.all_changes(before.searches, ((buyer, _), old_row, new_row) => {
    reader = private_rows.read_as(buyer)
    was = old_row?.read(reader) else return true  // It's a new search.
    now = new_row?.read(reader) else return true  // Its buyer deleted it.
    keeps_essentials(was.conditions, now.conditions)
      and not after.drops_useful_parcel(reader, was, now)
  })
}

// Returns whether a change to a search stops any post of a useful parcel from matching. It reads
// the tables itself, so that a slip in gathering the posts for a preview isn't repeated here.
fn State.drops_useful_parcel(self, reader: Reader, was: Search, now: Search) -> Bool {
  var useful = Set<Text>()
  for row in @marks.all().under(reader.owner) {
    if row.value().read(reader) is not some(:useful) { continue }
    (region, parcel) = @read_post(row.key().1, post => post.parcel_in_region())
    if region == was.region { useful.add(parcel) }
  }

  @posts.all_with_key(it => it.region, was.region).any(row => row.read(post => {
    was.matches(post) and not now.matches(post) and useful.has(parcel_key(post.parcel))
  }))
}

// Sightings

// Delivering a post again would have to replace or remove its sighting.
fn sightings_are_kept(before: State, after: State) -> Bool {
  after.sightings.all_old_rows(before.sightings, _ => false)
}

// A near miss never reaches the inbox, so someone else's request may only deliver a post.
fn near_misses_are_own(before: State, after: State, user: Str) -> Bool {
  after.sightings.all_changes(before.sightings, ((buyer, _), _, stored) => {
    row = stored else return true  // The rule above refuses a removal.
    buyer == user or row.read(private_rows.read_as(row.owner))?.channel == :inbox
  })
}

// What goes to the inbox matches, as `delivers_only_matches` proves, and a near miss doesn't.
fn sightings_fit_channel(before: State, after: State) -> Bool {
  after.sightings.all_changes(before.sightings, ((buyer, post_id), _, stored) => {
    reader = private_rows.read_as(buyer)
    sighting = stored?.read(reader) else return false
    stored_search = after.searches.get((buyer, sighting.search)) else return false
    search = stored_search.read(reader) else return false
    post = after.posts.get(post_id) else return false
    search.matches(post) == (sighting.channel is :inbox)
  })
}

// Marks

fn marks_are_own(before: State, after: State, user: Str) -> Bool {
  after.marks.all_changes(before.marks, ((buyer, _), _, _) => buyer == user)
    and after.marks.all_new_values(before.marks, row => row.owner, owner => owner == user)
}

fn marks_were_shown(before: State, after: State) -> Bool {
  after.marks.all_changes(before.marks, (key, _, _) => after.sightings.has(key))
}
