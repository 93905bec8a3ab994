# Saved searches that suggest changes

This is an HTTP service for a homebuilder that buys land. Scouts post the parcels that they find, and buyers save searches for the land that they want. Each post that matches a search is delivered to that buyer's inbox, once.

A search is seldom right at first. So buyers mark the posts that they're shown as useful or not, and the service suggests small changes to searches that bring too little or the wrong land. Each suggestion lists the past posts that it would have gained and lost, and nothing changes until the buyer accepts it.

## Run it

Build the server, and start it with a name and a password for its admin:

    stet build
    ADMIN_NAME=admin ADMIN_PASSWORD='a long password' tmp/main

It listens on 127.0.0.1:8080 and stores its data in data/. Set `HOST`, `PORT` or `DATA` to change those.

Run this in another shell. It makes Sam a scout and Ann a buyer, saves a search for at least 10 acres with water, and posts a parcel that's a little too small.

```sh
api() { curl -s -w '\n' -X "$2" "127.0.0.1:8080$3" ${1:+--oauth2-bearer "$1"} ${4:+--json "$4"}; }
first() { grep -o "\"$1\":\"[^\"]*" | head -1 | cut -d'"' -f4; }

admin=$(api '' POST /login '{"name":"admin","password":"a long password"}' | first token)
sam=$(api '' POST /join '{"name":"sam","password":"a scouting password"}' | first token)
ann=$(api '' POST /join '{"name":"ann","password":"a buying password"}' | first token)
api $admin PUT /people/sam/roles '{"scout":true,"buyer":false}'
api $admin PUT /people/ann/roles '{"scout":false,"buyer":true}'

search=/searches/$(api $ann POST /searches '{"name":"Subdivisions","region":"north","conditions":[
  {"requires":{"min_acres":10}}, {"requires":{"utility":"water"},"essential":true}]}' | first id)
api $sam POST /posts '{"region":"north","parcel":"042-117","acres":8.5,"price":640000,
  "zoning":"residential","utilities":["water","power"],"note":"Flat, on Mill Road"}'

# The parcel is a near miss. Ann likes it, and is offered a minimum of 8.5 acres.
post=$(api $ann POST $search/near-misses | first id)
api $ann PUT /marks/$post '{"mark":"useful"}'
api $ann GET $search/suggestions
api $ann POST $search/suggestions/$(api $ann GET $search/suggestions | first id)/accept
```

The next to last command prints the search's health and its one suggestion. It's laid out here for reading, and your ids will differ.

```json
{
  "health": {"too_quiet": true, "too_noisy": false, "recent_matches": 0,
             "useful": 0, "not_useful": 0, "wanted_but_missed": 1},
  "suggestions": [{
    "id": "df7e9b05681212f3047b216327e06955",
    "changes": [{"from": {"requires": {"min_acres": 10.00}, "essential": false},
                 "to": {"requires": {"min_acres": 8.50}, "essential": false}}],
    "conditions": [{"requires": {"min_acres": 8.50}, "essential": false},
                   {"requires": {"utility": "water"}, "essential": true}],
    "gained": [{"id": "0664a2fc8caff00c90f4761f72ddb0e7", "parcel": "042-117", "acres": 8.50,
                "price": 640000, "zoning": "residential", "utilities": ["water", "power"],
                "standing": "current", "mark": "useful", "seen": true}],
    "lost": []
  }]
}
```

The last command accepts it, and the search then has those `conditions`. Nothing is delivered, because Ann has already seen the one post that it gains.

## How a suggestion is found

A search is a list of conditions, and its buyer can mark any of them essential. A *limit* is a condition that puts a minimum or a maximum on acres or price.

A post *nearly matches* a search if it fails one or two conditions, none of them essential, and is within 50% of each limit that it misses. Each week a buyer can draw three such posts that they haven't seen, which are the search's *near misses*. A search *wants* a post that's marked useful and nearly matches it, if none of that buyer's searches matches the post. A post is *unwanted* if the buyer marked it not useful.

A search is **too quiet** if it matches fewer than four posts of the last four weeks, or misses a post that it wants. It's **too noisy** if over a quarter of its marked matches are unwanted. It can be both.

When a buyer asks for suggestions, the service does this:

1. It tries changes to one or two conditions against all of the region's past posts. The values to try for a limit come from the marked posts that meet the conditions which the change leaves alone. For a change to one condition they're all tried, so the best is always found. For a change to two, an even spread of at most 32 values of each limit is tried in each direction, so a helpful one can be missed.
2. It picks up to five that do best at admitting wanted posts, keeping out unwanted ones and, if the search is too noisy, removing unwanted matches. NOTES.md gives the exact ranking.
3. It takes each limit that's moved or added on, in the same direction, to the first *round* figure, which has at most two significant digits. So a maximum that's raised to 512500 is offered as 520000, and a minimum that's lowered to 14.59 acres as 14.

A suggestion keeps all of its exact figures if round ones would let in an unwanted post, miss a wanted one, match nothing, drop a useful parcel or loosen a limit by more than half. So a `max_price` of 350000 is raised to 524000, and not to 530000.

## Routes

| Route | Who may call it | What it does |
|-|-|-|
| `POST /join`, `/login`, `/logout` | anyone | These make an account, which has no role at first, and start and end a session. |
| `PUT /people/:name/roles` | admin | It gives or takes the scout's and buyer's roles. |
| `POST /posts` | scout | It posts a parcel, and delivers it. |
| `GET /posts`, `/posts/:id` | scout, buyer | These show the company's posts. |
| `PUT /posts/:id/standing` | scout | It sets a parcel's latest post `sold`, `withdrawn` or `current`, and delivers one that's back on the market. An earlier post gets 409 `replaced`. |
| `POST /searches` | buyer | It saves a search, and delivers the current posts that it matches. |
| `GET /searches`, `GET` or `DELETE /searches/:id` | buyer | These show or delete the buyer's own searches. |
| `GET /searches/:id/matches` | buyer | It lists every post that the search matches now, whatever its standing. |
| `POST /searches/:id/near-misses` | buyer | It draws this week's near misses, up to three. Each is of a different parcel, and is current when it's drawn. |
| `GET /inbox`, `/near-misses` | buyer | These list what the buyer has been shown, latest first. |
| `PUT` or `DELETE /marks/:id` | buyer | These mark a post that the buyer was shown `useful` or `not_useful`, or clear the mark. |
| `GET /searches/:id/suggestions` | buyer | It shows the search's health and suggestions. |
| `POST /searches/:id/suggestions/:suggestion/accept` | buyer | It makes the change, and delivers the current, unseen posts that it gains. It gets 409 `out_of_date` if that suggestion, with those lists, is no longer on offer. |
| `GET /healthz` | anyone | It says whether the server is up. |

A list comes in pages. Pass a reply's `next` as `?from=` to get the following page, and `?limit=` to set its size.

## Posts and conditions

A condition `requires` one of `min_acres`, `max_acres`, `min_price`, `max_price`, `zoning` (a list, of which the parcel needs one) or `utility`. Acres have two decimal places, and prices are whole dollars. Zonings are `residential`, `multifamily`, `mixed_use`, `agricultural`, `commercial`, `industrial` and `unzoned`. Utilities are `water`, `sewer`, `power` and `gas`.

A post's `standing` is `current`, `sold` or `withdrawn`, or `replaced` once its parcel has a later post in that region. Outside a suggestion's lists, a post also has `latest`, the id of its parcel's latest post, and `set_by` and `set_at`, which say who last changed its standing and when, or are null. The lists of posts, matches, the inbox and near misses take `?standing=` with one of the four values.

Two posts in a region are of the same parcel if their numbers have the same letters and digits, in the same order. Capitals and separators don't count, and leading zeros do. So `12-3` and `1-23` are one parcel, and `042-117` and `42-117` are two.

Posting `1-23` would take `12-3` off the market. So where two numbers would count as one, scouts should pad each part to a fixed width, as in `01-23` and `12-03`. They have to write them that way every time, since `01-23` is a different parcel from `1-23`, and doesn't replace its posts.

## Accounts

An admin says who is a scout or a buyer. A name doesn't prove who joined, even if it's an email address. Anyone can join under any name that's free, and no address is checked. So before you give a role, ask the person whether that account is theirs.

**To replace the admin,** restart the server with an `ADMIN_NAME` that has never had an account, and an `ADMIN_PASSWORD` for it. Capitals don't make a name new. The new account becomes the only admin. Every earlier admin becomes an ordinary member, even in a session that's already open. They keep any scout's or buyer's role, and so does everyone whom they gave one, until the new admin takes it away.

Starting with any other name, or none, changes nobody's access or password. So check that the new admin can log in. If their name is taken or their password is refused, the server logs a warning and goes on with the admins that it had. Data from an older version may have several, until a new one is added.

**No password can be changed,** even by a new `ADMIN_PASSWORD`. If one leaks, take that account's roles away, or replace it if it's the admin.

## Retries

Send an `idempotency-key` header to make a write safe to retry for a day. It's done only once, and a retry gets the first reply, with these exceptions:

| A retry | Gets |
|-|-|
| By someone who has lost any role since the write, even if they have it back | 409 `already_done`. But an acceptance gets 403 while they aren't a buyer, and so does a replaced admin's setting of roles |
| Of a write whose reply was over 1 MiB (1,048,576 bytes), such as an acceptance that delivers 30,000 posts. While the server's memory is half full, it's over 2,000 bytes | 409 `already_done` |
| Of a join | 409 `taken`, so log in |
| Of a logout | 401 |
| Of a login | 200, with another token |

## What's proved, and what isn't

It's proved that a suggestion's lists are exact, that it loosens no essential condition and drops no useful parcel, and that no post is delivered twice. The rest of this page says just how far that goes.

The code that chooses and ranks changes is only tested. So every suggestion goes through one safety check, in src/core/preview.stet, when it's shown and again when it's accepted. If a chosen change fails that check both with round figures and with exact ones, the request fails.

**Proved of every route,** including any that's added later (src/rules.stet and src/stored.stet)
- A current post that matches one of a buyer's searches is put in their inbox by the same write that makes it match or makes it current, unless they've already seen it. Nothing else is put there.
- The record that a buyer was shown a post is never replaced or removed. To deliver a post is to add that record, so none is delivered twice.
- A post is put in an inbox, or recorded as a near miss, only if it's current: it isn't sold or withdrawn, and no post of its parcel in that region has a later id. For a post that has just been made or put back on the market, that's checked on every call.
- A saved search keeps its region, and only one or two of its conditions change at a time. No change drops a limit, or loosens it by more than half of its present value. No essential condition is loosened, even for a parcel that's yet to be posted, and no post of a parcel that its buyer marked useful stops matching.
- Only its buyer changes a search or a mark or records a near miss, only an admin sets roles, only a scout posts or sets a standing, and a post's facts never change.

**Proved of suggestions** (src/promises.stet, src/advice.stet, src/acceptance.stet and src/core/)
- Of all the region's stored posts, however old, a suggestion lists exactly those that start matching and those that stop, each once.
- It names one or two changes, and they're all that differs between the old conditions and the new. It drops no limit, loosens none by more than half, loosens no essential, and drops no post of a parcel that this buyer marked useful.
- The safety check refuses nothing else. Any change to one or two conditions passes if it keeps those rules, has one condition of each kind, and puts no minimum above its maximum.
- Accepting saves just the conditions that were shown, and only if the lists that were shown are still exact.
- Accepting delivers exactly the gained posts that are current and that the buyer hadn't seen, and nothing to anyone else.

**Proved of rounding** (src/core/rounding.stet and src/core/suggest.stet)

These hold of the suggestions as they're worked out. That the reply has just those suggestions, in that order, is only tested.
- Rounding loses none of the chosen changes, and keeps their order.
- It takes each limit that's moved or added on to the first round figure in its direction, and leaves every other condition as it was.
- A suggestion keeps its exact figures if the round ones would match an unwanted post that the exact ones keep out, miss a wanted post that they admit, match no past post, or fail the safety check. Otherwise it has the round ones. It never has a mix.

**Proved of near misses** (src/core/nearness.stet)
- The code that rates a post calls it near only if it fails one or two conditions, and no essential one. That a buyer is shown only posts with that rating is only tested.

**Proved of privacy** (src/main.stet and src/privacy.stet)

Nobody else can see a buyer's searches, inbox or marks, but that's mostly only tested. No proof stops a route from giving away which regions they search, which posts match or were shown to them, or how they marked a post. These parts are proved:
- A search's name and conditions are read out only for its buyer, and for two functions that match posts and check each write.
- Looking up a search gives the same answer or refusal whatever other buyers have saved.
- The history that a buyer's suggestions and health are worked out from doesn't depend on other buyers' marks.

**Where the proofs stop**
- They take the store's word for what it does, and for its ids being in the order of posting.
- They assume that two different suggestions never share an id. An id is a hash of the conditions, changes and lists, which is only tested.
- They're about data that only these routes have written, starting from a new server. Nothing checks data from elsewhere for undelivered matches, or for conditions that repeat or contradict each other.
- They share with the code its meaning of a condition, its kinds of condition, which posts are wanted or unwanted, and its test of which parcel numbers are the same.
- They cover requests that get as far as an answer, and end at the value that's written out as JSON. In a suggestion's lists, they cover the posts' ids.

**Checked at run time**
- Whatever route makes a write, nothing is saved if it loosens an essential condition, changes a search so that any post of a useful parcel stops matching, puts a post that doesn't match in an inbox, or breaks the proved rules on who may write what.
- The quotas are only checked, and not proved. So are the rules that a marked post was shown to its buyer, and that a post shown as a near miss doesn't match.

**Only tested**
- A new admin replaces every earlier one, even through a crash, and no other start changes who is admin, or a password. Anyone who can join can be given a role.
- Each condition means what this page says, and the right parcel numbers count as the same.
- Each handler passes on the right caller and inputs, the inbox lists the right posts, and each reply is written correctly.
- Setting a standing saves the one that was asked for, and is refused for a replaced post. Replies have the right `standing`, `latest`, `set_by` and `set_at`, and a list can be narrowed to one standing.
- Standing makes no difference to health, or to which suggestions are offered.
- A search changes only when its buyer accepts a suggestion, and a suggestion that's still on offer can be accepted.
- Delivery, acceptance and changes of standing hold up through races, crashes and disk faults.
- A retried write gets what this page says, as its caller's roles change.
- Helpful suggestions are found at all, and are ranked by their exact figures. The best one is compared with brute force on small cases. Marks on posts that another condition keeps out don't make it worse, and marks of either kind on posts that are too far off make no difference. Removing unwanted posts earns nothing unless the search is too noisy.
- The best change to each single condition is found, and a change to two outranks those. Both are compared with brute force on 300 posts.
- A search has the right health, wants the right posts, and gets the right near misses each week, with a parcel taking just one of its places.
- No reply gives anyone else what a buyer searches for, sees or marks. NOTES.md says what ids, and the time that a reply takes, can show.

`stet prove` checks the proofs, and `stet test --scripts` runs the tests. src/scenes/model.tests plays random histories against a plain model. Two scouts post parcels and set their standings. Two buyers save and delete searches, set and clear marks, and accept or put off suggestions, with pauses from a day to over a year. It compares their inboxes, searches, near misses, health and acceptances, checks each suggestion's lists, that any odd figure in it has a reason, and each narrowed list, and retries each of the buyers' writes.

slow/largest.sh runs the built server with a full region of 50,000 posts, all marked and then all sold, and with another whose posts are all of one parcel. On four cores, its largest set of suggestions took up to 0.7 s and was 63 MB, its slowest acceptance took under 0.5 s, and a narrowed list that passed over a whole region took under 0.2 s. A slower machine may take several seconds.
