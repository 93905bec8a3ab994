# Saved searches that suggest changes

An HTTP service that delivers scouts' land posts to buyers' saved searches, and proposes small changes to searches that are too quiet or too noisy.

## Run it

    stet build
    ADMIN_NAME=admin ADMIN_PASSWORD='a long password' tmp/main

It listens on 127.0.0.1:8080 (`HOST`, `PORT`) and stores its data in data/ (`DATA`). In another shell:

```sh
api() { curl -s -w '\n' -X "$2" "127.0.0.1:8080$3" ${1:+--oauth2-bearer "$1"} ${4:+--json "$4"}; }
first() { grep -o "\"$1\":\"[^\"]*" | head -1 | cut -d'"' -f4; }

admin=$(api '' POST /login '{"name":"admin","password":"a long password"}' | first token)
sam=$(api '' POST /join '{"name":"sam","password":"a scouting password"}' | first token)
ann=$(api '' POST /join '{"name":"ann","password":"a buying password"}' | first token)
api $admin PUT /people/sam/roles '{"scout":true,"buyer":false}'
api $admin PUT /people/ann/roles '{"scout":false,"buyer":true}'

search=/searches/$(api $ann POST /searches '{"name":"Subdivisions","region":"north","conditions":[
  {"requires":{"min_acres":10}}, {"requires":{"utility":"water"},"essential":true}]}' | first id)
api $sam POST /posts '{"region":"north","parcel":"042-117","acres":8.5,"price":640000,
  "zoning":"residential","utilities":["water","power"],"note":"Flat, on Mill Road"}'

# The parcel is a near miss. Ann likes it, and is offered a minimum of 8.5 acres.
post=$(api $ann POST $search/near-misses | first id)
api $ann PUT /marks/$post '{"mark":"useful"}'
api $ann GET $search/suggestions
api $ann POST $search/suggestions/$(api $ann GET $search/suggestions | first id)/accept
```

## Routes

| Route | Who | What it does |
|-|-|-|
| `POST /join`, `/login`, `/logout` | anyone | A new account has no role |
| `PUT /people/:name/roles` | admin | Gives or takes the scout's and buyer's roles |
| `POST /posts` | scout | Posts a parcel, and delivers it |
| `GET /posts`, `/posts/:id` | scout, buyer | The company's posts |
| `POST /searches` | buyer | Saves a search, and delivers its past matches |
| `GET /searches`, `GET` or `DELETE /searches/:id` | buyer | Their own searches |
| `GET /searches/:id/matches` | buyer | Every post that it matches now |
| `POST /searches/:id/near-misses` | buyer | This week's near misses, up to three |
| `GET /inbox`, `/near-misses` | buyer | What they've been shown, latest first |
| `PUT` or `DELETE /marks/:id` | buyer | Marks a post that they were shown `useful` or `not_useful`, or clears that |
| `GET /searches/:id/suggestions` | buyer | Its `health`, and up to five suggestions, each with its `changes` and the posts `gained` and `lost` |
| `POST /searches/:id/suggestions/:suggestion/accept` | buyer | Makes the change, and delivers the unseen posts that it gains. It's 409 `out_of_date` if that suggestion, with those lists, is no longer on offer |
| `GET /healthz` | anyone | Whether the server is up |

A list that has a `next` takes `?limit=` and `?from=`. Send an `idempotency-key` header to make a write safe to retry.

A condition `requires` one of `min_acres`, `max_acres`, `min_price`, `max_price`, `zoning` (a list, of which the parcel needs one) or `utility`. Acres have two decimal places, and prices are whole dollars. Zonings are `residential`, `multifamily`, `mixed_use`, `agricultural`, `commercial`, `industrial` and `unzoned`. Utilities are `water`, `sewer`, `power` and `gas`.

## What's proved, and what isn't

Every suggestion goes through one function, in src/core/preview.stet, when it's shown and again when it's accepted. That function checks the change on every call, and refuses an unsafe one.

**Proved**
- Of the past posts that it's given, a suggestion lists exactly those that start matching and those that stop.
- A change that passes the check admits no parcel that an essential condition ruled out, even one that's yet to be posted, and even after further changes.
- A change that passes the check drops none of the given posts of a parcel that's marked useful.
- No route replaces or removes the record that a buyer was shown a post. To deliver a post is to add that record, so accepting a change can't deliver a seen post again.
- A post that's rated as a near miss fails one or two conditions, and no essential one.
- A buyer's searches, inbox and marks are opened only for that buyer, apart from two functions that match new posts and check each write.

The proofs take the store's word for what it does.

**Checked at run time**
- A suggestion changes one or two conditions.
- Whatever route makes a write, nothing is saved if it loosens an essential condition, changes a search so that any post of a useful parcel stops matching, puts a post that doesn't match in an inbox, or edits someone else's search or mark.

**Only tested**
- What each condition means, and which parcel numbers are the same.
- Gathering a search's past posts and marks from the store, listing the inbox, and writing each reply.
- That every matching post is delivered, and that what's accepted is what was shown, through races, crashes and disk faults. Random months of use are also compared with a plain model.
- That helpful suggestions are found at all, which is compared with brute force on small cases.
- A search's health, and which near misses are picked each week.

slow/largest.sh runs the built server with a full region of 50,000 posts, all marked. On four cores, its largest set of suggestions took 3 s and was 59 MB, and its largest acceptance took 2 s.
