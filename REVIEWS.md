# Reviews

## 2027-01-09, at b408bbc

Three bugs, all seen on the built server. None breaks the spec's rules on exact lists, essentials, useful parcels or redelivery, and I found no fault in rounding.

### Bugs, worst first

**1. Someone who joins under an email address can never be given a role.**
- Input: `POST /join` with `{"name":"ann@example.com","password":"a long password"}`, which gets 200, as does logging in. The admin then sends `PUT /people/ann@example.com/roles` with `{"scout":false,"buyer":true}`.
- Right answer: 200, and Ann is a buyer. NOTES.md says that an admin says who is a scout or a buyer, and nothing rules out such a name. If it isn't allowed, joining should refuse it.
- What it did: 404 `not_found`, and Ann's `GET /searches` still gets 403. It's the same with `%40` for the `@`, with her member id for her name, and for `ann@hq`. The account is of no use, and nobody is told why. `Ann Lee`, `O'Brien`, `José` and `@ann` all work.

**2. A suggestion can drop a utility for nothing.**
- Input: a buyer marks these posts, which a search with no conditions delivered, and then deletes that search. They're of different parcels, and alike but for what's given.
  - With water, at each of 501000, 502000, … 531000: one useful and one not useful.
  - With water: one useful at 532000, and one useful and two not useful at 533000.
  - Without water, at 540000: one useful and two not useful.

  She saves a search with `max_price` 500000 and `utility` water, and asks for its suggestions.
- Right answer: `max_price` 532000 alone. NOTES.md says that a change to two conditions is offered only if it outranks the best change to each, and that fewer changes rank higher.
- What it did: its only suggestion raises `max_price` to 532000 and also drops water. All 63 posts that it gains have water, so accepting would cost her that condition for no gain. README.md warns that a helpful change can be missed past 32 values, but not that a needless one can be offered. It's rare: none of 100 random histories of 120 marked posts showed it.

**3. Some retried writes don't get their first reply.** Nothing is done twice.
- Input: 31,000 posts of 60 acres, and a search with `max_acres` 50. The buyer draws near misses, marks one useful, and accepts the suggestion twice under one `idempotency-key`.
- Right answer: the same 200 both times. NOTES.md says "A retried write gets its first reply", with no exception.
- What it did: 200 with a reply of 1,085,051 bytes, and then 409 `already_done`. A scout's retried `POST /posts` also gets that 409 if the admin has since given them the buyer's role as well, though they lost no access.

### For the owner to decide
README.md or NOTES.md names each of these. I reproduced them, and they could hurt a user.
- **Padding a parcel number loses its protection.** A buyer marks `1-23` at 400000 useful, and another parcel at 440000 not useful. A scout posts the first again as `01-23` at 450000, padded as README.md advises. She's offered `max_price` 430000, which loses `01-23`, and both of its posts stay `current`. Without padding, posting `1-23` replaces `12-3` for good.
- **Past 32 values, the only helpful change can be missed.** Leave the three posts without water out of bug 2, and she gets no suggestion, though `max_price` 532000 would help.
- **A quiet search with nothing near it gets no help.** With `max_price` 100000 and one post at 150001, there's no near miss and no suggestion.
- **A full region stays full.** After one scout's 50,000 posts, another scout gets 409 there, so no price can be corrected. The first scout can't post in any other region either.
- **A scout can tell by timing whether posts match.** Over 6,000 posts, the median was 289 µs for those that matched a search, and 271 µs for the rest.
- **The open question in NOTES.md stands.** Figures stay odd for two reasons that the ticket doesn't give: 524000 from a `max_price` of 350000, and 699999 where 690000 would drop a useful post. Both keep a standing rule, so I'd leave them.

### What else I tried, with no fault found
- 3,000 random histories against a brute-force model of my own, with reposts, sales and essentials. All 6,545 suggestions agreed in their order, rounding and lists, and all 2,676 acceptances in what they saved and delivered.
- Odd numbers, text and names, misspelled and repeated fields, and garbled or borrowed cursors.
- Ann's search and marks as a stranger, a member with no role, another buyer, a scout and the admin. Losing the buyer's role, and getting it back.
- Sixteen draws at once, and sixteen acceptances. A kill while twelve callers posted, sold and saved searches lost no acknowledged post, and each reached each inbox once. A second server on the same data, and one on a journal cut short, both refused to start.
- Full regions: 82 MB of suggestions took 1.0 s, and nine conditions with 18,110 wanted posts 1.3 s. A post that matched 20,000 searches took 0.02 s.

I didn't try the turn of a week, a clock that's set back, or reading the gaps between ids.

### What's called proved
I planted three slips in a copy, and saw each at work in its built server while every proof passed. The committed program has none of them, and README.md now calls these only tested.
- A route told a member with no role which posts a buyer had marked useful. A private mark can be compared with a guess without being opened, and it has only two values.
- That route also listed the buyers who search a region, which any code can read from the index.
- A draw showed a near miss that failed an essential condition. The claim is about rating one post, and not about which posts are drawn.
