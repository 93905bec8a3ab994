# Reviews

## 2027-01-09, at b408bbc

Three bugs, all seen on the built server. None breaks the spec's rules on exact lists, essentials, useful parcels or redelivery, and I found no fault in rounding.

### Bugs, worst first

**1. Someone who joins under an email address can never be given a role.**
- Input: `POST /join` with `{"name":"ann@example.com","password":"a long password"}`, which gets 200, as does logging in. The admin then sends `PUT /people/ann@example.com/roles` with `{"scout":false,"buyer":true}`.
- Right answer: 200, and Ann is a buyer. NOTES.md says that an admin says who is a scout or a buyer, and nothing rules out such a name. If it isn't allowed, joining should refuse it.
- What it did: 404 `not_found`, and Ann's `GET /searches` still gets 403. It's the same with `%40` for the `@`, with her member id for her name, and for `ann@hq`. The account is of no use, and nobody is told why. `Ann Lee`, `O'Brien`, `José` and `@ann` all work.

**2. A suggestion can drop a utility for nothing.**
- Input: a buyer marks these posts, which a search with no conditions delivered, and then deletes that search. They're of different parcels, and alike but for what's given.
  - With water, at each of 501000, 502000, … 531000: one useful and one not useful.
  - With water: one useful at 532000, and one useful and two not useful at 533000.
  - Without water, at 540000: one useful and two not useful.

  She saves a search with `max_price` 500000 and `utility` water, and asks for its suggestions.
- Right answer: `max_price` 532000 alone. NOTES.md says that a change to two conditions is offered only if it outranks the best change to each, and that fewer changes rank higher.
- What it did: its only suggestion raises `max_price` to 532000 and also drops water. All 63 posts that it gains have water, so accepting would cost her that condition for no gain. README.md warns that a helpful change can be missed past 32 values, but not that a needless one can be offered. It's rare: none of 100 random histories of 120 marked posts showed it.

**3. Some retried writes don't get their first reply.** Nothing is done twice.
- Input: 31,000 posts of 60 acres, and a search with `max_acres` 50. The buyer draws near misses, marks one useful, and accepts the suggestion twice under one `idempotency-key`.
- Right answer: the same 200 both times. NOTES.md says "A retried write gets its first reply", with no exception.
- What it did: 200 with a reply of 1,085,051 bytes, and then 409 `already_done`. A scout's retried `POST /posts` also gets that 409 if the admin has since given them the buyer's role as well, though they lost no access.

### For the owner to decide
README.md or NOTES.md names each of these. I reproduced them, and they could hurt a user.
- **Padding a parcel number loses its protection.** A buyer marks `1-23` at 400000 useful, and another parcel at 440000 not useful. A scout posts the first again as `01-23` at 450000, padded as README.md advises. She's offered `max_price` 430000, which loses `01-23`, and both of its posts stay `current`. Without padding, posting `1-23` replaces `12-3` for good.
- **Past 32 values, the only helpful change can be missed.** Leave the three posts without water out of bug 2, and she gets no suggestion, though `max_price` 532000 would help.
- **A quiet search with nothing near it gets no help.** With `max_price` 100000 and one post at 150001, there's no near miss and no suggestion.
- **A full region stays full.** After one scout's 50,000 posts, another scout gets 409 there, so no price can be corrected. The first scout can't post in any other region either.
- **A scout can tell by timing whether posts match.** Over 6,000 posts, the median was 289 µs for those that matched a search, and 271 µs for the rest.
- **The open question in NOTES.md stands.** Figures stay odd for two reasons that the ticket doesn't give: 524000 from a `max_price` of 350000, and 699999 where 690000 would drop a useful post. Both keep a standing rule, so I'd leave them.

### What else I tried, with no fault found
- 3,000 random histories against a brute-force model of my own, with reposts, sales and essentials. All 6,545 suggestions agreed in their order, rounding and lists, and all 2,676 acceptances in what they saved and delivered.
- Odd numbers, text and names, misspelled and repeated fields, and garbled or borrowed cursors.
- Ann's search and marks as a stranger, a member with no role, another buyer, a scout and the admin. Losing the buyer's role, and getting it back.
- Sixteen draws at once, and sixteen acceptances. A kill while twelve callers posted, sold and saved searches lost no acknowledged post, and each reached each inbox once. A second server on the same data, and one on a journal cut short, both refused to start.
- Full regions: 82 MB of suggestions took 1.0 s, and nine conditions with 18,110 wanted posts 1.3 s. A post that matched 20,000 searches took 0.02 s.

I didn't try the turn of a week, a clock that's set back, or reading the gaps between ids.

### What's called proved
I planted three slips in a copy, and saw each at work in its built server while every proof passed. The committed program has none of them, and README.md now calls these only tested.
- A route told a member with no role which posts a buyer had marked useful. A private mark can be compared with a guess without being opened, and it has only two values.
- That route also listed the buyers who search a region, which any code can read from the index.
- A draw showed a near miss that failed an essential condition. The claim is about rating one post, and not about which posts are drawn.

## 2027-01-09, second review, at 1ae726b

The code hasn't changed, so the three bugs above are still open. I looked where that review didn't, and saw one more bug on the built server, and a third case of its bug 3. Neither breaks the spec's rules, or loses data.

### Bugs, worst first

**4. Removing an unwanted post counts toward a suggestion even when the search isn't noisy.** So a search that's only too quiet can be offered nothing but a change that loses most of its matches.
- Input: a search with `zoning` residential and multifamily is sent 3 residential posts and 101 multifamily ones, of different parcels and otherwise alike. Its buyer marks the 3 useful, and one multifamily post not useful. It isn't noisy, and has no suggestions. She then draws a `mixed_use` near miss and marks it useful, and it's `too_quiet` and still not `too_noisy`.
- Right answer: residential, multifamily and mixed use, which gains that post and loses none. NOTES.md makes a suggestion's margin of the wanted posts that it admits and the unwanted ones that it removes "from a noisy search", and breaks a tie by losing fewer other posts.
- What it did: its only suggestion is residential and mixed use, which loses 101 of her 104 matches. The lists are exact, but she can't take the gain without the loss unless she clears her not-useful mark or saves another search.
- A second input: a search with `max_price` 500000 has three useful posts at 400000 and a not-useful one at 300000. Its near misses are 510000, not useful, and 520000, useful. It isn't noisy, and one wanted post doesn't outnumber one unwanted, so it should get no suggestion. It's offered `max_price` 520000 with `min_price` 310000. In my random histories, 119 of the 4,333 suggestions for searches that weren't noisy were of this kind.
- The brute-force test in src/core/suggest.tests counts as the program does, so the owner may have meant this. If so, NOTES.md should say that removals count for any search once a wanted post is admitted.

**3, again. A retried join is told that its name is taken.**
- Input: `POST /join` twice, with the same body and `idempotency-key`.
- Right answer: 200 both times, since NOTES.md says "A retried write gets its first reply".
- What it did: 200, and then 409 `taken`. Someone whose first reply was lost is led to think that the name is another's, though they can log in. A retried `POST /logout` gets 401 in place of its 204.

### For the owner to decide
I reproduced each of these, and they could hurt a user.
- **An admin can never be shut out, and no password can be changed.** README.md and NOTES.md don't say so. After a restart with a new `ADMIN_PASSWORD`, the old one still logs in and the new one gets 401. After a restart with a new `ADMIN_NAME`, the new admin took away the first one's roles. The first, on their old token, gave them back to themselves, read the posts and took away a buyer's role. No route ends another's sessions either, so a leaked admin password is good for ever.
- **Rounding can leave the top suggestion with a change that does nothing.** A search with no conditions is sent posts at 600000 (useful), 695000 (not useful, and the only one without water), 697000 and 700000 (not useful). The first suggestion is `max_price` 690000 with water added, and the second is that maximum alone, with the same lists. It follows the ticket, which orders by exact figures, but water then only shuts out future posts. Five of 14,874 random two-condition suggestions had such a change.
- **A price that no longer stands still pulls a limit up.** With `max_price` 500000, a buyer marks a near miss at 740000 useful. That parcel is posted again at 490000, and reaches her inbox. She's still offered `max_price` 740000, which gains only the replaced post of a parcel that she already has. NOTES.md says that standing doesn't affect which posts are wanted.

### What else I tried, with no fault found
- Forty random histories of 2,500 steps against a model of my own, each with three buyers, many searches, two regions, prices up to the limit and two restarts. All 7,540 draws, 12,043 healths and 2,405 acceptances agreed, as did the lists of 26,998 suggestions, with each post's facts, mark, standing and `seen`, and the order of each paged inbox. I didn't compare ranking again.
- The clock, in simulated scenes: Sunday midnight in a week that spans two years, a step back over that midnight, and a week forward and back with a kill. No week got extra near misses, and reposts and the inbox kept their order. A post made while the clock is fast counts as recent for that much longer. I didn't measure what the gaps between ids give away.
- Data from before standings (5f9e202) opened with the right standings, inbox, marks and stored replies. That older build then refused the newer data.
- A journal that couldn't grow gave 507, and kept just the acknowledged posts. Data behind a link worked, and was locked by both paths. A data folder that was replaced in use gave 503, and a changed byte stopped the start.
- One idempotency key from sixteen callers at once, two scouts, a new session, and after a kill. Twenty-five odd names, and the README's example.
- A full region: 48 requests at once for 64 MB of suggestions all finished in 7 s and 1.8 GB, and held up a scout's post for at most 0.13 s. Sixteen buyers were each sent 50,000 posts at once in 4 s. With 100 searches and 50,000 useful marks, accepting took 0.4 s. Pages of 200 posts with the longest notes were full.
