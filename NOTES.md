# Notes

## Open questions
The spec and the tickets leave these open. Each has the answer that the program gives today.

- **May a suggestion add a zoning that no wanted post has, just so that something still matches?** No. A zoning is added only for a wanted post, and the best change to the zonings is the best of those. So a residential search whose matches are all unwanted isn't told to switch to industrial. The alternative is to try every list of zonings.

## Rules that must always hold
1. A suggestion lists exactly the past posts that it would add and remove, and what I accept is what I was shown.
2. A condition that I marked essential is never loosened.
3. No suggestion drops a parcel that I marked useful.
4. I'm never sent a post that I've already seen.
5. Every current post that matches one of my searches reaches me unless I've seen it, and nothing else lands in my inbox.
6. A suggestion changes only one or two conditions, and only once I accept it.
7. Nobody else can see or change my searches, my inbox or my marks.
8. No suggestion loosens one of my limits by more than half, or drops one.
9. A post is put in my inbox, or drawn as my near miss, only if it's current at that moment.
10. Only my own request can make a post my near miss.
11. Only a scout changes a post's standing, and its facts never change.
12. Rounding never costs me a suggestion, or changes their order.
13. A limit that a suggestion doesn't name stays exactly as I had it.
14. Once a new admin is added, no earlier admin can give or take a role.
15. Anyone who can join can be given a role.
16. However many posts I've marked, I'm offered a change to two conditions only if, by exact figures, it outranks the best change to each alone.

## Other rules
- An admin says who is a scout or a buyer. One server is one homebuilder.
- A post can't be edited. A parcel may be posted again, as to correct it or when its price drops, and that's a new post to deliver.
- A post is `replaced`, for good, once its parcel has a later post in that region, by order of posting. That goes for two numbers that count as one parcel, so posting `1-23` takes `12-3` off the market. A parcel's latest post starts as `current`, and any scout may set it to `sold`, `withdrawn` or `current`. Setting the standing that it has changes nothing, and a replaced post keeps its `set_by` and `set_at`.
- A request to set a standing is refused for its caller (403), then its value (400), then an unknown post (404), and then a replaced one (409). An empty `?standing=` gets 400.
- A post that goes back to `current` is delivered by that write, at the top of the inbox, to each buyer who has a matching search and hasn't seen it. The scout's reply doesn't show whether anyone got it.
- A retried write gets its first reply, so it may show a standing that has since changed. Gaining a role, or being given the same ones again, doesn't affect that. The next three lines are the exceptions.
- If its caller has lost any role since the write, a retry gets 409 `already_done`, even once they have it back. But an acceptance gets 403 while they aren't a buyer, and so does a replaced admin's setting of roles. If the clock is set back, a write that's made soon after the loss can be taken for one from before it.
- If its reply was over 1 MiB (1,048,576 bytes), a retry gets 409 `already_done`. That size falls to 2,000 bytes while the server's memory is half full.
- A retried join gets 409 `taken`, and a retried logout 401. A retried login gets 200, with another token.
- A near miss counts as seen, so a change that admits one lists it as gained, but doesn't put it in the inbox. A post isn't seen if it was only listed in a suggestion, or was passed over for not being current.
- What a buyer was shown stays in their lists and can be marked, whatever its standing.
- Health, which posts are wanted, the protection of useful parcels and which suggestions are offered don't depend on standing. Matches and a suggestion's lists cover every post. A change of standing doesn't put a suggestion out of date, and accepting delivers the gained posts that are current and unseen at that moment.
- Each search names one region, which no suggestion changes. Any buyer may search any region.
- A region is any name of lower-case letters, digits and hyphens.
- A limit includes its own value. A search has at most one condition of each kind, or for each utility, and no minimum above its maximum.
- A search changes only by an accepted suggestion. To rewrite one, the buyer saves another and deletes the first.
- Marks, and what has been seen, belong to the buyer. They hold for all of that buyer's searches, and outlast them.
- A post stays in the inbox even if a change stops it from matching.
- A near miss is an unseen post that fails one or two conditions, none essential, and is within 50% of each limit that it misses. Posts of the last seven days come first, then the nearest, then the newest. The wrong zoning or a missing utility counts as 25% off, and each other gap is rounded up to a hundredth of a percent.
- If a parcel's latest post is sold or withdrawn, matches, was seen or is too far off, the parcel gives no near miss.
- A parcel takes at most one of a search's three places in a week. A near miss keeps its place, and counts as seen, even once it's sold, withdrawn or replaced.
- A week starts on Monday, in UTC. Near misses are drawn when the buyer asks, and a week's unused ones don't carry over.
- A post is *wanted* by a search if it's marked useful, none of the buyer's searches matches it, and it's as close to that search as a near miss has to be, however the buyer first saw it. A useful mark on any post of a parcel protects all of that parcel's posts, wanted or not. A post is *unwanted* if it's marked not useful.
- A search is too quiet if it matches under four posts of the last four weeks, or misses a post that it wants. It's too noisy if over a quarter of its marked matches are unwanted.
- A change's *margin* is the wanted posts that it admits, less the unwanted ones that it admits. If the search is too noisy, each unwanted post that it removes adds one. For any other search that earns nothing, and ranks as losing any other post does. A suggestion needs a margin above zero, and some past post has to match afterward. So a search that's only too quiet gets no suggestion until a post that's near it is marked useful. If no post is near it, it gets no near misses either, and just stays `too_quiet`.
- A not-useful mark makes no difference to a search's suggestions if its post doesn't match, and no allowed change could admit it. That's a post which fails an essential condition or more than two others, or misses a limit by more than half.
- Suggestions are ranked by margin, then by losing fewer other posts, changing fewer conditions and gaining fewer other posts. The best change to each single condition is found, however many posts are marked.
- A suggestion may add a condition, change the zonings or drop a utility. It may tighten an essential condition, which stays essential at its new value. Its *exact* figures move a limit just far enough to admit or shut out a marked post, and may loosen it by exactly half of its present value. Suggestions are chosen and ranked by those.
- Each limit that a suggestion moves or adds then goes on, in the same direction, to the first *round* figure, which has at most two significant digits or is zero. An added maximum rounds down, and an added minimum up. The lists are those of the figures that are shown, and accepting saves those figures. No other limit is rounded.
- A suggestion keeps all of its exact figures if the round ones would match an unwanted post that the exact ones keep out, miss a wanted post that they admit, leave no past post matching, or break rule 3 or 8. So a `max_price` of 350000 is raised to 524000, and not to 530000. A post or a mark that changes which figures are shown puts the suggestion out of date.
- Someone who loses the buyer's role can't read their rows, but their searches go on collecting posts in case they get it back. Accounts aren't deleted.
- A region or a scout can have 50,000 posts, and a buyer 100 searches. One more gets 409. Posts count whatever their standing, so a full region stays full, even if one scout filled it. Standings can still be set there. A note can have 2,000 bytes, a search's name 200, and a region or a parcel number 60.
- Ids that are made in the same millisecond count upward, so a gap between two can show that someone saved a search, accepted a change, drew some near misses or put a post back on the market just then. It doesn't show who, or what they search for, or whether a post matched.
- A post that matches a search takes a few microseconds longer to save, or to put back on the market, so a scout who times thousands of posts can tell whether they matched. Each one that matches lands in the buyer's inbox.
