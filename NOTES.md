# Notes

There are no open questions about the spec.

## Rules that must always hold
1. A suggestion lists exactly the past posts that it would add and remove, and what I accept is what I was shown.
2. A condition that I marked essential is never loosened.
3. No suggestion drops a parcel that I marked useful.
4. I'm never sent a post that I've already seen.
5. Every current post that matches one of my searches reaches me unless I've seen it, and nothing else lands in my inbox. A post is put there, or drawn as my near miss, only if it's current at that moment.
6. A suggestion changes only one or two conditions, and only once I accept it. A limit that it doesn't name stays exactly as I had it.
7. Nobody else can see or change my searches, my inbox or my marks, or make a post my near miss.
8. No suggestion loosens one of my limits by more than half, or drops one.
9. Only a scout changes a post's standing, and its facts never change.
10. Rounding never costs me a suggestion, or changes their order.
11. Once a new admin is added, no earlier admin can give or take a role.
12. Anyone who can join can be given a role.
13. However many posts I've marked, I'm offered a change to two conditions only if, by exact figures, it outranks the best change to each alone.

## Other rules
README.md has the rest, and says what *wanted*, *unwanted*, *too quiet* and *too noisy* mean.

### Posts
- A parcel may be posted again, as to correct it or when its price drops, and that's a new post to deliver.
- A new post is `current`, and any scout may change that, whoever posted it. Setting the standing that a post has changes nothing. A replaced post stays replaced, and keeps its `set_by` and `set_at`.
- A request to set a standing is refused for its caller (403), then its value (400), then an unknown post (404), and then a replaced one (409).
- A post that goes back to `current` lands at the top of each inbox that it's delivered to. The scout's reply doesn't show whether anyone got it.

### Searches and marks
- Each search names one region, which no suggestion changes. Any buyer may search any region.
- A limit includes its own value. A search has at most one condition of each kind, or for each utility, and no minimum above its maximum.
- A search can't be edited. To rewrite one, the buyer saves another and deletes the first.
- Marks, and what has been seen, belong to the buyer. They hold for all of that buyer's searches, and outlast them.
- What a buyer was shown stays in their lists and can be marked, whatever its standing, and even if it no longer matches.

### Near misses
- Posts of the last seven days come first, then the nearest, then the newest. The wrong zoning or a missing utility counts as 25% off, and each other gap is rounded up to a hundredth of a percent.
- A week starts on Monday, in UTC. Near misses are drawn only when the buyer asks, and a week's unused ones don't carry over. One keeps its place for the week, even once it's sold, withdrawn or replaced.
- A near miss counts as seen, so a change that admits one lists it as gained, but doesn't put it in the inbox. A post isn't seen if it was only listed in a suggestion, or was passed over for not being current.

### Suggestions
- A change's *margin* is the wanted posts that it admits, less the unwanted ones that it admits. If the search is too noisy, each unwanted post that it removes adds one. A suggestion needs a margin above zero, and some past post has to match afterward.
- Suggestions are ranked by margin, then by losing fewer other posts, changing fewer conditions and gaining fewer other posts. Unless a search is too noisy, losing an unwanted post ranks as losing any other does.
- A search that's only too quiet gets no suggestion until a post that's near it is marked useful. If no post is near it, it gets no near misses either, and just stays `too_quiet`.
- A useful post can be wanted however the buyer first saw it. A useful mark on any post of a parcel protects all of that parcel's posts, wanted or not. It doesn't protect a post of the same land under a padded number, which counts as another parcel.
- A not-useful mark makes no difference to a search's suggestions if its post doesn't match, and no allowed change could admit it. That's a post which fails an essential condition or more than two others, or misses a limit by more than half.
- Standing makes no difference to health, to which posts are wanted, to the protection of useful parcels or to which suggestions are offered. So a useful post still pulls a limit up after a cheaper post has replaced it, until its mark is cleared.
- A suggestion may move a limit, add a condition, change the zonings or drop a utility. It may tighten an essential condition, which stays essential at its new value. Its exact figures move a limit just far enough to admit or shut out a marked post, and may loosen it by exactly half of its present value.
- A zoning is added only for a wanted post, and the best change to the zonings is the best of those. So a residential search whose matches are all unwanted isn't told to switch to industrial, just so that something still matches.
- An added maximum rounds down, and an added minimum up. Zero is a round figure. The lists are those of the figures that are shown, and accepting saves those figures.
- Rounding can leave one of a suggestion's two changes with nothing to do, when the other's round figure shuts out the same past posts.
- A post or a mark that changes which figures are shown puts a suggestion out of date. A change of standing doesn't, and accepting delivers the gained posts that are current and unseen at that moment.

### Accounts and retries
- One server is one homebuilder, and its accounts aren't deleted.
- Someone who loses the buyer's role can't read their rows, but their searches go on collecting posts in case they get it back.
- If the clock is set back, a write that's made soon after its caller lost a role can be taken for one from before the loss, so its retry gets 409 `already_done`.

### Sizes
- A region or a scout can have 50,000 posts, and a buyer 100 searches. One more gets 409. Posts count whatever their standing, so a full region stays full, even if one scout filled it. Standings can still be set there.
- A note can have 2,000 bytes, a search's name 1 to 200, and a region or a parcel number 1 to 60. A region is any name of lower-case letters, digits and hyphens.
- A page has a `limit` of 1 to 200, and an empty `?standing=` gets 400.

### What ids and timing can show
- Ids that are made in the same millisecond count upward, so a gap between two can show that someone saved a search, accepted a change, drew some near misses or put a post back on the market just then. It doesn't show who, or what they search for, or whether a post matched.
- A post that matches a search takes a few microseconds longer to save, or to put back on the market, so a scout who times thousands of posts can tell whether they matched. Each one that matches lands in the buyer's inbox.
