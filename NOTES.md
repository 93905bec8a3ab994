# Notes

## Open questions
The spec leaves these open. Each has the answer that the program gives today.

- **Is a near miss "already seen"?** Yes. A change that admits one lists it as gained, but doesn't put it in the inbox. A post that was only listed in a suggestion isn't seen.
- **Is a parcel the same as a post?** No. A parcel may be posted again, as when its price drops, and that's a new post to deliver. A useful mark on any post of a parcel protects all of that parcel's posts.
- **May an essential condition be tightened?** Yes, and it stays essential at its new value.
- **What makes a buyer regional?** Each search names one region, which no suggestion changes. Any buyer may search any region.
- **Who says who is a scout or a buyer?** An admin. One server is one homebuilder.

## Rules that must always hold
1. A suggestion lists exactly the past posts that it would add and remove, and what I accept is what I was shown.
2. A condition that I marked essential is never loosened.
3. No suggestion drops a parcel that I marked useful.
4. I'm never sent a post that I've already seen.
5. Every post that matches one of my searches reaches me, and nothing else lands in my inbox.
6. A suggestion changes only one or two conditions, and only once I accept it.
7. Nobody else can see or change my searches, my inbox or my marks.
