# Notes

## Open questions about the spec
- **Can a feature change during a season?** A bird ages, and a feather can drop out or grow back. So
  reviewers say of each feature whether it's `fixed`, `one_way` (it only moves on through its list of
  values) or `unreliable` (it never tells birds apart).
- **How exact is a reported place?** Two people who watch one bird at one time give places a little
  apart, and no flight is that fast. Reviewers can set a slack, in metres, that any two sightings may
  be apart for free. It's 0 unless they do.
- **Who sees the sightings?** A rare bird's place can be sensitive, so a birdwatcher sees only their
  own. Reviewers see them all, and the count too, so that they can judge a speed.
- **May a reviewer accept their own sighting?** The spec doesn't forbid it, so they may.

## Rules that must always hold
1. Every accepted sighting is in exactly one chain, and no other sighting is in any.
2. No chain needs a flight that's faster than the reviewers allow.
3. No chain joins contradictory features, even through a vague sighting in between.
4. No two of the sightings that "must be different birds" could be the same bird.
5. The count is called the minimum only when that many sightings must be different birds.
6. Only a reviewer or the recorder accepts a sighting or sets a speed, and what they accepted can't
   be changed behind their backs.
7. A birdwatcher never sees or withdraws someone else's sighting.
