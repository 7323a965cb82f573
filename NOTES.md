# Notes

## Open questions about the spec
- **Can a feature change during a season?** A bird ages, and a feather can drop out or grow back. So
  reviewers say of each feature whether it's `fixed`, `one_way` (it only moves on through its list of
  values) or `unreliable` (it never tells birds apart).
- **How exact is a reported place?** Two people who watch one bird at one time give places a little
  apart, and no flight is that fast. Reviewers can set a slack, in metres, that any two sightings may
  be apart for free. It's 0 unless they do.
- **Who sees the sightings?** A rare bird's place can be sensitive, so a birdwatcher sees only their
  own. Reviewers see them all, and the count too, so that they can judge a speed.
- **Is it a secret that others have reported something?** Sightings get their ids from one counter, so
  a birdwatcher can tell from their own ids how many were reported in between, in all seasons
  together. By reporting and withdrawing, they can also tell when. That shows nothing of who or where,
  so it's allowed, but with one season open it does show that its species was reported. Random ids
  would hide that, and be harder to quote.
- **How is a recorder shut out?** Replacing their token ends only that one. They may have added other
  accounts, or taken a token for someone else's, even account 1, and no route lists accounts or says
  whose a `watcher_id` is. So recorders are trusted for good. The alternative is routes to list and
  close accounts.
- **Does replacing a token stop a write that's under way?** One that arrived just before, or is waiting
  for its season, may still be saved, within its limit of 30 seconds. Stopping it would take a second
  check of the token in every write's transaction.
- **May a reviewer accept their own sighting?** The spec doesn't forbid it, so they may.

## Rules that must always hold
1. Every accepted sighting is in exactly one chain, and no other sighting is in any.
2. No chain needs a flight that's faster than the reviewers allow.
3. No chain joins contradictory features, even through a vague sighting in between.
4. No two of the sightings that "must be different birds" could be the same bird.
5. The count is called the minimum only when that many sightings must be different birds.
6. Only a reviewer or the recorder accepts a sighting or sets a speed, and what they accepted can't
   be changed behind their backs.
7. A birdwatcher never sees or withdraws someone else's sighting.
8. A value that a sighting has stays in its feature's list.
9. A comparison of two sightings agrees with the count, and with the reasons that it gives.
10. A birdwatcher can't write without limit, even by undoing each write.

## Other rules
- A season's dates are whole days in UTC, and both are included. They and its species can't be changed.
- A sighting has to be inside its season, and at most five minutes ahead of the server's clock.
- A sighting can't be edited. To correct one, withdraw it or have it rejected, and report it again.
- A flight follows a great circle on a sphere, measured to the nearest metre. One at exactly the top
  speed is allowed, and birds need no rest.
- A speed is from 0.1 to 1000 km/h, in tenths. Until one is set, a count or a comparison gets 409.
  Setting it without a slack puts the slack back to 0.
- A feature that a sighting leaves out wasn't seen, and contradicts nothing. To say that a bird had no
  ring, the feature needs a value for that.
- A sighting can only have the season's features and their values, spelled exactly. A feature can be
  defined again, but can't be deleted, or lose a value that any sighting has.
- Two values of a `one_way` feature at the very same time contradict each other.
- A count always uses the current decisions, speed and features, and the same ones give the same count.
- A season has at most 2,000 accepted sightings, 2,000 reports from each person, and 30 features of
  200 values each. Past those, the write is refused.
- An account can send 10,000 reports and withdrawals in any 24 hours, counting retries and refused
  ones. Past that, they get 429. Each copy of the server counts by itself, and a restart forgets.
- A feature's name has up to 60 of a to z, 0 to 9 and _. A value has up to 60 characters, a species
  200 and a note 1,000.
- `/healthz` says that the server is up, even while the database is down and other routes get 503.
- An account's role can't be changed. To shut someone out, replace their token. That doesn't end
  ADMIN_TOKEN, which works until the server is started with another.
