# Notes

## Open questions about the spec
None.

## Rules that must always hold
Sightings that `same` rulings join, directly or through others, are one *group*, and any other is a
group by itself. Two sightings *clash* if the flight between them is too far, their features
contradict, or a `different` ruling lists both. Two *could be one bird* exactly when no member of
one's group clashes with a member of the other's.

1. Every accepted sighting is in exactly one chain, and no other sighting is in any.
2. No chain needs a flight that's faster than the reviewers allow.
3. No chain joins contradictory features, even through a vague sighting in between.
4. No two of the sightings that "must be different birds" could be one bird.
5. The count is called the minimum only when that many sightings must be different birds, under the
   current rulings.
6. Only a reviewer or the recorder accepts a sighting, sets a speed, or makes or removes a ruling.
   What they accepted can't be changed behind their backs.
7. A birdwatcher never sees or withdraws someone else's sighting, and nothing that they see depends
   on a ruling.
8. Every value of a pending or accepted sighting is in its feature's list, even when a review and a
   new list arrive together.
9. A comparison of two sightings agrees with the count, and with the reasons that it gives.
10. A birdwatcher can't write without limit, even by undoing each write.
11. No count goes against a ruling: each group lies whole in one chain, and no chain holds a clash.
12. No request leaves a clash in a group, whatever is changed later or at the same moment. So no ruling
    forces an impossible flight or contradictory features into a chain, or leaves a season that can't be
    counted.
13. A ruling lists only its own season's accepted sightings, and can't be edited.
14. Shortening the journeys never changes `birds`, `at_least`, `is_minimum` or `must_be_different`.
15. `total_metres` is the length of the journeys that are shown, and is never more than that of the
    chains that were found before shortening.
16. Asking for a count again, with nothing changed, gives the same journeys.
17. The slack changes only when a reviewer gives one.

## Other rules
- A season's dates are whole days in UTC, and both are included. They and its species can't be changed.
- A sighting has to be inside its season, and at most five minutes ahead of the server's clock.
- A birdwatcher sees only their own sightings, since a rare bird's place can be sensitive. Reviewers
  see them all, and the count too.
- Sightings get their ids from one counter, so a birdwatcher can tell how many others were reported
  between two of their own, and when, but not by whom or where.
- A reviewer may accept their own sighting.
- A sighting can't be edited. To correct one, withdraw it or have it rejected, and report it again.
- A flight follows a great circle on a sphere, measured to the nearest metre. One at exactly the top
  speed is allowed, and birds need no rest.
- A speed is from 0.1 to 1000 km/h, in tenths. Until one is set, a count or a comparison gets 409.
  Setting it without a slack keeps the season's slack. A `slack_m` of null gets 400.
- Reported places aren't exact, so reviewers can set a slack, in metres, that any two sightings may be
  apart with no flight. It's 0 unless they do.
- Reviewers say of each feature whether it's `fixed`, `one_way` (it only moves on through its list of
  values) or `unreliable` (it never tells birds apart).
- A feature that a sighting leaves out wasn't seen, and contradicts nothing. To say that a bird had no
  ring, the feature needs a value for that.
- A sighting can only have the season's features and their values, spelled exactly. A feature can be
  defined again, but can't be deleted. A list that leaves out a value of a pending or accepted sighting
  gets 409 `value_in_use`, which names the one of those with the lowest id.
- A rejected sighting still shows what was reported. While one of its values isn't listed, making it
  pending or accepted, or comparing it with any sighting, even itself, gets 409 `value_not_listed`.
  The message and `field` name such a feature, and any other refusal comes first.
- Two values of a `one_way` feature at the very same time contradict each other.
- A count always uses the current decisions, speed, features and rulings, and the same ones give the
  same count. `must_be_different` names a group by its earliest sighting.
- A season with no features or rulings, whose sightings are all at one moment and one longitude, gets the
  fewest birds, and that's called the minimum. Others may fall short.
- A count shortens its journeys by *swaps*, in which two chains exchange all the sightings that they
  have in a span of time, with both ends included. One of the two may have none there. A swap is only
  made if it lowers `total_metres`, leaves no chain empty, splits no group and puts no clash in a chain.
- With up to 200 accepted sightings, a count has no such swap left, though its journeys needn't be the
  shortest of all. With more, the swapping may stop early, after a fixed amount of work.
- A chain is in order of time and then of id, and the chains are in that order of their first sightings.
- A ruling lists 2 to 200 sightings, none twice, and its reason has 1 to 1,000 characters and isn't
  blank. A season holds 1,000 rulings, which may overlap or repeat. Any reviewer may remove any.
- A ruling with several faults gets the first of 400, `not_accepted`, `no_speed`, `too_many_rulings`
  and `ruling_conflict`.
- A ruling, a speed, a slack or a feature's definition that would leave a clash inside a group gets
  409 `ruling_conflict`, which names two sightings that would clash. A definition's other faults come
  first.
- While another program has left a clash in a group, the count gets 409 `ruling_conflict`, which names
  two sightings of one group that clash, and changes nothing. Comparisons still answer. A speed or a
  definition is then only saved if it leaves no clash at all, but a ruling can always be removed.
- While a ruling lists a sighting, making it pending or rejected gets 409 `has_ruling`, which names
  the oldest such ruling.
- A sighting that's compared with itself has no `ruled`, and could be one bird unless its group holds a clash.
- A season has at most 2,000 accepted sightings, 2,000 reports from each person, and 30 features of
  200 values each. Past those, the write is refused.
- An account can send 10,000 reports and withdrawals in any 24 hours, counting retries and refused
  ones. Past that, they get 429. Each copy of the server counts by itself, and a restart forgets.
- A feature's name has up to 60 of a to z, 0 to 9 and _. A value has up to 60 characters, a species
  200 and a note 1,000.
- `/healthz` says that the server is up, even while the database is down and other routes get 503.
- An account's role can't be changed. To shut someone out, replace their token. That doesn't end
  ADMIN_TOKEN, which works until the server is started with another.
- Recorders are trusted for good. Replacing one's token doesn't end any other that they took, and no
  route lists or closes accounts.
- Replacing a token doesn't stop a write that's under way, which may still be saved within its limit of
  30 seconds.
