# Notes

## Open questions about the spec
None.

## Rules that must always hold
README.md says what *group*, *clash* and *could be one bird* mean.

1. Every accepted sighting is in exactly one chain, and no other sighting is in any.
2. Each group lies whole in one chain, and no chain holds a clash, even through a vague sighting in
   between. So no chain needs too fast a flight, joins contradictory features or goes against a ruling.
3. No two of the sightings that "must be different birds" could be one bird, and the count is called
   the minimum only when there are as many of those as there are chains.
4. `total_metres` is the length of the journeys that are shown. Shortening them never adds to it, and
   never changes `birds`, `at_least`, `is_minimum` or `must_be_different`.
5. A count uses the current decisions, speed, features and rulings, and the same ones always give the
   same count, down to the journeys.
6. A comparison of two sightings agrees with the count, and with the reasons that it gives.
7. No request leaves a clash in a group, whatever is changed later or at the same moment. So no ruling
   leaves a season that can't be counted.
8. A ruling lists only its own season's accepted sightings, and can't be edited.
9. Every value of a pending or accepted sighting is in its feature's list, even when a review and a
   new list arrive together.
10. The slack changes only when a reviewer gives one.
11. Only a reviewer or a recorder accepts a sighting, sets a speed, or makes or removes a ruling.
    What they accepted can't be changed behind their backs.
12. A birdwatcher never sees or withdraws someone else's sighting, since a rare bird's place can be
    sensitive, and nothing that they see depends on a ruling.
13. A birdwatcher can't write without limit, even by undoing each write.

## Other rules

### Seasons and flights
- A season's dates are whole days in UTC, and both are included. They and its species can't be changed.
- A flight follows a great circle on a sphere, measured to the nearest metre. One at exactly the top
  speed is allowed, and birds need no rest.
- A speed is from 0.1 to 1000 km/h, in tenths. Until one is set, a count or a comparison gets 409
  `no_speed`.
- A season's slack starts at 0. A `slack_m` of null gets 400.

### Sightings and features
- A sighting has to be inside its season, and at most five minutes ahead of the server's clock.
- Sightings get their ids from one counter, so a birdwatcher can tell how many others were reported
  between two of their own, and when, but not by whom or where.
- A reviewer may accept their own sighting.
- To correct a sighting, withdraw it or have it rejected, and report it again.
- Two values of a `one_way` feature at the very same time contradict each other.
- A sighting can only have the season's features and their values, spelled exactly. A feature can be
  defined again, but can't be deleted.
- A list that leaves out a value that's in use gets 409 `value_in_use`, which names the pending or
  accepted sighting with the lowest id that has such a value.
- A rejected sighting shows the values that were reported. While one of those isn't listed, making it
  pending or accepted, or comparing it with any sighting, even itself, gets 409 `value_not_listed`.
  The message and `field` name such a feature, and any other refusal comes first.

### Rulings
- A ruling can't list a sighting twice. Rulings may overlap or repeat.
- A ruling with several faults gets the first of 400, `not_accepted`, `no_speed`, `too_many_rulings`
  and `ruling_conflict`. A feature's definition also gets its other faults before `ruling_conflict`.
- Making a sighting pending or rejected while a ruling lists it gets 409 `has_ruling`, which names the
  oldest such ruling.
- While another program has left a clash in a group, a speed or a definition is only saved if it leaves
  no clash at all. Comparisons answer as usual, and any ruling can be removed.
- `must_be_different` names a group by its earliest sighting.
- A sighting that's compared with itself has no `ruled`, and could be one bird unless its group holds a
  clash.

### Limits
- A season has at most 2,000 accepted sightings, 2,000 reports from each person, 1,000 rulings, and 30
  features of 200 values each. Past those, the write is refused.
- An account can send 10,000 reports and withdrawals in any 24 hours, counting retries and refused
  ones. Past that, they get 429. Each copy of the server counts by itself, and a restart forgets.
- A feature's name has up to 60 of a to z, 0 to 9 and _. A value has up to 60 characters, an account's
  name 100, a species 200, and a note or a ruling's reason 1,000. Only a note can be empty, and a
  value, a species or a reason can't be blank.

### Accounts and outages
- An account's role can't be changed. To shut someone out, replace their token. ADMIN_TOKEN works until
  the server is started with another.
- Recorders are trusted for good. Replacing one's token doesn't end any other that they took, and no
  route lists or closes accounts.
- Replacing a token doesn't stop a write that's under way, which may be saved within its limit of 30
  seconds.
- `/healthz` says that the server is up, even while the database is down and other routes get 503.
