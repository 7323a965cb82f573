# Reviews

## 2027-01-09, at e8adb23: no bug found

### What I tried
All of it went through two copies of the built server, on one database.
- **Counts.** The ticket's cases, and 1,000 random seasons of 6 to 45 sightings, with tied times, slack,
  features and rulings. A separate model checked the chains, their order and length, the comparisons
  and the refused rulings, and tried every span for a swap that was left. Both copies gave the same counts.
- **Size.** About 50 full seasons: 2 to 1,000 birds that stay put, scattered or vague reports, and
  one group of 2,000 with 1,000 rulings and the longest features. Also 16 counts at once, of which
  one got 429.
- **Odd input.** The years 1 and 9999, a season's first and last instants, leap seconds, the poles,
  huge ids, and values with quotes, braces, `NULL` or control characters.
- **Callers.** A stranger, a birdwatcher and a reviewer on the restricted routes. Retries under one key
  from another account, with another body, after a withdrawal and 16 at once. Killing the server among
  600 reports and then retrying them lost and doubled none.
- **Races.** A ruling against a speed, a feature, a rejection or other rulings, a report against dropping
  its value, and a withdrawal against acceptance. Also a ruling against a rejection made in psql.

### Known gaps that could hurt a user, for the owner to decide
README.md or NOTES.md allows each of these, and I saw each happen.
1. **A vague season can be counted too high.** Twelve birds each stay at a random point in a square of
   one degree, with 30 `fixed` features of two values. There are 600 reports over 90 days, each feature is
   noted one time in ten, and the speed is 20 km/h. The count was 13, with `at_least` 7. Once the true
   birds were ruled `same`, it was 12. A like season of 30 birds and 2,000 reports got 35. Neither was
   called the minimum, but `birds` can be quoted without that.
2. **Birds that stay put can still be shown flying.** Those twelve never moved, and `total_metres` was
   12,744,063. In another full season, ten birds stayed 47 km apart, with their rings seldom read, after
   200 others were seen at one moment. They were shown moving between those places 99 times, and a swap
   that saves 93 km was left. A count doesn't say when its swapping stopped early.
3. **A recorder can't be shut out.** One took a token for account 1, and still added recorders with it
   after their own was replaced. Replacing account 1's token doesn't end ADMIN_TOKEN either.
4. **Setting just the speed clears the slack.** With 500 m of slack, two reports 334 m apart at one
   moment were one bird. After `{"max_speed_kmh": 50}` they were two, and that was the minimum.
5. **A clash that another program puts in a group stops the count,** with a 500 that names nothing.
   Removing the ruling mends it.

### Times
README.md says that the swapping stops after about a second, and that a full season takes up to four.
Here, seasons that run out of swapping steps took 2.4 to 5.3 s while the machine was quiet, and up to
15 s while it wasn't. The build from before swaps counts them in about 0.4 s. "A passing flock" in
test/full_swaps.py is such a season. That's still the ticket's few seconds, and this machine's speed
varied a lot, so I don't call it a bug. Measure it on the real server before relying on those figures.
