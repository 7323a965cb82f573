# Reviews

## 2027-01-09, at e8adb23: no bug found

### What I tried
All of it went through two copies of the built server, on one database.
- **Counts.** The ticket's cases, and 1,000 random seasons of 6 to 45 sightings, with tied times, slack,
  features and rulings. A separate model checked the chains, their order and length, the comparisons
  and the refused rulings, and tried every span for a swap that was left. Both copies gave the same counts.
- **Size.** About 50 full seasons: 2 to 1,000 birds that stay put, scattered or vague reports, and
  one group of 2,000 with 1,000 rulings and the longest features. Also 16 counts at once, of which
  one got 429.
- **Odd input.** The years 1 and 9999, a season's first and last instants, leap seconds, the poles,
  huge ids, and values with quotes, braces, `NULL` or control characters.
- **Callers.** A stranger, a birdwatcher and a reviewer on the restricted routes. Retries under one key
  from another account, with another body, after a withdrawal and 16 at once. Killing the server among
  600 reports and then retrying them lost and doubled none.
- **Races.** A ruling against a speed, a feature, a rejection or other rulings, a report against dropping
  its value, and a withdrawal against acceptance. Also a ruling against a rejection made in psql.

### Known gaps that could hurt a user, for the owner to decide
README.md or NOTES.md allows each of these, and I saw each happen.
1. **A vague season can be counted too high.** Twelve birds each stay at a random point in a square of
   one degree, with 30 `fixed` features of two values. There are 600 reports over 90 days, each feature is
   noted one time in ten, and the speed is 20 km/h. The count was 13, with `at_least` 7. Once the true
   birds were ruled `same`, it was 12. A like season of 30 birds and 2,000 reports got 35. Neither was
   called the minimum, but `birds` can be quoted without that.
2. **Birds that stay put can still be shown flying.** Those twelve never moved, and `total_metres` was
   12,744,063. In another full season, ten birds stayed 47 km apart, with their rings seldom read, after
   200 others were seen at one moment. They were shown moving between those places 99 times, and a swap
   that saves 93 km was left. A count doesn't say when its swapping stopped early.
3. **A recorder can't be shut out.** One took a token for account 1, and still added recorders with it
   after their own was replaced. Replacing account 1's token doesn't end ADMIN_TOKEN either.
4. **Setting just the speed clears the slack.** With 500 m of slack, two reports 334 m apart at one
   moment were one bird. After `{"max_speed_kmh": 50}` they were two, and that was the minimum.
5. **A clash that another program puts in a group stops the count,** with a 500 that names nothing.
   Removing the ruling mends it.

### Times
README.md says that the swapping stops after about a second, and that a full season takes up to four.
Here, seasons that run out of swapping steps took 2.4 to 5.3 s while the machine was quiet, and up to
15 s while it wasn't. The build from before swaps counts them in about 0.4 s. "A passing flock" in
test/full_swaps.py is such a season. That's still the ticket's few seconds, and this machine's speed
varied a lot, so I don't call it a bug. Measure it on the real server before relying on those figures.

## 2027-01-09, at d05b8ac: no bug found

### What I tried
I looked where the review above didn't, through the built server. Most large or generated seasons were
loaded by psql.
- **The build from before swaps.** On 300 random seasons of 3 to 300 sightings, with rulings, it gave the
  same `birds`, `at_least`, `is_minimum` and `must_be_different`. The new journeys were shorter, or the same.
- **Reading during changes.** About 80,000 counts and comparisons, while speeds, features, rulings and
  sightings came and went. None got a 500, or showed a mix of two moments.
- **Looking after the database.** An upgrade from the build without rulings, with a retry across it, and a
  dump and restore. Another default time zone, date style, float precision, client encoding and isolation.
  Cutting the connections over and over among 1,000 retried reports lost and doubled none.
- **Hard shapes.** 17 full seasons, such as all apart, all at one moment, cycles of five and a bird at the
  top speed. The slowest took 3.5 s. Sixty with only flights, of 300 to 2,000, were all called the minimum.
- **Crowded seasons.** With 20,000 pending reports and 30 long features, redefining one took 3.3 s.
- **Input.** Time offsets, misspelled and repeated fields, ways to write a number, bad page cursors,
  abandoned counts, and README.md's example.

### More known gaps that could hurt a user, for the owner to decide
The ticket, README.md or NOTES.md allows each of these, and I saw each happen. The speed is 40 km/h.
1. **Birds that stay put are shown flying in small, plain seasons too,** once they're missed on some days.
   At longitude 1.0 and 09:00, report latitudes 53, 52.5 and 52 on 5 January, 53 and 52 on the 6th, 52 on
   the 7th, and 53 and 52 on the 8th, in that order. No bird need move, but the one at 52.5 is shown flying
   to 52, and `total_metres` is 55,598. With six birds that were each seen on about 70% of 30 days, 46 of 80
   seasons had such flights, of up to 1,668 km in all. Trying every span found no swap left in any, so the
   ticket is met, but the recorder would still untangle these by hand.
2. **A misspelled value can't be put right once it's reported.** With `adlut` in a rejected sighting, a
   list that had `adult` in its place got 409 `value_in_use`. With both listed in a `one_way` feature,
   `adult` and then `adlut` at one place were two birds, and that was the minimum.
3. **A copy from before rulings keeps serving after the upgrade.** It counted two sightings that were ruled
   `different` as one bird, and called that the minimum. It also saved a speed that a `same` ruling forbids,
   and the new build's count then got a 500. README.md warns of such copies, but nothing stops them.
4. **A right count can go without being called the minimum.** With 500 m of slack and no features, 400
   reports at one moment along 22 km of coast gave 40 birds and `at_least` 35. Yet 40 of them are each over
   500 m from the others. A like season of 2,000 gave 202 and 184.
5. **A replaced token can finish a write.** A reviewer held back the end of a request's body, and it set
   the speed two seconds after their token was replaced.
6. **One stuck season holds up others.** While psql held a season's row for 12 s, with 60 reports waiting on
   it, a report and a count in another season took 11 s. Nothing was lost.
7. **Rounding can split a bird that's just under the top speed.** Latitudes 52 and 52.005995, a minute
   apart, are 666.6 m, which is 39.997 km/h. That's measured as 667 m, so they're two birds, the minimum.
