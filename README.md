# How Many Rare Birds

Twelve reports of a rare gull might be one bird or six. This HTTP service helps a county recorder decide. Birdwatchers report where and when they saw the bird and what it looked like, and reviewers accept the reports that they believe. The service then links the sightings that one bird could have made into a *chain*, and uses as few chains as it can find. The recorder gets a number of birds, a possible journey for each, and a set of sightings that must be different birds.

If you already run an older build, read [Upgrading](#upgrading) first.

## Counting a season

You need Stet, Postgres 14 or later, curl and jq. From this folder, build the service and start it on a new practice database. ADMIN_TOKEN is the first recorder's token, and `api` sends a request with it.

```sh
stet build
export ADMIN_TOKEN=$(openssl rand -hex 16)
kit/bin/with-database tmp/main 2> server.log &
curl -s --retry 30 --retry-delay 1 --retry-connrefused -o /dev/null 127.0.0.1:8080/healthz
api() { curl -sS -X "$1" "127.0.0.1:8080$2" -H "Authorization: Bearer $ADMIN_TOKEN" ${3:+--json "$3"}; echo; }
```

Open a season, and say how fast its birds can fly. Reported places aren't exact, so also give a *slack*, which is how far apart two sightings may be with no flight at all. Then list the features that tell birds apart, which here is just a ring.

```sh
api POST /seasons '{"species": "Ivory Gull", "starts_on": "2025-11-01", "ends_on": "2026-03-31"}'
api PUT /seasons/1/flight '{"max_speed_kmh": 40, "slack_m": 500}'
api PUT /seasons/1/features/ring '{"kind": "fixed", "values": ["none", "red"]}'
```

Report three sightings, and accept them. The first bird had a red ring, the last had none, and nobody saw the legs of the one in between.

```sh
api POST /seasons/1/sightings '{"seen_at": "2026-01-05T09:00:00Z", "place": {"latitude": 52.96, "longitude": 1.05}, "features": {"ring": "red"}}'
api POST /seasons/1/sightings '{"seen_at": "2026-01-05T11:00:00Z", "place": {"latitude": 52.93, "longitude": 1.30}}'
api POST /seasons/1/sightings '{"seen_at": "2026-01-05T15:00:00Z", "place": {"latitude": 52.61, "longitude": 1.74}, "features": {"ring": "none"}}'
for id in 1 2 3; do api PUT /sightings/$id/status '{"status": "accepted"}'; done
```

Now ask for the count. Its chains give each sighting's time, place and features, so jq cuts those down to their ids here.

```sh
api GET /seasons/1/count | jq -c '.chains |= map(map(.id))'
```
```json
{"flight":{"max_speed_kmh":40,"slack_m":500},"sightings":3,"rulings":0,"birds":2,"at_least":2,"is_minimum":true,"must_be_different":[1,3],"total_metres":17080,"chains":[[1,2],[3]]}
```

There were two birds. That's the minimum, since sightings 1 and 3 must be different. A comparison says why they must:

```sh
api GET /sightings/1/versus/3
```
```json
{"could_be_one_bird":false,"metres":60563,"seconds":21600,"is_too_far":false,"contradictory_features":["ring"],"clash":[1,3]}
```

The vague sighting could be either bird, and the count gave it to the nearer one. If photographs show that it was the other, make a *ruling*, and count again:

```sh
api POST /seasons/1/rulings '{"verdict": "same", "sightings": [2, 3], "reason": "Same notch in the bill"}' > /dev/null
api GET /seasons/1/count | jq -c '.chains |= map(map(.id))'
```
```json
{"flight":{"max_speed_kmh":40,"slack_m":500},"sightings":3,"rulings":1,"birds":2,"at_least":2,"is_minimum":true,"must_be_different":[1,2],"total_metres":46285,"chains":[[1],[2,3]]}
```

Stop the server with `kill $!`. For real records, set DATABASE_URL to an empty database, as in `postgres://user:password@localhost/birds`, and run `tmp/main`. It makes its own tables, and listens on 127.0.0.1:8080 unless HOST or PORT says otherwise.

## What tells birds apart

Two sightings *clash* if the flight between them is too far for the speed and the slack, if their features contradict, or if a `different` ruling lists both.

A feature is one of three kinds. A `fixed` one stays the same all season, as a ring does. A `one_way` one only moves on through its list of values, as age does. An `unreliable` one never tells birds apart. A feature that a report leaves out wasn't seen, and contradicts nothing, so a bird with no ring needs a value of its own.

Sightings that `same` rulings join, directly or through others, are one *group*, and any other sighting is a group by itself. A group stays whole in one chain. Two sightings *could be one bird* exactly when no member of one's group clashes with a member of the other's.

A ruling, a speed, a slack or a feature that would leave a clash inside a group gets 409 `ruling_conflict`, which names two sightings that would clash. If another program leaves such a clash in the database, the count is refused in the same way until that's put right.

## Reading the answers

| In a count | Is |
|-|-|
| `birds` | How many chains were found. That many birds can explain the season |
| `chains` | Each bird's sightings, in order of time and then of id. The chains are in that order of their first sightings. Other journeys may be just as possible |
| `total_metres` | The length of those journeys, which is the sum of every `metres_from_previous` |
| `must_be_different` | The ids of sightings of which no two could be one bird |
| `at_least` | How many of those there are |
| `is_minimum` | Whether `birds` equals `at_least`. If not, the fewest possible is from `at_least` to `birds` |
| `sightings`, `rulings`, `flight` | How many sightings are accepted, how many rulings there are, and the speed and slack that were used |

| In a comparison | Is |
|-|-|
| `could_be_one_bird` | Whether their groups are free of clashes with each other |
| `metres`, `seconds`, `is_too_far`, `contradictory_features` | About just the two that were asked about |
| `ruled` | `same` for two sightings of one group, and `different` if such a ruling lists a member of each group. Otherwise it's left out |
| `clash` | With every no, the ids of a member of each group that clash, in the order asked. They're the two themselves if they clash, and otherwise the lowest such pair |

## Where a count falls short

**A vague season can be counted too high, though it isn't then called the minimum.** In one trial, twelve birds made 600 reports that seldom noted a feature, and were counted as 13, with an `at_least` of 7. So unless `is_minimum` is true, quote both numbers. A count can also be right and not be called the minimum, since some seasons need more birds than any set of distinct sightings can show.

**Birds that stayed put can still be shown flying, even in a small season.** Eight reports of three birds are enough, if some were missed on some days. The journeys are possible ones, and needn't be the shortest. In a season of over 200 sightings, the swaps that shorten them may also stop early, and the count doesn't say when they did.

**The time that a full season takes depends on the machine.** Counting 2,000 sightings usually takes from under a second to a few, but over five seconds has been measured, and 15 on a busy machine.

## Routes

Send a token as `Authorization: Bearer …`. A `reviewer` may do all that a `watcher` may, and a `recorder` all that a reviewer may. Lists of seasons, sightings and rulings take `limit` and `after`, which is the last page's `next`. A write can be retried under an `Idempotency-Key`. `GET /healthz` needs no token. NOTES.md has the limits and the finer rules.

| Route | Role | What it does |
|-|-|-|
| `POST /accounts` | recorder | Adds an account, from `name` and `role` |
| `POST /accounts/:id/token` | recorder | Gives it a new token, and ends the last one that it was given here. ADMIN_TOKEN is unaffected |
| `POST /seasons` | recorder | Opens a season for one species |
| `GET /seasons`, `/seasons/:id`, `/seasons/:id/features` | watcher | Shows seasons, and what can be reported in one |
| `PUT /seasons/:id/flight` | reviewer | Sets the top speed. It may also give `slack_m`, which otherwise stays as it is |
| `PUT /seasons/:id/features/:name` | reviewer | Defines a feature's `kind` and `values`. A value can be dropped once no pending or accepted sighting has it |
| `POST /seasons/:id/sightings` | watcher | Reports `seen_at` and `place`, with any `features` and a `note`. A report can't be edited |
| `GET /seasons/:id/sightings?status=…`, `/sightings/:id` | watcher | Shows one's own sightings, or to a reviewer everyone's |
| `DELETE /sightings/:id` | watcher | Withdraws one's own pending sighting |
| `PUT /sightings/:id/status` | reviewer | Makes it `accepted`, `rejected` or `pending`. It stays accepted while a ruling lists it, and rejected while one of its values isn't listed |
| `POST /seasons/:id/rulings` | reviewer | Gives a `verdict` of `same` or `different` on 2 to 200 accepted `sightings`, with a `reason` |
| `GET /seasons/:id/rulings` | reviewer | Lists the season's rulings, oldest first |
| `DELETE /rulings/:id` | reviewer | Removes one, whoever made it |
| `GET /seasons/:id/count` | reviewer | Counts the birds |
| `GET /sightings/:id/versus/:other_id` | reviewer | Says whether two sightings could be one bird, and if not, why. Their values have to be listed |

## How it counts

The stages are in src/core/count.stet, in this order.

1. **A matching** links the groups into chains. That gives the fewest when only flights tell birds apart, with no slack and no rulings.
2. **Searches** look for fewer chains, and for more sightings that must be different. Vague features and rulings make that as hard as graph colouring, so they have a limited number of steps.
3. **A sweep** from south to north replaces either result if it does better. So a season with no features or rulings, whose sightings are all at one moment and one longitude, gets the fewest birds and has that called the minimum. Any other season with a slack, features or rulings may fall short, even if it's only that its coast runs east to west.
4. **Swaps** shorten the journeys. In a swap, two chains exchange all the sightings that they have in a span of time, both ends included, and one of them may have none there. It's made only if it lowers `total_metres`, and leaves both chains possible, neither empty and every group whole. With up to 200 accepted sightings, this goes on until no such swap is left. With more, it may stop early, after about 100 million steps, so it takes the longest journeys first.

## What's proved, and what's only tested

A proof sees the Stet code, and not what a SQL statement does. So the proofs start from the sightings, speed, features and rulings that were read, and end at the reply before it's written as JSON. They take the distance between two places as given.

### Checked on every count
The four stages aren't proved to find a right answer. What they find goes through a check, and a wrong answer would get a 500 and never be shown. It's proved, in src/summary.stet, that these hold of any count that passes the check:

- Each sighting that was read is in exactly one chain, as it was reported, and the chains have nothing else.
- Each group is whole in one chain, and no two sightings in a chain clash, whether or not they're neighbours.
- No two sightings in `must_be_different` could be one bird, so no fewer than `at_least` birds can explain the season. A count is called the minimum exactly when it has that many chains.
- The metres are those of the journeys that are shown. The swaps added none, and didn't change the number of birds or which must be different. That's judged against a copy from before the swaps, and the code that keeps the copy isn't proved.

### Proved
- Groups and clashes are worked out as this page defines them.
- A comparison gives the answer and the reasons in the table above. Under the same speed, features and rulings, it says yes of any two sightings in a count's chain, and no of any two that must be different.
- The sweep never leaves more chains or fewer distinct sightings than the searches found.
- Among the sightings that it's given, the search for a clash inside a group finds one exactly when there is one. A ruling, a speed or a feature is only saved if it passes a check, except a feature in a season with no speed yet. That those checks and the count run the search on the right sightings is only tested.
- A request asks for its season's lock before it reports or reviews a sighting, sets the speed, defines a feature or adds a ruling. That the lock makes other writers wait is only tested.
- The routes that review, set a speed, define a feature, handle rulings, count or compare are only for callers that the server library takes for staff. That those are just the reviewers and recorders is only tested.

### Enforced in other ways
The compiler checks that only ten named handlers write to the database, apart from the library's migrations and its records of retries. It also checks that a birdwatcher's request can't reach a ruling, can only ask for their own sightings, and has to ask for their daily allowance to be charged before it writes. That the library does as it's asked is only tested. Each write by a birdwatcher is checked too, so they can only add or delete a pending sighting.

The database has rules of its own, whichever program makes a change. A pending or accepted sighting's values are in its season's lists. Only a sighting's status can change, and only a pending one can be deleted. A ruling can't be edited, and lists only its season's accepted sightings. The database doesn't look for clashes, so each count does.

### Only tested
- The distance between two places is compared with known distances and with another formula.
- The searches are compared with trying every subset, in seasons of up to nine sightings. Some invented seasons of up to 2,000 get no more birds than made them, and seasons along one longitude get the minimum.
- The swaps are compared with trying every span, in seasons of up to 200 sightings.
- Whole replies are compared with a plain model in small seasons, and with a separate checker in full ones. That covers reading the right rows, the order of the chains, getting the same count twice, and keeping the slack.
- A birdwatcher's requests are sent with and without someone else's sighting, and with and without a ruling. The replies have to be the same, apart from the id of a new sighting.
- Signing in, the recorder's own routes, the limits, retries, outages and requests that race each have tests.

`stet prove` runs the proofs, and `stet test --scripts` runs all the tests.

## Upgrading

Stop every copy of the older build, and then start the new one, which brings the database up to date. Nothing stops an older copy that's left running, and it can do harm:

- A build from before rulings ignores them, so it can count against a ruling, or save a speed that one forbids. Once it's stopped, it won't start on the upgraded database.
- Some later builds clear the slack when they're given just a speed, and answer 500 where this one answers `value_not_listed`, or refuses a count with `ruling_conflict`.
