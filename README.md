# How Many Rare Birds

Twelve reports of a rare gull might be one bird or six. This HTTP service chains the sightings that one bird could have made, using as few chains as it can find. It gives the county recorder each bird's possible journey, and a set of sightings that must be different birds. Reviewers who know more than the reports say can rule that sightings are the same bird, or different birds.

## Running it

Build it with `stet build`, and start it on an empty database in Postgres 14 or later. It makes its own tables, and listens on 127.0.0.1:8080 unless HOST or PORT says otherwise. ADMIN_TOKEN is the first recorder's token. When upgrading from a build without rulings, stop its copies before anyone rules, since they'd ignore the rulings. Such a build won't start on the upgraded database. Stop the copies of any other older build too. They'd clear the slack when given just a speed, and answer 500 where this one answers `value_not_listed`.

    export ADMIN_TOKEN=$(openssl rand -hex 16)
    DATABASE_URL=postgres://user:password@localhost/birds tmp/main &

Open a season, and report three sightings. The one in the middle is too vague to say which ring it had.

    api() { curl -sS -X "$1" "127.0.0.1:8080$2" -H "Authorization: Bearer $ADMIN_TOKEN" ${3:+--json "$3"}; echo; }
    api POST /seasons '{"species": "Ivory Gull", "starts_on": "2025-11-01", "ends_on": "2026-03-31"}'
    api PUT /seasons/1/flight '{"max_speed_kmh": 40, "slack_m": 500}'
    api PUT /seasons/1/features/ring '{"kind": "fixed", "values": ["none", "red"]}'
    api POST /seasons/1/sightings '{"seen_at": "2026-01-05T09:00:00Z", "place": {"latitude": 52.96, "longitude": 1.05}, "features": {"ring": "red"}}'
    api POST /seasons/1/sightings '{"seen_at": "2026-01-05T11:00:00Z", "place": {"latitude": 52.93, "longitude": 1.30}}'
    api POST /seasons/1/sightings '{"seen_at": "2026-01-05T15:00:00Z", "place": {"latitude": 52.61, "longitude": 1.74}, "features": {"ring": "none"}}'
    for id in 1 2 3; do api PUT /sightings/$id/status '{"status": "accepted"}'; done
    api GET /seasons/1/count
    api GET /sightings/1/versus/3

The count is two birds, and that's the minimum, since sightings 1 and 3 must be different. If photographs show that the vague one was the second bird, rule so:

    api POST /seasons/1/rulings '{"verdict": "same", "sightings": [2, 3], "reason": "Same notch in the bill"}'

Sightings that `same` rulings join, directly or through others, are one *group*, which stays whole in one chain. Two sightings *clash* if the flight is too far, their features contradict, or a `different` ruling lists both. Two could be one bird exactly when no member of one's group clashes with a member of the other's. A ruling, a speed or a feature that would leave a clash inside a group gets 409 `ruling_conflict`. If another program leaves one there, so does the count, until it's put right. The message names two sightings of the group that clash.

| In a count | Is |
|-|-|
| `birds` | How many chains were found. That many birds can explain the season |
| `chains` | Each bird's sightings, in order of time and then of id. The chains are in that order of their first sightings. Other journeys may be just as possible |
| `total_metres` | The length of those journeys, which is the sum of every `metres_from_previous` |
| `must_be_different` | The ids of sightings of which no two could be one bird |
| `at_least` | How many of those there are |
| `is_minimum` | Whether `birds` equals `at_least`. If not, the fewest possible is from `at_least` to `birds` |
| `sightings`, `rulings`, `flight` | How many sightings are accepted, how many rulings there are, and the speed and slack that were used |

| In a comparison | Is |
|-|-|
| `could_be_one_bird` | Whether their groups are free of clashes with each other |
| `metres`, `seconds`, `is_too_far`, `contradictory_features` | About just the two that were asked about |
| `ruled` | `same` for two sightings of one group, and `different` if such a ruling lists a member of each group. Otherwise it's left out |
| `clash` | With every no, the ids of a member of each group that clash, in the order asked. They're the two themselves if they clash, and otherwise the lowest such pair |

## Routes

Send a token as `Authorization: Bearer …`. A `reviewer` may do all that a `watcher` may, and a `recorder` all that a reviewer may. Lists of seasons, sightings and rulings take `limit` and `after`, which is the last page's `next`. A write can be retried under an `Idempotency-Key`. `GET /healthz` needs no token.

| Route | Role | What it does |
|-|-|-|
| `POST /accounts` | recorder | Adds an account, from `name` and `role` |
| `POST /accounts/:id/token` | recorder | Gives it a new token, and ends the last one that it was given here. ADMIN_TOKEN is unaffected |
| `POST /seasons` | recorder | Opens a season for one species |
| `GET /seasons`, `/seasons/:id`, `/seasons/:id/features` | watcher | Shows seasons, and what can be reported in one |
| `PUT /seasons/:id/flight` | reviewer | Sets the top speed. It may also give `slack_m`, how far apart places may be with no flight, which otherwise stays as it is |
| `PUT /seasons/:id/features/:name` | reviewer | Defines a feature's `values` and its `kind`: `fixed` like a ring, `one_way` through its values like age, or `unreliable`. A value can be dropped once no pending or accepted sighting has it |
| `POST /seasons/:id/sightings` | watcher | Reports `seen_at` and `place`, with any `features` and a `note` |
| `GET /seasons/:id/sightings?status=…`, `/sightings/:id` | watcher | Shows one's own sightings, or to a reviewer everyone's |
| `DELETE /sightings/:id` | watcher | Withdraws one's own pending sighting |
| `PUT /sightings/:id/status` | reviewer | Makes it `accepted`, `rejected` or `pending`. It stays accepted while a ruling lists it, and rejected while one of its values isn't listed |
| `POST /seasons/:id/rulings` | reviewer | Gives a `verdict` of `same` or `different` on 2 to 200 accepted `sightings`, with a `reason` |
| `GET /seasons/:id/rulings` | reviewer | Lists the season's rulings, oldest first |
| `DELETE /rulings/:id` | reviewer | Removes one, whoever made it |
| `GET /seasons/:id/count` | reviewer | Counts the birds |
| `GET /sightings/:id/versus/:other_id` | reviewer | Says whether two sightings could be one bird, and if not, why. Their values have to be listed |

## How it counts

A maximum matching (src/core/matching.stet) gives the fewest chains when only flights tell birds apart, with no slack and no rulings. Vague features and rulings make the problem as hard as graph colouring, so searches of a limited number of steps then look for fewer chains and more distinct sightings. They take each group for one sighting. The searches can still miss the fewest, and `at_least` then shows how far off the count could be. Some seasons need more birds than any set of mutually incompatible sightings can show, and their count is never called the minimum.

Last, a sweep from south to north (src/core/count.stet) replaces the chains if it finds fewer, and the distinct sightings if it finds more. So a season with **no features or rulings, whose sightings are all at one moment and one longitude,** gets the fewest birds and has that called the minimum, whatever its slack and size. That's as far as the promise goes. Any other season with a slack, features or rulings may fall short, even if it's only that its coast runs east to west, or its reports are a minute apart.

The chains are then shortened by *swaps* (src/core/swaps.stet), so that birds don't change places for no reason. In a swap, two chains exchange all the sightings that they have in a span of time, and one of them may have none there. It's made only if it lowers `total_metres`, and leaves both chains possible, neither empty and every group whole. With **up to 200 accepted sightings,** the swapping goes on until no such swap is left, though the result needn't be the shortest of all. With more, it may stop early, after 100 million steps, or about a second. So it takes the longest journeys first, and the spans that are quickest to try. The limit is on steps and not on time, so asking again gives the same journeys.

A full season takes up to about three seconds, with or without 1,000 rulings, or four if both the searches and the swaps run out of steps.

## What's proved, checked and tested

A proof sees the Stet code, and not what a SQL statement does. So the proofs about a count or a comparison start from the sightings, speed, features and rulings that were read, and end at the reply before it's written as JSON. They take the distance between two places as given.

**Checked on every count.** The searches and the swaps aren't proved. Their answer goes through a check, and a wrong one would get a 500 and never be shown. So would a sighting that was read twice, or isn't accepted. It's proved (src/summary.stet) that in any count that's shown:
- Each sighting that was read is in exactly one chain, with its own id, time, place and features, and the chains have nothing else.
- No two sightings in a chain, neighbours or not, need too fast a flight or have contradictory features.
- No count goes against a ruling. Each group is whole in one chain, and no chain has two sightings that a `different` ruling lists.
- The ids in `must_be_different` are of different sightings that were read, and no two could be one bird under the rulings.
- No set of possible journeys that obeys the rulings explains those sightings with fewer than `at_least` birds, and a count is called the minimum exactly when it has that many chains.
- Each `metres_from_previous` is the distance from the stop before, and `total_metres` is the length of the journeys that are shown.
- The swaps didn't change `birds`, `at_least`, `is_minimum` or `must_be_different`, or add to `total_metres`. That's judged against a copy of the answer from before the swaps, and the code that keeps the copy isn't proved.

**Proved.**
- The sweep never leaves more chains or fewer distinct sightings than the searches found.
- A flight is allowed exactly when it doesn't go back in time, and its distance is within the slack plus what the speed covers in that time. A distance is the same both ways.
- Two sightings are put in one group exactly when `same` rulings join them, directly or through others.
- A comparison lists exactly the features that contradict, and says whether the flight is too far. It says `could_be_one_bird` exactly when the two groups have no clash, and its `ruled` and `clash` are as in the table above. Under the same speed, features and rulings, it says yes of any two sightings in a chain, and no of any two that must be different.
- A ruling, a speed or a feature that would leave a clash inside a group is refused. Two parts of that are proved. Each such change has to pass a check, except a feature in a season that has no speed yet. And the search for clashes refuses exactly when two of the sightings that it's given are in one group and clash. That each check runs the search when it should, on the right sightings and rulings, is only tested.
- The check before a count refuses exactly when two of the sightings that were read are in one group and clash, and the two that it finds are such a pair. That the count runs it, and that the message names those two, is only tested.
- A request asks for its season's lock before it adds or reviews a sighting, sets the speed, defines a feature or adds a ruling. It reads the features, the rulings and the quotas only after that. That the lock makes the season's other writers wait is only tested.
- The routes that accept a sighting, set a speed, define a feature, make, list or remove a ruling, count or compare are only for callers that the server library takes for staff. That those are just the reviewers and recorders is only tested.

**Checked by the compiler** (types, the claims in src/main.stet, and package.stet).
- Only ten named handlers write to the database, apart from the library's migrations and its records of retries.
- Unless the caller is a reviewer or a recorder, the code can only ask for their own sightings. That the library then gives just those is only tested.
- Only a reviewer's or a recorder's request can read or change a ruling.
- A route that reports or withdraws a sighting has to ask for the account's daily allowance to be charged. That it's then charged is only tested, by test/flood.py.

**Checked by the database,** at each commit, whichever program made the change.
- A pending or accepted sighting's values are in its season's lists, even if a write forgets the lock.
- Nothing about a sighting can change but its status, and one that's accepted or rejected can't be deleted.
- A ruling lists only its season's accepted sightings, which stay accepted while it does, and it can't be edited. The database doesn't look for clashes, so each count does.

**Checked on every write.** A birdwatcher can only add a sighting as pending, and only delete one that's still pending.

**Only tested.**
- The distance between two places.
- That the searches find good answers, or any. Seasons of up to nine sightings are compared with trying every subset, with and without rulings. A fixed set of invented seasons, of up to 2,000 sightings, get no more birds than made them. Other seasons can get more, as REVIEWS.md shows.
- That a season at one moment and one longitude, with no features or rulings, is called the minimum. Generated ones have up to 400 sightings, and test/full_coast.py checks full ones.
- That a season of up to 200 sightings has no swap left, and that no swap is made which saves nothing. Generated seasons of up to 20 are compared with trying every span, and test/full_swaps.py tries every span in one of 200. It also checks that two full seasons are untangled, one of which runs out of steps.
- The order of the chains, and of sightings at the same moment, and that asking again gives the same journeys.
- That a count reads all of its season's accepted sightings and no other season's, with the current speed, features and rulings, and writes its JSON correctly, and likewise that a comparison reads the two groups. A plain model checks generated runs of small seasons. With code of their own, test/full_season.py checks four full ones, and test/full_rulings.py three that have 1,000 rulings.
- That no reply to a birdwatcher depends on someone else's sighting. The same requests are sent with and without it, and with another in its place. The one exception is a new sighting's id, which shows how many came before. The same is done with and without a ruling.
- That the slack changes only when a reviewer gives one.
- Signing in, the recorder's own routes, the limits, retries, outages, and requests that race.
