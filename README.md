# How Many Rare Birds

Twelve reports of a rare gull might be one bird or six. This HTTP service chains the sightings that one bird could have made, using as few chains as it can find. It gives the county recorder each bird's possible journey, and a set of sightings that must be different birds.

## Running it

Build it with `stet build`, and start it on an empty database in Postgres 14 or later. It makes its own tables, and listens on 127.0.0.1:8080 unless HOST or PORT says otherwise. ADMIN_TOKEN is the first recorder's token.

    export ADMIN_TOKEN=$(openssl rand -hex 16)
    DATABASE_URL=postgres://user:password@localhost/birds tmp/main &

Open a season, and report three sightings. The one in the middle is too vague to say which ring it had.

    api() { curl -sS -X "$1" "127.0.0.1:8080$2" -H "Authorization: Bearer $ADMIN_TOKEN" ${3:+--json "$3"}; echo; }
    api POST /seasons '{"species": "Ivory Gull", "starts_on": "2025-11-01", "ends_on": "2026-03-31"}'
    api PUT /seasons/1/flight '{"max_speed_kmh": 40, "slack_m": 500}'
    api PUT /seasons/1/features/ring '{"kind": "fixed", "values": ["none", "red"]}'
    api POST /seasons/1/sightings '{"seen_at": "2026-01-05T09:00:00Z", "place": {"latitude": 52.96, "longitude": 1.05}, "features": {"ring": "red"}}'
    api POST /seasons/1/sightings '{"seen_at": "2026-01-05T11:00:00Z", "place": {"latitude": 52.93, "longitude": 1.30}}'
    api POST /seasons/1/sightings '{"seen_at": "2026-01-05T15:00:00Z", "place": {"latitude": 52.61, "longitude": 1.74}, "features": {"ring": "none"}}'
    for id in 1 2 3; do api PUT /sightings/$id/status '{"status": "accepted"}'; done
    api GET /seasons/1/count
    api GET /sightings/1/versus/3

The count is two birds, and that's the minimum, since sightings 1 and 3 must be different.

| In a count | Is |
|-|-|
| `birds` | How many chains were found. That many birds can explain the season |
| `chains` | Each bird's sightings, in order of time. Other journeys may be just as possible |
| `must_be_different` | The ids of sightings of which no two could be one bird |
| `at_least` | How many of those there are |
| `is_minimum` | Whether `birds` equals `at_least`. If not, the fewest possible is from `at_least` to `birds` |
| `sightings`, `flight` | How many sightings are accepted, and the speed and slack that were used |

## Routes

Send a token as `Authorization: Bearer …`. A `reviewer` may do all that a `watcher` may, and a `recorder` all that a reviewer may. Lists of seasons and sightings take `limit` and `after`, which is the last page's `next`. A write can be retried under an `Idempotency-Key`. `GET /healthz` needs no token.

| Route | Role | What it does |
|-|-|-|
| `POST /accounts` | recorder | Adds an account, from `name` and `role` |
| `POST /accounts/:id/token` | recorder | Gives it a new token, and ends the last one that it was given here. ADMIN_TOKEN is unaffected |
| `POST /seasons` | recorder | Opens a season for one species |
| `GET /seasons`, `/seasons/:id`, `/seasons/:id/features` | watcher | Shows seasons, and what can be reported in one |
| `PUT /seasons/:id/flight` | reviewer | Sets the top speed, and how far apart places may be with no flight |
| `PUT /seasons/:id/features/:name` | reviewer | Defines a feature's `values` and its `kind`: `fixed` like a ring, `one_way` through its values like age, or `unreliable` |
| `POST /seasons/:id/sightings` | watcher | Reports `seen_at` and `place`, with any `features` and a `note` |
| `GET /seasons/:id/sightings?status=…`, `/sightings/:id` | watcher | Shows one's own sightings, or to a reviewer everyone's |
| `DELETE /sightings/:id` | watcher | Withdraws one's own pending sighting |
| `PUT /sightings/:id/status` | reviewer | Makes it `accepted`, `rejected` or `pending` |
| `GET /seasons/:id/count` | reviewer | Counts the birds |
| `GET /sightings/:id/versus/:other_id` | reviewer | Says whether two sightings could be one bird, and if not, why |

## How it counts

A maximum matching (src/core/matching.stet) gives the fewest chains when only flights tell birds apart, and there's no slack. Vague features make the problem as hard as graph colouring, so searches of a limited number of steps then look for fewer chains and more distinct sightings. A full season takes up to about three seconds. The searches can still miss the fewest, and `at_least` then shows how far off the count could be. Some seasons need more birds than any set of mutually incompatible sightings can show, and their count is never called the minimum.

## What's proved, checked and tested

A proof sees the Stet code, and not what a SQL statement does. So the proofs about a count or a comparison start from the sightings, speed and features that were read, and end at the reply before it's written as JSON. They take the distance between two places as given.

**Checked on every count.** The searches aren't proved. Their answer goes through a check, and a wrong one would get a 500 and never be shown. So would a sighting that was read twice, or isn't accepted. It's proved (src/summary.stet) that in any count that's shown:
- Each sighting that was read is in exactly one chain, with its own id, time, place and features, and the chains have nothing else.
- No two sightings in a chain, neighbours or not, need too fast a flight or have contradictory features.
- The ids in `must_be_different` are of different sightings that were read, and no two could be one bird.
- No set of possible journeys explains those sightings with fewer than `at_least` birds, and a count is called the minimum exactly when it has that many chains.

**Proved.**
- A flight is allowed exactly when it doesn't go back in time, and its distance is within the slack plus what the speed covers in that time. A distance is the same both ways.
- A comparison lists exactly the features that contradict, says whether the flight is too far, and says `could_be_one_bird` exactly when it has neither reason. Under the same speed and features, it says yes of any two sightings in a chain, and no of any two that must be different.
- A request has called `seasons.lock` on a season before it adds or reviews a sighting there, or defines a feature. Those three handlers read the features and the quotas only after that. That it locks that season's row, and makes others wait, is only tested.
- The routes that accept a sighting, set a speed, define a feature, count or compare are for staff alone. That the library's staff are our reviewers and recorders is only tested.

**Checked by the compiler** (types, the claims in src/main.stet, and package.stet).
- Only eight named handlers write to the database, apart from the library's migrations and its records of retries.
- There are two ways to a sighting. One takes a reviewer, and the other is proved to ask the library for the caller's own rows. That the library then gives only those is only tested.
- The rows that a birdwatcher can change take a `Reporter` (src/access.stet). That the library only gives a route one after charging the account's daily allowance is only tested, by test/flood.py.

**Checked by the database,** at each commit, whichever program made the change.
- A sighting's values stay in its season's lists, even if a write forgets the lock.
- Nothing about a sighting can change but its status, and one that's accepted or rejected can't be deleted.

**Checked on every write.** With the rows that a birdwatcher is given, a route can only add a pending sighting or delete one.

**Only tested.**
- The distance between two places.
- That the searches find good answers, or any. Seasons of up to nine sightings are compared with trying every subset. Invented seasons of up to 2,000 get no more birds than made them.
- That a count reads all of its season's accepted sightings and no other season's, with the current speed and features, and writes its JSON correctly. A plain model checks generated runs of small seasons. test/full_season.py checks four full ones with code of its own.
- That no reply to a birdwatcher depends on someone else's sighting. The same requests are sent with and without it, and with another in its place. The one exception is a new sighting's id, which shows how many came before.
- Signing in, the recorder's own routes, the limits, retries, outages, and requests that race.
