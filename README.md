# Shelter place allocation desk

An HTTP service on Postgres that holds shelter places for whole households during evacuation
exercises, within each shelter's beds, floor space and toilets. Managers set up shelters and
exercises. Coordinators hold places, and confirm them before the holds expire. Observers only read.
NOTES.md has the rules, and the choices that SPEC.md left open.

## Running it
Postgres 14 or later has to be installed. This serves http://127.0.0.1:8080, on a development database:

    export ADMIN_TOKEN=$(openssl rand -hex 16)
    stet run

`stet release` builds it into out/, to run on the Postgres that `DATABASE_URL` names. It also reads
`HOST`, `PORT` and `HOSTS`, the names that it answers to. Any number of copies can share a database.

In another shell with the same `ADMIN_TOKEN`:

    call() { curl -s "127.0.0.1:8080$2" -H "Authorization: Bearer $1" ${3:+--json "$3"}; echo; }
    token() { call $ADMIN_TOKEN /accounts "$1" | sed 's/.*"token":"\([^"]*\)".*/\1/'; }
    MIA=$(token '{"name": "Mia", "role": "manager"}')
    COLE=$(token '{"name": "Cole", "role": "coordinator"}')

    call $MIA /exercises '{"name": "River flood", "hold_seconds": 1800}'
    call $MIA /shelters '{"name": "School", "limits": {"area_per_person": 3.5, "toilets": 2, "people_per_toilet": 20}}'
    call $MIA /shelters/1/rooms '{"name": "Gym", "floor_area": 120, "accessible_beds": 4, "standard_beds": 36}'

    call $COLE /exercises/1/households '{"reference": "H-001", "members": [
      {"name": "Ada", "needs_accessible_bed": true}, {"name": "Ben", "needs_accessible_bed": false}]}'
    call $COLE /households/1/shelters
    call $COLE /reservations '{"household_id": 1, "shelter_id": 1}'
    call $COLE /reservations/1/confirm '{}'

## Routes
| Who | Route | Body, or what it does |
|-|-|-|
| Admin | `GET`, `POST /accounts` | `name`, `role`. The reply has the token, which is shown once |
| | `POST`, `DELETE /accounts/:id/token` | Replaces or revokes the token |
| Manager | `POST /exercises` | `name`, `hold_seconds` (1800 if it's left out) |
| | `POST /exercises/:id/end` | Releases all of its reservations |
| | `POST /shelters`, `PATCH /shelters/:id` | `name`, `limits` |
| | `POST /shelters/:id/rooms` | `name`, `floor_area` in m², `accessible_beds`, `standard_beds` |
| | `PATCH /rooms/:id` | `name`, `floor_area` |
| | `POST /rooms/:id/beds`, `DELETE /beds/:id` | Adds `accessible_beds` and `standard_beds`, or removes a free bed |
| Coordinator | `POST /exercises/:id/households` | `reference`, `members` |
| | `PUT /households/:id/members` | `members`, which replace the old ones |
| | `POST /reservations` | `household_id`, `shelter_id`. Holds a bed for each member |
| | `POST /reservations/:id/confirm` | The household has arrived |
| | `POST /reservations/:id/release` | It isn't coming, or has left |
| Anyone signed in | `GET /households/:id/shelters` | `suitable` shelters, best first, and `unsuitable` ones with the reason |
| | `GET /exercises`, `/exercises/:id` | |
| | `GET /exercises/:id/households`, `/households/:id` | Filter the list by `reference` |
| | `GET /shelters`, `/shelters/:id`, `/shelters/:id/rooms`, `/rooms/:id/beds` | |
| | `GET /shelters/:id/occupancy` | What's taken and free, room by room |
| | `GET /reservations`, `/reservations/:id` | Filter the list by `exercise_id`, `shelter_id`, `household_id` and `status` |
| Anyone | `GET /healthz` | |

A list has up to 100 `items`, and a `next` to send back as `?after=` if there are more. A reservation
is `held`, `confirmed`, `expired` or `released`. Send an `idempotency-key` header to make a retry safe.

Suitable shelters are ranked by the fewest rooms that the household would be given, then the most
places left afterward, and then the lowest id.

A refusal is a 409, with a sentence in `error`. For a hold, its `code` is the first that applies of
`exercise_ended`, `already_placed`, `too_few_accessible_beds`, `too_few_standard_beds`,
`too_little_floor_space` and `too_few_toilets`. For a confirmation it's `hold_expired` or
`already_released`.

## What's proved, checked and tested
**Proved,** of the decision in src/placement.stet, given the counts of what's taken and free:
- A household that's accepted has a bed of the right kind counted for every member. No room is given
  more people than its free beds or its floor allow, and the shelter no more than its toilets allow.
- A household is only refused if there's no way to share it among the rooms within those limits, and
  the reason that's given is true.

Reading those counts from the database, and turning the decision into particular beds, are only tested.

**Checked by the database at every commit** (src/database.stet), whatever the routes do:
- A bed has one person, a room is within its floor space, and a shelter is within its toilets.
- A household has at most one live reservation. That has a bed in its shelter for every member, and
  one that's recorded as ended has none.
- A bed is accessible exactly if its member needs that.
- A deadline never moves, a confirmation is dated before it, a confirmed reservation never expires,
  and one that's recorded as ended stays so.

**Only tested:** that a hold lapses at its deadline, the roles, the ranking and the choice of rooms,
ending an exercise, and retries. The scenes in src/scenes/ include races, injected faults and a
comparison with a plain model. test/compete.py races 32 coordinators through two real copies, and
test/largest.py sends the largest requests. On four cores, with 1,000 shelters and 500,000 beds, a
ranking took under half a second, and a hold under a tenth.
