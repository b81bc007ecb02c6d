# Shelter place allocation desk

This HTTP service holds shelter places for whole households during evacuation exercises, within each
shelter's beds, floor space and toilets. It keeps its data in Postgres.

Managers set up shelters and exercises. A coordinator finds a shelter for a household, holds a bed
there for each member, and confirms the hold when they arrive, before it expires. Coordinators also
change and move households, and empty shelters that have closed. Observers only read.
NOTES.md has the exact rules, such as which rooms a household gets.

## Placing a household
With Postgres 14 or later installed, this serves http://127.0.0.1:8080 on a new development database:

    export ADMIN_TOKEN=only-for-trying-it-out
    stet run

Once it's listening, make two accounts and set up a shelter from another shell:

    ADMIN_TOKEN=only-for-trying-it-out
    call() { curl -s "127.0.0.1:8080$2" -H "Authorization: Bearer $1" ${3:+--json} ${3:+"$3"}; echo; }
    token() { call $ADMIN_TOKEN /accounts "$1" | sed 's/.*"token":"\([^"]*\)".*/\1/'; }
    MIA=$(token '{"name": "Mia", "role": "manager"}')
    COLE=$(token '{"name": "Cole", "role": "coordinator"}')

    call $MIA /exercises '{"name": "River flood", "hold_seconds": 1800}'
    call $MIA /shelters '{"name": "School", "limits": {"area_per_person": 3.5, "toilets": 2, "people_per_toilet": 20}}'
    call $MIA /shelters/1/rooms '{"name": "Gym", "floor_area": 120, "accessible_beds": 4, "standard_beds": 36}'

Then record a household, rank the shelters for it, hold its places and confirm that it has arrived:

    call $COLE /exercises/1/households '{"reference": "H-001", "members": [
      {"name": "Ada", "needs_accessible_bed": true}, {"name": "Ben", "needs_accessible_bed": false}]}'
    call $COLE /households/1/shelters
    call $COLE /reservations '{"household_id": 1, "shelter_id": 1}'
    call $COLE /reservations/1/confirm '{}'

The last reply has `"status":"confirmed"`, with Ada in the accessible bed 1 and Ben in bed 5.

For real use, `stet release` builds the program into out/. Give it a `DATABASE_URL` and a random
`ADMIN_TOKEN` of at least 16 bytes. It also reads `HOST`, `PORT` and `HOSTS`, the names that it answers
to. Any number of copies can share a database. Stop the old ones before you upgrade, and have a health
check kill one that freezes, since each write that it has begun holds up the rest for 3 s.

## Routes
| Who | Route | Body, or what it does |
|-|-|-|
| Admin | `GET`, `POST /accounts` | `name`, `role`. The reply has the token, which is shown once |
| | `POST`, `DELETE /accounts/:id/token` | Replaces or revokes the token |
| Manager | `POST /exercises` | `name`, `hold_seconds` (1800 if it's left out) |
| | `PATCH /exercises/:id` | Only `hold_seconds`, for later holds. Live holds get any extra time too |
| | `POST /exercises/:id/end` | Releases all of its reservations |
| | `POST /shelters`, `PATCH /shelters/:id` | `name`, `limits`. Only a PATCH takes `closed`, true or false |
| | `POST /shelters/:id/rooms` | `name`, `floor_area` in m², `accessible_beds`, `standard_beds` |
| | `PATCH /rooms/:id` | `name`, `floor_area` |
| | `POST /rooms/:id/beds`, `DELETE /beds/:id` | Adds `accessible_beds` and `standard_beds`, or removes a free bed |
| Coordinator | `POST /exercises/:id/households` | `reference`, `members` |
| | `PUT /households/:id/members` | `members`, which replace the old ones if it has no live reservation |
| | `POST /reservations` | `household_id`, `shelter_id`. Holds a bed for each member |
| | `POST /reservations/:id/confirm` | The household has arrived |
| | `POST /reservations/:id/release` | It isn't coming, or has left |
| | `POST /reservations/:id/change` | Any of `add` (new members), `remove` (their ids), `update` (members, each with its `id`) and `shelter_id`. All of it happens, or none |
| | `POST /shelters/:id/empty` | Moves a closed shelter's households out, and lists those that `moved` and `stayed` |
| Anyone signed in | `GET /households/:id/shelters` | `suitable` shelters, best first, and `unsuitable` ones with the reason |
| | `GET /exercises`, `/exercises/:id` | |
| | `GET /exercises/:id/households`, `/households/:id` | Filter the list by `reference` |
| | `GET /shelters`, `/shelters/:id`, `/shelters/:id/rooms`, `/rooms/:id/beds` | |
| | `GET /shelters/:id/occupancy` | What's taken and free, room by room |
| | `GET /reservations`, `/reservations/:id` | Filter the list by `exercise_id`, `shelter_id`, `household_id` and `status` |
| Anyone | `GET /healthz` | |

A reservation is live while it's `held` or `confirmed`, and ends as `expired` or `released`. Suitable
shelters are ranked by the fewest `rooms` that a hold would use, then the most `places_left`, and then
the lowest id. A PATCH keeps the fields that it leaves out.

A list has up to 100 `items`, or fewer if you pass a `limit` from 1 to 100. If there are more, it has a
`next` to send back as `?after=`.

Send an `idempotency-key` header to make a retry safe. A repeated hold or change shows the reservation
as it is by then. Confirming and releasing ignore the key, since doing either twice changes nothing.

## Refusals
A bad request gets a 400, a missing token a 401, the wrong role a 403 and an unknown id a 404. Other
refusals are a 409, with a sentence in `error`. Its `code` is the first of these that applies:

| Request | Codes |
|-|-|
| A hold | `exercise_ended`, `already_placed`, `shelter_closed`, `too_few_accessible_beds`, `too_few_standard_beds`, `too_little_floor_space`, `too_few_toilets` |
| A confirmation | `hold_expired`, `already_released` |
| A change | Those two, and then a hold's from `shelter_closed` on |
| Replacing a household's members | `exercise_ended`, `already_placed` |
| Recording a household | `exercise_ended`, `reference_taken` |
| A ranking, or changing an exercise | `exercise_ended` |
| Emptying a shelter | `shelter_open` |
| Naming a shelter or a room | `name_taken` |
| Removing a bed | `bed_taken` |
| Using a key again for another request | `key_reused` |

Lowering floor space or toilets below what's already reserved gets a 409 too.

## Limits
A name or a reference has 1 to 100 characters, and can't be blank. A household has 1 to 200 members,
and a hold lasts from a second to 30 days. An area is 0.01 to 1,000,000 m², with at most two decimal
places. A shelter has up to 10,000 toilets, each for up to 10,000 people. One request adds up to 5,000
beds of each kind. From about 35,000 rooms in one shelter, placing a household of near 20 may get a 500.

**Writes take turns.** One that's behind a slow write waits for up to 30 s, and then gets a 503 with
`retry-after`. Changing or ending an exercise and emptying a shelter are the slow ones, and have ten
minutes. Ending takes about 6 s for each 100,000 places, and emptying 1,000 households takes from 2 s
to 25 s, depending on their size. A hold's time runs while it waits for its turn, so a very short one
may come back already expired.

**A confirmation usually doesn't wait,** and is in time if it reaches the database before the deadline.
It does wait for its turn if it's too late, or if another write is changing its own reservation, as an
emptying may. It can also be delayed if a copy of the server already has 512 requests under way.

**To protect an accessible bed,** give its room no more beds than its floor allows, and its shelter no
more than its toilets allow. Otherwise others can use up the floor or the toilets, and someone who
needs that bed is refused while it's empty.

## What's proved
These are proved, given the counts of what's taken and free, and that rooms have different ids. The
proofs don't cover the SQL, and don't say that a request gets an answer.
- A household that's accepted fits. Each member gets a bed of their own in that shelter, of the kind
  that they need, within each room's beds and floor and the shelter's toilets. This relies on a check
  on every call that the beds found are all different, and match the counts.
- An open shelter only refuses a household if there's no way to fit it, and gives the first `too_` code
  that applies. A closed one gives `shelter_closed`.
- A household of up to 20 gets the best rooms, by the four preferences in rule 11 of NOTES.md.
- `free_places` is the most people that a shelter could take, if they needed the kinds of bed that it has.
- A ranking offers exactly the open shelters that have room, sorted by `rooms` and then `places_left`,
  and lists each other one with its reason.
- The checks for a manager and for a coordinator refuse every other role, and let their own in once its
  token has been checked.
- Before a request writes, it has asked for its turn or passed the check for a confirmation.

## What the database checks
Whatever the routes do, Postgres refuses a commit that would break one of these (src/schema/):
- A bed has one person, a room is within its floor space, and a shelter is within its toilets.
- A bed is accessible exactly if its member needs that.
- A household has at most one live reservation, with a bed in its shelter for every member. One that's
  recorded as ended has no beds, and stays ended. None is deleted.
- A reservation begins as a hold, for as long as its exercise says. Its deadline only moves later, while
  it's held, and to match its exercise's length.
- A hold is only confirmed, moved, extended or released by a write that began before its deadline, and
  only expires from then on. A confirmation has its true date, and never expires.
- No reservation begins in a closed shelter or moves to one, and a move changes nothing else about it.
- An exercise that has ended stays so, and has no live reservation.

## What's only tested
Everything else is only tested, by comparing the server with a plain model, racing requests against
each other and injecting faults. `stet test --scripts` runs those tests. In particular, these aren't proved:
- The counts of what's taken and free are right, and a hold's places show as free from its deadline.
- Each route passes on what it read, and saves beds in the rooms that were chosen.
- Ties between rooms are broken as NOTES.md says, and a household of over 20 gets the rooms that it should.
- A ranking's `rooms` and `places_left` are right, and so is the order of its ties.
- A change finds who needs a new bed, lets the others keep theirs, and leaves everything as it was if
  it's refused.
- An emptying sends each household where it should, and leaves nobody who could be taken.
- A new `hold_seconds` reaches every live hold in its exercise, and nothing else.
- Each route checks for the right role, a revoked token stops working, and accounts and tokens don't leak.
- Writes take turns, a retry is safe, a reply says truly whether anything was saved, and a hold that was
  shown as expired stays so.
- The advice on protecting an accessible bed works.
- Ranking 500 shelters takes under a second, and emptying 1,000 ordinary households under ten.
