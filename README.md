# Shelter place allocation desk

An HTTP service on Postgres that holds shelter places for whole households during evacuation
exercises, within each shelter's beds, floor space and toilets. Managers set up shelters and
exercises, and can give an exercise's holds more time. Coordinators hold places, and confirm them
before the holds expire. They also change and move households, and empty shelters that have closed.
Observers only read.
NOTES.md has the rules, including those that SPEC.md left open.

## Running it
Postgres 14 or later has to be installed. This serves http://127.0.0.1:8080, on a development database:

    export ADMIN_TOKEN=$(openssl rand -hex 16)
    stet run

`stet release` builds it into out/, to run on the Postgres that `DATABASE_URL` names. It also reads
`HOST`, `PORT` and `HOSTS`, the names that it answers to. Any number of copies can share a database.
Have a health check kill one that freezes, since each write that it has begun holds up the rest for 3 s.
To upgrade, stop the old copies first. Their reads don't wait for a hold's outcome, and a migration
rewrites the table of reservations.

In another shell with the same `ADMIN_TOKEN`:

    call() { curl -s "127.0.0.1:8080$2" -H "Authorization: Bearer $1" ${3:+--json "$3"}; echo; }
    token() { call $ADMIN_TOKEN /accounts "$1" | sed 's/.*"token":"\([^"]*\)".*/\1/'; }
    MIA=$(token '{"name": "Mia", "role": "manager"}')
    COLE=$(token '{"name": "Cole", "role": "coordinator"}')

    call $MIA /exercises '{"name": "River flood", "hold_seconds": 1800}'
    call $MIA /shelters '{"name": "School", "limits": {"area_per_person": 3.5, "toilets": 2, "people_per_toilet": 20}}'
    call $MIA /shelters/1/rooms '{"name": "Gym", "floor_area": 120, "accessible_beds": 4, "standard_beds": 36}'

    call $COLE /exercises/1/households '{"reference": "H-001", "members": [
      {"name": "Ada", "needs_accessible_bed": true}, {"name": "Ben", "needs_accessible_bed": false}]}'
    call $COLE /households/1/shelters
    call $COLE /reservations '{"household_id": 1, "shelter_id": 1}'
    call $COLE /reservations/1/confirm '{}'

## Routes
| Who | Route | Body, or what it does |
|-|-|-|
| Admin | `GET`, `POST /accounts` | `name`, `role`. The reply has the token, which is shown once |
| | `POST`, `DELETE /accounts/:id/token` | Replaces or revokes the token |
| Manager | `POST /exercises` | `name`, `hold_seconds` (1800 if it's left out) |
| | `PATCH /exercises/:id` | `hold_seconds`, for later holds. Live holds get any extra time too |
| | `POST /exercises/:id/end` | Releases all of its reservations |
| | `POST /shelters`, `PATCH /shelters/:id` | `name`, `limits`. A PATCH also takes `closed`, true or false |
| | `POST /shelters/:id/rooms` | `name`, `floor_area` in m², `accessible_beds`, `standard_beds` |
| | `PATCH /rooms/:id` | `name`, `floor_area` |
| | `POST /rooms/:id/beds`, `DELETE /beds/:id` | Adds `accessible_beds` and `standard_beds`, or removes a free bed |
| Coordinator | `POST /exercises/:id/households` | `reference`, `members` |
| | `PUT /households/:id/members` | `members`, which replace the old ones |
| | `POST /reservations` | `household_id`, `shelter_id`. Holds a bed for each member |
| | `POST /reservations/:id/confirm` | The household has arrived |
| | `POST /reservations/:id/release` | It isn't coming, or has left |
| | `POST /reservations/:id/change` | Any of `add` (new members), `remove` (their ids), `update` (members, each with its `id`) and `shelter_id`. All of it happens, or none |
| | `POST /shelters/:id/empty` | Moves a closed shelter's households out, and lists those that `moved` and `stayed` |
| Anyone signed in | `GET /households/:id/shelters` | `suitable` shelters, best first, and `unsuitable` ones with the reason |
| | `GET /exercises`, `/exercises/:id` | |
| | `GET /exercises/:id/households`, `/households/:id` | Filter the list by `reference` |
| | `GET /shelters`, `/shelters/:id`, `/shelters/:id/rooms`, `/rooms/:id/beds` | |
| | `GET /shelters/:id/occupancy` | What's taken and free, room by room |
| | `GET /reservations`, `/reservations/:id` | Filter the list by `exercise_id`, `shelter_id`, `household_id` and `status` |
| Anyone | `GET /healthz` | |

A list has up to 100 `items`, and a `next` to send back as `?after=` if there are more. A reservation
is `held`, `confirmed`, `expired` or `released`. Send an `idempotency-key` header to make a retry safe.

When an exercise's `hold_seconds` changes, each of its reservations that's still `held` has its
`expires_at` moved to its `held_at` plus the new length, if that's later. A hold that has already
expired stays so, and a shorter length only affects later holds.

Suitable shelters are ranked by the fewest rooms that the household would be given, then the most
places left afterward, and then the lowest id.

Emptying takes first the households where someone needs an accessible bed, then the larger, and then
the lower reservation id. Each goes to the shelter that then ranks first for it, or stays if none fits.

A refusal is a 409, with a sentence in `error`. For a hold, its `code` is the first that applies of
`exercise_ended`, `already_placed`, `shelter_closed`, `too_few_accessible_beds`,
`too_few_standard_beds`, `too_little_floor_space` and `too_few_toilets`. For a confirmation it's
`hold_expired` or `already_released`. A change has those two, and then a hold's from `shelter_closed`
on. Emptying an open shelter gets `shelter_open`, and changing an exercise that has ended gets
`exercise_ended`. A refusal saves nothing, except that `hold_expired` records the expiry, and so has
the header `x-partly-done`.

## What waits for what
Writes take turns, apart from confirmations. One that's behind a slow write waits for up to 30 s, and
then gets a 503 with `retry-after`, unsaved. So does a confirmation that has to wait. Changing or
ending an exercise and emptying a shelter have ten minutes. A write that has been saved is answered
at once.

**A confirmation is in time if it reaches the database before the deadline,** which usually takes a few
milliseconds. It doesn't wait for other shelters to be emptied, for other exercises, or for the
writes that are lined up behind those. It can still be made late in these ways:
- Its own reservation is being written: it has been moved by an emptying that's still going on, its
  exercise is being ended or given more time, or another request is moving, releasing or confirming
  it. It then waits for its turn like any write, and is in time if it gets that before the deadline.
- The server is overloaded. A copy runs up to 512 requests at once, counting writes that are waiting,
  and has 16 database connections. Waiting writes and reads take four of those each, at most.

A confirmation that's too late also waits for its turn, to record the expiry.

**A hold that has been shown as expired stays so,** unless the database's clock is set back. So if
its deadline passes while it's being confirmed, changed, released or given more time, every read of
reservations, occupancy or a ranking waits for that write to end. That's milliseconds, unless a whole
exercise is being ended or given more time. Such a wait may begin up to a second before the deadline.

## Which rooms a household gets
A household of **up to 20 members** gets, of all the ways to share it among a shelter's free beds,
one with:
1. the fewest rooms;
2. then the fewest members who need an accessible bed and have nobody of their household in their room;
3. then, if it needs no accessible bed, the fewest rooms where it could use up the floor that such a
   bed depends on.

A larger household fills the room that takes the most of its members, counting only the beds that
they can use, and then does the same with those who are left. If it needs both kinds of bed, that
may take more rooms than it needs, or leave someone alone. A ranking's `rooms` is what a hold would get.

**After a change,** nobody changes bed unless someone needs a new one. If someone does, a household of
up to 20 is placed again as above, with its own places counted as free, and with one more rule between
2 and 3: the fewest members who change bed.

In a larger household, everyone else keeps their bed if those who need one fit around them: in the
rooms where someone keeps a bed, or else in those that it had before the change, or else anywhere in
the shelter. Only if they don't is it all placed again as a hold would be, and those who stay in a
room still keep their beds.

**Managers: to protect an accessible bed,** give its room no more beds than its floor allows, and its
shelter no more beds than its toilets allow. Otherwise people in standard beds can use up the floor
or the toilets, and someone who needs that bed is refused while it's empty. Nobody is moved, and no
household is given an extra room, to prevent that.

## What's proved, checked and tested
**Proved,** given the counts of what's taken and free:
- **A household that's accepted fits.** Each member gets a bed of their own in that shelter, of the
  kind that they need. No room gets more people than its free beds or its floor allow, and the shelter
  no more than its toilets allow (src/allotment.stet). This relies on the check on beds below.
- **A refusal is true.** An open shelter only refuses a household if there's no way to fit it within
  those limits, and gives the first of the four `too_` codes that applies. A closed shelter's reason
  is `shelter_closed`, and its `free_places` is 0 (src/placement.stet).
- **The best rooms are chosen** for a household of up to 20, by the rules under "Which rooms a
  household gets" (src/splitting.stet). That its beds are then in those rooms is only tested.
- **`free_places` is the most people that an open shelter could take.** At each size up to that, some
  mix of needs is accepted, though another mix may be refused.
- **A ranking offers exactly the open shelters that have room,** and lists each other one with its
  reason. It's sorted by `rooms` and then `places_left` (src/suitability.stet). That those two numbers
  are right, and the order of ties, are only tested.

It's also proved that the check for a manager refuses every other role, as do the two for a
coordinator. Each lets its own role in, once the token has been checked (src/access.stet). And before
it writes, a transaction always either asks for its turn or passes the check for a confirmation
(src/main.stet).

**The proofs stop** at the SQL and at the routes. They don't say that a request gets an answer, since
it may still fail, panic or time out. They assume that a shelter's rooms have different ids, which
the database ensures. These are only tested:
- The statements that count what's taken and free.
- That each route passes on what it read, and that a hold or a change saves the beds that were chosen.
- Changing a household: who needs a new bed, that its own places count as free, and that those who
  can keep their own beds do. If only its newcomers are given beds, the proofs cover only them
  (src/changes.stet).
- That a closed shelter counts as open to a household that's already in it. The database checks that
  no other household gets in.
- Emptying: its order, where each household goes, its running count and list of what's free, and
  that it leaves nobody who could be taken (src/emptying.stet).
- That a new length reaches every live hold in its exercise, and changes no bed and nothing in
  another exercise (src/exercises.stet).
- Finding a token's role and whether it's been revoked, and which check each route uses.
- That only one write has the turn at a time, and that one without it only confirms a hold.
- All of "What waits for what" (src/turns.stet and src/deadlines.stet).

**Checked whenever beds are given:** as many free beds were found as were counted, all different,
and of the right room and kind. That nobody else has them is left to the database's rules.

**Checked by the database at every commit** (src/database.stet), whatever the routes do:
- A bed has one person, a room is within its floor space, and a shelter is within its toilets.
- A household has at most one live reservation. That has a bed in its shelter for every member, and
  one that's recorded as ended has none.
- A bed is accessible exactly if its member needs that.
- A reservation begins as a hold, whose deadline is as far off as its exercise says.
- A deadline is never brought forward. It only moves while its reservation is held, and only to its
  `held_at` plus its own exercise's length.
- A hold can only be confirmed, moved, extended or released before its deadline, and only be recorded
  as expired from then on. A confirmation has its true date. An expiry goes by the database's clock
  as it's recorded, and the rest by that clock when the transaction began.
- A move doesn't change a reservation's household, status or dates.
- No reservation begins in a closed shelter, or moves to one.
- A confirmed reservation never expires, one that's recorded as ended stays so, and none is deleted.
- An exercise that has ended stays so, and has no live reservation.

**Also only tested:** that a hold's places show as free from its deadline, before its expiry is
recorded; that nobody is moved for another household; that a refused change leaves everything as it
was; the choice between equally good rooms, and of the rooms for a household of over 20; that
protecting an accessible bed works; retries; that a write which gives up or is refused says truly
whether it saved anything; and that accounts and tokens don't leak.

src/placement.tests compares drawn shelters with a list of every way to use them. In src/scenes/:
- agreement.tests takes generated steps on the server and on a plain model, across three exercises,
  with changes to limits, beds, households and the length of holds, and with moves, closing and
  emptying. It compares each outcome, everyone's bed and deadline, the occupancy and the ranking.
- newcomers.tests draws changes to a household of over 20, and checks which rooms they use.
- races.tests and overlaps.tests race holds against each other, a correction, the removal of a bed, a
  cut in floor or toilets, a change, a move, an emptying and the end of an exercise. They race two
  changes, and a confirmation against the deadline, a release and the end of an exercise. They race a
  new length against a hold, a confirmation, the deadline and other managers.
- holds.tests, moves.tests, emptying.tests and extensions.tests inject faults.
- traffic.tests sends each kind of write to a slow database, while other writes go on, and
  accounts.tests revokes its token while it's being sent.
- doors.tests confirms holds behind each slow write, while other requests fill the server.
  revivals.tests reads a hold in every way while each write that could save it is stuck at the
  deadline, and replies.tests sends each kind of write just ahead of a slow one.
- refusals.tests has each kind of write give up or be refused, and compares its reply with what it saved.
- database.tests sends bad writes around the routes, and roles.tests tries each role on every write.

Through two real copies, test/compete.py races 32 coordinators, test/moves.py races changes and moves,
and test/churn.py races a mix of other writes as holds expire. test/deadlines.py reads holds as they're
confirmed or given more time at their deadlines, and test/replies.py makes holds as an emptying begins.
slow/arrivals.py confirms thirty holds during real emptyings and an ending.

test/largest.py sends the largest requests, and test/busy.py ends an exercise
of 100,000 places while another is in use. On four cores, with 1,000 shelters and 500,000 beds, a
ranking took under half a second, and a hold about a tenth or less. test/ranking.py requires under a
second for 500 shelters of 20 rooms and one of 1,000, where the slowest household took 0.15 s.
One shelter's search can't pause, and took 0.15 s for 20,000 rooms. So from about 35,000 rooms in one
shelter, a household near 20 with mixed needs may pass the server's CPU limit, and get a 500.

slow/arena.py requires under a second to rank 500 shelters and an arena with up to 49,800 people in
one room, which took about a tenth. test/crowds.py requires the same of other requests beside such a
room, while Postgres's statistics mislead it. Both need `psql`.

The scripts in slow/ take over a minute, so `stet test --scripts` leaves them out. To run one, set
`PROGRAM` to the built program, `PORT` to a free port and `DATABASE_URL` to an empty database.

test/emptying.py requires under ten seconds to empty 1,000 households of 1 to 8 into 50 shelters of
20 rooms, which took about 2 s. Larger households take longer, mostly in the database. With 20 in each
it took 6.5 s, and with 200 in each it took 25 s. Other writes wait meanwhile.

test/halls.py requires the same from one hall into another, back and forth and into a crowded arena,
which took about 1.5 s. slow/exercises.py does so in one exercise after another, and slow/histories.py
while Postgres's statistics mislead it. That also limits how many rows are read. The first and last
need `psql`.

test/extending.py gives 1,000 holds more time while another exercise is in use. For 10,000 holds that
took 0.9 s. Any of the exercise's holds that have lapsed have their places freed first, which takes as
long as it does when an exercise ends. Other writes wait meanwhile.
