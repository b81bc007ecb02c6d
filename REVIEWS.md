# Reviews

## 2027-01-07, at 39615af
Two bugs, both of speed, and both where many people share one large room. I found no way to overbook
a shelter, split or misplace a household, revive a hold whose expiry was recorded, or act out of role.

Times are from `stet run` on four cores and Postgres 15. The same run varied by up to a third.

### Bugs
**1. Rankings time out once a large hall fills, even for a household that other shelters could take.**
- Input: on an empty database, add 500 shelters of 20 rooms, each room with 2 accessible and 18
  standard beds, and an arena of one room with 50,000 standard beds. Floor and toilets are ample.
  Hold 1,000 households of 4 in the arena, then 80 of 200, and then 149 of 200. A minute after each
  batch, send `GET /households/:id/shelters` twice, for a household of 4 that has no reservation.
- Right answer: the ranking, in about the same time however full the arena is. SPEC.md has a
  coordinator ask it "right now", and README.md gives under a second for this many shelters and rooms.
- What it did:

  | People in the arena | Ranking |
  |-|-|
  | 0 | 200 in 0.14 s |
  | 4,000 | 200 in 3.1 s, and in 3.0 s |
  | 20,000 | **504** "the request took too long" at 30 s, and 200 in 27 s |
  | 49,800 | **504** both times, and again once three other rooms were in use |

  A hold in the arena still took 0.11 s. With 16,000 people spread over 500 shelters, a ranking took
  0.15 s. But there too it took 4.5 s at 1,500 holds, in the first minute of holds after an earlier
  exercise had ended, and then recovered by itself.

**2. Emptying 1,000 ordinary households from one hall into another can take over ten seconds.**
- Input: two open shelters, each one room of 500 accessible and 5,000 standard beds, with ample floor
  and toilets. Hold 1,000 households in the first, each with 1 to 7 standard members, and one in five
  with an accessible one too. Close it, and at once send `POST /shelters/:id/empty`.
- Right answer: under ten seconds, as NOTES.md and TICKET.md say of households of ordinary size.
- What it did: the moves succeeded, but the time depends on what the database was used for before.
  - **24.4 s and 22.6 s,** on two databases that had each just run about 270 small exercises in
    two and a half minutes. Those had used about 400 shelters of 1 to 5 rooms, and had all ended.
  - 11.3 s and 9.6 s, after one exercise of 1,000 households in 50 shelters of 20 rooms had ended.
  - 7.7 s and 10.2 s on an empty database.

  Into 50 shelters of 20 rooms, which is the layout that's tested, it took 2.4 s. Bug 1's arena, with
  49,804 people, took 97 s to empty, where README.md gives 24 s for four times as many.

### For the owner to decide
README.md or NOTES.md allows each of these. I saw each happen, and each could hurt a user.
1. **A household that arrives in time can lose its hold while any shelter is being emptied.** During
   an emptying of 8 s, I sent 30 confirmations for another shelter, 1.5 s before their deadlines.
   14 passed, and 16 got `hold_expired`. During the one of 97 s, all 30 got a 503 after 30 s, and
   their holds expired. Should a confirmation count from when it reaches the server?
2. **A hold can read as `expired`, and then as `held` again,** if a longer `hold_seconds` was waiting
   behind an emptying. A coordinator may have told the household that its places are gone.
3. **A wheelchair user is refused beside an empty accessible bed,** once a couple has the floor of a
   room for two that has 1 accessible and 2 standard beds.
4. **A household of over 20 can be scattered.** 20 accessible and 20 standard members got 16 rooms
   where 2 would do, from a hall of 40 + 40 beds with floor for 25, and wards of 40 + 1. And of 1 + 21,
   the wheelchair user slept alone, though the same two rooms had a bed beside them for a relative.
5. **A closed shelter can take any number of new people,** if they're added to a household that's
   there. One of 2 grew to 200.
6. **A ranking calls a household's own shelter unsuitable** if it has the last beds there.

### Also tried, with no fault
- About 19,000 random holds, changes, moves, releases, closings and emptyings, against a separate
  exhaustive search. It checked each refusal's reason, the limits, the choice of rooms up to 20
  members, kept beds at any size, and that no other reservation changed.
- Odd text (NUL, half a surrogate pair, emoji, quotes, blanks), odd numbers, partial PATCHes, bad
  filters and cursors, and a household of 200 with the longest names.
- Strangers, the admin as a manager, and a token that's revoked while its PATCH is being sent.
- Retries with an idempotency key, and a key that's reused for another body, path or account.
- 40 holds at once for the last places, through two copies. Killing a copy during an emptying left
  nothing half done, and the retry finished it.
- A longer `hold_seconds` just after a deadline, which left the hold expired.
- A shelter of 40,000 rooms, where README.md warns of a 500. A ranking and a hold both worked.

Not tried: setting the database's clock back, and a copy that freezes.

## 2027-01-07, at 30728d9
This looks where the review above didn't, and its two bugs are still open. I found two more. Neither
overbooks a shelter or loses a place. Times are on four cores and Postgres 15.

### Bugs
**1. A hold or a change that has been saved gets a 500, because of writes that came after it.**
- Input: one copy of the server. A closed shelter of 1,000 rooms has 1,000 households of 20 accessible
  and 180 standard members, and there are 50 open shelters of 20 rooms. Each of those rooms has 25
  accessible and 190 standard beds, and floor for 210. That's `test/emptying.py largest`, with every
  reservation left as a hold. 24 callers make holds for couples, one after another, each in a small
  shelter of their own. A second after they begin, send `POST /shelters/:id/empty`.
- Right answer: a 201, at once, for each hold that had its turn before the emptying. Rule 9 in
  NOTES.md says that the writes that come after one can't make it fail. NOTES.md lets a request give
  up when it's *behind* a slow write, but these were ahead of it, and had been saved.
- What it did: the emptying took 30.4 s. **8 holds were saved, waited 30 s, and then got a 500,** "it
  may have been done, so check before you try again". Their callers weren't told the reservation,
  beds or deadline, while the holds' time ran. The other 16 got a 503 and weren't saved, as documented.
- A change does the same. I queued these in order: an emptying of 0.7 s, a hold and a change that adds
  one member, the large emptying (35 s), and 39 more holds. The first hold was in the database when
  I looked after 5 s, yet it and the change got that 500 at 30 s. The member had been added.

**2. In a household of over 20, a newcomer can be put alone in a room that the household has just left.**
- Input: a shelter has a hall of 2 accessible and 30 standard beds with floor for 30, and an office of
  1 + 1 with floor for 2. Hold a household of 10 standard members, and then one of 21, which gets 20
  beds in the hall and 1 in the office. Release the first. In one change to the second, `remove` the
  member in the office, and `add` one who needs an accessible bed.
- Right answer: an accessible bed in the hall, with the other 20, none of whom has to change bed.
  NOTES.md says that a household gets one room if any can take it. README.md puts a newcomer in the
  household's "present rooms", and nobody of it is still in the office.
- What it did: **the wheelchair user was put alone in the office,** while the hall had 2 free
  accessible beds and floor for 10 more. This is minor, and if "present rooms" is meant as those before
  the change, it's a matter for the owner instead.

### For the owner to decide
README.md or NOTES.md allows each of these. I saw each happen, and each could hurt a user.
1. **One busy copy that freezes stops writes on every copy, for 30 s or more.** I froze one that had
   16 callers writing. A write to the other copy got a 503 after 30 s, and the next one passed.
   The 3 s in README.md is for each write that has begun, and they add up.
2. **A hold's time runs while it waits for its turn, so a 201 can say `expired`.** I saw that with a
   hold of 1 s, behind an emptying of 2.7 s. Should its time count from when it gets its places?
3. **Setting the database's clock back revives a hold that was only read as expired.** One was then
   confirmed, with a `confirmed_at` before its `held_at`. A hold whose beds had been given to others
   stayed expired. I stood in for the clock by moving every reservation's times 60 s later.

### Also tried, with no fault
- Cutting every database connection four times a second, during 12 callers' changes. With idempotency
  keys, each of 720 was applied exactly once. Without them, none of 645 that were answered "it can't
  be done now" had been saved, and all 537 that got a 200 had. The other 18 said that they may have been.
- During an emptying: a cut connection, a frozen copy, and a caller who hangs up and retries. None
  left it half done. With one write under way, a frozen copy held up the other for 3 s at most.
- Starting this version on a database that ce8ccf0 had filled, with that copy still running.
  Reservations read the same, and could be extended and moved. The old copy couldn't hold in a
  closed shelter, though it said so with a 500.
- A database role with other defaults for dates, intervals and isolation, and a time zone whose
  clocks change during a hold. Deadlines were exact, and 30 holds at once got just the 6 beds.
- 25,000 ordinary households in 500 shelters, with 105,000 places. A ranking took up to 0.3 s, more
  time for every hold 1.8 s, and ending the exercise 6.8 s. Early in the next exercise a ranking took
  1.8 s and then recovered, as the review above saw.
- Emptying 1,000 ordinary households into 500 shelters (2.6 s, or 3.3 s while 8 callers ranked), one
  shelter of 1,000 rooms (4.3 s), and a hotel of 3,000 rooms for two (7.5 s).
- 2,500 holds that had all lapsed in one hall. The next hold there took 0.6 s.
- Cutting floor to exactly what's taken and just under, closing a shelter together with a cut that's
  refused, malformed changes, ten copies of one keyed change at once, and finding references that
  have `+`, `%`, `&` or a newline in them.

Not tried: a connection pooler, a failover to a standby, and a full disk.
