# Reviews

## 2027-01-07, at 39615af
Two bugs, both of speed, and both where many people share one large room. I found no way to overbook
a shelter, split or misplace a household, revive a hold whose expiry was recorded, or act out of role.

Times are from `stet run` on four cores and Postgres 15. The same run varied by up to a third.

### Bugs
**1. Rankings time out once a large hall fills, even for a household that other shelters could take.**
- Input: on an empty database, add 500 shelters of 20 rooms, each room with 2 accessible and 18
  standard beds, and an arena of one room with 50,000 standard beds. Floor and toilets are ample.
  Hold 1,000 households of 4 in the arena, then 80 of 200, and then 149 of 200. A minute after each
  batch, send `GET /households/:id/shelters` twice, for a household of 4 that has no reservation.
- Right answer: the ranking, in about the same time however full the arena is. SPEC.md has a
  coordinator ask it "right now", and README.md gives under a second for this many shelters and rooms.
- What it did:

  | People in the arena | Ranking |
  |-|-|
  | 0 | 200 in 0.14 s |
  | 4,000 | 200 in 3.1 s, and in 3.0 s |
  | 20,000 | **504** "the request took too long" at 30 s, and 200 in 27 s |
  | 49,800 | **504** both times, and again once three other rooms were in use |

  A hold in the arena still took 0.11 s. With 16,000 people spread over 500 shelters, a ranking took
  0.15 s. But there too it took 4.5 s at 1,500 holds, in the first minute of holds after an earlier
  exercise had ended, and then recovered by itself.

**2. Emptying 1,000 ordinary households from one hall into another can take over ten seconds.**
- Input: two open shelters, each one room of 500 accessible and 5,000 standard beds, with ample floor
  and toilets. Hold 1,000 households in the first, each with 1 to 7 standard members, and one in five
  with an accessible one too. Close it, and at once send `POST /shelters/:id/empty`.
- Right answer: under ten seconds, as NOTES.md and TICKET.md say of households of ordinary size.
- What it did: the moves succeeded, but the time depends on what the database was used for before.
  - **24.4 s and 22.6 s,** on two databases that had each just run about 270 small exercises in
    two and a half minutes. Those had used about 400 shelters of 1 to 5 rooms, and had all ended.
  - 11.3 s and 9.6 s, after one exercise of 1,000 households in 50 shelters of 20 rooms had ended.
  - 7.7 s and 10.2 s on an empty database.

  Into 50 shelters of 20 rooms, which is the layout that's tested, it took 2.4 s. Bug 1's arena, with
  49,804 people, took 97 s to empty, where README.md gives 24 s for four times as many.

### For the owner to decide
README.md or NOTES.md allows each of these. I saw each happen, and each could hurt a user.
1. **A household that arrives in time can lose its hold while any shelter is being emptied.** During
   an emptying of 8 s, I sent 30 confirmations for another shelter, 1.5 s before their deadlines.
   14 passed, and 16 got `hold_expired`. During the one of 97 s, all 30 got a 503 after 30 s, and
   their holds expired. Should a confirmation count from when it reaches the server?
2. **A hold can read as `expired`, and then as `held` again,** if a longer `hold_seconds` was waiting
   behind an emptying. A coordinator may have told the household that its places are gone.
3. **A wheelchair user is refused beside an empty accessible bed,** once a couple has the floor of a
   room for two that has 1 accessible and 2 standard beds.
4. **A household of over 20 can be scattered.** 20 accessible and 20 standard members got 16 rooms
   where 2 would do, from a hall of 40 + 40 beds with floor for 25, and wards of 40 + 1. And of 1 + 21,
   the wheelchair user slept alone, though the same two rooms had a bed beside them for a relative.
5. **A closed shelter can take any number of new people,** if they're added to a household that's
   there. One of 2 grew to 200.
6. **A ranking calls a household's own shelter unsuitable** if it has the last beds there.

### Also tried, with no fault
- About 19,000 random holds, changes, moves, releases, closings and emptyings, against a separate
  exhaustive search. It checked each refusal's reason, the limits, the choice of rooms up to 20
  members, kept beds at any size, and that no other reservation changed.
- Odd text (NUL, half a surrogate pair, emoji, quotes, blanks), odd numbers, partial PATCHes, bad
  filters and cursors, and a household of 200 with the longest names.
- Strangers, the admin as a manager, and a token that's revoked while its PATCH is being sent.
- Retries with an idempotency key, and a key that's reused for another body, path or account.
- 40 holds at once for the last places, through two copies. Killing a copy during an emptying left
  nothing half done, and the retry finished it.
- A longer `hold_seconds` just after a deadline, which left the hold expired.
- A shelter of 40,000 rooms, where README.md warns of a 500. A ranking and a hold both worked.

Not tried: setting the database's clock back, and a copy that freezes.
