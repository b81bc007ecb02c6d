# Notes

## Open questions
None.

## Rules that must always hold
1. A shelter never takes more people than its beds, each room's floor space or its toilets allow,
   counting the holds and confirmed places of every exercise, even when coordinators compete.
2. A household is never split between shelters, placed in part, or placed twice.
3. An accessible bed only goes to someone recorded as needing one, and they never get another kind.
4. A household is never turned away from an open shelter that could take it, however it has to be
   split among rooms, and a refusal says why. For a change, its own places count as free.
5. A hold expires at the instant of `expires_at` by the database's clock, unless a write was in time
   for it. All of its places are then free at once, and nothing brings it back, not even a longer
   `hold_seconds`. Once any reply has shown it as expired, or its places as free, it stays so, unless
   the clock is set back before a write has recorded the expiry.
6. A household that was confirmed in time has places until it's released or its exercise ends. A
   confirmation that's sent a second before its deadline is in time, even while another shelter is
   being emptied, or another exercise is being ended or given more time.
7. An exercise that has ended stays so, and has no live reservation.
8. Only the admin hands out accounts, only managers set up and close shelters and say how long holds
   last, only coordinators reserve and move households, and observers change nothing. An account's
   role never changes, and a coordinator can't choose or change a deadline.
9. However long a write takes, those that come after it can't make it fail, or delay its reply once
   it's saved. One that gives up waiting, or is refused, has saved nothing, and its reply says so. The
   exception is `hold_expired`, which records the expiry and has the header `x-partly-done`, unless
   it answers a change that's repeated with its key.
10. Once the admin has been told that a token is revoked or replaced, no write is saved with it. A
    read that was under way may still be answered.
11. Whenever anyone in a household of up to 20 needs a new bed, all of it is placed in a way that has:
    1. the fewest rooms;
    2. then the fewest members who need an accessible bed and have nobody of it in their room;
    3. then the fewest members who change bed;
    4. then, if it needs no accessible bed, the fewest *tight* rooms. A room is tight if it has a free
       bed of each kind, and floor for someone but not for all of its free beds.
12. If nobody needs a new bed, nobody changes bed, even if fewer rooms would now do. Nor does anyone
    in a household of over 20, if those who need a bed fit around them. They go first to the rooms
    where someone of it keeps a bed, or else to those that it had before the change, or else anywhere
    in the shelter.
13. A change or a move gets all of its new places or keeps exactly the old ones, even when coordinators
    compete, and never alters a reservation's status or dates. Nobody is moved for another household.
14. No household is held in a closed shelter, or moved to one. Those already there keep their places,
    and can grow there.
15. Emptying a shelter leaves nobody behind whom an open shelter could still take, and nobody sees it
    half done. For 1,000 households of ordinary size it takes under ten seconds, however the shelters
    were used before.
16. A deadline is never brought forward, and a reservation that has been confirmed or has ended keeps
    its dates. A new `hold_seconds` moves the deadline of each of its exercise's live holds at once, to
    `held_at` plus that length if that's later. It moves nobody, and alters nothing in another exercise.

## Other rules
- If several rooms would each take a whole household equally well, it gets the one with the fewest
  places free, and then the lowest id. Between equally good splits, the rooms that could take the
  most of it fill first. In a room, it gets the lowest-numbered free beds. So the same shelter in the
  same state always gives the same answer.
- A household of over 20 fills the room that takes the most of those still without a bed, again and
  again, counting only the beds that they can use. Ties go away from a tight room as in rule 11, then
  to the smallest that takes them all, and then by id. If it needs both kinds of bed, that may use more
  rooms than it needs, or leave someone alone. It's placed again in this way if rule 12 finds no space.
- A member needs a new bed if they're new, if their need changes, or if the household moves. Others who
  stay in their room keep their beds. If only some of those in a room can stay, the lowest ids do.
- Emptying takes first the households where someone needs an accessible bed, then the larger, and then
  the lower reservation id. Each goes to the shelter that then ranks first for it, or stays if none fits.
- Emptying a shelter leaves it closed. A hold that had expired when it began is in neither of the
  reply's lists. One that expires meanwhile is listed, and is expired wherever it ends up.
- A write that waits for its turn is in time for a hold if it gets that before the deadline. If the
  deadline passes while the hold is being confirmed, changed, released or given more time, reads of
  reservations, occupancy and rankings wait for the outcome, from up to a second before it.
- A reservation that has ended no longer shows its beds, and releasing it changes nothing and isn't an
  error. A change to it is refused for having ended, whichever members or shelter it names.
- A household can hold again once its reservation has ended. Until then, its own places count as taken
  when shelters are ranked for it.
- A change that asks for nothing is accepted.
- An idempotency key belongs to the account that sent it, and a refusal that saves nothing doesn't use
  it up. A repeat that succeeds has the header `x-already-done`.
- A closed shelter's occupancy still counts each room's free beds, though its `free_places` is 0.
- New beds are numbered on from their room's highest, with the accessible ones first.
- A shelter's name, a room's name in its shelter, and a household's reference in its exercise are
  each unique, compared exactly as they're written.
