# Notes

## Open questions
None.

## Rules that must always hold
1. A shelter never takes more people than its beds, its floor space or its toilets allow, counting
   holds and confirmed places together, even when coordinators compete for the last spots.
2. A household is never split between shelters, placed in part, or placed twice.
3. An accessible bed only goes to someone recorded as needing one, and they never get another kind.
4. A household is never turned away from an open shelter that could take it, however it has to be
   split, and a refusal says why. For a change, its own places count as free.
5. When a hold expires, all of its places are free at once, and nothing brings it back. Once any
   reply has shown it as expired, or its places as free, it stays so, unless the clock is set back.
6. A household that was confirmed in time has places until it's released or its exercise ends. A
   confirmation that's sent a second before its deadline is in time, even while another shelter is
   being emptied, or another exercise is being ended or given more time.
7. An exercise that has ended stays so, and has no live reservation.
8. Only managers set up and close shelters and say how long holds last, only coordinators reserve
   and move households, and observers change nothing. A coordinator can't choose or change a deadline.
9. However long a write takes, those that come after it can't make it fail. Once it has been saved,
   it gets its reply without waiting for them.
10. Once the admin has been told that a token is revoked or replaced, no write is saved with it.
11. Whenever a household of up to 20 is given a new bed, it gets no more rooms than it needs in its
    shelter.
12. Someone in it who needs an accessible bed is then only left alone if no way with that few rooms
    leaves fewer alone. After that, as few of its members as possible change bed.
13. If nobody needs a new bed, nobody changes bed, even if fewer rooms would now do. Nor does anyone
    in a household of over 20, if those who need a bed fit around them. They go first to the rooms
    where someone of it keeps a bed, then to a room that the same change has emptied, and then to the
    rest of the shelter.
14. A change or a move never costs a household its places. It gets all the new ones or keeps exactly
    the old ones, even when coordinators compete.
15. Changing one household never moves another, and never alters a reservation's status or dates.
16. No household is held in a closed shelter, or moved to one. Those already there keep their places.
17. Emptying a shelter leaves nobody behind whom an open shelter could still take, and nobody sees
    it half done.
18. A deadline that a household has been given is never brought forward, and a reservation that has
    been confirmed or has ended keeps its dates.
19. Changing how long an exercise's holds last moves nobody to another bed, and alters nothing in
    another exercise. All of its live holds get the extra time at once.
20. A write that gives up while it waits behind another has saved nothing, and its reply says so. Nor
    does a refusal save anything, or have `x-partly-done`, unless it's `hold_expired`.
21. Emptying 1,000 households of ordinary size takes under ten seconds, however the shelters were used
    before. Larger ones may take longer.

## Other rules
- Exercises share shelters, so the live reservations of every exercise count against one.
- Floor space is counted by room, so spare floor in the hall doesn't let more people sleep in the
  office. Toilets are counted by shelter.
- A household is refused if a member needs an accessible bed and only standard ones are free.
- The roles don't overlap: a manager can't reserve, and a coordinator can't set up shelters.
- Lowering a limit below what's already reserved is refused, and nobody loses a place. A coordinator
  has to release households first.
- Everyone who is signed in can read everything but the accounts, including members' names and needs.
- Only the admin, whose token is a setting, hands out accounts. An account's role never changes.
  A read that was under way when its token was revoked may still be answered.
- Time is the database's. A hold has expired from the instant of `expires_at`, unless a write was in
  time for it. It then gets no extra time, even if its exercise's new length would have covered it.
- A confirmation doesn't wait for its turn (README.md has the exceptions). Any other write is in time
  for a hold if it has its turn before the deadline. If that passes before the write has ended,
  reads of reservations, occupancy and rankings wait for its outcome.
- Of an exercise, only `hold_seconds` can be changed. A PATCH that leaves it out keeps it as it is.
- If the database's clock is set back, a hold that was only read as expired is held again, and can be
  confirmed. One whose expiry a write has recorded stays so, and no bed is given twice.
- An exercise ends all at once, and other writes wait meanwhile, for about 6 s for each 100,000
  places. Near 500,000 the waiting requests would give up. They also wait while a shelter is emptied,
  and while an exercise's holds are given more time.
- A write that's behind a slow one gives up after 30 s, with a 503 and `retry-after`. Changing or
  ending an exercise and emptying a shelter have ten minutes.
- Confirming twice, or releasing a reservation that has ended, changes nothing and isn't an error.
- A reservation that has ended no longer shows which beds it had.
- A household can hold again once its reservation has ended. Until then its members can only be
  changed through that reservation, and its own places count as taken when shelters are ranked for it.
- A change to a reservation that has ended is refused for that, whichever members or shelter it
  names. A change that asks for nothing is accepted. A retry shows the reservation as it is by then.
- A member needs a new bed if they're new, if their need changes, or if the household moves. If only
  some of those in a room can keep their beds, the ones with the lowest ids do.
- A household that's in a closed shelter can grow there, but can't come back once it has moved out.
- A closed shelter's occupancy still counts each room's free beds, though its `free_places` is 0.
- Emptying a shelter leaves it closed. A hold that had expired when it began is in neither of the
  reply's lists. One that expires meanwhile is listed, and is expired wherever it ends up.
- A household needn't share one room, but it gets one if any can take it.
- A room is *tight* if it has a free bed of each kind, and floor for someone but not for all of its
  free beds. So a household that needs no accessible bed could use up the floor that one depends on.
  After rules 11 and 12, such a household gets the fewest tight rooms.
- If several rooms would each take a whole household equally well, it gets the one with the fewest
  places free, and then the lowest id. Between equally good splits, the rooms that could take the
  most of it fill first. The same shelter in the same state always gives the same answer.
- A household of over 20 fills the room that takes the most of those still without a bed, again and
  again. Ties go as above: away from a tight room, to the smallest that takes them all, and by id.
- Nobody is moved to another bed to make space for a later household, and no household is given an
  extra room to keep an accessible bed usable. So a couple may take the last floor in the only room
  with such a bed, and a wheelchair user is then refused.
- An exercise that has ended can be read, but takes no more households, corrections, rankings or
  holds, and no new `hold_seconds`.
- A shelter's name, a room's name in its shelter, and a household's reference in its exercise are
  each unique, compared exactly as they're written.
- Of what a manager sets up, only a bed can be deleted. A shelter can't be created closed.
- A name has 1 to 100 characters, a household 1 to 200 members, and a hold lasts from a second to 30
  days. An area is 0.01 to 1,000,000 m², with at most two decimal places. A shelter has up to 10,000
  toilets, each for up to 10,000 people. One request adds up to 5,000 beds of each kind.
