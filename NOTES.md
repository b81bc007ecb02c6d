# Notes

## Open questions
SPEC.md leaves these open. Each says what was decided for now.

- **Do exercises share shelters?** Yes. A shelter is a real building, so the live reservations of
  every exercise count against it. Ending an exercise frees its places.
- **Is floor space counted by room or by shelter?** By room, which is stricter: spare floor in the
  hall doesn't let more people sleep in the office. Toilets are counted by shelter.
- **May a member who needs an accessible bed be given a standard one?** No. The household is refused.
- **Must a household share one room?** No, only one shelter. It gets one room if any can take it.
- **May a manager make reservations, or a coordinator set up shelters?** No. The roles don't overlap.
- **What if a manager lowers a limit below what's already reserved?** The change is refused, and
  nobody loses a place. A coordinator has to release households first.

## Rules that must always hold
1. A shelter never takes more people than its beds, its floor space or its toilets allow, counting
   holds and confirmed places together, even when coordinators compete for the last spots.
2. A household is never split between shelters, placed in part, or placed twice.
3. An accessible bed only goes to someone recorded as needing one, and they never get another kind.
4. A household is never turned away from a shelter that could take it, and a refusal says why.
5. When a hold expires, all of its places are free at once, and nothing brings it back.
6. A household that was confirmed in time keeps its places until it's released or its exercise ends.
7. Only managers set up shelters, only coordinators reserve, and observers change nothing.
