# Notes

## Open questions about the spec
- **May a checked-in guest be moved for a repair or for their own extension?** The spec forbids
  moving them "just to close a gap", and speaks only of moving guests who haven't arrived. Here
  they are never moved at all, so such a request is refused. To change their room, check them out
  and book the rest of the stay again.
- **How much of the old module is replaced?** Only room assignment. Arrivals, cleaning and the
  nightly close stay in Python on both sides, so every difference comes from assignment.
- **When are gaps closed?** After each nightly close. A booking that fits in no room as things
  stand also starts a reshuffle, as an extension or a repair does.
- **May a reshuffle give up?** Fitting guests around future repairs is NP-complete, so the search
  stops after 100,000 dead ends, changes nothing, and says that it gave up. That can't happen
  without future repairs. In trials it took some twenty of them in a sold-out hotel, and was rare then.

## Rules that must always hold
1. No room holds two bookings on the same night, or a booking on a night when it's under repair.
2. A guest who has checked in is never moved.
3. If a reshuffle can't place everyone it disturbs, all assignments stay exactly as they were.
4. A reshuffle changes only room numbers: nobody loses their booking, their dates or their kind of room.
5. Nobody is told that there's no room when moving guests who haven't arrived would make room.
6. Both desks get the same operations, and the place where they first part ways is never missed.
