# Notes

## Open questions about the spec
- **May a checked-in guest be moved for a repair or for their own extension?** The spec forbids
  moving them "just to close a gap", and speaks only of moving guests who haven't arrived. Here
  they are never moved at all, so such a request is refused. To change their room, check them out
  and book the rest of the stay again.
- **How much of the old module is replaced?** Only room assignment. Arrivals, cleaning and the
  nightly close stay in Python on both sides, so every difference comes from assignment.
- **When are gaps closed?** After each nightly close. A booking that fits in no room as things
  stand also starts a reshuffle, as an extension or a repair does.
- **Should a guest who's due today be moved to a room that's ready?** Neither desk looks at cleaning
  when it assigns a room. So they may be moved from a clean room to one that's dirty, or that the
  last guest hasn't left, though another is ready. Their check-in is then refused until that's put
  right, and the close releases them as a no-show. The alternative is to prefer rooms that are ready.
- **Are "Ames" and "ames" the same guest?** Here names have to match exactly, down to how an accent
  is encoded. The alternative is to ignore such differences, so that two such guests can't both book.
- **May a reshuffle give up?** Fitting guests around future repairs is NP-complete, so the search
  stops after 100,000 dead ends. Unless a way with few moves is found, the desk then changes nothing,
  and says that it gave up, though there may be a way. That can't happen without future repairs. In
  random trials it took twenty or more in a sold-out hotel, and was rare then, but a script that's
  made for the purpose needs only nine. The alternative is to wait, perhaps for hours.

## Rules that must always hold
1. No room holds two bookings on the same night, or a booking on a night when it's under repair.
2. A guest who has checked in is never moved.
3. If a reshuffle can't place everyone it disturbs, all assignments stay exactly as they were.
4. A reshuffle changes only room numbers: nobody loses their booking, their dates or their kind of room.
5. Nobody is told that there's no room when moving guests who haven't arrived would make room.
6. Both desks get the same operations, and the place where they first part ways is never missed.

## Other rules
- A booking takes the first free room of its kind, as at the old desk, so the desks only part ways
  when the new one moves someone, or gives up.
- `compare` counts a search that gave up in a row of its own, which it leaves out if there were none.
- A reshuffle moves as few guests as it can, if it finds that way in a million tries. That always
  covers three moves among thirty rooms of a kind, or two among ninety. Beyond that it may move many
  more than it has to, but nobody whose old room ends up free for their stay.
- Closing gaps leaves none that moving one guest would close, and may move a guest who's due on the
  day that has just begun. With future repairs, it may leave some that several moves would close.
- A room becomes dirty at check-out, and at a close if it was slept in or under repair.
- A guest who checks out early frees the rest of their nights. One who leaves on the day that they
  came isn't on the chart.
- A name can have one open booking at a time, and is free again once that's over.
- A repair is refused if it overlaps another in the same room.
- Dates run from 0001-01-01 to 9999-12-31, which is Python's calendar.
- A chart's weeks are counted from the opening date.
- `compare` marks each night, from the day of the operation on, when a room has different guests or
  only one desk has checked its guest in. It charts each week in which a room begins to differ, and
  the week of the first night that a booking, an extension or a repair asked for.
