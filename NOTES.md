# Notes

## Open questions about the spec
None.

## Rules that must always hold
1. No room holds two bookings on the same night, or a booking on a night when it's under repair.
2. A guest who has checked in is never moved, even for a repair or their own extension.
3. A request that's refused leaves all assignments exactly as they were. That includes a reshuffle that
   can't place everyone it disturbs, a check-in and a walk-in.
4. A reshuffle changes only room numbers: nobody loses their booking or their dates.
5. The new desk never says that there's no room, or that a guest's room isn't ready, when moving guests
   who haven't arrived, among the kinds that they're allowed, would meet the request for the whole stay.
6. Nobody is checked in to a room that's dirty, or that the last guest hasn't left.
7. Every guest always has the kind that they booked, or one that the script ranks above it.
8. Nobody goes up a kind when the request could be met with nobody going up. A walk-in is one request.
9. A walk-in ends either checked in or with no booking made.
10. Both desks get the same operations, and `compare` names the first line after which their racks
    differ. A line that both refuse is never a parting, whatever their words. `compare` shows every
    line that either desk refuses.

## Other rules
These are the ones that neither SPEC.md nor README.md gives.

### Choosing rooms
- Steps up are counted from the kind that a guest holds or, for a new booking, from the kind that they
  ask for. Going down is no steps.
- Where nobody else moves, a guest who's booking, checking in or walking in gets the lowest kind that
  will do, and its first such room in the script's order.
- An answer lists each guest who ends up in a different room once, from their old room to their last,
  in booking order. That includes a guest who's checking in, but never a walk-in. `compare` counts just
  those moves under "Moves before arrival".

### Check-ins and walk-ins
- Only a check-in or a walk-in looks at whether a room is ready. A guest whose own room is ready keeps
  it, upgraded or not. Finding a ready room may move a guest who's due today to one that isn't, even
  if that gives the last ready room to a walk-in.
- A check-in's other refusals come first. One that finds no ready room is refused in the old desk's
  words, about the guest's own room, and isn't counted under "Refused for want of a room".
- A walk-in's refusal is worded and counted as that of the step that refused. If their name already has
  an open booking, that's left alone. One that's granted counts under "Bookings taken".
- Where a walk-in makes others move, and `book` and `checkin` would do as well, it does what they would.

### The limits of the searches
- A search may give up at 300 million looks. A look is about one guest's choice of room, weighed once.
  A check-in and a walk-in have the same limits as a booking, however many rooms are ready. What happens
  then depends on what it was looking for:
  - *A way with nobody going up.* A way with few moves is still taken. Otherwise the request is refused,
    even if a better room is free, since taking that could break rule 8.
  - *A way with any upgrade.* A way with few moves is still taken, whatever its steps.
  - *Fewer steps,* which has another 300 million looks. The best way so far is taken.
  - *A walk-in's whole request.* They get what `book` and `checkin` would give, unless that sends
    someone up. Then they're refused, as the search gave up.

  `compare` counts these refusals in a row of their own, which it leaves out if there were none.
- A reshuffle moves as few guests as it can, if it finds that way in a million tries. That always
  covers three moves among thirty rooms of a kind, or two among ninety, where the ranked kinds count as
  one. Beyond that it may move many more than it has to, but nobody whose old room ends up free for
  their stay, apart from a guest who's checking in. In twelve sold-out rooms with upgrades, about one
  reshuffle in a thousand reaches that limit.

### The nightly close
- Upgraded guests drop in booking order, each to the first free room of the lowest kind that they're
  allowed, and again until nobody can drop. Then gaps are closed, which changes nobody's kind. A room
  that this frees waits for the next close.
- Closing gaps leaves none that moving one guest would close, and may move a guest who's due on the
  day that has just begun. With future repairs, it may leave some that several moves would close.

### Bookings, repairs and cleaning
- A room becomes dirty at check-out, and at a close if it was slept in or under repair.
- A guest who checks out early frees the rest of their nights. One who leaves on the day that they
  came isn't on the chart.
- A name can have one open booking at a time, and is free again once that's over.
- A repair is refused if it overlaps another in the same room.

### Scripts and charts
- `rooms` lines may follow the `upgrades` line, and add rooms to a kind that it ranks.
- Names have to match exactly, in case and down to how an accent is encoded.
- Dates run from 0001-01-01 to 9999-12-31, which is Python's calendar.
- A chart's weeks are counted from the opening date, and names are cut to fit. `run` charts only the
  weeks that the hotel has reached.
- `compare` marks each night, from the day of the operation on, when a room has different guests or
  only one desk has checked its guest in. It charts each week in which a room begins to differ, and
  the week of the first night that a booking, an extension, a repair or a check-in asked for. For a
  walk-in, that's tonight.
