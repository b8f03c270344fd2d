# Notes

## Open questions about the spec
None.

## Rules that must always hold
1. No room holds two bookings on the same night, or a booking on a night when it's under repair.
2. A guest who has checked in is never moved, even for a repair or their own extension.
3. If a reshuffle can't place everyone it disturbs, all assignments stay exactly as they were.
4. A reshuffle changes only room numbers: nobody loses their booking or their dates.
5. Nobody is told that there's no room when moving guests who haven't arrived, among the kinds that
   they're allowed, would make room.
6. Both desks get the same operations, and `compare` names the first line after which their racks
   differ. A line that both refuse is never a parting, whatever their words. `compare` shows every
   line that either desk refuses.
7. Nobody is checked in to a room that's dirty, or that the last guest hasn't left.
8. The new desk never tells a guest that their room isn't ready when moving guests who haven't arrived,
   among the kinds that they're allowed, would give them a ready room for their whole stay.
9. A check-in or a walk-in that's refused leaves all assignments exactly as they were.
10. Every guest always has the kind that they booked, or one that the script ranks above it.
11. Nobody goes up a kind when the request could be met with nobody going up. A walk-in is one request.
12. A walk-in ends either checked in or with no booking made.

## Other rules
- Only room assignment is replaced, which includes the choice of a room at check-in. The rest of
  arrivals, cleaning and the nightly close stay in Python on both sides.
- A room is ready when it's clean and nobody is checked in to it. Only a check-in looks at that.
- A guest whose own room is ready keeps it, upgraded or not. Otherwise the new desk finds them a ready
  room for their whole stay. That may move another guest who's due today to a room that isn't ready.
- The new desk takes the way with the fewest steps up, and then the fewest moves. A step is one guest
  going one kind higher than they hold or, for a new booking, than they ask for. Going down is none.
- Where nobody else moves, a guest who's booking, checking in or walking in gets the lowest kind that
  will do, and its first such room in the script's order.
- If the search for a way with nobody going up gives up, so does the request, even if a better room is
  free. Taking that room could break rule 11.
- A check-in's other refusals come first. One that finds no ready room is refused in the old desk's
  words, about the guest's own room, and isn't counted under "Refused for want of a room".
- A check-in's answer lists every move, the guest's own included, in the order that the bookings were
  made. `compare` counts them all under "Moves before arrival".
- A walk-in's refusal is worded and counted as that of the step that refused. If their name already has
  an open booking, that's left alone. One that's granted counts under "Bookings taken".
- A walk-in's answer lists each other guest who ends up in a different room once, from their old room to
  their last, in booking order. The walk-in is never listed, or counted as a move.
- At the new desk, a walk-in takes the fewest steps and then the fewest moves for the whole request,
  within the same limits as a booking. Where others have to move, and `book` and `checkin` would do as
  well, it does what they would. It may take the last ready room from a guest who's due today.
- A booking takes the first free room of its kind, as at the old desk.
- A search may give up at 300 million looks, if it says so and changes nothing. There may then be a
  way. A look is about one guest's choice of room, weighed once. A check-in's limits don't grow with
  the rooms that are ready. README.md says when the limit is reached.
- Finding the fewest steps has another 300 million looks, and then takes the best way so far. If the
  search for any upgrade gives up, a way with few moves is still taken, whatever its steps.
- If the search for a walk-in's whole request gives up, they get what `book` and `checkin` would give,
  unless that sends someone up. Then they're refused, as the search gave up.
- `compare` counts a search that gave up in a row of its own, which it leaves out if there were none.
- A reshuffle moves as few guests as it can, if it finds that way in a million tries. That always
  covers three moves among thirty rooms of a kind, or two among ninety, where the ranked kinds count as
  one. Beyond that it may move many more than it has to, but nobody whose old room ends up free for
  their stay, apart from a guest who's checking in. In twelve sold-out rooms with upgrades, about one
  reshuffle in a thousand reaches that limit.
- After each nightly close, each upgraded guest who hasn't arrived drops to the first free room of the
  lowest kind that they're allowed, if that's lower than they hold. That goes in booking order, and
  again until nobody can drop. Then gaps are closed, which changes nobody's kind. A room that this
  frees waits for the next close. The answer lists each guest once, from their old room to their last.
- Closing gaps leaves none that moving one guest would close, and may move a guest who's due on the
  day that has just begun. With future repairs, it may leave some that several moves would close.
- A room becomes dirty at check-out, and at a close if it was slept in or under repair.
- A guest who checks out early frees the rest of their nights. One who leaves on the day that they
  came isn't on the chart.
- `rooms` lines may follow the `upgrades` line, and add rooms to a kind that it ranks.
- Names have to match exactly, in case and down to how an accent is encoded.
- A name can have one open booking at a time, and is free again once that's over.
- A repair is refused if it overlaps another in the same room.
- Dates run from 0001-01-01 to 9999-12-31, which is Python's calendar.
- A chart's weeks are counted from the opening date.
- `compare` marks each night, from the day of the operation on, when a room has different guests or
  only one desk has checked its guest in. It charts each week in which a room begins to differ, and
  the week of the first night that a booking, an extension, a repair or a check-in asked for. For a
  walk-in, that's tonight.
