# Reviews

## 2027-01-07, at e9a0432 (after walk-ins)
**No bug found.** Four things for the owner to decide are below.

### What was tried
- 1,200 random eight-day scripts in four to eight rooms, with upgrades, repairs and 7,290 granted
  walk-ins. The new desk's answers were checked against a separate ledger and an exhaustive search:
  refusals, fewest steps and moves, ready rooms, rule 11 and gaps. `compare` ran on each without fault.
- About 800 busy scripts in 12 to 60 rooms, with no panic. A separate, inexact solver found no way for
  any of 3,008 "no room" answers. A year of days in 24 rooms takes 9 s, and a year's advance bookings in
  30 take 28 s. The slowest was 67 s, for 30 oversold rooms of five ranked kinds, booked 60 days ahead.
- Both ends of the calendar, huge stays, names in other alphabets, odd spaces and line endings, a
  script or the program behind a link, a folder, pipes, and the program's own output as a script.
- A walk-in whose booking gives up. It says so, and the rest of the output is as without that line.

### For the owner to decide
The notes or the ticket allow each of these, but they could hurt a user. The worst is first.

**1. A walk-in can take the only clean room from a guest who has booked.**

    open 2027-01-04
    rooms double 201 202
    walkin Ito double 1
    book Ames double 2027-01-04 1
    checkout Ito
    walkin Diaz double 1
    checkin Ames

The new desk gives Diaz 202, moves Ames to the dirty 201, and refuses Ames, who's a no-show unless it's
cleaned and they try again. The old desk refuses Diaz and checks Ames in. NOTES.md allows this of any
check-in. Should a walk-in come before a booking?

**2. With upgrades, the search gives up on ordinary bookings for which there's room.** This prints a
script of 24 rooms and six repairs:

    import random, datetime
    r = random.Random(146)
    day = lambda: datetime.date(2027, 1, 4) + datetime.timedelta(r.randrange(60))
    print("open 2027-01-04\nrooms single", *range(101, 113), "\nrooms double", *range(113, 125))
    print("upgrades single double")
    for _ in range(6): print("repair", 101 + r.randrange(24), day(), r.randint(1, 2))
    for g in range(1, 180):
        start = day()
        print(f"book g{g}", r.choice(["single", "double", "single"]), start, r.randint(1, 14))

Its last line, `book g179 single 2027-01-05 12`, is "refused, as the search for a reshuffle gave up".
There is a way: drop the 15 bookings that clash, sort the other 164 by date, and all are granted.
NOTES.md allows giving up at the limit on looks, but says that no random trial has reached it. In this
hotel, 1 of 100 random scripts gave up with six repairs, and 5 of 140 with twelve. One with 60 rooms
and 60 `repair` lines gave up 26 times.

**3. A walk-in can upgrade another guest and then not use their room.**

    open 2027-01-04
    rooms single 101
    rooms double 201
    rooms suite 301
    upgrades single double suite
    walkin Ito single 1
    checkout Ito
    book Ames single 2027-01-04 1
    book Berg double 2027-01-05 1
    walkin Diaz single 2

The answer is `room 301 (upgrade); moved Ames from 101 to 201 (upgrade)`. Diaz could have had 301 with
nobody moved. After `housekeeping`, Ames checks in to the double, and 101 stays empty. It's what `book`
and `checkin` do, as the ticket asks, and NOTES.md says that the two steps are each settled alone. Of
the 7,290 walk-ins, 15 moved a guest whose old room ended up free, and 12 took more steps than needed.

**4. `run` charts only the weeks that the hotel has reached, and cuts names to fit.** A booking for
next week is on no chart, and one-night stays for `Guest01` and `Guest02` both read `Guest…`.

### In NOTES.md
- Its open question still stands: in two cases, a walk-in differs from the ticket's `book` and `checkin`.
- "The desks only part ways when the new one moves or upgrades someone, or gives up" is out of date.
  Without Ames's lines, script 1 parts at Diaz, whom only the new desk takes, with no move listed.
