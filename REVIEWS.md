# Reviews

## 2027-01-07, at e9a0432 (after walk-ins)
**No bug found.** Four things for the owner to decide are below.

### What was tried
- 1,200 random eight-day scripts in four to eight rooms, with upgrades, repairs and 7,290 granted
  walk-ins. The new desk's answers were checked against a separate ledger and an exhaustive search:
  refusals, fewest steps and moves, ready rooms, rule 11 and gaps. `compare` ran on each without fault.
- About 800 busy scripts in 12 to 60 rooms, with no panic. A separate, inexact solver found no way for
  any of 3,008 "no room" answers. A year of days in 24 rooms takes 9 s, and a year's advance bookings in
  30 take 28 s. The slowest was 67 s, for 30 oversold rooms of five ranked kinds, booked 60 days ahead.
- Both ends of the calendar, huge stays, names in other alphabets, odd spaces and line endings, a
  script or the program behind a link, a folder, pipes, and the program's own output as a script.
- A walk-in whose booking gives up. It says so, and the rest of the output is as without that line.

### For the owner to decide
The notes or the ticket allow each of these, but they could hurt a user. The worst is first.

**1. A walk-in can take the only clean room from a guest who has booked.**

    open 2027-01-04
    rooms double 201 202
    walkin Ito double 1
    book Ames double 2027-01-04 1
    checkout Ito
    walkin Diaz double 1
    checkin Ames

The new desk gives Diaz 202, moves Ames to the dirty 201, and refuses Ames, who's a no-show unless it's
cleaned and they try again. The old desk refuses Diaz and checks Ames in. NOTES.md allows this of any
check-in. Should a walk-in come before a booking?

**2. With upgrades, the search gives up on ordinary bookings for which there's room.** This prints a
script of 24 rooms and six repairs:

    import random, datetime
    r = random.Random(146)
    day = lambda: datetime.date(2027, 1, 4) + datetime.timedelta(r.randrange(60))
    print("open 2027-01-04\nrooms single", *range(101, 113), "\nrooms double", *range(113, 125))
    print("upgrades single double")
    for _ in range(6): print("repair", 101 + r.randrange(24), day(), r.randint(1, 2))
    for g in range(1, 180):
        start = day()
        print(f"book g{g}", r.choice(["single", "double", "single"]), start, r.randint(1, 14))

Its last line, `book g179 single 2027-01-05 12`, is "refused, as the search for a reshuffle gave up".
There is a way: drop the 15 bookings that clash, sort the other 164 by date, and all are granted.
NOTES.md allows giving up at the limit on looks, but says that no random trial has reached it. In this
hotel, 1 of 100 random scripts gave up with six repairs, and 5 of 140 with twelve. One with 60 rooms
and 60 `repair` lines gave up 26 times.

**3. A walk-in can upgrade another guest and then not use their room.**

    open 2027-01-04
    rooms single 101
    rooms double 201
    rooms suite 301
    upgrades single double suite
    walkin Ito single 1
    checkout Ito
    book Ames single 2027-01-04 1
    book Berg double 2027-01-05 1
    walkin Diaz single 2

The answer is `room 301 (upgrade); moved Ames from 101 to 201 (upgrade)`. Diaz could have had 301 with
nobody moved. After `housekeeping`, Ames checks in to the double, and 101 stays empty. It's what `book`
and `checkin` do, as the ticket asks, and NOTES.md says that the two steps are each settled alone. Of
the 7,290 walk-ins, 15 moved a guest whose old room ended up free, and 12 took more steps than needed.

**4. `run` charts only the weeks that the hotel has reached, and cuts names to fit.** A booking for
next week is on no chart, and one-night stays for `Guest01` and `Guest02` both read `Guest…`.

### In NOTES.md
- Its open question still stands: in two cases, a walk-in differs from the ticket's `book` and `checkin`.
- "The desks only part ways when the new one moves or upgrades someone, or gives up" is out of date.
  Without Ames's lines, script 1 parts at Diaz, whom only the new desk takes, with no move listed.

## 2027-01-07, at 8d7bdf9 (a second look)
**One bug, of speed.** No wrong answer or panic was found. Three more things for the owner are below.

### What was tried
- 2,000 random scripts, some over a new year or a leap day, with reused names and unranked kinds. A
  separate ledger matched the old desk's answers, the kinds after each drop, the rooms to clean, every
  chart and mark, where `compare` says that the desks part, and all its figures.
- About 400 busy scripts in 12 to 40 rooms, with repair rotas, floor closures, stays of up to 60 nights,
  up to twelve ranked kinds, or a close with a year booked ahead. On 47 of them, a separate, inexact
  search found no way for any of 1,550 "no room" answers, and no way to avoid any of 520 upgrades.
- Bad arguments, closed or full streams, UTF-16, joiners in names, eight runs at once, odd Python
  settings, and a folder with its own `front_desk.py` and `datetime.py`.

### Bug: with upgrades and a repair rota, 500 lines take minutes
This prints a script for 20 rooms, each out of use one night a fortnight, and 90 days' bookings:

    import random, datetime
    r = random.Random(3)
    day = lambda n: datetime.date(2027, 1, 4) + datetime.timedelta(n)
    print("open 2027-01-04\nrooms single", *range(101, 111), "\nrooms double", *range(111, 121))
    print("upgrades single double")
    for i in range(20):
        for n in range(i % 14, 90, 14): print("repair", 101 + i, day(n), 1)
    for g in range(360):
        start = day(r.randrange(90))
        print(f"book g{g}", "single" if r.random() < 0.63 else "double", start, r.randint(1, 10))

**What it should do:** answer in seconds. Without the `upgrades` line, it takes under 3 s and never
gives up. With it, the separate search took 16 s over the same 360 requests, and found a way for all 284
that were granted and for five more. That search can't show that there's no way, or that steps are fewest.

**What it did:** `run` printed nothing for 143 s on an idle machine, and gave up on 20 bookings. Line
345, `book g208 double 2027-02-12 9`, is one of the five that have a way. Eight other seeds took 61 to
175 s each, four at a time, and single bookings took up to 7 s. Nothing is saved between runs, so a student
who adds a line waits again.

### For the owner to decide
The notes or README.md allow each of these, but they could hurt a user. The worst is first.

**1. A guest is turned away when there's a room of their kind to be had, and an empty suite as well.**
It takes no upgrades, and only eight repairs:

    import random, datetime
    r = random.Random(26)
    day = lambda: datetime.date(2027, 1, 4) + datetime.timedelta(r.randrange(60))
    print("open 2027-01-04\nrooms single", *range(101, 131))
    for _ in range(8): print("repair", 101 + r.randrange(30), day(), r.randint(1, 2))
    for g in range(135):
        r.random()
        print(f"book g{g} single", day(), r.randint(1, 30))

The search gives up on the last line, `book g134 single 2027-02-10 13`. Drop the 19 bookings that clash
and sort the rest by date, and all are granted. Drop them, don't sort, and add `rooms suite 301` and
`upgrades single suite`: g134 is still refused, though 301 is never used. NOTES.md chooses that, to keep
rule 11. Should an empty better room be given when the search gives up?

In the 47 scripts above, at least 42 of the 126 bookings that gave up had a way. With a fortnightly rota,
extensions, walk-ins and check-ins give up too. Check-ins did in 11 of 40 scripts, though each of those
guests got in after `housekeeping`.

**2. `compare` says nothing of a line that both desks refuse,** so a typing slip goes unseen.

    open 2027-01-04
    rooms double 201 202
    repair 2O1 2027-01-04 2
    book Ames Double 2027-01-04 2
    checkin Ames

It prints "The desks never part ways" and totals of 0, and exits with 0. In a full week's script, the
figures would just be those of a different week. Only `run` shows the three refusals.

**3. A kind of two words adds a room that doesn't exist.** After `rooms junior suite 301`, two walk-ins
for `junior` get `room suite` and `room 301`. README.md says that names are single words, but there's no
warning.

### In NOTES.md
- It says that giving up at the limit on dead ends takes twenty repairs in random trials, or nine in a
  script that's made for it. Script 1 is random and has eight. It was 1 of 80 such scripts.
- "The desks only part ways when…" has another exception. Both may refuse a walk-in, the old desk for a
  clash and the new one for a room that isn't ready. `compare` then parts there, with nothing marked.
