# Training hotel room rack

Students at a hospitality school run a small hotel. Its old front desk, legacy/front_desk.py, gives each
booking the first free room and never changes it, so it often refuses a request that the hotel has room
for. `rack` is a new desk that moves guests who haven't arrived yet to make that room. You write a
script of desk operations, and `rack` works it at both desks and charts where they first part ways.

## A first script
This script is in examples/repair.txt. It books two guests, and then takes a room out of use.

    open 2027-01-04
    rooms double 201 202
    book Ames double 2027-01-04 2
    book Berg double 2027-01-06 2
    checkin Ames
    repair 201 2027-01-06 2  # Berg is due in 201, but hasn't arrived.

Build the program, and compare the two desks on that script. Building needs Stet, Python 3.11 or later
and a C compiler.

    stet build
    tmp/main compare examples/repair.txt

The old desk refuses the repair, and the new one moves Berg to make way for it. Each chart has a row for
each room and a column for each night, and `^` marks the nights on which the two differ.

    The desks first part ways at line 6, Mon 2027-01-04: repair 201 2027-01-06 2
      Old desk: refused, as it clashes with a booking or a repair
      New desk: done; moved Berg from 201 to 202

    Old desk
    2027-01     Mon 4    Tue 5    Wed 6    Thu 7    Fri 8    Sat 9    Sun 10
    201 double  =Ames============ -Berg------------ .        .        .
                                  ^^^^^^^^ ^^^^^^^^
    202 double  .        .        .        .        .        .        .
                                  ^^^^^^^^ ^^^^^^^^

    New desk
    2027-01     Mon 4    Tue 5    Wed 6    Thu 7    Fri 8    Sat 9    Sun 10
    201 double  =Ames============ #repair########## .        .        .
                                  ^^^^^^^^ ^^^^^^^^
    202 double  .        .        -Berg------------ .        .        .
                                  ^^^^^^^^ ^^^^^^^^

    Key: -expected-  =checked in=  ~left~  #repair#  . empty  < > goes on  ^ differs

    Totals                      Old desk  New desk
    Bookings taken                     2         2
    Extensions granted                 0         0
    Repairs scheduled                  0         1
    Refused for want of a room         1         0
    Moves before arrival               0         1
    Room nights sold                   0         0

## The commands
examples/week.txt is a longer script, with a week of student shifts. There are three ways to work it.

    tmp/main compare examples/week.txt      # both desks, and where they part ways
    tmp/main run examples/week.txt          # the new desk's answers and charts
    tmp/main run --old examples/week.txt    # the old desk's

`compare` charts both racks where they first differ, and again where one desk first refuses what the
other grants, if that's later. It lists the later disagreements, and then under "Refused at both desks"
every line that both refuse, such as a typing slip. It ends with the week's figures, which include the
gaps that lie ahead after each close.

The program exits with 0 whether or not the desks differ, 2 for a script that can't be read, 1 if the
Python desk is caught breaking a rule, and 3 if output was lost. Nothing is saved between runs. If you
move the program, keep main.foreign beside it.

## Writing a script
A script is a file, or `-` for standard input. Names are single words, and `#` begins a comment.
Lines end with LF or CR LF.

| Line | What it does |
|-|-|
| `open 2027-01-04` | Sets the first day. This and `rooms` come first. |
| `rooms double 201 202` | Adds rooms of one kind. |
| `upgrades single double` | Ranks two or more kinds from earlier `rooms` lines. It comes at most once, before any operation. |
| `book Ames double 2027-01-04 2` | Books a kind of room, from a date, for some nights. |
| `extend Ames 1`, `cancel Ames` | Adds nights, or cancels before arrival. |
| `repair 201 2027-01-09 2` | Takes a room out of use. |
| `checkin Ames`, `checkout Ames` | Checking in needs a ready room. The old desk only tries the guest's own. |
| `walkin Ames double 2` | Books from today and checks in, by the fewest steps and moves in all. If either is refused, there's no booking and nobody moves. |
| `departures` | Checks out everyone who's due to leave today. |
| `clean 201`, `housekeeping` | Cleans one room, or all of them. |
| `close` | Checks out anyone overdue, releases no-shows, and starts the next day. |

The desks may give one guest different rooms, so `departures` and `housekeeping` keep a comparison fair.

## What the new desk does
The new desk only takes over the choice of rooms. The rest of arrivals, cleaning and the nightly close
stay in Python at both desks.

When a booking, an extension or a repair clashes, the new desk moves guests who haven't arrived yet. It
never moves a guest who has checked in. If it can't place everyone, it refuses and changes nothing.

It also chooses the room at check-in. A room is *ready* when it's clean and nobody is checked in to it.
A guest whose own room isn't ready gets one that is, for their whole stay, if need be by moving guests
who haven't arrived.

After each nightly close, it moves guests to close gaps. A *gap* is a run of empty nights in a room,
from tonight on, that ends when a guest arrives.

### Upgrades
A script may rank its kinds of room, lowest first, with an `upgrades` line. Rather than turn a guest
away, the new desk may then give anyone who hasn't arrived a later kind than they booked. Unlisted kinds
neither give nor get upgrades, and the old desk never upgrades. This script is in examples/upgrades.txt.

    open 2027-01-04
    rooms single 101
    rooms double 201
    rooms suite 301
    upgrades single double suite
    book Ames single 2027-01-05 2
    book Berg double 2027-01-06 2
    book Costa suite 2027-01-04 2
    repair 101 2027-01-05 1

Work it at the new desk.

    tmp/main run examples/upgrades.txt

Ames can't have the suite, where Costa is staying, so Ames and Berg each go up one kind.

    Mon 2027-01-04
      book Ames single 2027-01-05 2: room 101
      book Berg double 2027-01-06 2: room 201
      book Costa suite 2027-01-04 2: room 301
      repair 101 2027-01-05 1: done; moved Ames from 101 to 201 (upgrade), Berg from 201 to 301 (upgrade)

    2027-01     Mon 4    Tue 5    Wed 6    Thu 7    Fri 8    Sat 9    Sun 10
    101 single  .        #repair# .        .        .        .        .
    201 double  .        -+Ames----------- .        .        .        .
    301 suite   -Costa----------- -+Berg----------- .        .        .

    Rooms to clean: none
    Key: -expected-  =checked in=  ~left~  #repair#  . empty  < > goes on  + upgraded

The desk takes the way with the fewest *steps*, each of which is one guest going one kind up, and then
the fewest moves. An upgraded guest who hasn't arrived may go back down to make room, and after each
close they drop to the lowest kind that they're allowed and that's free. `(upgrade)` and `+` mark a room
that's better than was booked, and `compare` ends with the "Upgraded nights" that were sold.

### When a search gives up
With future repairs or upgrades, telling whether everyone fits can be very hard. A search that has
worked for about three seconds refuses the request, "as the search for a reshuffle gave up", and
changes nothing. There may have been room. The limit is a count, so a script always ends the same.
The measurements below show how seldom that happens.

## What's proved, checked and tested
A rule that's proved holds for every rack. One that's checked is looked at as the program runs, and the
program stops if it's broken. One that's only tested has held on the cases that the tests try.

### Proved
These rules are proved of the code that assigns rooms.
- If a reshuffle can't place everyone, its plan leaves all assignments exactly as they were.
- A booking, an extension or a repair that fits with no move or upgrade is granted that way.
- The rooms that count as ready are just those that are clean, with nobody checked in.
- A guest who needs a ready room gets one with nobody else moved, if one that they're allowed is free
  for their whole stay and isn't a step up.
- If the search for a ready room fails, nothing is changed. The guest is then only told that their room
  isn't ready if the search's answer was "no room", and not if it gave up.
- The answer is "no room" only if no reshuffle among the allowed kinds would make room, or the search
  missed one. That it never misses one is only tested.
- Nobody goes up a kind if there's a way for nobody to, unless the search missed that way. This rests
  on one of the checks below.
- The way that's chosen for a walk-in sends nobody up if booking and checking in found such a way, or
  the search for the whole request did. If that search gives up, no way with an upgrade is chosen.
- The answer is "gave up" only if a search did give up. Nothing is proved about how often that happens,
  and there may have been room, even in a better kind that's free.
- Dropping only moves guests who haven't arrived, and only to lower kinds. When it ends, which is before
  gaps are closed, none of them could drop further.
- Closing gaps never double-books a room, never moves a guest who has checked in, and changes nobody's
  dates or kind of room.
- Closing gaps comes to an end, and gaps are counted as they're defined above.
- No gap is left that could be closed by moving just the guest after it to a room of the same kind that's
  vacated that day, unless that would open a gap before the next guest in their old room. That holds
  with repairs too.

These proofs stop at the plan and the answer that are handed to Python, and don't rule out a panic.
They cover each of a walk-in's searches: for the booking, the check-in and the whole request. It's only
tested that the way that's chosen has the fewest steps and moves of their answers, and that the desk
then uses it. So is that a guest is allowed every kind that's ranked above their own.

Of the charts, one thing is proved: looking for the nights on which a room begins to differ misses
none. What counts as a difference, and drawing those weeks, are only tested.

### Checked as the program runs
These rules are checked on every call, and it's proved that the check can't be skipped.
- The answer to a clash double-books no room, moves only guests who haven't arrived, and
  keeps everyone's booking and dates, apart from the extension that was asked for.
- After a reshuffle or a drop, every guest has the kind that they booked, or one that's ranked above it.
  A drop double-books no room.
- The search for a way with nobody going up sends nobody up.
- A reshuffle for a check-in or a walk-in gives the guest one of the rooms that it was told are ready.
- Closing gaps moves guests only if that leaves fewer gaps.
- A walk-in who's given a room is checked in. One who's refused makes no booking, and leaves every open
  booking and repair exactly as it was.

Nothing is proved about Python, so its rack is read back after every operation. Neither desk may have two
bookings or repairs in a room on the same night, or a guest in a kind that they aren't allowed, or have
moved a guest who has checked in. Whenever the new desk asks for rooms, drops guests or closes gaps,
its rack has to end up exactly as planned.

### Only tested
- The search finds a way whenever there is one, unless it gives up. In hotels of up to five rooms, each
  search, assignment and the desks' answers through random weeks are compared with trying every room.
  With 12 to 24, a way that was planted has to be found.
- Nineteen oversold hotels with repairs or rotas have to be answered in seconds, with no giving up.
- A reshuffle moves as few guests as it can, within the limit in NOTES.md. In five rooms that's
  compared with trying every move. In twenty, a booking has to match a short way that was planted.
- Through random weeks in five rooms, nobody is checked in to a room that isn't ready, or refused
  when trying every room finds a way. They keep their own ready room, or get the first that's free, and
  the answer lists every move. That covers when the desk looks for a room, and which it offers.
- With upgrades, no way is missed, the steps and then the moves are fewest, and a guest who moves nobody
  else gets the first room of the lowest kind. That's compared with trying every room, in five or six.
  A hundred sold-out fortnights in twelve rooms have to stay within a tenth of the limit on looks.
- Through random weeks in five rooms, at both desks, a walk-in gets the refusal that `book` and `checkin`
  would, or their room unless there's a better way. The answer lists just the others who end up elsewhere.
- At the new desk, a walk-in takes the fewest steps and then the fewest moves, and if nobody moves, the
  first ready room of the lowest kind. That's compared with trying every room, in five.
- Guests drop in booking order, each to the first free room of the lowest kind.
- Upgrades are marked in the answers and the charts, and counted in the figures.
- A search that gives up is printed and counted as that, and not as a full hotel. A request that needs
  only a few moves is still granted, and a walk-in gets the two steps if they send nobody up.
- Without repairs, as few gaps are left as possible. With them, moving any one guest wouldn't
  leave fewer, and nor would trading the guests after a gap with a room that's vacated that day.
- Both desks get the same operations, the first line after which their racks differ is found, and
  every line that either refuses is shown.
- On random scripts, the charts, their marks and the choice of weeks match the two racks, the charts
  for a refusal show the first night that was asked for, and the figures match each desk's answers.
- A booking takes the first free room.
- The Python module, the reading of scripts and the exit codes do what this page and NOTES.md say.

## Measurements
These are `run`'s figures on random scripts that ask for more than the hotel holds, measured in January
2027. On a *rota*, each room is out of use one night a fortnight.

| Hotel | Scripts | Mean time | Longest | Gave up | Steps unsure |
|-|-:|-:|-:|-:|-:|
| 12 rooms of 2 to 6 kinds, 10 repairs, 21 days | 200 | 0.1 s | 0.2 s | 0 | 0 |
| 24 rooms of 2 kinds, 6 or 24 repairs, 60 days | 600 | 0.2 s | 0.5 s | 0 | 0 |
| 30 rooms of 1 kind, 8 or 30 repairs, 60 days | 600 | 0.2 s | 0.5 s | 0 | 0 |
| 30 rooms of 5 kinds, 10 repairs, 60 days | 20 | 3 s | 4 s | 0 | 0 |
| 20 rooms of 2 kinds, a rota, 90 days | 200 | 1.4 s | 2.4 s | 0 | 0 |
| 15 to 28 rooms with rotas, worked for a week | 200 | 1.1 s | 4 s | 0 | 0 |
| 20 rooms of 2 kinds, a rota, a year | 4 | 40 s | 44 s | 0 | 0 |
| 40 rooms of 2 kinds, a rota, 90 days | 8 | 15 s | 24 s | 0 | 2 |
| 60 rooms of 3 kinds, 60 repairs, 60 days | 12 | 16 s | 23 s | 0 | 0 |
| 60 rooms of 2 kinds, a rota, 90 days | 4 | 61 s | 71 s | 0 | 6 |
| 100 rooms of 2 kinds, a rota, 90 days | 4 | 138 s | 151 s | 0 | 26 |

"Steps unsure" counts the requests that were granted, but where looking for fewer steps reached its
limit. A search does give up on scripts that are made for it, where every room is full on every night
between two repairs of its own. With 36 such rooms it gave up on 3 scripts of 6, and with 24 to 32 on
none of 18. Those are small samples, and a script that's harder still may need fewer rooms.

## Finding your way in the code
- src/main.stet is the command. It reads a script with script.stet, and works it with transcript.stet
  for `run`, or with comparison.stet and report.stet for `compare`.
- src/hotel.stet gives each operation to the Python desk, through desk.stet and desk.py, and checks
  the result. walk_in.stet has the whole of a walk-in.
- src/assign.stet places one request, and has most of the claims. If there's a clash it calls
  search.stet, which begins with an overview of the searches.
- src/downgrade.stet and gaps.stet tidy the rack after a close.
- Each module's tests are beside it. src/scenes/ has whole scripts with their output, and test/ tries
  the built program.

`stet prove` proves the claims, and `stet test --scripts` runs all the tests. NOTES.md has the rules
that must always hold, and the finer ones that this page leaves out.
