// What the tool prints for a walk-in.
import server/scenarios
import ../main { compare, run, run_old }

with scenarios

test "a walk-in gets a ready room, and is then like any guest who has checked in" {
  expect run("""
    open 2027-01-04
    rooms single 101 102
    walkin Ames single 1
    close
    departures
    walkin Berg single 2
    extend Berg 1
    checkin Berg
    cancel Berg
    close
    """)
    == """
      Mon 2027-01-04
        walkin Ames single 1: room 101
        close: 1 room sold
      Tue 2027-01-05
        departures: Ames left
        walkin Berg single 2: room 102
        extend Berg 1: room 102
        checkin Berg: refused, as the guest has already checked in
        cancel Berg: refused, as the guest has already checked in
        close: 1 room sold

      2027-01     Mon 4    Tue 5    Wed 6    Thu 7    Fri 8    Sat 9    Sun 10
      101 single  ~Ames~~~ .        .        .        .        .        .
      102 single  .        =Berg===================== .        .        .

      Rooms to clean: 101 102
      Key: -expected-  =checked in=  ~left~  #repair#  . empty  < > goes on

      """
}

test "a walk-in whom the old desk can't check in leaves no booking" {
  expect run_old("""
    open 2027-01-04
    rooms single 101 102
    walkin Ames single 1
    close
    departures
    walkin Berg single 2
    cancel Berg
    walkin Costa single 1
    clean 101
    walkin Berg single 2
    close
    """)
    == """
      Mon 2027-01-04
        walkin Ames single 1: room 101
        close: 1 room sold
      Tue 2027-01-05
        departures: Ames left
        walkin Berg single 2: refused, as the room hasn't been cleaned
        cancel Berg: refused, as there's no open booking in that name
        walkin Costa single 1: refused, as the room hasn't been cleaned
        clean 101: done
        walkin Berg single 2: room 101
        close: 1 room sold

      2027-01     Mon 4    Tue 5    Wed 6    Thu 7    Fri 8    Sat 9    Sun 10
      101 single  ~Ames~~~ =Berg============ .        .        .        .
      102 single  .        .        .        .        .        .        .

      Rooms to clean: 101
      Key: -expected-  =checked in=  ~left~  #repair#  . empty  < > goes on

      """
}

test "a walk-in is refused in the words of the step that refused" {
  expect run("""
    open 2027-01-04
    rooms single 101
    rooms double 201
    book Ames double 2027-01-04 1
    walkin Ames single 1
    walkin Berg suite 1
    walkin Berg double 1
    checkin Ames
    close
    walkin Berg double 1
    close
    """)
    == """
      Mon 2027-01-04
        book Ames double 2027-01-04 1: room 201
        walkin Ames single 1: refused, as there's already an open booking in that name
        walkin Berg suite 1: refused, as there's no such kind of room
        walkin Berg double 1: refused, as it clashes with a booking or a repair
        checkin Ames: room 201
        close: 1 room sold
      Tue 2027-01-05
        walkin Berg double 1: refused, as the last guest hasn't left the room
        close: 0 rooms sold; checked out late: Ames

      2027-01     Mon 4    Tue 5    Wed 6    Thu 7    Fri 8    Sat 9    Sun 10
      101 single  .        .        .        .        .        .        .
      201 double  ~Ames~~~ .        .        .        .        .        .

      Rooms to clean: 201
      Key: -expected-  =checked in=  ~left~  #repair#  . empty  < > goes on

      """
}

test "a walk-in's answer lists only other guests, and only if they end up elsewhere" {
  expect run("""
    open 2027-01-04
    rooms double 201 202
    walkin Ito double 1
    close
    departures
    book Ames double 2027-01-05 1
    book Costa double 2027-01-06 1
    book Berg double 2027-01-06 1
    cancel Costa
    walkin Diaz double 2
    """)
    == """
      Mon 2027-01-04
        walkin Ito double 1: room 201
        close: 1 room sold
      Tue 2027-01-05
        departures: Ito left
        book Ames double 2027-01-05 1: room 201
        book Costa double 2027-01-06 1: room 201
        book Berg double 2027-01-06 1: room 202
        cancel Costa: done
        walkin Diaz double 2: room 202; moved Berg from 202 to 201

      2027-01     Mon 4    Tue 5    Wed 6    Thu 7    Fri 8    Sat 9    Sun 10
      201 double  ~Ito~~~~ -Ames--- -Berg--- .        .        .        .
      202 double  .        =Diaz============ .        .        .        .

      Rooms to clean: 201
      Key: -expected-  =checked in=  ~left~  #repair#  . empty  < > goes on

      """
}

test "a walk-in may be upgraded, and may send another guest up" {
  expect run("""
    open 2027-01-04
    rooms single 101
    rooms double 201
    rooms suite 301
    upgrades single double suite
    walkin Ames single 3
    book Berg double 2027-01-05 1
    book Costa suite 2027-01-04 1
    walkin Diaz single 2
    checkin Costa
    close
    """)
    == """
      Mon 2027-01-04
        walkin Ames single 3: room 101
        book Berg double 2027-01-05 1: room 201
        book Costa suite 2027-01-04 1: room 301
        walkin Diaz single 2: room 201 (upgrade); moved Berg from 201 to 301 (upgrade)
        checkin Costa: room 301
        close: 3 rooms sold

      2027-01     Mon 4    Tue 5    Wed 6    Thu 7    Fri 8    Sat 9    Sun 10
      101 single  =Ames===================== .        .        .        .
      201 double  =+Diaz=========== .        .        .        .        .
      301 suite   =Costa== -+Berg-- .        .        .        .        .

      Rooms to clean: 101 201 301
      Key: -expected-  =checked in=  ~left~  #repair#  . empty  < > goes on  + upgraded

      """
}

test "a walk-in isn't upgraded if another guest's going down would free a ready room" {
  start = """
    open 2027-01-04
    rooms single 101
    rooms double 201 202
    rooms suite 301
    upgrades single double suite
    walkin Ito double 1
    checkout Ito
    book Ames single 2027-01-04 4
    book Berg single 2027-01-04 3
    book Costa single 2027-01-06 2
    cancel Ames
    repair 201 2027-01-07 1
    """
  expect run("{start}\nbook Diaz double 2027-01-04 3\ncheckin Diaz")
    .contains("3: room 201; moved Berg from 201 to 101\n  checkin Diaz: room 301 (upgrade);")
  expect run("{start}\nwalkin Diaz double 3")
    .contains("  walkin Diaz double 3: room 202; moved Costa from 202 to 101\n")
}

test "a walk-in doesn't upgrade a guest whose room they then leave empty" {
  expect run("""
    open 2027-01-04
    rooms single 101
    rooms double 201
    rooms suite 301
    upgrades single double suite
    walkin Ito single 1
    checkout Ito
    book Ames single 2027-01-04 1
    book Berg double 2027-01-05 1
    walkin Diaz single 2
    housekeeping
    checkin Ames
    """)
    == """
      Mon 2027-01-04
        walkin Ito single 1: room 101
        checkout Ito: done
        book Ames single 2027-01-04 1: room 101
        book Berg double 2027-01-05 1: room 201
        walkin Diaz single 2: room 301 (upgrade)
        housekeeping: done
        checkin Ames: room 101

      2027-01     Mon 4    Tue 5    Wed 6    Thu 7    Fri 8    Sat 9    Sun 10
      101 single  =Ames=== .        .        .        .        .        .
      201 double  .        -Berg--- .        .        .        .        .
      301 suite   =+Diaz=========== .        .        .        .        .

      Rooms to clean: none
      Key: -expected-  =checked in=  ~left~  #repair#  . empty  < > goes on  + upgraded

      """
}

test "a walk-in takes the fewest steps for the whole request" {
  expect run("""
    open 2027-01-04
    rooms single 101
    rooms double 201
    rooms suite 301
    upgrades single double suite
    walkin Ito double 1
    checkout Ito
    book Ames single 2027-01-06 1
    walkin Wolf single 4
    """)
    == """
      Mon 2027-01-04
        walkin Ito double 1: room 201
        checkout Ito: done
        book Ames single 2027-01-06 1: room 101
        walkin Wolf single 4: room 101; moved Ames from 101 to 201 (upgrade)

      2027-01     Mon 4    Tue 5    Wed 6    Thu 7    Fri 8    Sat 9    Sun 10
      101 single  =Wolf============================== .        .        .
      201 double  .        .        -+Ames-- .        .        .        .
      301 suite   .        .        .        .        .        .        .

      Rooms to clean: 201
      Key: -expected-  =checked in=  ~left~  #repair#  . empty  < > goes on  + upgraded

      """
}

test "a walk-in makes the fewest moves for the whole request" {
  expect run("""
    open 2027-01-04
    rooms double 201 202 203 204
    walkin Ito double 1
    checkout Ito
    book Ames double 2027-01-04 1
    book Berg double 2027-01-07 3
    book Costa double 2027-01-07 3
    book Diaz double 2027-01-06 2
    book Eze double 2027-01-05 3
    book Fox double 2027-01-04 2
    walkin Wolf double 3
    """)
    == """
      Mon 2027-01-04
        walkin Ito double 1: room 201
        checkout Ito: done
        book Ames double 2027-01-04 1: room 201
        book Berg double 2027-01-07 3: room 201
        book Costa double 2027-01-07 3: room 202
        book Diaz double 2027-01-06 2: room 203
        book Eze double 2027-01-05 3: room 204
        book Fox double 2027-01-04 2: room 202
        walkin Wolf double 3: room 202; moved Fox from 202 to 203

      2027-01     Mon 4    Tue 5    Wed 6    Thu 7    Fri 8    Sat 9    Sun 10
      201 double  -Ames--- .        .        -Berg--------------------- .
      202 double  =Wolf===================== -Costa-------------------- .
      203 double  -Fox------------- -Diaz------------ .        .        .
      204 double  .        -Eze---------------------- .        .        .

      Rooms to clean: 201
      Key: -expected-  =checked in=  ~left~  #repair#  . empty  < > goes on

      """
}

test "compare counts a walk-in as a booking, or as the refusal that it met" {
  expect compare("""
    open 2027-01-04
    rooms single 101 102
    walkin Ames single 1
    close
    departures
    walkin Berg single 2
    housekeeping
    walkin Costa single 1
    walkin Diaz single 1
    close
    """)
    == """
      The desks first part ways at line 6, Tue 2027-01-05: walkin Berg single 2
        Old desk: refused, as the room hasn't been cleaned
        New desk: room 102

      Old desk
      2027-01     Mon 4    Tue 5    Wed 6    Thu 7    Fri 8    Sat 9    Sun 10
      101 single  ~Ames~~~ .        .        .        .        .        .
      102 single  .        .        .        .        .        .        .
                           ^^^^^^^^ ^^^^^^^^

      New desk
      2027-01     Mon 4    Tue 5    Wed 6    Thu 7    Fri 8    Sat 9    Sun 10
      101 single  ~Ames~~~ .        .        .        .        .        .
      102 single  .        =Berg============ .        .        .        .
                           ^^^^^^^^ ^^^^^^^^

      Key: -expected-  =checked in=  ~left~  #repair#  . empty  < > goes on  ^ differs

      Later disagreements:
      line 9, Tue 2027-01-05: walkin Diaz single 1
        Old desk: room 102
        New desk: refused, as it clashes with a booking or a repair

      Night           Sold, old  Sold, new  Gaps, old  Gaps, new
      Mon 2027-01-04          1          1          0          0
      Tue 2027-01-05          2          2          0          0

      Totals                      Old desk  New desk
      Bookings taken                     3         3
      Extensions granted                 0         0
      Repairs scheduled                  0         0
      Refused for want of a room         0         1
      Moves before arrival               0         0
      Room nights sold                   3         3

      """
}
