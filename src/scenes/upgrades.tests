// What the tool prints for a script that ranks its kinds of room.
import server/scenarios
import ../main { compare, run, run_old }

with scenarios

test "a booking gets the first free room of the lowest kind that will do" {
  expect run("""
    open 2027-01-04
    rooms suite 301
    rooms single 101
    rooms double 202 201
    rooms studio 401
    upgrades single double suite
    book Ames single 2027-01-04 2
    book Berg single 2027-01-04 2
    book Costa single 2027-01-04 1
    book Diaz single 2027-01-04 3
    book Eze single 2027-01-04 1
    book Fox suite 2027-01-08 1
    book Gray suite 2027-01-08 1
    book Hahn studio 2027-01-09 1
    book Ito studio 2027-01-09 1
    """)
    == """
      Mon 2027-01-04
        book Ames single 2027-01-04 2: room 101
        book Berg single 2027-01-04 2: room 202 (upgrade)
        book Costa single 2027-01-04 1: room 201 (upgrade)
        book Diaz single 2027-01-04 3: room 301 (upgrade)
        book Eze single 2027-01-04 1: refused, as it clashes with a booking or a repair
        book Fox suite 2027-01-08 1: room 301
        book Gray suite 2027-01-08 1: refused, as it clashes with a booking or a repair
        book Hahn studio 2027-01-09 1: room 401
        book Ito studio 2027-01-09 1: refused, as it clashes with a booking or a repair

      2027-01     Mon 4    Tue 5    Wed 6    Thu 7    Fri 8    Sat 9    Sun 10
      301 suite   -+Diaz-------------------- .        -Fox---- .        .
      101 single  -Ames------------ .        .        .        .        .
      202 double  -+Berg----------- .        .        .        .        .
      201 double  -+Costa- .        .        .        .        .        .
      401 studio  .        .        .        .        .        -Hahn--- .

      Rooms to clean: none
      Key: -expected-  =checked in=  ~left~  #repair#  . empty  < > goes on  + upgraded

      """
}

test "moving a guest comes before upgrading one" {
  expect run("""
    open 2027-01-04
    rooms single 101 102
    rooms double 201
    upgrades single double
    book Ames single 2027-01-04 1
    book Berg single 2027-01-04 2
    checkin Ames
    checkin Berg
    book Costa single 2027-01-06 2
    book Diaz single 2027-01-05 2
    extend Berg 1
    extend Costa 1
    extend Ames 2
    """)
    == """
      Mon 2027-01-04
        book Ames single 2027-01-04 1: room 101
        book Berg single 2027-01-04 2: room 102
        checkin Ames: room 101
        checkin Berg: room 102
        book Costa single 2027-01-06 2: room 101
        book Diaz single 2027-01-05 2: room 101; moved Costa from 101 to 102
        extend Berg 1: room 102; moved Costa from 102 to 201 (upgrade)
        extend Costa 1: room 201 (upgrade)
        extend Ames 2: refused, as it clashes with a booking or a repair

      2027-01     Mon 4    Tue 5    Wed 6    Thu 7    Fri 8    Sat 9    Sun 10
      101 single  =Ames=== -Diaz------------ .        .        .        .
      102 single  =Berg===================== .        .        .        .
      201 double  .        .        -+Costa------------------- .        .

      Rooms to clean: none
      Key: -expected-  =checked in=  ~left~  #repair#  . empty  < > goes on  + upgraded

      """
}

test "a double's guest goes to a suite so that a single's can have the double" {
  expect run("""
    open 2027-01-04
    rooms single 101
    rooms double 201
    rooms suite 301
    upgrades single double suite
    book Ames single 2027-01-05 2
    book Berg double 2027-01-06 2
    book Costa suite 2027-01-04 2
    repair 101 2027-01-05 1
    repair 301 2027-01-06 1
    """)
    == """
      Mon 2027-01-04
        book Ames single 2027-01-05 2: room 101
        book Berg double 2027-01-06 2: room 201
        book Costa suite 2027-01-04 2: room 301
        repair 101 2027-01-05 1: done; moved Ames from 101 to 201 (upgrade), Berg from 201 to 301 (upgrade)
        repair 301 2027-01-06 1: refused, as it clashes with a booking or a repair

      2027-01     Mon 4    Tue 5    Wed 6    Thu 7    Fri 8    Sat 9    Sun 10
      101 single  .        #repair# .        .        .        .        .
      201 double  .        -+Ames----------- .        .        .        .
      301 suite   -Costa----------- -+Berg----------- .        .        .

      Rooms to clean: none
      Key: -expected-  =checked in=  ~left~  #repair#  . empty  < > goes on  + upgraded

      """
}

test "a guest is upgraded at check-in, and is still marked once they've left" {
  expect run("""
    open 2027-01-04
    rooms single 101
    rooms double 201
    upgrades single double
    book Ames single 2027-01-04 1
    book Berg single 2027-01-05 2
    checkin Ames
    close
    checkin Berg
    departures
    housekeeping
    book Costa double 2027-01-06 1
    close
    extend Berg 1
    close
    checkout Berg
    book Berg double 2027-01-08 1
    """)
    == """
      Mon 2027-01-04
        book Ames single 2027-01-04 1: room 101
        book Berg single 2027-01-05 2: room 101
        checkin Ames: room 101
        close: 1 room sold
      Tue 2027-01-05
        checkin Berg: room 201 (upgrade); moved Berg from 101 to 201 (upgrade)
        departures: Ames left
        housekeeping: done
        book Costa double 2027-01-06 1: refused, as it clashes with a booking or a repair
        close: 1 room sold
      Wed 2027-01-06
        extend Berg 1: room 201 (upgrade)
        close: 1 room sold
      Thu 2027-01-07
        checkout Berg: done
        book Berg double 2027-01-08 1: room 201

      2027-01     Mon 4    Tue 5    Wed 6    Thu 7    Fri 8    Sat 9    Sun 10
      101 single  ~Ames~~~ .        .        .        .        .        .
      201 double  .        ~+Berg~~~~~~~~~~~ .        -Berg--- .        .

      Rooms to clean: 201
      Key: -expected-  =checked in=  ~left~  #repair#  . empty  < > goes on  + upgraded

      """
}

test "an upgraded guest goes back down for another's booking, or after a close" {
  expect run("""
    open 2027-01-04
    rooms single 101
    rooms double 201
    rooms suite 301
    upgrades single double suite
    book Ames single 2027-01-06 2
    book Berg single 2027-01-06 2
    cancel Ames
    book Costa double 2027-01-06 2
    book Diaz single 2027-01-07 2
    cancel Costa
    close
    close
    close
    """)
    == """
      Mon 2027-01-04
        book Ames single 2027-01-06 2: room 101
        book Berg single 2027-01-06 2: room 201 (upgrade)
        cancel Ames: done
        book Costa double 2027-01-06 2: room 201; moved Berg from 201 to 101
        book Diaz single 2027-01-07 2: room 301 (upgrade)
        cancel Costa: done
        close: 0 rooms sold; moved Diaz from 301 to 201 (upgrade)
      Tue 2027-01-05
        close: 0 rooms sold
      Wed 2027-01-06
        close: 0 rooms sold; no-shows: Berg; moved Diaz from 201 to 101

      2027-01     Mon 4    Tue 5    Wed 6    Thu 7    Fri 8    Sat 9    Sun 10
      101 single  .        .        .        -Diaz------------ .        .
      201 double  .        .        .        .        .        .        .
      301 suite   .        .        .        .        .        .        .

      Rooms to clean: none
      Key: -expected-  =checked in=  ~left~  #repair#  . empty  < > goes on  + upgraded

      """
}

test "one guest's drop at the close frees a room for another who booked earlier" {
  expect run("""
    open 2027-01-04
    rooms single 101
    rooms double 201
    rooms suite 301
    upgrades single double suite
    book Ames single 2027-01-06 1
    book Berg double 2027-01-06 1
    book Costa double 2027-01-06 1
    cancel Berg
    book Diaz single 2027-01-06 1
    cancel Ames
    close
    """)
    == """
      Mon 2027-01-04
        book Ames single 2027-01-06 1: room 101
        book Berg double 2027-01-06 1: room 201
        book Costa double 2027-01-06 1: room 301 (upgrade)
        cancel Berg: done
        book Diaz single 2027-01-06 1: room 201 (upgrade)
        cancel Ames: done
        close: 0 rooms sold; moved Costa from 301 to 201, Diaz from 201 to 101

      2027-01     Mon 4    Tue 5    Wed 6    Thu 7    Fri 8    Sat 9    Sun 10
      101 single  .        .        -Diaz--- .        .        .        .
      201 double  .        .        -Costa-- .        .        .        .
      301 suite   .        .        .        .        .        .        .

      Rooms to clean: none
      Key: -expected-  =checked in=  ~left~  #repair#  . empty  < > goes on  + upgraded

      """
}

test "the old desk never upgrades, but has the same key" {
  expect run_old("""
    open 2027-01-04
    rooms single 101
    rooms double 201
    upgrades single double
    book Ames single 2027-01-04 1
    book Berg single 2027-01-04 2
    """)
    == """
      Mon 2027-01-04
        book Ames single 2027-01-04 1: room 101
        book Berg single 2027-01-04 2: refused, as it clashes with a booking or a repair

      2027-01     Mon 4    Tue 5    Wed 6    Thu 7    Fri 8    Sat 9    Sun 10
      101 single  -Ames--- .        .        .        .        .        .
      201 double  .        .        .        .        .        .        .

      Rooms to clean: none
      Key: -expected-  =checked in=  ~left~  #repair#  . empty  < > goes on  + upgraded

      """
}

test "compare shows upgrades, and counts the nights that were sold as one" {
  expect compare("""
    open 2027-01-04
    rooms single 101
    rooms double 201
    upgrades single double
    book Ames single 2027-01-04 1
    book Berg single 2027-01-04 3
    checkin Ames
    checkin Berg
    close
    departures
    close
    """)
    == """
      The desks first part ways at line 6, Mon 2027-01-04: book Berg single 2027-01-04 3
        Old desk: refused, as it clashes with a booking or a repair
        New desk: room 201 (upgrade)

      Old desk
      2027-01     Mon 4    Tue 5    Wed 6    Thu 7    Fri 8    Sat 9    Sun 10
      101 single  -Ames--- .        .        .        .        .        .
      201 double  .        .        .        .        .        .        .
                  ^^^^^^^^ ^^^^^^^^ ^^^^^^^^

      New desk
      2027-01     Mon 4    Tue 5    Wed 6    Thu 7    Fri 8    Sat 9    Sun 10
      101 single  -Ames--- .        .        .        .        .        .
      201 double  -+Berg-------------------- .        .        .        .
                  ^^^^^^^^ ^^^^^^^^ ^^^^^^^^

      Key: -expected-  =checked in=  ~left~  #repair#  . empty  < > goes on  + upgraded  ^ differs

      Later disagreements:
      line 8, Mon 2027-01-04: checkin Berg
        Old desk: refused, as there's no open booking in that name
        New desk: room 201 (upgrade)

      Night           Sold, old  Sold, new  Gaps, old  Gaps, new
      Mon 2027-01-04          1          2          0          0
      Tue 2027-01-05          0          1          0          0

      Totals                      Old desk  New desk
      Bookings taken                     1         2
      Extensions granted                 0         0
      Repairs scheduled                  0         0
      Refused for want of a room         1         0
      Moves before arrival               0         0
      Room nights sold                   1         3
      Upgraded nights                    0         2

      """
}
