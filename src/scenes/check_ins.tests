// What the tool prints when a guest's own room isn't ready.
import server/scenarios
import ../main { compare, run, run_old }

with scenarios

test "a guest whose room is still occupied is checked in to one that's ready" {
  expect run("""
    open 2027-01-04
    rooms double 201 202 203
    book Ames double 2027-01-04 1
    book Brandt double 2027-01-04 1
    book Costa double 2027-01-05 2
    checkin Ames
    checkin Brandt
    close
    checkin Costa
    close
    """)
    == """
      Mon 2027-01-04
        book Ames double 2027-01-04 1: room 201
        book Brandt double 2027-01-04 1: room 202
        book Costa double 2027-01-05 2: room 201
        checkin Ames: room 201
        checkin Brandt: room 202
        close: 2 rooms sold
      Tue 2027-01-05
        checkin Costa: room 203; moved Costa from 201 to 203
        close: 1 room sold; checked out late: Ames, Brandt

      2027-01     Mon 4    Tue 5    Wed 6    Thu 7    Fri 8    Sat 9    Sun 10
      201 double  ~Ames~~~ .        .        .        .        .        .
      202 double  ~Brandt~ .        .        .        .        .        .
      203 double  .        =Costa=========== .        .        .        .

      Rooms to clean: 201 202 203
      Key: -expected-  =checked in=  ~left~  #repair#  . empty  < > goes on

      """
}

test "a guest whose room is dirty gets the first ready one that's free, in the script's order" {
  expect run("""
    open 2027-01-04
    rooms double 201 204 203 202
    book Ames double 2027-01-04 1
    checkin Ames
    close
    departures
    book Costa double 2027-01-05 2
    book Dubois double 2027-01-06 2
    checkin Costa
    """)
    == """
      Mon 2027-01-04
        book Ames double 2027-01-04 1: room 201
        checkin Ames: room 201
        close: 1 room sold
      Tue 2027-01-05
        departures: Ames left
        book Costa double 2027-01-05 2: room 201
        book Dubois double 2027-01-06 2: room 204
        checkin Costa: room 203; moved Costa from 201 to 203

      2027-01     Mon 4    Tue 5    Wed 6    Thu 7    Fri 8    Sat 9    Sun 10
      201 double  ~Ames~~~ .        .        .        .        .        .
      204 double  .        .        -Dubois---------- .        .        .
      203 double  .        =Costa=========== .        .        .        .
      202 double  .        .        .        .        .        .        .

      Rooms to clean: 201
      Key: -expected-  =checked in=  ~left~  #repair#  . empty  < > goes on

      """
}

test "a later guest is moved to free a ready room" {
  expect run("""
    open 2027-01-04
    rooms double 201 202
    book Ames double 2027-01-04 1
    checkin Ames
    close
    departures
    book Costa double 2027-01-05 2
    book Dubois double 2027-01-06 2
    checkin Costa
    checkin Dubois
    """)
    == """
      Mon 2027-01-04
        book Ames double 2027-01-04 1: room 201
        checkin Ames: room 201
        close: 1 room sold
      Tue 2027-01-05
        departures: Ames left
        book Costa double 2027-01-05 2: room 201
        book Dubois double 2027-01-06 2: room 202
        checkin Costa: room 202; moved Costa from 201 to 202, Dubois from 202 to 201
        checkin Dubois: refused, as the guest isn't due today

      2027-01     Mon 4    Tue 5    Wed 6    Thu 7    Fri 8    Sat 9    Sun 10
      201 double  ~Ames~~~ .        -Dubois---------- .        .        .
      202 double  .        =Costa=========== .        .        .        .

      Rooms to clean: 201
      Key: -expected-  =checked in=  ~left~  #repair#  . empty  < > goes on

      """
}

test "the guest at the desk goes before another who's due today" {
  expect run("""
    open 2027-01-04
    rooms double 201 202
    book Dubois double 2027-01-05 1
    book Ames double 2027-01-04 2
    checkin Ames
    close
    checkout Ames
    book Costa double 2027-01-05 2
    checkin Costa
    checkin Dubois
    clean 202
    checkin Dubois
    """)
    == """
      Mon 2027-01-04
        book Dubois double 2027-01-05 1: room 201
        book Ames double 2027-01-04 2: room 202
        checkin Ames: room 202
        close: 1 room sold
      Tue 2027-01-05
        checkout Ames: done
        book Costa double 2027-01-05 2: room 202
        checkin Costa: room 201; moved Dubois from 201 to 202, Costa from 202 to 201
        checkin Dubois: refused, as the room hasn't been cleaned
        clean 202: done
        checkin Dubois: room 202

      2027-01     Mon 4    Tue 5    Wed 6    Thu 7    Fri 8    Sat 9    Sun 10
      201 double  .        =Costa=========== .        .        .        .
      202 double  ~Ames~~~ =Dubois= .        .        .        .        .

      Rooms to clean: none
      Key: -expected-  =checked in=  ~left~  #repair#  . empty  < > goes on

      """
}

test "a guest whom an extension moved to an occupied room isn't lost" {
  script = """
    open 2027-01-04
    rooms double 201 202 203
    book Ames double 2027-01-04 1
    book Brandt double 2027-01-04 1
    book Costa double 2027-01-05 2
    checkin Ames
    checkin Brandt
    checkin Costa
    close
    extend Ames 1
    checkin Brandt
    checkin costa
    checkin Costa
    """

  // The other refusals come first, though 203 is ready all along.
  expect run(script).contains("""
      checkin Costa: refused, as the guest isn't due today
      close: 2 rooms sold
    Tue 2027-01-05
      extend Ames 1: room 201; moved Costa from 201 to 202
      checkin Brandt: refused, as the guest has already checked in
      checkin costa: refused, as there's no open booking in that name
      checkin Costa: room 203; moved Costa from 202 to 203

    """)
}

test "with no way to a ready room, the refusal is about the guest's own" {
  expect run("""
    open 2027-01-04
    rooms single 101
    rooms double 201 202
    book Ames double 2027-01-04 1
    checkin Ames
    close
    book Costa double 2027-01-05 2
    book Dubois double 2027-01-06 3
    repair 201 2027-01-08 1
    checkin Costa
    departures
    checkin Costa
    """)
    == """
      Mon 2027-01-04
        book Ames double 2027-01-04 1: room 201
        checkin Ames: room 201
        close: 1 room sold
      Tue 2027-01-05
        book Costa double 2027-01-05 2: room 201
        book Dubois double 2027-01-06 3: room 202
        repair 201 2027-01-08 1: done
        checkin Costa: refused, as the last guest hasn't left the room
        departures: Ames left
        checkin Costa: refused, as the room hasn't been cleaned

      2027-01     Mon 4    Tue 5    Wed 6    Thu 7    Fri 8    Sat 9    Sun 10
      101 single  .        .        .        .        .        .        .
      201 double  ~Ames~~~ -Costa----------- .        #repair# .        .
      202 double  .        .        -Dubois------------------- .        .

      Rooms to clean: 201
      Key: -expected-  =checked in=  ~left~  #repair#  . empty  < > goes on

      """
}

test "the old desk still refuses a guest whose room isn't ready" {
  expect run_old("""
    open 2027-01-04
    rooms double 201 202
    book Ames double 2027-01-04 1
    checkin Ames
    close
    departures
    book Costa double 2027-01-05 2
    checkin Costa
    """)
    == """
      Mon 2027-01-04
        book Ames double 2027-01-04 1: room 201
        checkin Ames: room 201
        close: 1 room sold
      Tue 2027-01-05
        departures: Ames left
        book Costa double 2027-01-05 2: room 201
        checkin Costa: refused, as the room hasn't been cleaned

      2027-01     Mon 4    Tue 5    Wed 6    Thu 7    Fri 8    Sat 9    Sun 10
      201 double  ~Ames~~~ -Costa----------- .        .        .        .
      202 double  .        .        .        .        .        .        .

      Rooms to clean: 201
      Key: -expected-  =checked in=  ~left~  #repair#  . empty  < > goes on

      """
}

test "the desks can first part ways at a check-in" {
  expect compare("""
    open 2027-01-04
    rooms double 201 202
    book Ames double 2027-01-04 1
    checkin Ames
    close
    departures
    book Costa double 2027-01-05 2
    checkin Costa
    """)
    == """
      The desks first part ways at line 8, Tue 2027-01-05: checkin Costa
        Old desk: refused, as the room hasn't been cleaned
        New desk: room 202; moved Costa from 201 to 202

      Old desk
      2027-01     Mon 4    Tue 5    Wed 6    Thu 7    Fri 8    Sat 9    Sun 10
      201 double  ~Ames~~~ -Costa----------- .        .        .        .
                           ^^^^^^^^ ^^^^^^^^
      202 double  .        .        .        .        .        .        .
                           ^^^^^^^^ ^^^^^^^^

      New desk
      2027-01     Mon 4    Tue 5    Wed 6    Thu 7    Fri 8    Sat 9    Sun 10
      201 double  ~Ames~~~ .        .        .        .        .        .
                           ^^^^^^^^ ^^^^^^^^
      202 double  .        =Costa=========== .        .        .        .
                           ^^^^^^^^ ^^^^^^^^

      Key: -expected-  =checked in=  ~left~  #repair#  . empty  < > goes on  ^ differs

      Night           Sold, old  Sold, new  Gaps, old  Gaps, new
      Mon 2027-01-04          1          1          0          0

      Totals                      Old desk  New desk
      Bookings taken                     2         2
      Extensions granted                 0         0
      Repairs scheduled                  0         0
      Refused for want of a room         0         0
      Moves before arrival               0         1
      Room nights sold                   1         1

      """
}
