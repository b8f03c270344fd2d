// What compare prints: where the desks part, what they refuse, and the figures.
import server/scenarios
import ../main { compare }

with scenarios

fn compared(operations: Str) -> Text { compare("open 2027-01-04\nrooms twin 1 2\n{operations}") }

test "compare says so if the desks never part" {
  expect compared("").starts_with("The desks never part ways.\n\nTotals")
}

test "a parting that refuses nobody is charted apart from the first refusal" {
  gap = "book A twin 2027-01-05 1\nbook B twin 2027-01-05 2\nbook C twin 2027-01-07 1\nclose\n"
  expect compared(gap).contains("\nNeither desk refuses anything that the other grants.\n")

  output = compared(gap + "book D twin 2027-01-06 2\ncancel D")
  expect output.starts_with("The desks first part ways at line 6, Mon 2027-01-04: close\n")
  expect output.contains("grants at line 7, Tue 2027-01-05: book D twin 2027-01-06 2\n")
  expect output.contains("Later disagreements:\nline 8, Tue 2027-01-05: cancel D\n")
  expect output.count("\nNew desk\n") == 2
}

test "the charts for a refusal show what was refused, even in a later week" {
  gap = "book A twin 2027-01-05 1\nbook B twin 2027-01-05 2\nbook C twin 2027-01-07 10\nclose\n"
  expect compared(gap + "repair 1 2027-01-14 1").contains("""
    New desk
    2027-01  Mon 11   Tue 12   Wed 13   Thu 14   Fri 15   Sat 16   Sun 17
    1 twin   .        .        .        #repair# .        .        .
    """)
}

test "the parting and the first refusal are each charted, in every week that they need" {
  expect compare("""
    open 2027-01-04
    rooms twin 101 102
    book Ames twin 2027-01-05 1
    book Berg twin 2027-01-05 2
    book Costa twin 2027-01-07 6
    close
    repair 101 2027-01-12 1
    book Diaz twin 2027-01-06 2
    """)
    == """
      The desks first part ways at line 6, Mon 2027-01-04: close
        Old desk: 0 rooms sold
        New desk: 0 rooms sold; moved Costa from 101 to 102

      Old desk
      2027-01   Mon 4    Tue 5    Wed 6    Thu 7    Fri 8    Sat 9    Sun 10
      101 twin  .        -Ames--- .        -Costa---------------------------->
                                           ^^^^^^^^ ^^^^^^^^ ^^^^^^^^ ^^^^^^^^
      102 twin  .        -Berg------------ .        .        .        .
                                           ^^^^^^^^ ^^^^^^^^ ^^^^^^^^ ^^^^^^^^

      New desk
      2027-01   Mon 4    Tue 5    Wed 6    Thu 7    Fri 8    Sat 9    Sun 10
      101 twin  .        -Ames--- .        .        .        .        .
                                           ^^^^^^^^ ^^^^^^^^ ^^^^^^^^ ^^^^^^^^
      102 twin  .        -Berg------------ -Costa---------------------------->
                                           ^^^^^^^^ ^^^^^^^^ ^^^^^^^^ ^^^^^^^^

      Key: -expected-  =checked in=  ~left~  #repair#  . empty  < > goes on  ^ differs

      One first refuses what the other grants at line 7, Tue 2027-01-05: repair 101 2027-01-12 1
        Old desk: refused, as it clashes with a booking or a repair
        New desk: done

      Old desk
      2027-01   Mon 4    Tue 5    Wed 6    Thu 7    Fri 8    Sat 9    Sun 10
      101 twin  .        -Ames--- .        -Costa---------------------------->
                                           ^^^^^^^^ ^^^^^^^^ ^^^^^^^^ ^^^^^^^^
      102 twin  .        -Berg------------ .        .        .        .
                                           ^^^^^^^^ ^^^^^^^^ ^^^^^^^^ ^^^^^^^^

      New desk
      2027-01   Mon 4    Tue 5    Wed 6    Thu 7    Fri 8    Sat 9    Sun 10
      101 twin  .        -Ames--- .        .        .        .        .
                                           ^^^^^^^^ ^^^^^^^^ ^^^^^^^^ ^^^^^^^^
      102 twin  .        -Berg------------ -Costa---------------------------->
                                           ^^^^^^^^ ^^^^^^^^ ^^^^^^^^ ^^^^^^^^

      Old desk
      2027-01   Mon 11   Tue 12   Wed 13   Thu 14   Fri 15   Sat 16   Sun 17
      101 twin  <Costa----------- .        .        .        .        .
                ^^^^^^^^ ^^^^^^^^
      102 twin  .        .        .        .        .        .        .
                ^^^^^^^^ ^^^^^^^^

      New desk
      2027-01   Mon 11   Tue 12   Wed 13   Thu 14   Fri 15   Sat 16   Sun 17
      101 twin  .        #repair# .        .        .        .        .
                ^^^^^^^^ ^^^^^^^^
      102 twin  <Costa----------- .        .        .        .        .
                ^^^^^^^^ ^^^^^^^^

      Later disagreements:
      line 8, Tue 2027-01-05: book Diaz twin 2027-01-06 2
        Old desk: refused, as it clashes with a booking or a repair
        New desk: room 101

      Night           Sold, old  Sold, new  Gaps, old  Gaps, new
      Mon 2027-01-04          0          0          1          0

      Totals                      Old desk  New desk
      Bookings taken                     3         4
      Extensions granted                 0         0
      Repairs scheduled                  0         1
      Refused for want of a room         2         0
      Moves before arrival               0         1
      Room nights sold                   0         0

      """
}

test "a difference that's far off and years long takes just two weeks to show" {
  output = compared("book A twin 5000-01-01 1826211\nrepair 1 9999-12-30 1")
  expect output.count("\nNew desk\n") == 2
  expect output.contains("\n4999-12  Mon 30") and output.contains("\n9999-12  Mon 27")
}

test "a walk-in whom both desks refuse doesn't hide where they part" {
  expect compare("""
    open 2027-01-04
    rooms double 201 202
    book Ames double 2027-01-04 1
    book Berg double 2027-01-04 1
    checkin Ames
    checkin Berg
    close
    departures
    book Costa double 2027-01-05 1
    book Diaz double 2027-01-06 1
    book Eze double 2027-01-06 1
    cancel Diaz
    walkin Wolf double 2
    housekeeping
    checkin Costa
    book Fox double 2027-01-09 1
    book Gil double 2027-01-09 2
    cancel Fox
    book Hart double 2027-01-07 1
    close
    """)
    == """
      The desks first part ways at line 20, Tue 2027-01-05: close
        Old desk: 1 room sold
        New desk: 1 room sold; moved Hart from 201 to 202

      Old desk
      2027-01     Mon 4    Tue 5    Wed 6    Thu 7    Fri 8    Sat 9    Sun 10
      201 double  ~Ames~~~ =Costa== .        -Hart--- .        .        .
                                             ^^^^^^^^
      202 double  ~Berg~~~ .        -Eze---- .        .        -Gil-------------
                                             ^^^^^^^^

      New desk
      2027-01     Mon 4    Tue 5    Wed 6    Thu 7    Fri 8    Sat 9    Sun 10
      201 double  ~Ames~~~ =Costa== .        .        .        .        .
                                             ^^^^^^^^
      202 double  ~Berg~~~ .        -Eze---- -Hart--- .        -Gil-------------
                                             ^^^^^^^^

      Key: -expected-  =checked in=  ~left~  #repair#  . empty  < > goes on  ^ differs

      Neither desk refuses anything that the other grants.

      Refused at both desks:
      line 13, Tue 2027-01-05: walkin Wolf double 2
        Old desk: refused, as it clashes with a booking or a repair
        New desk: refused, as the room hasn't been cleaned

      Night           Sold, old  Sold, new  Gaps, old  Gaps, new
      Mon 2027-01-04          2          2          0          0
      Tue 2027-01-05          1          1          2          1

      Totals                      Old desk  New desk
      Bookings taken                     8         8
      Extensions granted                 0         0
      Repairs scheduled                  0         0
      Refused for want of a room         1         0
      Moves before arrival               0         1
      Room nights sold                   3         3

      """
}

test "compare lists the typing slips that both desks refuse" {
  expect compare("""
    open 2027-01-04
    rooms double 201 202
    repair 2O1 2027-01-04 2
    book Ames Double 2027-01-04 2
    checkin Ames
    """)
    == """
      The desks never part ways.

      Refused at both desks:
      line 3, Mon 2027-01-04: repair 2O1 2027-01-04 2
        Old desk: refused, as there's no such room
        New desk: refused, as there's no such room
      line 4, Mon 2027-01-04: book Ames Double 2027-01-04 2
        Old desk: refused, as there's no such kind of room
        New desk: refused, as there's no such kind of room
      line 5, Mon 2027-01-04: checkin Ames
        Old desk: refused, as there's no open booking in that name
        New desk: refused, as there's no open booking in that name

      Totals                      Old desk  New desk
      Bookings taken                     0         0
      Extensions granted                 0         0
      Repairs scheduled                  0         0
      Refused for want of a room         0         0
      Moves before arrival               0         0
      Room nights sold                   0         0

      """
}

test "the lines that both desks refuse come after the disagreements" {
  expect compare("""
    open 2027-01-04
    rooms single 101
    rooms double 201
    upgrades single double
    book Ames single 2027-01-04 2
    extend Amse 1
    book Berg single 2027-01-04 1
    book Costa single 2027-01-04 1
    checkin Ames
    checkin Berg
    close
    checkin Berg
    """)
    == """
      The desks first part ways at line 7, Mon 2027-01-04: book Berg single 2027-01-04 1
        Old desk: refused, as it clashes with a booking or a repair
        New desk: room 201 (upgrade)

      Old desk
      2027-01     Mon 4    Tue 5    Wed 6    Thu 7    Fri 8    Sat 9    Sun 10
      101 single  -Ames------------ .        .        .        .        .
      201 double  .        .        .        .        .        .        .
                  ^^^^^^^^

      New desk
      2027-01     Mon 4    Tue 5    Wed 6    Thu 7    Fri 8    Sat 9    Sun 10
      101 single  -Ames------------ .        .        .        .        .
      201 double  -+Berg-- .        .        .        .        .        .
                  ^^^^^^^^

      Key: -expected-  =checked in=  ~left~  #repair#  . empty  < > goes on  + upgraded  ^ differs

      Later disagreements:
      line 10, Mon 2027-01-04: checkin Berg
        Old desk: refused, as there's no open booking in that name
        New desk: room 201 (upgrade)

      Refused at both desks:
      line 6, Mon 2027-01-04: extend Amse 1
        Old desk: refused, as there's no open booking in that name
        New desk: refused, as there's no open booking in that name
      line 8, Mon 2027-01-04: book Costa single 2027-01-04 1
        Old desk: refused, as it clashes with a booking or a repair
        New desk: refused, as it clashes with a booking or a repair
      line 12, Tue 2027-01-05: checkin Berg
        Old desk: refused, as there's no open booking in that name
        New desk: refused, as the guest has already checked in

      Night           Sold, old  Sold, new  Gaps, old  Gaps, new
      Mon 2027-01-04          1          2          0          0

      Totals                      Old desk  New desk
      Bookings taken                     1         2
      Extensions granted                 0         0
      Repairs scheduled                  0         0
      Refused for want of a room         2         1
      Moves before arrival               0         0
      Room nights sold                   1         2
      Upgraded nights                    0         1

      """
}

test "compare gives each desk's own words for a line that both refuse" {
  expect compare("""
    open 2027-01-04
    rooms double 201 202
    book Ames double 2027-01-04 1
    book Berg double 2027-01-04 1
    checkin Ames
    checkin Berg
    close
    departures
    book Costa double 2027-01-05 1
    book Diaz double 2027-01-06 1
    book Eze double 2027-01-06 1
    cancel Diaz
    walkin Wolf double 2
    """)
    == """
      The desks never part ways.

      Refused at both desks:
      line 13, Tue 2027-01-05: walkin Wolf double 2
        Old desk: refused, as it clashes with a booking or a repair
        New desk: refused, as the room hasn't been cleaned

      Night           Sold, old  Sold, new  Gaps, old  Gaps, new
      Mon 2027-01-04          2          2          0          0

      Totals                      Old desk  New desk
      Bookings taken                     5         5
      Extensions granted                 0         0
      Repairs scheduled                  0         0
      Refused for want of a room         1         0
      Moves before arrival               0         0
      Room nights sold                   2         2

      """
}

test "compare counts each desk's own reason for a walk-in whom both refuse" {
  output = compared("""
    walkin X twin 1
    walkin Y twin 1
    checkout X
    checkout Y
    book A twin 2027-01-04 1
    book Z twin 2027-01-05 1
    book B twin 2027-01-05 1
    cancel Z
    walkin C twin 2
    """)
  expect output.starts_with("""
    The desks never part ways.

    Refused at both desks:
    line 11, Mon 2027-01-04: walkin C twin 2
      Old desk: refused, as it clashes with a booking or a repair
      New desk: refused, as the room hasn't been cleaned
    """)
  expect output.contains("""
    Bookings taken                     5         5
    Extensions granted                 0         0
    Repairs scheduled                  0         0
    Refused for want of a room         1         0
    Moves before arrival               0         0
    """)
}

test "compare counts upgraded nights even if there were none, and not for a no-show" {
  for operations in [
    "",
    "repair 3 2027-01-04 1\nbook A single 2027-01-04 1\nbook B single 2027-01-04 1\ncheckin B\ncheckout B\nclose",
  ] {
    expect compared("rooms single 3\nupgrades single twin\n{operations}")
      .ends_with("\nUpgraded nights                    0         0\n")
  }
}
