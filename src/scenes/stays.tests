// What the tool prints for repairs, extensions and stays that run off a chart or the calendar.
import server/scenarios
import ../main { run }

with scenarios

test "a repair moves an expected guest, but not one who's in, or another repair" {
  expect run("""
    open 2027-01-04
    rooms double 201 202
    book Ames double 2027-01-04 2
    book Berg double 2027-01-06 2
    checkin Ames
    repair 201 2027-01-05 1
    repair 201 2027-01-06 2
    repair 201 2027-01-07 2
    repair 202 2027-01-04 1
    close
    """)
    == """
      Mon 2027-01-04
        book Ames double 2027-01-04 2: room 201
        book Berg double 2027-01-06 2: room 201
        checkin Ames: room 201
        repair 201 2027-01-05 1: refused, as it clashes with a booking or a repair
        repair 201 2027-01-06 2: done; moved Berg from 201 to 202
        repair 201 2027-01-07 2: refused, as it clashes with a booking or a repair
        repair 202 2027-01-04 1: done
        close: 1 room sold

      2027-01     Mon 4    Tue 5    Wed 6    Thu 7    Fri 8    Sat 9    Sun 10
      201 double  =Ames============ #repair########## .        .        .
      202 double  #repair# .        -Berg------------ .        .        .

      Rooms to clean: 201 202
      Key: -expected-  =checked in=  ~left~  #repair#  . empty  < > goes on

      """
}

test "an extension moves both of the guests in its way, or neither" {
  expect run("""
    open 2027-01-04
    rooms double 201 202
    book Ames double 2027-01-04 1
    book Berg double 2027-01-05 1
    book Costa double 2027-01-06 1
    book Diaz double 2027-01-06 1
    checkin Ames
    extend Ames 2
    cancel Diaz
    extend Ames 2
    """)
    == """
      Mon 2027-01-04
        book Ames double 2027-01-04 1: room 201
        book Berg double 2027-01-05 1: room 201
        book Costa double 2027-01-06 1: room 201
        book Diaz double 2027-01-06 1: room 202
        checkin Ames: room 201
        extend Ames 2: refused, as it clashes with a booking or a repair
        cancel Diaz: done
        extend Ames 2: room 201; moved Berg from 201 to 202, Costa from 201 to 202

      2027-01     Mon 4    Tue 5    Wed 6    Thu 7    Fri 8    Sat 9    Sun 10
      201 double  =Ames===================== .        .        .        .
      202 double  .        -Berg--- -Costa-- .        .        .        .

      Rooms to clean: none
      Key: -expected-  =checked in=  ~left~  #repair#  . empty  < > goes on

      """
}

test "early check-outs free their nights, and a stay is charted across a leap day" {
  expect run("""
    open 2028-02-23
    rooms single 101 102
    walkin Ames single 10
    walkin Berg single 5
    checkout Berg
    clean 102
    walkin Costa single 6
    close
    departures
    close
    checkout Costa
    book Berg single 2028-02-27 1
    close
    close
    close
    close
    close
    """)
    == """
      Wed 2028-02-23
        walkin Ames single 10: room 101
        walkin Berg single 5: room 102
        checkout Berg: done
        clean 102: done
        walkin Costa single 6: room 102
        close: 2 rooms sold
      Thu 2028-02-24
        departures: nobody is due out
        close: 2 rooms sold
      Fri 2028-02-25
        checkout Costa: done
        book Berg single 2028-02-27 1: room 102
        close: 1 room sold
      Sat 2028-02-26
        close: 1 room sold
      Sun 2028-02-27
        close: 1 room sold; no-shows: Berg
      Mon 2028-02-28
        close: 1 room sold
      Tue 2028-02-29
        close: 1 room sold

      2028-02     Wed 23   Thu 24   Fri 25   Sat 26   Sun 27   Mon 28   Tue 29
      101 single  =Ames========================================================>
      102 single  ~Costa~~~~~~~~~~~ .        .        .        .        .

      2028-03     Wed 1    Thu 2    Fri 3    Sat 4    Sun 5    Mon 6    Tue 7
      101 single  <Ames===================== .        .        .        .
      102 single  .        .        .        .        .        .        .

      Rooms to clean: 101 102
      Key: -expected-  =checked in=  ~left~  #repair#  . empty  < > goes on

      """
}

test "nothing goes past the end of the calendar, and a long name is cut to fit" {
  expect run("""
    open 9999-12-29
    rooms single 101
    walkin Featherstonehaugh single 3
    walkin Featherstonehaugh single 2
    extend Featherstonehaugh 1
    close
    close
    close
    """)
    == """
      Wed 9999-12-29
        walkin Featherstonehaugh single 3: refused, as that goes past the end of the calendar
        walkin Featherstonehaugh single 2: room 101
        extend Featherstonehaugh 1: refused, as that goes past the end of the calendar
        close: 1 room sold
      Thu 9999-12-30
        close: 1 room sold
      Fri 9999-12-31
        close: refused, as that goes past the end of the calendar

      9999-12     Wed 29   Thu 30   Fri 31
      101 single  =Featherstoneha…= .

      Rooms to clean: 101
      Key: -expected-  =checked in=  ~left~  #repair#  . empty  < > goes on

      """
}
