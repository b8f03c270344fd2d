// These tests run the real main, and the real Python, on a simulated machine.
import server/scenarios { CommandResult, run_command }
import ./desk { Desks, View }
import ./rack { Slip }

const extension = """
  open 2027-01-04
  rooms twin 1 2
  book Ann twin 2027-01-04 1
  book Bo twin 2027-01-05 2
  checkin Ann
  extend Ann 1
  close
  close
  """

fn with_tool(scene: fn()) {
  scenarios.run(main, autostart: false, files: [("extension", extension)], scene)
}

// Gives the tool a script on standard input.
fn result_of(command: Str, source: Str) -> CommandResult {
  var ending = CommandResult {}
  with_tool(() => { ending = run_command("{command} -", input: source) })
  ending
}

fn printed(command: Str, source: Str) -> Text {
  ending = result_of(command, source)
  expect ending.exit_code == 0 and ending.stderr == ""
  ending.stdout
}

// Each returns what its command prints for a script, and checks that it ends with no complaint.
pub fn run(source: Str) -> Text { printed("run", source) }
pub fn run_old(source: Str) -> Text { printed("run --old", source) }
pub fn compare(source: Str) -> Text { printed("compare", source) }

test "run gives each answer, and then the chart" with scenarios {
  expected = """
    Mon 2027-01-04
      book Ann twin 2027-01-04 1: room 1
      book Bo twin 2027-01-05 2: room 1
      checkin Ann: room 1
      extend Ann 1: room 1; moved Bo from 1 to 2
      close: 1 room sold
    Tue 2027-01-05
      close: 1 room sold; no-shows: Bo

    2027-01  Mon 4    Tue 5    Wed 6    Thu 7    Fri 8    Sat 9    Sun 10
    1 twin   =Ann============= .        .        .        .        .
    2 twin   .        .        .        .        .        .        .

    Rooms to clean: 1
    Key: -expected-  =checked in=  ~left~  #repair#  . empty  < > goes on

    """
  with_tool(() => {
    expect run_command("run extension") == CommandResult { stdout: expected }
    expect run_command("run -", input: extension) == CommandResult { stdout: expected }
  })
}

test "run --old leaves the rooms to the old module" with scenarios {
  with_tool(() => {
    output = run_command("run --old extension").stdout
    expect output.contains("  extend Ann 1: refused, as it clashes with a booking or a repair\n")
    expect output.contains("  close: 0 rooms sold; no-shows: Bo; checked out late: Ann\n")
  })
}

test "a script that can't be read runs no operation" with scenarios {
  with_tool(() => {
    expect run_command("run x")
      == CommandResult { exit_code: 2, stderr: "rack: \"x\": no such file or folder\n" }
    expect run_command("run -", input: extension + "\nextend Ann")
      == CommandResult { exit_code: 2, stderr: "rack: line 9: expected `extend GUEST NIGHTS`\n" }
  })
}

test "a Python desk that double-books stops the run, and nothing is charted" with scenarios {
  slip = Slip { guest: "Ann", kind: "twin", room: 0, start: 0, end: 1, status: :expected }
  Desks.view.answer_next(View { today: 0, slips: [slip, slip], dirty: [false, false] })
  with_tool(() => {
    expect run_command("compare extension")
      == CommandResult { exit_code: 1, stderr: "rack: the Python desk has double-booked a room\n" }
  })
}

test "compare charts both racks where the desks part ways" with scenarios {
  expected = """
    The desks first part ways at line 6, Mon 2027-01-04: extend Ann 1
      Old desk: refused, as it clashes with a booking or a repair
      New desk: room 1; moved Bo from 1 to 2

    Old desk
    2027-01  Mon 4    Tue 5    Wed 6    Thu 7    Fri 8    Sat 9    Sun 10
    1 twin   =Ann==== -Bo-------------- .        .        .        .
                      ^^^^^^^^ ^^^^^^^^
    2 twin   .        .        .        .        .        .        .
                      ^^^^^^^^ ^^^^^^^^

    New desk
    2027-01  Mon 4    Tue 5    Wed 6    Thu 7    Fri 8    Sat 9    Sun 10
    1 twin   =Ann============= .        .        .        .        .
                      ^^^^^^^^ ^^^^^^^^
    2 twin   .        -Bo-------------- .        .        .        .
                      ^^^^^^^^ ^^^^^^^^

    Key: -expected-  =checked in=  ~left~  #repair#  . empty  < > goes on  ^ differs

    Night           Sold, old  Sold, new  Gaps, old  Gaps, new
    Mon 2027-01-04          1          1          0          0
    Tue 2027-01-05          0          1          0          0

    Totals                      Old desk  New desk
    Bookings taken                     2         2
    Extensions granted                 0         1
    Repairs scheduled                  0         0
    Refused for want of a room         1         0
    Moves before arrival               0         1
    Room nights sold                   1         2

    """
  with_tool(() => {
    expect run_command("compare extension") == CommandResult { stdout: expected }
  })
}

fn compared(operations: Str) -> Text {
  run_command("compare -", input: "open 2027-01-04\nrooms twin 1 2\n{operations}").stdout
}

test "compare says so if the desks never part" with scenarios {
  with_tool(() => {
    expect compared("").starts_with("The desks never part ways.\n\nTotals")
  })
}

test "a parting that refuses nobody is charted apart from the first refusal" with scenarios {
  gap = "book A twin 2027-01-05 1\nbook B twin 2027-01-05 2\nbook C twin 2027-01-07 1\nclose\n"
  with_tool(() => {
    expect compared(gap).contains("\nNeither desk refuses anything that the other grants.\n")

    output = compared(gap + "book D twin 2027-01-06 2\ncancel D")
    expect output.starts_with("The desks first part ways at line 6, Mon 2027-01-04: close\n")
    expect output.contains("grants at line 7, Tue 2027-01-05: book D twin 2027-01-06 2\n")
    expect output.contains("Later disagreements:\nline 8, Tue 2027-01-05: cancel D\n")
    expect output.count("\nNew desk\n") == 2
  })
}

test "the charts for a refusal show what was refused, even in a later week" with scenarios {
  gap = "book A twin 2027-01-05 1\nbook B twin 2027-01-05 2\nbook C twin 2027-01-07 10\nclose\n"
  with_tool(() => {
    expect compared(gap + "repair 1 2027-01-14 1").contains("""
      New desk
      2027-01  Mon 11   Tue 12   Wed 13   Thu 14   Fri 15   Sat 16   Sun 17
      1 twin   .        .        .        #repair# .        .        .
      """)
  })
}

test "a difference that's far off and years long takes just two weeks to show" with scenarios {
  with_tool(() => {
    output = compared("book A twin 5000-01-01 1826211\nrepair 1 9999-12-30 1")
    expect output.count("\nNew desk\n") == 2
    expect output.contains("\n4999-12  Mon 30") and output.contains("\n9999-12  Mon 27")
  })
}

test "a script that ranks a kind that the hotel lacks can't be read" with scenarios {
  input = """
    open 2027-01-04
    rooms single 101
    rooms double 201
    upgrades single double suite
    book Ames single 2027-01-04 1
    """
  stderr = "rack: line 4: no earlier `rooms` line gives the kind suite\n"
  with_tool(() => {
    expect run_command("run -", input: input) == CommandResult { exit_code: 2, stderr }
  })
}

test "compare counts upgraded nights even if there were none, and not for a no-show"
    with scenarios {
  with_tool(() => {
    for operations in [
      "",
      "repair 3 2027-01-04 1\nbook A single 2027-01-04 1\nbook B single 2027-01-04 1\ncheckin B\ncheckout B\nclose",
    ] {
      expect compared("rooms single 3\nupgrades single twin\n{operations}")
        .ends_with("\nUpgraded nights                    0         0\n")
    }
  })
}

test "a walkin line with a date can't be read" with scenarios {
  input = "open 2027-01-04\nrooms single 101\nwalkin Ames single 2027-01-04 1\n"
  with_tool(() => {
    expect run_command("run -", input: input) == CommandResult {
      exit_code: 2,
      stderr: "rack: line 3: expected `walkin GUEST KIND NIGHTS`\n",
    }
  })
}

test "compare counts each desk's own reason for a walk-in whom both refuse" with scenarios {
  with_tool(() => {
    output = compared("""
      walkin X twin 1
      walkin Y twin 1
      checkout X
      checkout Y
      book A twin 2027-01-04 1
      book Z twin 2027-01-05 1
      book B twin 2027-01-05 1
      cancel Z
      walkin C twin 2
      """)
    expect output.starts_with("""
      The desks never part ways.

      Refused at both desks:
      line 11, Mon 2027-01-04: walkin C twin 2
        Old desk: refused, as it clashes with a booking or a repair
        New desk: refused, as the room hasn't been cleaned
      """)
    expect output.contains("""
      Bookings taken                     5         5
      Extensions granted                 0         0
      Repairs scheduled                  0         0
      Refused for want of a room         1         0
      Moves before arrival               0         0
      """)
  })
}

test "a walk-in whom both desks refuse doesn't hide where they part" with scenarios {
  input = """
    open 2027-01-04
    rooms double 201 202
    book Ames double 2027-01-04 1
    book Berg double 2027-01-04 1
    checkin Ames
    checkin Berg
    close
    departures
    book Costa double 2027-01-05 1
    book Diaz double 2027-01-06 1
    book Eze double 2027-01-06 1
    cancel Diaz
    walkin Wolf double 2
    housekeeping
    checkin Costa
    book Fox double 2027-01-09 1
    book Gil double 2027-01-09 2
    cancel Fox
    book Hart double 2027-01-07 1
    close
    """
  expected = """
    The desks first part ways at line 20, Tue 2027-01-05: close
      Old desk: 1 room sold
      New desk: 1 room sold; moved Hart from 201 to 202

    Old desk
    2027-01     Mon 4    Tue 5    Wed 6    Thu 7    Fri 8    Sat 9    Sun 10
    201 double  ~Ames~~~ =Costa== .        -Hart--- .        .        .
                                           ^^^^^^^^
    202 double  ~Berg~~~ .        -Eze---- .        .        -Gil-------------
                                           ^^^^^^^^

    New desk
    2027-01     Mon 4    Tue 5    Wed 6    Thu 7    Fri 8    Sat 9    Sun 10
    201 double  ~Ames~~~ =Costa== .        .        .        .        .
                                           ^^^^^^^^
    202 double  ~Berg~~~ .        -Eze---- -Hart--- .        -Gil-------------
                                           ^^^^^^^^

    Key: -expected-  =checked in=  ~left~  #repair#  . empty  < > goes on  ^ differs

    Neither desk refuses anything that the other grants.

    Refused at both desks:
    line 13, Tue 2027-01-05: walkin Wolf double 2
      Old desk: refused, as it clashes with a booking or a repair
      New desk: refused, as the room hasn't been cleaned

    Night           Sold, old  Sold, new  Gaps, old  Gaps, new
    Mon 2027-01-04          2          2          0          0
    Tue 2027-01-05          1          1          2          1

    Totals                      Old desk  New desk
    Bookings taken                     8         8
    Extensions granted                 0         0
    Repairs scheduled                  0         0
    Refused for want of a room         1         0
    Moves before arrival               0         1
    Room nights sold                   3         3

    """
  with_tool(() => {
    expect run_command("compare -", input: input) == CommandResult { stdout: expected }
  })
}

test "compare lists the typing slips that both desks refuse" with scenarios {
  input = """
    open 2027-01-04
    rooms double 201 202
    repair 2O1 2027-01-04 2
    book Ames Double 2027-01-04 2
    checkin Ames
    """
  expected = """
    The desks never part ways.

    Refused at both desks:
    line 3, Mon 2027-01-04: repair 2O1 2027-01-04 2
      Old desk: refused, as there's no such room
      New desk: refused, as there's no such room
    line 4, Mon 2027-01-04: book Ames Double 2027-01-04 2
      Old desk: refused, as there's no such kind of room
      New desk: refused, as there's no such kind of room
    line 5, Mon 2027-01-04: checkin Ames
      Old desk: refused, as there's no open booking in that name
      New desk: refused, as there's no open booking in that name

    Totals                      Old desk  New desk
    Bookings taken                     0         0
    Extensions granted                 0         0
    Repairs scheduled                  0         0
    Refused for want of a room         0         0
    Moves before arrival               0         0
    Room nights sold                   0         0

    """
  with_tool(() => {
    expect run_command("compare -", input: input) == CommandResult { stdout: expected }
  })
}

test "the lines that both desks refuse come after the disagreements" with scenarios {
  input = """
    open 2027-01-04
    rooms single 101
    rooms double 201
    upgrades single double
    book Ames single 2027-01-04 2
    extend Amse 1
    book Berg single 2027-01-04 1
    book Costa single 2027-01-04 1
    checkin Ames
    checkin Berg
    close
    checkin Berg
    """
  expected = """
    The desks first part ways at line 7, Mon 2027-01-04: book Berg single 2027-01-04 1
      Old desk: refused, as it clashes with a booking or a repair
      New desk: room 201 (upgrade)

    Old desk
    2027-01     Mon 4    Tue 5    Wed 6    Thu 7    Fri 8    Sat 9    Sun 10
    101 single  -Ames------------ .        .        .        .        .
    201 double  .        .        .        .        .        .        .
                ^^^^^^^^

    New desk
    2027-01     Mon 4    Tue 5    Wed 6    Thu 7    Fri 8    Sat 9    Sun 10
    101 single  -Ames------------ .        .        .        .        .
    201 double  -+Berg-- .        .        .        .        .        .
                ^^^^^^^^

    Key: -expected-  =checked in=  ~left~  #repair#  . empty  < > goes on  + upgraded  ^ differs

    Later disagreements:
    line 10, Mon 2027-01-04: checkin Berg
      Old desk: refused, as there's no open booking in that name
      New desk: room 201 (upgrade)

    Refused at both desks:
    line 6, Mon 2027-01-04: extend Amse 1
      Old desk: refused, as there's no open booking in that name
      New desk: refused, as there's no open booking in that name
    line 8, Mon 2027-01-04: book Costa single 2027-01-04 1
      Old desk: refused, as it clashes with a booking or a repair
      New desk: refused, as it clashes with a booking or a repair
    line 12, Tue 2027-01-05: checkin Berg
      Old desk: refused, as there's no open booking in that name
      New desk: refused, as the guest has already checked in

    Night           Sold, old  Sold, new  Gaps, old  Gaps, new
    Mon 2027-01-04          1          2          0          0

    Totals                      Old desk  New desk
    Bookings taken                     1         2
    Extensions granted                 0         0
    Repairs scheduled                  0         0
    Refused for want of a room         2         1
    Moves before arrival               0         0
    Room nights sold                   1         2
    Upgraded nights                    0         1

    """
  with_tool(() => {
    expect run_command("compare -", input: input) == CommandResult { stdout: expected }
  })
}

test "compare gives each desk's own words for a line that both refuse" with scenarios {
  input = """
    open 2027-01-04
    rooms double 201 202
    book Ames double 2027-01-04 1
    book Berg double 2027-01-04 1
    checkin Ames
    checkin Berg
    close
    departures
    book Costa double 2027-01-05 1
    book Diaz double 2027-01-06 1
    book Eze double 2027-01-06 1
    cancel Diaz
    walkin Wolf double 2
    """
  expected = """
    The desks never part ways.

    Refused at both desks:
    line 13, Tue 2027-01-05: walkin Wolf double 2
      Old desk: refused, as it clashes with a booking or a repair
      New desk: refused, as the room hasn't been cleaned

    Night           Sold, old  Sold, new  Gaps, old  Gaps, new
    Mon 2027-01-04          2          2          0          0

    Totals                      Old desk  New desk
    Bookings taken                     5         5
    Extensions granted                 0         0
    Repairs scheduled                  0         0
    Refused for want of a room         1         0
    Moves before arrival               0         0
    Room nights sold                   2         2

    """
  with_tool(() => {
    expect run_command("compare -", input: input) == CommandResult { stdout: expected }
  })
}
