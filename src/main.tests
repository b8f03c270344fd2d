// These tests run the real main, and the real Python, on a simulated machine. This file covers the
// command line and the exit codes, and scenes/ has a file for each thing that the desks do.
import server/scenarios { CommandResult, run_command }
import ./desk { Desks, View }
import ./rack { Slip }

with scenarios

// Runs the tool with a script in the file script.txt, or on standard input if the arguments say -.
fn result_of(arguments: Str, source: Str) -> CommandResult {
  input = if arguments.ends_with(" -") { source } else { "" }
  var ending = CommandResult {}
  scenarios.run(main, autostart: false, files: [("script.txt", source)], () => {
    ending = run_command(arguments, input: input)
  })

  ending
}

// Returns the output, and checks that the tool ends with no complaint.
fn printed(arguments: Str, source: Str) -> Text {
  ending = result_of(arguments, source)
  expect ending.exit_code == 0 and ending.stderr == ""
  ending.stdout
}

pub fn run(source: Str) -> Text { printed("run -", source) }
pub fn run_old(source: Str) -> Text { printed("run --old -", source) }
pub fn compare(source: Str) -> Text { printed("compare -", source) }

const extension = """
  open 2027-01-04
  rooms twin 1 2
  book Ann twin 2027-01-04 1
  book Bo twin 2027-01-05 2
  checkin Ann
  extend Ann 1
  close
  close
  """

test "run gives each answer, and then the chart" {
  expect printed(each("run script.txt", "run -"), extension) == """
    Mon 2027-01-04
      book Ann twin 2027-01-04 1: room 1
      book Bo twin 2027-01-05 2: room 1
      checkin Ann: room 1
      extend Ann 1: room 1; moved Bo from 1 to 2
      close: 1 room sold
    Tue 2027-01-05
      close: 1 room sold; no-shows: Bo

    2027-01  Mon 4    Tue 5    Wed 6    Thu 7    Fri 8    Sat 9    Sun 10
    1 twin   =Ann============= .        .        .        .        .
    2 twin   .        .        .        .        .        .        .

    Rooms to clean: 1
    Key: -expected-  =checked in=  ~left~  #repair#  . empty  < > goes on

    """
}

test "run --old leaves the rooms to the old module" {
  output = printed("run --old script.txt", extension)
  expect output.contains("  extend Ann 1: refused, as it clashes with a booking or a repair\n")
  expect output.contains("  close: 0 rooms sold; no-shows: Bo; checked out late: Ann\n")
}

test "compare charts both racks where the desks part ways" {
  expect printed("compare script.txt", extension) == """
    The desks first part ways at line 6, Mon 2027-01-04: extend Ann 1
      Old desk: refused, as it clashes with a booking or a repair
      New desk: room 1; moved Bo from 1 to 2

    Old desk
    2027-01  Mon 4    Tue 5    Wed 6    Thu 7    Fri 8    Sat 9    Sun 10
    1 twin   =Ann==== -Bo-------------- .        .        .        .
                      ^^^^^^^^ ^^^^^^^^
    2 twin   .        .        .        .        .        .        .
                      ^^^^^^^^ ^^^^^^^^

    New desk
    2027-01  Mon 4    Tue 5    Wed 6    Thu 7    Fri 8    Sat 9    Sun 10
    1 twin   =Ann============= .        .        .        .        .
                      ^^^^^^^^ ^^^^^^^^
    2 twin   .        -Bo-------------- .        .        .        .
                      ^^^^^^^^ ^^^^^^^^

    Key: -expected-  =checked in=  ~left~  #repair#  . empty  < > goes on  ^ differs

    Night           Sold, old  Sold, new  Gaps, old  Gaps, new
    Mon 2027-01-04          1          1          0          0
    Tue 2027-01-05          0          1          0          0

    Totals                      Old desk  New desk
    Bookings taken                     2         2
    Extensions granted                 0         1
    Repairs scheduled                  0         0
    Refused for want of a room         1         0
    Moves before arrival               0         1
    Room nights sold                   1         2

    """
}

test "a file may have comments, extra spaces, CR LF and rooms after its upgrades line" {
  source = """
    # Monday's shift
    open 2027-01-04
    rooms single 101
    rooms double 201
    upgrades single double
    rooms double 202  # opened late

    book Ames single 2027-01-05 1
    book Berg double 2027-01-05 1
      book   Costa single 2027-01-05 1   # by phone
    checkout Ames
    book Diaz double 2027-01-03 2
    """
  expect printed("compare script.txt", source.replace("\n", "\r\n")) == """
    The desks first part ways at line 10, Mon 2027-01-04: book Costa single 2027-01-05 1
      Old desk: refused, as it clashes with a booking or a repair
      New desk: room 202 (upgrade)

    Old desk
    2027-01     Mon 4    Tue 5    Wed 6    Thu 7    Fri 8    Sat 9    Sun 10
    101 single  .        -Ames--- .        .        .        .        .
    201 double  .        -Berg--- .        .        .        .        .
    202 double  .        .        .        .        .        .        .
                         ^^^^^^^^

    New desk
    2027-01     Mon 4    Tue 5    Wed 6    Thu 7    Fri 8    Sat 9    Sun 10
    101 single  .        -Ames--- .        .        .        .        .
    201 double  .        -Berg--- .        .        .        .        .
    202 double  .        -+Costa- .        .        .        .        .
                         ^^^^^^^^

    Key: -expected-  =checked in=  ~left~  #repair#  . empty  < > goes on  + upgraded  ^ differs

    Refused at both desks:
    line 11, Mon 2027-01-04: checkout Ames
      Old desk: refused, as the guest hasn't checked in
      New desk: refused, as the guest hasn't checked in
    line 12, Mon 2027-01-04: book Diaz double 2027-01-03 2
      Old desk: refused, as that night is over
      New desk: refused, as that night is over

    Totals                      Old desk  New desk
    Bookings taken                     2         3
    Extensions granted                 0         0
    Repairs scheduled                  0         0
    Refused for want of a room         1         0
    Moves before arrival               0         0
    Room nights sold                   0         0
    Upgraded nights                    0         0

    """
}

fn unreadable(message: Str) -> CommandResult {
  CommandResult { exit_code: 2, stderr: "rack: {message}\n" }
}

test "a script that can't be read runs no operation" {
  expect result_of("run x", extension) == unreadable("\"x\": no such file or folder")
  expect result_of("run -", extension + "\nextend Ann")
    == unreadable("line 9: expected `extend GUEST NIGHTS`")
}

test "a script that ranks a kind that the hotel lacks can't be read" {
  source = """
    open 2027-01-04
    rooms single 101
    rooms double 201
    upgrades single double suite
    book Ames single 2027-01-04 1
    """
  expect result_of("run -", source)
    == unreadable("line 4: no earlier `rooms` line gives the kind suite")
}

test "a script that lists a room twice can't be read" {
  source = """
    open 2027-01-04
    rooms single 101 102
    rooms double 201 102
    book Ames single 2027-01-04 1
    """
  expect result_of("compare -", source) == unreadable("line 3: room 102 is listed twice")
}

test "a walkin line with a date can't be read" {
  expect result_of("run -", "open 2027-01-04\nrooms single 101\nwalkin Ames single 2027-01-04 1\n")
    == unreadable("line 3: expected `walkin GUEST KIND NIGHTS`")
}

test "a Python desk that double-books stops the run, and nothing is charted" {
  slip = Slip { guest: "Ann", kind: "twin", room: 0, start: 0, end: 1, status: :expected }
  Desks.view.answer_next(View { today: 0, slips: [slip, slip], dirty: [false, false] })
  expect result_of("compare script.txt", extension)
    == CommandResult { exit_code: 1, stderr: "rack: the Python desk has double-booked a room\n" }
}
