// These tests run the real main, and the real Python, on a simulated machine.
import server/scenarios { CommandResult, run_command }
import ./desk { Desks, View }
import ./rack { Slip }

const extension = """
  open 2027-01-04
  rooms twin 1 2
  book Ann twin 2027-01-04 1
  book Bo twin 2027-01-05 2
  checkin Ann
  extend Ann 1
  close
  close
  """

fn with_tool(scene: fn()) {
  scenarios.run(main, autostart: false, files: [("extension", extension)], scene)
}

// Gives the tool a script on standard input.
fn result_of(command: Str, source: Str) -> CommandResult {
  var ending = CommandResult {}
  with_tool(() => { ending = run_command("{command} -", input: source) })
  ending
}

fn printed(command: Str, source: Str) -> Text {
  ending = result_of(command, source)
  expect ending.exit_code == 0 and ending.stderr == ""
  ending.stdout
}

// Each returns what its command prints for a script, and checks that it ends with no complaint.
pub fn run(source: Str) -> Text { printed("run", source) }
pub fn run_old(source: Str) -> Text { printed("run --old", source) }
pub fn compare(source: Str) -> Text { printed("compare", source) }

test "run gives each answer, and then the chart" with scenarios {
  expected = """
    Mon 2027-01-04
      book Ann twin 2027-01-04 1: room 1
      book Bo twin 2027-01-05 2: room 1
      checkin Ann: room 1
      extend Ann 1: room 1; moved Bo from 1 to 2
      close: 1 room sold
    Tue 2027-01-05
      close: 1 room sold; no-shows: Bo

    2027-01  Mon 4    Tue 5    Wed 6    Thu 7    Fri 8    Sat 9    Sun 10
    1 twin   =Ann============= .        .        .        .        .
    2 twin   .        .        .        .        .        .        .

    Rooms to clean: 1
    Key: -expected-  =checked in=  ~left~  #repair#  . empty  < > goes on

    """
  with_tool(() => {
    expect run_command("run extension") == CommandResult { stdout: expected }
    expect run_command("run -", input: extension) == CommandResult { stdout: expected }
  })
}

test "run --old leaves the rooms to the old module" with scenarios {
  with_tool(() => {
    output = run_command("run --old extension").stdout
    expect output.contains("  extend Ann 1: refused, as it clashes with a booking or a repair\n")
    expect output.contains("  close: 0 rooms sold; no-shows: Bo; checked out late: Ann\n")
  })
}

test "a script that can't be read runs no operation" with scenarios {
  with_tool(() => {
    expect run_command("run x")
      == CommandResult { exit_code: 2, stderr: "rack: \"x\": no such file or folder\n" }
    expect run_command("run -", input: extension + "\nextend Ann")
      == CommandResult { exit_code: 2, stderr: "rack: line 9: expected `extend GUEST NIGHTS`\n" }
  })
}

test "a Python desk that double-books stops the run, and nothing is charted" with scenarios {
  slip = Slip { guest: "Ann", kind: "twin", room: 0, start: 0, end: 1, status: :expected }
  Desks.view.answer_next(View { today: 0, slips: [slip, slip], dirty: [false, false] })
  with_tool(() => {
    expect run_command("compare extension")
      == CommandResult { exit_code: 1, stderr: "rack: the Python desk has double-booked a room\n" }
  })
}

test "compare charts both racks where the desks part ways" with scenarios {
  expected = """
    The desks first part ways at line 6, Mon 2027-01-04: extend Ann 1
      Old desk: refused, as it clashes with a booking or a repair
      New desk: room 1; moved Bo from 1 to 2

    Old desk
    2027-01  Mon 4    Tue 5    Wed 6    Thu 7    Fri 8    Sat 9    Sun 10
    1 twin   =Ann==== -Bo-------------- .        .        .        .
                      ^^^^^^^^ ^^^^^^^^
    2 twin   .        .        .        .        .        .        .
                      ^^^^^^^^ ^^^^^^^^

    New desk
    2027-01  Mon 4    Tue 5    Wed 6    Thu 7    Fri 8    Sat 9    Sun 10
    1 twin   =Ann============= .        .        .        .        .
                      ^^^^^^^^ ^^^^^^^^
    2 twin   .        -Bo-------------- .        .        .        .
                      ^^^^^^^^ ^^^^^^^^

    Key: -expected-  =checked in=  ~left~  #repair#  . empty  < > goes on  ^ differs

    Night           Sold, old  Sold, new  Gaps, old  Gaps, new
    Mon 2027-01-04          1          1          0          0
    Tue 2027-01-05          0          1          0          0

    Totals                      Old desk  New desk
    Bookings taken                     2         2
    Extensions granted                 0         1
    Repairs scheduled                  0         0
    Refused for want of a room         1         0
    Moves before arrival               0         1
    Room nights sold                   1         2

    """
  with_tool(() => {
    expect run_command("compare extension") == CommandResult { stdout: expected }
  })
}

test "a script that ranks a kind that the hotel lacks can't be read" with scenarios {
  input = """
    open 2027-01-04
    rooms single 101
    rooms double 201
    upgrades single double suite
    book Ames single 2027-01-04 1
    """
  stderr = "rack: line 4: no earlier `rooms` line gives the kind suite\n"
  with_tool(() => {
    expect run_command("run -", input: input) == CommandResult { exit_code: 2, stderr }
  })
}

test "a walkin line with a date can't be read" with scenarios {
  input = "open 2027-01-04\nrooms single 101\nwalkin Ames single 2027-01-04 1\n"
  with_tool(() => {
    expect run_command("run -", input: input) == CommandResult {
      exit_code: 2,
      stderr: "rack: line 3: expected `walkin GUEST KIND NIGHTS`\n",
    }
  })
}
