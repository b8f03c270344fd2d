// These tests run the real main, and the real Python, on a simulated machine.
import server/scenarios { CommandResult, run_command }

const extension = """
  open 2027-01-04
  rooms twin 1 2
  book Ann twin 2027-01-04 1
  book Bo twin 2027-01-05 2
  checkin Ann
  extend Ann 1
  close
  close
  """

fn with_tool(scene: fn()) {
  scenarios.run(main, autostart: false, files: [("extension", extension)], scene)
}

test "run gives each answer, and then the chart" with scenarios {
  expected = """
    Mon 2027-01-04
      book Ann twin 2027-01-04 1: room 1
      book Bo twin 2027-01-05 2: room 1
      checkin Ann: room 1
      extend Ann 1: room 1; moved Bo from 1 to 2
      close: 1 room sold
    Tue 2027-01-05
      close: 1 room sold; no-shows: Bo

    2027-01  Mon 4    Tue 5    Wed 6    Thu 7    Fri 8    Sat 9    Sun 10
    1 twin   =Ann============= .        .        .        .        .
    2 twin   .        .        .        .        .        .        .

    Rooms to clean: 1
    Key: -expected-  =checked in=  ~left~  #repair#  . empty  < > goes on

    """
  with_tool(() => {
    expect run_command("run extension") == CommandResult { stdout: expected }
    expect run_command("run -", input: extension) == CommandResult { stdout: expected }
  })
}

test "run --old leaves the rooms to the old module" with scenarios {
  with_tool(() => {
    output = run_command("run --old extension").stdout
    expect output.contains("  extend Ann 1: refused, as it clashes with a booking or a repair\n")
    expect output.contains("  close: 0 rooms sold; no-shows: Bo; checked out late: Ann\n")
  })
}

test "a script that can't be read runs no operation" with scenarios {
  with_tool(() => {
    expect run_command("run x")
      == CommandResult { exit_code: 2, stderr: "rack: \"x\": no such file or folder\n" }
    expect run_command("run -", input: extension + "\nextend Ann")
      == CommandResult { exit_code: 2, stderr: "rack: line 9: expected `extend GUEST NIGHTS`\n" }
  })
}
