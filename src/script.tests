const hotel = "open 2027-01-04\nrooms twin 1 2\n"

fn jan(day: Int) -> time.Date { time.Date.of(2027, 1, day) else panic("that's in January") }

fn mistake(source: [u8]) -> Text {
  _ = parse(source) catch e { return "{e.line}: {e.message}" }
  "none"
}

test "every operation is read" {
  script = parse(
    hotel + """
      rooms suite 3
      book Zoë twin 2027-01-05 2
      extend Zoë 1
      cancel Zoë
      repair 2 2027-01-06 3
      checkin Bo
      walkin Cy suite 2
      checkout Bo
      departures
      clean 1
      housekeeping
      close
      """
  )
  expected: List<Operation> = [
    :book("Zoë", "twin", jan(5), 2),
    :extend("Zoë", 1),
    :cancel("Zoë"),
    :repair("2", jan(6), 3),
    :check_in("Bo"),
    :walk_in("Cy", "suite", 2),
    :check_out("Bo"),
    :departures,
    :clean("1"),
    :housekeeping,
    :close,
  ]
  expect script.opening == jan(4)
  expect script.rooms.map(room => "{room.number} {room.kind}") == ["1 twin", "2 twin", "3 suite"]
  expect script.steps.map(step => step.operation) == expected
}

test "comments, blank lines, CR LF and a byte-order mark are skipped" {
  script = parse("\u{feff}{hotel}\r\n# Monday\r\n  clean\t1  # at last\r\nclose\r\n")
  expect script.steps[0] == Step { line: 5, text: "clean 1", operation: :clean("1") }
  expect script.steps[1] == Step { line: 6, text: "close", operation: :close }
}

test "a line that ends with only a CR doesn't swallow the next" {
  lone_cr = "this has a carriage return with no line feed"
  expect mistake("{hotel}clean 1  # at last\rclose\n") == "3: {lone_cr}"
  expect mistake("{hotel}rooms suite 3\rcheckin Bo\n") == "3: {lone_cr}"
}

table Line  | text: Str       | rooms: Int | steps: Int {
  blank     | ""              | 0          | 0
  comment   | "# Monday"      | 0          | 0
  room      | "rooms suite 3" | 1          | 0
  operation | "close"         | 0          | 1
  remarked  | "close # late"  | 0          | 1
}

table Ending | text: Str {
  lf         | "\n"
  cr_lf      | "\r\n"
  cr_cr_lf   | "\r\r\n"
  cr         | "\r"
}

test "however its lines end, a script is read in full or refused" (lines: List<(Line, Ending)>) {
  source = hotel + lines.map(((line, ending)) => "{line.text}{ending.text}").join("")
  script = parse(source) catch _ {
    // Without a lone CR, the line endings can't be what's wrong.
    if lines.all(((_, ending)) => ending != :cr) {
      expect mistake(hotel + lines.map(((line, _)) => line.text).join("\n")) == mistake(source)
    }

    return
  }

  expect script.rooms.size == 2 + lines.sum(((line, _)) => line.rooms)
  expect script.steps.size == lines.sum(((line, _)) => line.steps)
}

test "a mistake names its line" {
  no_hotel = "a script begins with `open DATE` and `rooms KIND NUMBER...`"
  expect mistake("") == "1: {no_hotel}"
  expect mistake("open 2027-01-04\nclose\nrooms twin 1") == "2: {no_hotel}"
  expect mistake("open 0000-01-01") == "1: expected a date such as 2027-01-04, but found 0000-01-01"
  expect mistake("{hotel}open 2027-01-05") == "3: the hotel is already open"
  expect mistake("{hotel}rooms suite 2") == "3: room 2 is listed twice"
  expect mistake("{hotel}rooms suite") == "3: expected `rooms KIND NUMBER...`"
  expect mistake("{hotel}close\nrooms suite 3") == "4: `rooms` has to come before any operation"
  expect mistake("{hotel}dance") == "3: there's no operation named dance"
  expect mistake("{hotel}extend Bo") == "3: expected `extend GUEST NIGHTS`"
  expect mistake("{hotel}extend Bo 0") == "3: expected a number of nights, from 1 up, but found 0"
  expect mistake("{hotel}walkin Bo twin") == "3: expected `walkin GUEST KIND NIGHTS`"
  expect mistake("{hotel}walkin Bo twin 0")
    == "3: expected a number of nights, from 1 up, but found 0"
  expect mistake("{hotel}cancel \u{1b}[2J") == "3: this has a control character"
  expect mistake(concat([hotel, [0xff]])) == "3: this isn't UTF-8"
}

test "an upgrades line ranks kinds in its own order, and more rooms may follow it" {
  script = parse("rooms suite 3\n{hotel}upgrades twin suite\nrooms twin 4\nrooms tent 5\nclose")
  expect script.ranking.kinds == ["twin", "suite"] and script.steps.size == 1
  expect parse(hotel).ranking.kinds.is_empty()
}

test "a mistake in an upgrades line names every kind at fault" {
  start = "{hotel}rooms suite 3\n"
  line = "upgrades twin suite\n"
  unknown = "no earlier `rooms` line gives the kind"
  expect mistake("{start}close\n{line}") == "5: `upgrades` has to come before any operation"
  expect mistake("{start}{line}{line}") == "5: there's already an `upgrades` line"
  expect mistake("{start}upgrades") == "4: expected `upgrades KIND KIND...`"
  expect mistake("{start}upgrades twin") == "4: `upgrades` needs another kind besides twin"
  expect mistake("{start}upgrades twin suite twin") == "4: the kind twin is listed twice"
  expect mistake("{hotel}{line}rooms suite 3") == "3: {unknown} suite"
  expect mistake("{start}upgrades tent twin Suite") == "4: {unknown} tent; {unknown} Suite"
}

test "any bytes are read or refused" (bytes: List<u8>) { _ = mistake(concat([hotel, bytes])) }
