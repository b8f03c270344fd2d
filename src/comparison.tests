import random
import ./transcript

fn compared(operations: Str) -> Comparison {
  compare(script.parse("open 1970-01-01\nrooms twin 1 2\n{operations}"))
}

test "desks that never reshuffle never part" {
  comparison = compared("book A twin 1970-01-01 1\ncheckin B\ncheckin A\nclose")
  expect comparison.parting is none and comparison.disagreements.is_empty()
  expect comparison.tallies.legacy == comparison.tallies.new
}

test "the racks can part before any answer does" {
  comparison = compared("""
    book A twin 1970-01-01 2
    book B twin 1970-01-01 3
    book C twin 1970-01-04 1
    checkin A
    checkin B
    close
    book D twin 1970-01-03 2
    repair 1 1970-01-09 1
    extend B 1
    """)
  expect comparison.parting?.exchange.step.line == 8
  expect comparison.first_disagreement?.exchange.step.line == 9
  expect comparison.disagreements.map(exchange => exchange.step.line) == [9, 11]

  night = NightFigures { night: 0, rooms_sold: 2, gaps_ahead: 1 }
  expect comparison.tallies.legacy
    == Tally { bookings: 3, extensions: 1, repairs: 1, refused_for_room: 1, nights: [night] }
  expect comparison.tallies.new == Tally {
    bookings: 4,
    repairs: 1,
    refused_for_room: 1,
    moves: 1,
    nights: [NightFigures { ..night, gaps_ahead: 0 }],
  }
}

fn random_script(seed: u32) -> Script {
  var rng = random.new(seed), source = "open 2027-01-01\nrooms twin 1 2 3\n"
  for day in 1..=4 {
    for _ in 0..8 {
      guest = "g{rng.below(8)}"
      nights = "2027-01-0{day + rng.below(4)} {1 + rng.below(3)}"
      source.add(match rng.below(9) {
        0..=3 => "book {guest} twin {nights}\n"
        4 | 5 => "checkin {guest}\n"
        6 | 7 => "extend {guest} 1\n"
        else => "repair {1 + rng.below(3)} {nights}\n"
      })
    }

    source.add("close\ndepartures\nhousekeeping\n")
  }

  script.parse(source) catch _ { panic("that script has no mistake") }
}

test "the desks disagree where just one of their separate transcripts has a refusal" (seed: u32) {
  week = random_script(seed)
  legacy = transcript.run(week, :legacy)
  new = transcript.run(week, :reshuffling)
  legacy_lines = legacy.lines().filter(line => line.starts_with("  "))
  new_lines = new.lines().filter(line => line.starts_with("  "))

  var disagreeing = List<Int>()
  for at, step in week.steps {
    if legacy_lines[at].contains("refused") != new_lines[at].contains("refused") {
      disagreeing.push(step.line)
    }
  }

  comparison = compare(week)
  expect comparison.first_disagreement?.exchange.step.line == disagreeing.first()
  expect comparison.disagreements.map(exchange => exchange.step.line) == disagreeing
}

// Both rooms begin dirty, so the desks often have different reasons to refuse a walk-in.
fn script_with_walk_ins(seed: u32) -> Script {
  var rng = random.new(seed), source = """
    open 2027-01-01
    rooms twin 1 2
    walkin X twin 1
    walkin Y twin 1
    checkout X
    checkout Y

    """
  for at in 0..16 {
    source.add(match rng.below(16) {
      0..=6 => "book g{at} twin 2027-01-0{1 + rng.below(4)} {1 + rng.below(2)}\n"
      7 | 8 => "cancel g{rng.below(at + 1)}\n"
      9..=13 => "walkin g{at} twin {2 + rng.below(3)}\n"
      14 => "clean {1 + rng.below(2)}\n"
      else => "close\n"
    })
  }

  script.parse(source) catch _ { panic("that script has no mistake") }
}

// Returns whether the desks had answered in different words while their racks were still the same.
fn check_parting(week: Script) -> Bool {
  var legacy = Hotel.open(week.rooms, week.opening, :legacy), words_differed = false
  var new = Hotel.open(week.rooms, week.opening, :reshuffling), parting: Int? = none
  for step in week.steps {
    are_answers_alike = legacy.apply(step.operation) == new.apply(step.operation)
    if legacy.history().slips != new.history().slips {
      parting = step.line
      break
    }

    if not are_answers_alike { words_differed = true }
  }

  expect compare(week).parting?.exchange.step.line == parting
  words_differed
}

test "the desks part at the first line after which their racks differ" (seed: u32) {
  _ = check_parting(random_script(seed))
  _ = check_parting(script_with_walk_ins(seed))
}

test "that holds in the random scripts where their words differ first" {
  set_time_limit(120s)
  var seen = 0
  for seed in 0..400 {
    if check_parting(script_with_walk_ins(u32(seed))) { seen += 1 }
  }

  expect seen >= 10
}
