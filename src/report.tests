// These tests work random scripts at the real Python desks. They compare every chart that's printed
// with one that's drawn here, a night at a time, and every figure with one that's counted here.
import random
import time
import ./desk { Assigner }
import ./gaps
import ./hotel { Hotel }
import ./rack { Slip }
import ./script { Script }

// No random script has a stay that ends later than this many nights after its opening.
const horizon = 70

fn date(night: Night) -> time.Date { time.Date.from_day_number(night) }

// The hotel opens on any day of the week, near the end of a year, and may stand idle at first.
// Most bookings are taken on its first working day, in three bunches that are a week apart.
fn random_script(seed: u32) -> Script {
  var rng = random.new(seed), arrivals = List<Night>()
  opening = 20_800 + rng.below(20)
  first_day = opening + rng.below(9)
  var source = "open {date(opening)}\nrooms twin 1 2\nrooms suite 30\nrooms twin 4 5\n"
  source.add("close\n".repeat(first_day - opening))
  for today in first_day..first_day + 7 {
    source.add(if rng.chance(0.7) { "departures\nhousekeeping\n" } else { "departures\n" })
    for _ in 0..if today == first_day { 14 } else { 4 } {
      start = today + rng.below(5) + rng.below(3) * 7
      nights = 1 + rng.below(if rng.chance(0.1) { 16 } else { 3 })
      guest = "g{rng.below(arrivals.size + 1)}"
      match rng.below(12) {
        0 => source.add("repair {1 + rng.below(2)} {date(start)} {nights}\n")
        1 => source.add("extend {guest} 1\n")
        2 => source.add("checkout {guest}\n")
        else => {
          kind = if rng.chance(0.1) { "suite" } else { "twin" }
          source.add("book g{arrivals.size} {kind} {date(start)} {nights}\n")
          arrivals.push(start)
        }
      }
    }

    for guest, arrival in arrivals {
      if arrival == today and rng.chance(0.9) { source.add("checkin g{guest}\n") }
    }

    source.add("close\n")
  }

  script.parse(source) catch _ { panic("that script has no mistake") }
}

fn hotel_after(week: Script, last_line: Int, assigner: Assigner) -> Hotel {
  var hotel = Hotel.open(week.rooms, week.opening, assigner)
  for step in week.steps {
    if step.line <= last_line { _ = hotel.apply(step.operation) }
  }

  hotel
}

fn holder(rack: Rack, room: Int, night: Int) -> Slip? {
  rack.slips.filter(slip => slip.room == room and slip.start <= night and night < slip.end).first()
}

// The nine columns of one night, in the week that begins with `first`. Names have to be short.
fn cell(held_by: Slip?, night: Int, first: Int) -> Text {
  slip = held_by else return ".        "
  (fill, name) = match slip.status {
    :expected => ('-', slip.guest)
    :in_house => ('=', slip.guest)
    :departed => ('~', slip.guest)
    :repair => ('#', "repair")
  }

  label = if night == slip.start { "{fill}{name}" } else if night == first { "<{name}" } else { "" }
  edge = if night + 1 == slip.end { "{fill} " } else if night == first + 6 { "> " } else { "" }
  label + "{fill}".repeat(9 - label.size - edge.size) + edge
}

fn model_chart(rack: Rack, first: Night, marked: [(Int, Int)]) -> Text {
  var header = "{date(first)}".first_bytes(7).pad_end(10)
  for night in first..first + 7 {
    weekday = ["Thu", "Fri", "Sat", "Sun", "Mon", "Tue", "Wed"][night % 7]
    header.add("{weekday} {date(night).day}".pad_end(9))
  }

  var text = "{header.trim_end()}\n"
  for at, room in rack.rooms {
    var row = "{room.number} {room.kind}".pad_end(10), marks = " ".repeat(10)
    for night in first..first + 7 {
      row.add(cell(holder(rack, at, night), night, first))
      marks.add(if marked.has((at, night)) { "^^^^^^^^ " } else { "         " })
    }

    text.add("{row.trim_end()}\n")
    if marks.contains("^") { text.add("{marks.trim_end()}\n") }
  }

  text
}

// Returns each room and night, from `today` on, that a reader would see differ between the racks.
fn differences(legacy: Rack, new: Rack, today: Int, end: Int) -> List<(Int, Int)> {
  var found = List<(Int, Int)>()
  for room in 0..new.rooms.size {
    for night in today..end {
      in_legacy = holder(legacy, room, night)
      in_new = holder(new, room, night)
      if in_legacy?.guest != in_new?.guest or in_legacy?.status != in_new?.status {
        found.push((room, night))
      }
    }
  }

  found
}

// Returns the first night that a line took at a desk, by seeing which slip is new or has grown.
fn first_night_taken(week: Script, line: Int, assigner: Assigner) -> Night? {
  before = hotel_after(week, line - 1, assigner).history()
  after = hotel_after(week, line, assigner).history()
  if after.slips.size > before.slips.size { return after.slips.last()?.start }
  if after.slips.size < before.slips.size { return none }
  for at, was in before.slips {
    if after.slips[at].end > was.end { return was.end }
  }

  none
}

// Returns a pair of charts for each week in which a room begins to differ just after a line, or in
// which that line took a room.
fn model_charts(week: Script, line: Int) -> List<Text> {
  opening = week.opening.day_number()
  today = opening + week.steps.count(step => step.line < line and step.operation == :close)
  legacy = hotel_after(week, line, :legacy).history()
  new = hotel_after(week, line, :reshuffling).history()
  expect (legacy.slips + new.slips).all(slip => slip.end <= opening + horizon)

  marked = differences(legacy, new, today, opening + horizon)
  beginnings = marked.filter(((room, night)) => not marked.has((room, night - 1)))
  nights = beginnings.map(((_, night)) => night)
    + Assigner.all.filter_map(assigner => first_night_taken(week, line, assigner))
  var charts = List<Text>()
  for first in opening..opening + horizon by 7 {
    if not nights.any(night => first <= night < first + 7) { continue }
    old_chart = model_chart(legacy, first, marked)
    charts.push("\nOld desk\n{old_chart}\nNew desk\n{model_chart(new, first, marked)}")
  }

  charts
}

// Returns what's printed after a heading about a line and its two answers, up to the next section.
fn charts_after(output: Str, heading: Str, line: Int) -> Text {
  section = output.cut_text("{heading} line {line}, ").1 else panic("there's no such heading")
  var charts = ""
  for paragraph in section.split_text("\n\n") {
    if paragraph.starts_with("Old desk\n") or paragraph.starts_with("New desk\n") {
      charts.add("\n{paragraph}\n")
    } else if not charts.is_empty() {
      break
    }
  }

  charts
}

// Returns the number of weeks that were charted at each place.
fn check_report(week: Script) -> List<Int> {
  compared = comparison.compare(week)
  output = text(compared, week.opening.day_number())
  var places = List<(Str, Int)>(), week_counts = List<Int>()
  parting = compared.parting?.exchange.step.line
  if parting is some(line) { places.push(("The desks first part ways at", line)) }
  if compared.first_disagreement?.exchange.step.line is some(line) and line != parting {
    places.push(("One first refuses what the other grants at", line))
  }

  for (heading, line) in places {
    charts = model_charts(week, line)
    expect charts_after(output, heading, line) == charts.join("")
    week_counts.push(charts.size)
  }

  expect output.count("\nNew desk\n") == week_counts.sum()
  week_counts
}

test "compare charts and marks the two racks, in each week that a difference begins" (seed: u32) {
  _ = check_report(random_script(seed))
}

test "a request that only one desk grants is on the charts that are drawn for it" (seed: u32) {
  week = random_script(seed)
  opening = week.opening.day_number()
  compared = comparison.compare(week)
  exchange = compared.first_disagreement?.exchange else return
  line = exchange.step.line
  heading = if line == compared.parting?.exchange.step.line {
    "The desks first part ways at"
  } else {
    "One first refuses what the other grants at"
  }

  night = first_night_taken(week, line, :legacy)
    else first_night_taken(week, line, :reshuffling)
    else exchange.day
  empty = Rack.of(week.rooms, []) else panic("an empty rack has no clash")
  header = model_chart(empty, night - (night - opening) % 7, []).cut('\n').0
  expect charts_after(text(compared, opening), heading, line).count("\n{header}\n") == 2
}

test "the random scripts often chart two places, and more than one week" {
  var reports = List<List<Int>>()
  for seed in 0..30 { reports.push(check_report(random_script(u32(seed)))) }
  expect reports.count(weeks => weeks.size == 2) >= 5
  expect reports.count(weeks => weeks.any(count => count > 1)) >= 5
}

test "a guest whom only one desk checks in is marked, though their room is the same" {
  // C is moved to close a gap, so only the old desk has to clean room 1 for D.
  week = script.parse("""
    open 2027-01-04
    rooms twin 1 2
    rooms suite 30
    book A twin 2027-01-05 1
    book B twin 2027-01-05 2
    book C twin 2027-01-07 1
    close
    checkin A
    checkin B
    close
    close
    departures
    housekeeping
    checkin C
    close
    departures
    book D twin 2027-01-08 1
    checkin D
    """)
  expect check_report(week) == [1, 1]
  expect text(comparison.compare(week), week.opening.day_number()).contains("""
    1 twin    .        ~A~~~~~~ .        .        =D====== .        .
                                                  ^^^^^^^^
    """)
}

test "run charts the rack for each week that the hotel has reached" (seed: u32) {
  week = random_script(seed)
  for assigner in Assigner.all {
    hotel = hotel_after(week, Int.max_value(), assigner)
    history = hotel.history()
    var charts = "", first = week.opening.day_number()
    while first <= hotel.today {
      charts.add("\n{model_chart(history, first, [])}")
      first += 7
    }

    output = transcript.run(week, assigner)
    expect output.cut_text("\n\n").1?.cut_text("\n\nRooms to clean: ").0 == charts.trim()
  }
}

// Returns what `run` prints for each operation, as in "checkin A: room 1".
fn answers(week: Script, assigner: Assigner) -> List<Text> {
  transcript.run(week, assigner)
    .lines()
    .filter(line => line.starts_with("  "))
    .map(line => "{line.trim()}")
}

fn granted(told: [Text], verb: Str) -> Int {
  told.count(answer => answer.starts_with(verb) and not answer.contains("refused"))
}

fn rooms_sold(told: [Text]) -> List<Int> {
  told.filter_map(answer => answer.strip_prefix("close: ")?.cut(' ').0.to_int())
}

fn gaps_after_closes(week: Script, assigner: Assigner) -> List<Int> {
  var hotel = Hotel.open(week.rooms, week.opening, assigner), counts = List<Int>()
  for step in week.steps {
    _ = hotel.apply(step.operation)
    if step.operation == :close { counts.push(gaps.count(hotel.rack, hotel.today)) }
  }

  counts
}

// The totals in the order that they're printed.
fn model_totals(told: [Text]) -> List<Int> {
  [
    granted(told, "book"),
    granted(told, "extend"),
    granted(told, "repair"),
    told.count(answer => answer.ends_with("it clashes with a booking or a repair")),
    told.sum(answer => answer.count(" from ")),
    rooms_sold(told).sum(),
  ]
}

// Returns the numbers in a column of the table with that heading. The last column is 0.
fn column(output: Str, heading: Str, from_right: Size) -> List<Int> {
  rest = output.cut_text("\n\n{heading}  ").1 else panic("there's no such table")
  rest.cut_text("\n\n").0
    .lines()[1..]
    .map(
      row => row.words().list().reversed()[from_right].to_int() else panic("that isn't a figure")
    )
}

test "compare's figures match each desk's own answers" (seed: u32) {
  week = random_script(seed)
  output = text(comparison.compare(week), week.opening.day_number())
  legacy = answers(week, :legacy)
  new = answers(week, :reshuffling)
  expect column(output, "Night", 3) == rooms_sold(legacy)
  expect column(output, "Night", 2) == rooms_sold(new)
  expect column(output, "Night", 1) == gaps_after_closes(week, :legacy)
  expect column(output, "Night", 0) == gaps_after_closes(week, :reshuffling)
  expect column(output, "Totals", 1) == model_totals(legacy)
  expect column(output, "Totals", 0) == model_totals(new)
}

test "compare shows each line that either desk refuses, and lists those that both do" (seed: u32) {
  week = random_script(seed)
  output = text(comparison.compare(week), week.opening.day_number())
  legacy = answers(week, :legacy)
  new = answers(week, :reshuffling)
  var today = week.opening.day_number(), at_both = ""
  for at, step in week.steps {
    old_answer = legacy[at].trim_prefix("{step.text}: ")
    new_answer = new[at].trim_prefix("{step.text}: ")
    heading = "line {step.line}, {chart.day_label(today)}: {step.text}"
    shown = "{heading}\n  Old desk: {old_answer}\n  New desk: {new_answer}\n"
    refusals = [old_answer, new_answer].count(answer => answer.starts_with("refused"))
    if refusals > 0 { expect output.count(shown) == 1 }
    if refusals == 2 { at_both.add(shown) }
    if step.operation == :close { today += 1 }
  }

  listed = output.cut_text("\n\nRefused at both desks:\n").1?.cut_text("\nNight  ").0
  expect (listed is none) == at_both.is_empty() and (listed else "") == at_both
}
