// What the new desk does with two scripts that were made to be hard. The maze defeats the
// sweep, and the tangle defeats the auction too.
import random
import time
import server/scenarios
import ../assign
import ../hotel { Hotel }
import ../main { compare, run, run_old }
import ../rack { Rack, Slip }
import ../script
import ../search
import ../ways { Arrival, GaveUp }

with scenarios

// A script that's hard for the sweep. Its last line, for Cy, can be granted only if Zed
// leaves room 2. The sweep places Zed first, and sees its mistake last, so in between it tries the
// `decoys` in every order. Each has a different length, and a room with a different repair. So
// it's left to the auction. Once Zed has checked in, there's no way.
fn maze(decoys: Int, before_last: Str = "") -> Text {
  var rooms = "1 2", repairs = "", bookings = ""
  for decoy in 1..=decoys {
    rooms.add(" {decoy + 2}")
    repairs.add("repair {decoy + 2} 2027-01-{decoy + 10} 14\n")
    bookings.add("book g{decoy} twin 2027-01-02 {decoy}\n")
  }

  """
    open 2027-01-01
    rooms twin {rooms}
    {repairs}repair 1 2027-01-24 1
    book Ann twin 2027-01-19 3
    book Zed twin 2027-01-01 19
    book Bo twin 2027-01-21 3
    {bookings}{before_last}
    book Cy twin 2027-01-23 2
    """
}

// The maze, booked again in an order that lets Cy in with no moves. That puts Zed in room 1, which
// Di has left dirty. Only room 2 could take Zed's whole stay, and then there's no way for the rest.
fn maze_at_check_in(decoys: Int) -> Text {
  rebookings = """
    cancel Ann
    cancel Zed
    cancel Bo
    cancel g1
    book Di twin 2027-01-01 1
    checkin Di
    checkout Di
    book Zed twin 2027-01-01 19
    book Ann twin 2027-01-19 3
    book Bo twin 2027-01-21 3
    book g1 twin 2027-01-02 1
    """
  maze(decoys, rebookings) + "\ncheckin Zed"
}

fn answer_to_cy(script: Str) -> Text {
  output = run(script)
  answer = output.cut_text("  book Cy twin 2027-01-23 2: ").1 else panic("Cy has no answer")
  answer.cut('\n').0
}

// A script whose rooms are full from the end of one repair to the start of another, where no two
// repairs end or start together. On each night between, two rooms change guests, so those could
// trade. Zed is due today in room 1, which is dirty, and only room 2 is empty tonight. To put a
// guest there, some of the trades have to undo that by the end. At its usual size, it's too hard
// for any search here. That depends on the seed, so tuning the auction may call for a new one.
fn tangle(last_lines: Str, room_count: Size = 40, trades: Int = 140) -> Text {
  var rng = random.new(4), numbers = "", repairs = ""
  var starts = List.filled_by(room_count, room => if room == 0 { room_count } else { room })
  var stays: List<(Int, Int, Int)> = []
  last_trade = room_count + trades
  for night in room_count + 1..=last_trade {
    first = rng.below(room_count)
    for room in [first, (first + 2 + rng.below(room_count - 3)) % room_count] {
      stays.push((starts[room], room, night))
      starts[room] = night
    }
  }

  for room in 0..room_count {
    numbers.add(" {room + 1}")
    stays.push((starts[room], room, last_trade + 1 + room))
    repairs.add("repair {room + 1} {after_opening(last_trade + 1 + room)} {room_count}\n")
    if room > 1 { repairs.add("repair {room + 1} 2027-01-01 {room}\n") }
  }

  var bookings = ""
  for at, (start, _, end) in stays.sorted() {
    bookings.add("book g{at} twin {after_opening(start)} {end - start}\n")
  }

  """
    open 2027-01-01
    rooms twin{numbers}
    {repairs}walkin Di twin 1
    checkout Di
    book Zed twin 2027-01-01 {room_count}
    {bookings}{last_lines}
    """
}

fn after_opening(nights: Int) -> time.Date { time.Date.from_day_number(20_819 + nights) }

const cy_for_zed = "cancel Zed\nrepair 1 2027-01-01 1\nbook Cy twin 2027-01-01 40"

// Adds lines to the maze or the tangle, just after its rooms.
fn with_header(source: Str, lines: Str) -> Text {
  (header, rest) = source.cut_text("\nrepair ")
  "{header}\n{lines}\nrepair {rest else panic("both have repairs")}"
}

fn with_spare_suite(source: Str) -> Text {
  with_header(source, "rooms suite 99\nupgrades twin suite")
}

// The new desk once it has worked a script, for the tests that lower the searches' limit.
fn hotel_after(source: Str) -> Hotel {
  parsed = script.parse(source)
  var worked = Hotel.open(parsed.rooms, parsed.opening, :reshuffling, parsed.ranking)
  for step in parsed.steps { _ = worked.apply(step.operation) }
  worked
}

fn moves(before: Rack, after: Rack) -> List<Text> {
  before.slips.filter_map(was => {
    now = try after.slips.first_where(slip => slip.guest == was.guest and slip.status == :expected)
    if now.room == was.room { none } else { "{was.guest} to {after.rooms[now.room].number}" }
  })
}

test "a long search that ends in time tells a way from a full hotel" {
  set_time_limit(120s)
  expect answer_to_cy(maze(7)).starts_with("room 2; moved Ann from 1 to 2, Zed from 2 to 1, ")
  for decoys in [7, 8] {
    expect answer_to_cy(maze(decoys, "checkin Zed"))
      == "refused, as it clashes with a booking or a repair"
  }
}

test "a booking that needs just four moves is granted, however hard the search" {
  set_time_limit(120s)
  expect answer_to_cy(maze(8))
    == "room 2; moved Ann from 1 to 2, Zed from 2 to 1, Bo from 2 to 1, g1 from 1 to 2"

  // With no looks to spend, the search gives up, and only the shortcut can find that way.
  worked = hotel_after(maze(8).cut_text("book Cy").0)
  before = worked.rack
  (start, end) = (worked.today + 22, worked.today + 24)
  cy = Slip { guest: "Cy", kind: "twin", room: 1, start, end, status: :expected }
  all_rooms = before.rooms_of_kind("twin")
  expect search.within_kind(all_rooms, before.slips + [cy], looks: 0) fails GaveUp {}

  var after = copy before
  expect assign.place(edit after, :book("Cy", "twin", start, end), looks: 0) == :placed
  expect after.slips.last() == cy
  expect moves(before, after) == ["Ann to 2", "Zed to 1", "Bo to 1", "g1 to 2"]
}

test "a search that gives up says so, and moves nobody" {
  set_time_limit(120s)

  // The old desk refuses Cy too, so all else is the same, down to the chart.
  legacy = run_old(tangle(cy_for_zed))
  full = "  book Cy twin 2027-01-01 40: refused, as it clashes with a booking or a repair\n"
  gave_up = "  book Cy twin 2027-01-01 40: refused, as the search for a reshuffle gave up\n"
  expect legacy.contains(full)
  expect run(tangle(cy_for_zed)) == legacy.replace(full, gave_up)
}

test "compare doesn't count a search that gave up as a full hotel" {
  set_time_limit(120s)
  expect compare(tangle(cy_for_zed)) == """
    The desks never part ways.

    Refused at both desks:
    line 406, Fri 2027-01-01: book Cy twin 2027-01-01 40
      Old desk: refused, as it clashes with a booking or a repair
      New desk: refused, as the search for a reshuffle gave up

    Totals                         Old desk  New desk
    Bookings taken                      322       322
    Extensions granted                    0         0
    Repairs scheduled                    79        79
    Refused for want of a room            1         0
    Refused as the search gave up         0         1
    Moves before arrival                  0         0
    Room nights sold                      0         0

    """
}

test "a check-in only blames the room if the search ends, and moves nobody" {
  set_time_limit(120s)
  dirty = "  checkin Zed: refused, as the room hasn't been cleaned\n"
  gave_up = "  checkin Zed: refused, as the search for a reshuffle gave up\n"
  expect run(maze_at_check_in(8)).contains(dirty)

  legacy = run_old(tangle("checkin Zed"))
  expect legacy.contains(dirty)
  expect run(tangle("checkin Zed")) == legacy.replace(dirty, gave_up)
}

test "compare counts a check-in whose search gave up" {
  set_time_limit(120s)
  output = compare(tangle("checkin Zed"))
  expect output.starts_with("""
    The desks never part ways.

    Refused at both desks:
    line 404, Fri 2027-01-01: checkin Zed
      Old desk: refused, as the room hasn't been cleaned
      New desk: refused, as the search for a reshuffle gave up
    """)
  expect output.contains("""
    Refused for want of a room            0         0
    Refused as the search gave up         0         1
    Moves before arrival                  0         0
    """)
}

test "a walk-in whose check-in gives up says so, and leaves no booking" {
  set_time_limit(120s)
  script = tangle("cancel Zed\nwalkin Zed twin 40\ncancel Zed")
  expect run(script).contains("""
      walkin Zed twin 40: refused, as the search for a reshuffle gave up
      cancel Zed: refused, as there's no open booking in that name
    """)
}

test "a walk-in whose whole search gives up gets the two steps, if they send nobody up" {
  set_time_limit(120s)
  worked = hotel_after(tangle("cancel Zed", room_count: 16, trades: 60))
  before = worked.rack
  ready = before.ready_rooms(worked.dirty)
  (start, end) = (worked.today, worked.today + 16)

  // The auction can solve so small a tangle, but not with no looks to spend.
  var two_steps = copy before, whole = copy before
  expect assign.place(edit two_steps, :book("Zed", "twin", start, end)) == :placed
  expect assign.place(edit two_steps, :ready_room(Arrival { slip: before.slips.size, ready }))
    == :placed
  expect assign.place(edit whole, :walk_in("Zed", "twin", start, end, ready), looks: 0) == :gave_up
  expect hotel.best_for_walk_in(before, two_steps, ready, looks: 0)?.slips == two_steps.slips
}

// Bo and Cy booked twins, and hold the two doubles. Wolf's booking sends Bo down, and gets the
// dirty
// 51. The check-in then sends Wolf up. Cy's going down would have freed 52 instead, but whether
//     that
// can be done is the tangle.
test "a walk-in whose whole search gives up is refused, if the two steps send someone up" {
  set_time_limit(120s)
  start = with_header(
    tangle("""
      cancel Zed
      repair 1 2027-01-01 1
      walkin Ito double 1
      checkout Ito
      book Ann twin 2027-01-01 1
      book Bo twin 2027-01-01 1
      book Cy twin 2027-01-01 40
      cancel Ann
      repair 51 2027-01-02 1
      """),
    "rooms double 51 52\nrooms suite 99\nupgrades twin double suite",
  )
  expect run("{start}\nbook Wolf double 2027-01-01 1\ncheckin Wolf").contains("""
      book Wolf double 2027-01-01 1: room 51; moved Bo from 51 to 2
      checkin Wolf: room 99 (upgrade); moved Wolf from 51 to 99 (upgrade)
    """)

  // Nothing else changes, down to the chart.
  refusal = "  walkin Wolf double 1: refused, as the search for a reshuffle gave up\n"
  output = run("{start}\nwalkin Wolf double 1")
  expect output.contains(refusal) and output.replace(refusal, "") == run(start)
}

test "a free suite is only given once it's known that no twin can be" {
  set_time_limit(120s)
  expect answer_to_cy(with_spare_suite(maze(8, "checkin Zed"))) == "room 99 (upgrade)"
  expect answer_to_cy(with_spare_suite(maze(8))).starts_with("room 2; moved Ann from 1 to 2, ")
  expect run(with_spare_suite(tangle(cy_for_zed)))
    .contains("  book Cy twin 2027-01-01 40: refused, as the search for a reshuffle gave up\n")
}
