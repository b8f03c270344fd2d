import random
import ./rack { Room, Status }
import ./sketch { drawn, rack_of }

fn closed(rows: [Str]) -> Text {
  var rack = rack_of(rows)
  close(edit rack, 0)
  drawn(rack)
}

test "a gap ends with an arrival after tonight" {
  expect count(rack_of(["aab", "A#c", "..#", ""]), 0) == 0
  expect count(rack_of(["A.b..c", ".d"]), 0) == 3
  expect count(rack_of(["A.b..c", ".d"]), 1) == 2
}

test "a guest moves up behind one who is leaving" { expect closed(["A.bb", "CC"]) == "A CCbb" }

test "guests who are back to back move together" { expect closed(["A.bc", "DD"]) == "A DDbc" }

test "no more of the future moves than has to" { expect closed(["A.b..c", "DD"]) == "A....c DDb" }

test "nobody moves if that would close no gap" { expect closed(["A..b", "CC"]) == "A..b CC" }

test "a repair stays put, and nobody is moved into it" {
  expect closed(["A.bb", "CC.#"]) == "A.bb CC.#"
  expect closed(["A.b.#", "CC"]) == "A...# CCb"
}

type Cell = empty | same_guest | new_guest

// Each arrival after tonight follows a gap, unless it can take over from a departure on that day.
test "without repairs, as few gaps are left as there can be" (grid: [[Cell; 7]; 4]) {
  var rows = List<Text>(), arrivals = [0; 8], departures = [0; 8]
  for cells in grid {
    var row = "", mark: u8 = '.'
    for night, cell in cells[..] + [Cell.empty] {
      if cell != :same_guest and mark != '.' { departures[night] += 1 }
      if cell == :empty { mark = '.' }
      if cell == :new_guest {
        mark = if night == 0 { 'A' } else { 'a' + u8(night) }
        arrivals[night] += 1
      }

      row.add("{Char(mark)}")
    }

    rows.push(row)
  }

  var rack = rack_of(rows.map(row => row[..])), fewest = 0
  for night in 1..8 { fewest += max(arrivals[night] - departures[night], 0) }
  close(edit rack, 0)
  expect count(rack, 0) == fewest
}

test "with repairs, a guest moves only if no other gap opens behind them" {
  expect closed(["A.bc", "DD.#"]) == "A.bc DD.#"
  expect closed(["A.b.c", "DD..#"]) == "A...c DDb.#"
}

test "a gap can be closed behind a repair, and past a room that one rules out" {
  expect closed(["A.bb", "##"]) == "A ##bb"
  expect closed(["A.bb", "CC.#", "DD"]) == "A CC.# DDbb"
}

test "if the guest after a gap can't move, one who leaves as they arrive is moved into it" {
  expect closed(["...bb", ".cc.#"]) == ".ccbb ....#"
}

// The model sees a rack as a chart: for each room and night, the position of the slip that's there.
type Grid = List<List<Size?>>

const last_end = 12

fn grid_of(rack: Rack) -> Grid {
  var grid: Grid = List.filled(rack.rooms.size, List<Size?>.filled(last_end + 1, none))
  for at, slip in rack.slips {
    for night in slip.start..slip.end { grid[slip.room][night] = at }
  }

  grid
}

fn is_guest_to_come(rack: Rack, cell: Size?) -> Bool {
  cell is some(at) and rack.slips[at].status == :expected
}

// Returns the room and night of each arrival that follows an empty night.
fn gaps_in(grid: Grid, rack: Rack, tonight: Night) -> List<(Size, Int)> {
  var found = List<(Size, Int)>()
  for room, row in grid {
    for night in tonight + 1..last_end {
      if row[night - 1] is none and is_guest_to_come(rack, row[night]) { found.push((room, night)) }
    }
  }

  found
}

// Swaps some nights of two rooms, unless that would cut a stay or move what has to stay put.
fn swapped(grid: Grid, rack: Rack, first: Size, second: Size, start: Int, end: Int) -> Grid? {
  var after = copy grid
  for (from, to) in [(first, second), (second, first)] {
    row = grid[from]
    if [start, end].any(edge => row[edge] is not none and row[edge] == row[edge - 1]) {
      return none
    }

    for night in start..end {
      if row[night] is not none and not is_guest_to_come(rack, row[night]) { return none }
      after[to][night] = row[night]
    }
  }

  after
}

// Four twins and two suites, in which about a quarter of the slips are repairs.
fn random_rack(edit rng: random.Rng, tonight: Night) -> Rack {
  rooms = ["twin", "suite", "twin", "twin", "suite", "twin"].map(kind => Room { number: "", kind })
  var slips = List<Slip>()
  for room in 0..rooms.size {
    var start = rng.below(3)
    while start <= last_end - 3 {
      end = start + 1 + rng.below(3)
      has_come = start < tonight or (start == tonight and rng.chance(0.5))
      status: Status = if rng.chance(0.25) {
        :repair
      } else if has_come {
        :in_house
      } else {
        :expected
      }

      slips.push(Slip { guest: "g{slips.size}", kind: rooms[room].kind, room, start, end, status })
      start = end + rng.below(3)
    }
  }

  rng.shuffle(edit slips)
  Rack.of(rooms, slips) else panic("each slip starts after the one before")
}

// Returns the number of gaps that were closed.
fn check_closing(seed: u32) -> Int {
  var rng = random.new(seed)
  tonight = rng.below(3)
  before = random_rack(edit rng, tonight)
  var rack = copy before
  close(edit rack, tonight)

  grid = grid_of(rack)
  left = gaps_in(grid, rack, tonight)
  gaps_before = gaps_in(grid_of(before), before, tonight).size
  expect count(before, tonight) == gaps_before and count(rack, tonight) == left.size

  for (room, arrival) in left {
    for other in 0..grid.size {
      if rack.rooms[other].kind != rack.rooms[room].kind { continue }
      if grid[other][arrival - 1] is none or grid[other][arrival] is not none { continue }
      for end in arrival + 1..=last_end {
        after = swapped(grid, rack, room, other, arrival, end) else continue
        expect gaps_in(after, rack, tonight).size >= left.size
      }
    }
  }

  gaps_before - left.size
}

test "with repairs, no trade into a room that's just been vacated is missed" (seed: u32) {
  _ = check_closing(seed)
}

test "no gap is left that moving any one guest would close" (seed: u32) {
  var rng = random.new(seed)
  tonight = rng.below(3)
  var rack = random_rack(edit rng, tonight)
  close(edit rack, tonight)

  left = gaps_in(grid_of(rack), rack, tonight).size
  for at, guest in rack.slips {
    if guest.status != :expected { continue }
    for room in 0..rack.rooms.size {
      if rack.rooms[room].kind != rack.rooms[guest.room].kind { continue }
      var slips = copy rack.slips
      slips[at].room = room
      moved = Rack.of(rack.rooms, slips) else continue
      expect gaps_in(grid_of(moved), moved, tonight).size >= left
    }
  }
}

test "the random racks have gaps that can be closed" {
  var closed_count = 0
  for seed in 0..300 { closed_count += check_closing(u32(seed)) }
  expect closed_count >= 300
}
