import ./sketch { drawn, rack_of }

fn closed(rows: [Str]) -> Text {
  var rack = rack_of(rows)
  close(edit rack, 0)
  drawn(rack)
}

test "a gap ends with an arrival after tonight" {
  expect count(rack_of(["aab", "A#c", "..#", ""]), 0) == 0
  expect count(rack_of(["A.b..c", ".d"]), 0) == 3
  expect count(rack_of(["A.b..c", ".d"]), 1) == 2
}

test "a guest moves up behind one who is leaving" { expect closed(["A.bb", "CC"]) == "A CCbb" }

test "guests who are back to back move together" { expect closed(["A.bc", "DD"]) == "A DDbc" }

test "no more of the future moves than has to" { expect closed(["A.b..c", "DD"]) == "A....c DDb" }

test "nobody moves if that would close no gap" { expect closed(["A..b", "CC"]) == "A..b CC" }

test "a repair stays put, and nobody is moved into it" {
  expect closed(["A.bb", "CC.#"]) == "A.bb CC.#"
  expect closed(["A.b.#", "CC"]) == "A...# CCb"
}

type Cell = empty | same_guest | new_guest

// Each arrival after tonight follows a gap, unless it can take over from a departure on that day.
test "without repairs, as few gaps are left as there can be" (grid: [[Cell; 7]; 4]) {
  var rows = List<Text>(), arrivals = [0; 8], departures = [0; 8]
  for cells in grid {
    var row = "", mark: u8 = '.'
    for night, cell in cells[..] + [Cell.empty] {
      if cell != :same_guest and mark != '.' { departures[night] += 1 }
      if cell == :empty { mark = '.' }
      if cell == :new_guest {
        mark = if night == 0 { 'A' } else { 'a' + u8(night) }
        arrivals[night] += 1
      }

      row.add("{Char(mark)}")
    }

    rows.push(row)
  }

  var rack = rack_of(rows.map(row => row[..])), fewest = 0
  for night in 1..8 { fewest += max(arrivals[night] - departures[night], 0) }
  close(edit rack, 0)
  expect count(rack, 0) == fewest
}
