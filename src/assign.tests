import ./sketch { drawn, rack_of }

fn after(rows: [Str], request: Request) -> Text {
  var rack = rack_of(rows)
  verdict = place(edit rack, request)
  "{verdict.name}: {drawn(rack)}"
}

test "a booking takes the first free room, and nobody moves" {
  expect after(["aa", "..b", ""], :book("x", "twin", 0, 2)) == "placed: aa xxb ."
}

test "a booking that fits no room as things stand makes others move" {
  expect after(["aa", "..bb"], :book("x", "twin", 1, 3)) == "placed: .xx aabb"
}

test "a guest who has checked in extends, and the next guest moves" {
  expect after(["AAbb", "C"], :extend(0, 3)) == "placed: AAA C.bb"
}

test "a guest who hasn't arrived moves for their own extension, if that disturbs nobody" {
  expect after(["aabc", ""], :extend(0, 4)) == "placed: ..bc aaaa"
}

test "one move can lead to another" {
  expect after(["Abbb", "C..d"], :extend(0, 2)) == "placed: AA.d Cbbb"
}

test "a repair moves expected guests, but not one who has checked in" {
  expect after(["A.bb", "C"], :repair(0, 1, 3)) == "placed: A## C.bb"
  expect after(["AA", ""], :repair(0, 1, 2)) == "no_room: AA ."
  expect after([".##", ""], :repair(0, 2, 4)) == "no_room: .## ."
}

test "if one of two disturbed guests has nowhere to go, neither moves" {
  expect after(["Abc", "..d"], :extend(0, 3)) == "no_room: Abc ..d"
}

test "a guest who has checked in isn't moved, even if that would make room" {
  expect after(["A", "..#"], :book("x", "twin", 0, 3)) == "no_room: A ..#"
  expect after(["a", "..#"], :book("x", "twin", 0, 3)) == "placed: xxx a.#"
}

test "nobody is moved to another kind of room" {
  rooms = [Room { number: "1", kind: "twin" }, Room { number: "2", kind: "suite" }]
  var rack = Rack.of(rooms, rack_of(["aa", ""]).slips) else panic("that has no clash")
  expect place(edit rack, :repair(0, 0, 1)) == :no_room
  expect place(edit rack, :book("x", "suite", 0, 1)) == :placed and drawn(rack) == "aa x"
}
