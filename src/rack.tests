import ./sketch { drawn, rack_of }

const twins: List<Room> = [Room { number: "1", kind: "twin" }, Room { number: "2", kind: "twin" }]

fn stay(room: Size, start: Night, end: Night) -> Slip {
  Slip { guest: "a", kind: "twin", room, start, end, status: :expected }
}

test "one guest may arrive on the day that another leaves" {
  expect Rack.of(twins, [stay(0, 0, 2), stay(0, 2, 3), stay(1, 0, 3)]) is not none
}

test "a shared night or a missing room isn't a rack" {
  expect Rack.of(twins, [stay(0, 0, 2), stay(1, 0, 1), stay(0, 1, 3)]) is none
  expect Rack.of(twins, [stay(0, 0, 5), Slip { ..stay(0, 2, 3), status: :repair }]) is none
  expect Rack.of(twins, [stay(2, 0, 1)]) is none
}

test "a guest may be in a better kind than they booked, but in no other" {
  rooms = ["single", "twin", "suite", "studio"].map(kind => Room { number: "", kind })
  ranking = Ranking { kinds: ["single", "twin", "suite"] }
  for room in 0..4 {
    expect (Rack.of(rooms, [stay(room, 0, 1)], ranking) is not none) == (room is 1 | 2)
    expect (Rack.of(rooms, [stay(room, 0, 1)]) is not none) == (room == 1)
  }
}

expect drawn(rack_of(["AAb.#", "", ".cc"])) == "AAb.# . .cc"
