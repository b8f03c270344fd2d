// Lets a test draw a rack as text, with a row for each room and a character for each night from
// night 0. A run of a small letter is an expected guest, a run of a capital is a guest who has
// checked in, # is a repair and a dot is empty. The rooms are all twins.
import random
import ./pricing { Guest }
import ./rack { Rack, Room, Slip, Status }
import ./ranking { Ranking }

pub fn rack_of(rows: [Str]) -> Rack {
  var slips = List<Slip>()
  for room, row in rows {
    var start = 0
    for run in row.bytes.chunks_by(mark => mark) {
      mark = run[0]
      status: Status = match mark {
        '#' => :repair
        'A'..='Z' => :in_house
        else => :expected
      }

      guest = if mark == '#' { "" } else { "{Char(mark)}" }
      if mark != '.' {
        slips.push(Slip { guest, kind: "twin", room, start, end: start + run.size, status })
      }

      start += run.size
    }
  }

  rooms = List.filled_by(rows.size, at => Room { number: "{at + 1}", kind: "twin" })
  Rack.of(rooms, slips) else panic("a drawing has one mark for each room and night")
}

// Returns the rows with a space between them, and without the empty nights at their ends.
pub fn drawn(rack: Rack) -> Text {
  var rows = List<Text>()
  for room in 0..rack.rooms.size {
    var row = ""
    end = rack.slips.filter(slip => slip.room == room).map(slip => slip.end).max() else 1
    for night in 0..end {
      row.add(match rack.slip_at(room, night) {
        some(slip) => if slip.status == :repair { "#" } else { slip.guest }
        none => "."
      })
    }

    rows.push(row)
  }

  rows.join(" ")
}

pub const three_kinds = Ranking { kinds: ["single", "twin", "suite"] }

// A nearly full hotel of three ranked kinds, with repairs and upgraded guests. Returns it, and its
// slips with one more booking pencilled in.
pub fn ranked_clash(edit rng: random.Rng, room_count: Size, nights: Int) -> (Rack, List<Slip>) {
  kinds = three_kinds.kinds
  rooms = List.filled_by(room_count, at => Room { number: "{at + 1}", kind: kinds[at % 3] })
  var slips = List<Slip>()
  for room in 0..room_count {
    var start = rng.below(3)
    while start < nights {
      end = start + 1 + rng.below(4)
      status: Status = if rng.chance(0.15) { :repair } else { :expected }
      kind = kinds[if status == :repair { room % 3 } else { rng.below(room % 3 + 1) }]
      slips.push(Slip { guest: "", kind, room, start, end, status })
      start = end + rng.below(3)
    }
  }

  room = rng.below(3)
  start = rng.below(nights)
  wish = Slip {
    guest: "",
    kind: kinds[room],
    room,
    start,
    end: start + 1 + rng.below(4),
    status: :expected,
  }

  rack = Rack.of(rooms, slips, three_kinds) else panic("each slip starts after the one before")
  (rack, slips + [wish])
}

// The rooms of each rank, and the guests who may move, as the market takes them.
pub fn for_sale(rack: Rack, wanted: [Slip]) -> (List<List<Size>>, List<Guest>) {
  var guests = List<Guest>()
  for slip, stay in wanted {
    if stay.status != :expected { continue }
    held = rack.ranking.rank(rack.kind_held(slip, stay.kind))
    guests.push(Guest { slip, booked: rack.ranking.rank(stay.kind), held })
  }

  (rack.ranking.kinds.map(kind => rack.rooms_of_kind(kind)), guests)
}

pub fn rack_after(rack: Rack, wanted: [Slip], way: [Size]) -> Rack {
  slips = List.filled_by(wanted.size, at => Slip { ..wanted[at], room: way[at] })
  for at, slip in wanted { expect slip.status == :expected or way[at] == slip.room }
  Rack.of(rack.rooms, slips, rack.ranking) else panic("that way has a clash or a wrong kind")
}
