// Lets a test draw a rack as text, with a row for each room and a character for each night from
// night 0. A run of a small letter is an expected guest, a run of a capital is a guest who has
// checked in, # is a repair and a dot is empty. The rooms are all twins.
import ./rack { Rack, Room, Slip, Status }

pub fn rack_of(rows: [Str]) -> Rack {
  var slips = List<Slip>()
  for room, row in rows {
    var start = 0
    for run in row.bytes.chunks_by(mark => mark) {
      mark = run[0]
      status: Status = match mark {
        '#' => :repair
        'A'..='Z' => :in_house
        else => :expected
      }

      guest = if mark == '#' { "" } else { "{Char(mark)}" }
      if mark != '.' {
        slips.push(Slip { guest, kind: "twin", room, start, end: start + run.size, status })
      }

      start += run.size
    }
  }

  rooms = List.filled_by(rows.size, at => Room { number: "{at + 1}", kind: "twin" })
  Rack.of(rooms, slips) else panic("a drawing has one mark for each room and night")
}

// Returns the rows with a space between them, and without the empty nights at their ends.
pub fn drawn(rack: Rack) -> Text {
  var rows = List<Text>()
  for room in 0..rack.rooms.size {
    var row = ""
    end = rack.slips.filter(slip => slip.room == room).map(slip => slip.end).max() else 1
    for night in 0..end {
      row.add(match rack.slip_at(room, night) {
        some(slip) => if slip.status == :repair { "#" } else { slip.guest }
        none => "."
      })
    }

    rows.push(row)
  }

  rows.join(" ")
}
