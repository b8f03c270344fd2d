// Draws a week of a rack as text, with a row for each room and a column for each night.
import time
import unicode
import ./rack { Night, Rack, Slip, Status }
import ./ranking { Ranking }

const cell_width = 9
const last_night = 2_932_896  // This is 9999-12-31.
const day_names: [Str; 7] = ["Mon", "Tue", "Wed", "Thu", "Fri", "Sat", "Sun"]

table fill_for(status: Status) -> Char {
  :expected => '-'
  :in_house => '='
  :departed => '~'
  :repair   => '#'
}

pub fn legend(ranking: Ranking) -> Text {
  upgraded = if ranking.kinds.is_empty() { "" } else { "  + upgraded" }
  "Key: -expected-  =checked in=  ~left~  #repair#  . empty  < > goes on{upgraded}"
}

// For example, "Mon 2027-01-04".
pub fn day_label(night: Night) -> Text {
  date = time.Date.from_day_number(night)
  "{day_names[date.weekday() - 1]} {date}"
}

// Returns the first night of a night's week. Weeks are counted from the hotel's opening.
pub fn week_of(night: Night, opening: Night) -> Night {
  require opening <= night
  claim result <= night < result + 7 and (result - opening) % 7 == 0

  night - (night - opening) % 7
}

// Draws the week that begins with `first`, with a line of ^ below each (room, night) in `marked`.
pub fn draw(rack: Rack, first: Night, marked: [(Size, Night)] = []) -> Text {
  end = min(first + 7, last_night + 1)
  var header = ""
  for night in first..end {
    date = time.Date.from_day_number(night)
    header.add("{day_names[date.weekday() - 1]} {date.day}".pad_end(cell_width))
  }

  var rows: List<List<Text>> = [
    ["{time.Date.from_day_number(first).year_month()}", header.trim_end()],
  ]
  for at, room in rack.rooms {
    rows.push(["{room.number} {room.kind}", draw_room(rack, at, first, end)])
    var marks = ""
    for night in first..end {
      mark = if marked.has((at, night)) { "^" } else { " " }
      marks.add("{mark.repeat(cell_width - 1)} ")
    }

    if not marks.is_blank() { rows.push(["", marks.trim_end()]) }
  }

  unicode.format_table(rows, [])
}

fn draw_room(rack: Rack, room: Size, first: Night, end: Int) -> Text {
  var row = "", night: Int = first
  while night < end {
    if rack.slip_at(room, night) is some(slip) {
      bar_end = min(slip.end, end)
      row.add("{bar(slip, rack.is_upgraded(slip), night, bar_end)} ")
      night = bar_end
    } else {
      row.add(".".pad_end(cell_width))
      night += 1
    }
  }

  row.trim_end()
}

// Draws the part of a slip from `start` to `end`.
fn bar(slip: Slip, is_upgraded: Bool, start: Int, end: Int) -> Text {
  fill = fill_for(slip.status)
  inside = (end - start) * cell_width - 3
  mark = if is_upgraded { "+" } else { "" }
  label = if slip.status == :repair { "repair" } else { slip.guest }
  name = unicode.truncate("{mark}{label}", inside)
  left = if slip.start < start { '<' } else { fill }
  right = if slip.end > end { '>' } else { fill }
  "{left}{unicode.pad_end(name, inside, fill)}{right}"
}
