// Reads a script: the hotel's rooms, ranking and opening date, and then an operation on each line.
import time
import ./desk { NightCount, Operation }
import ./rack { Room }
import ./ranking { Ranking }

// `text` is the line's words, without its comment.
pub data Step { line: Int, text: Text, operation: Operation }
pub data Script { opening: time.Date, rooms: List<Room>, ranking: Ranking, steps: List<Step> }

pub data Mistake { line: Int, message: Text }
type Problem { message: Text }

// How each line is written, for the message about one that isn't.
const forms: List<Text> = [
  "open DATE",
  "rooms KIND NUMBER...",
  "book GUEST KIND DATE NIGHTS",
  "extend GUEST NIGHTS",
  "cancel GUEST",
  "repair ROOM DATE NIGHTS",
  "checkin GUEST",
  "walkin GUEST KIND NIGHTS",
  "checkout GUEST",
  "departures",
  "clean ROOM",
  "housekeeping",
  "close",
]

fn parse_date(word: Str) -> time.Date {
  // Python's calendar has no year 0.
  if time.Date.parse(word) is some(date) and date.year >= 1 { return date }
  fail Problem { message: "expected a date such as 2027-01-04, but found {word}" }
}

fn parse_nights(word: Str) -> NightCount {
  if word.parse_digits(10) is some(count) and count >= 1 { return count }
  fail Problem { message: "expected a number of nights, from 1 up, but found {word}" }
}

fn misspelled(verb: Str) -> Problem {
  match forms.first_where(form => form.cut(' ').0 == verb) {
    some(form) => Problem { message: "expected `{form}`" }
    none => Problem { message: "there's no operation named {verb}" }
  }
}

fn parse_operation(words: [Str]) -> Operation {
  require words.size > 0

  match words {
    ["book", guest, kind, date, nights] =>
      :book(guest, kind, parse_date(date), parse_nights(nights))
    ["extend", guest, nights] => :extend(guest, parse_nights(nights))
    ["cancel", guest] => :cancel(guest)
    ["repair", room, date, nights] => :repair(room, parse_date(date), parse_nights(nights))
    ["checkin", guest] => :check_in(guest)
    ["walkin", guest, kind, nights] => :walk_in(guest, kind, parse_nights(nights))
    ["checkout", guest] => :check_out(guest)
    ["departures"] => :departures
    ["clean", room] => :clean(room)
    ["housekeeping"] => :housekeeping
    ["close"] => :close
    else => fail misspelled(words[0])
  }
}

// A script as far as it has been read.
type Draft {
  opening: time.Date? = none,
  rooms: List<Room> = [],
  ranking: Ranking = Ranking {},
  steps: List<Step> = [],
}

fn Draft.add_rooms(edit self, kind: Str, numbers: [Str]) {
  if not @steps.is_empty() {
    fail Problem { message: "`rooms` has to come before any operation" }
  }

  for number in numbers {
    if @rooms.any(room => room.number == number) {
      fail Problem { message: "room {number} is listed twice" }
    }

    @rooms.push(Room { number, kind })
  }
}

// The message gives all that's wrong with the line, so that it names every kind at fault.
fn Draft.rank_kinds(edit self, kinds: [Str]) {
  var faults = List<Text>()
  if not @steps.is_empty() { faults.push("`upgrades` has to come before any operation") }
  if not @ranking.kinds.is_empty() { faults.push("there's already an `upgrades` line") }
  if kinds.is_empty() { faults.push("expected `upgrades KIND KIND...`") }
  if kinds is [only] { faults.push("`upgrades` needs another kind besides {only}") }
  for at, kind in kinds {
    if not @rooms.any(room => room.kind == kind) {
      faults.push_unique("no earlier `rooms` line gives the kind {kind}")
    } else if kinds[..at].has(kind) {
      faults.push_unique("the kind {kind} is listed twice")
    }
  }

  if not faults.is_empty() { fail Problem { message: faults.join("; ") } }
  @ranking = Ranking { kinds: kinds.map(kind => "{kind}") }
}

fn Draft.add_line(edit self, line: Int, bytes: [u8]) {
  // An editor shows this as two lines, but here the second would join a comment or a list of rooms.
  if bytes.trim().has('\r') {
    fail Problem { message: "this has a carriage return with no line feed" }
  }

  content = bytes.cut('#').0.utf8() else fail Problem { message: "this isn't UTF-8" }
  words = content.words().list()
  text = words.join(" ")
  if text.char_list().any(char => char.is_unsafe_to_print()) {
    fail Problem { message: "this has a control character" }
  }

  match words {
    [] => {}
    ["open", date] => {
      if @opening is not none { fail Problem { message: "the hotel is already open" } }
      @opening = parse_date(date)
    }
    ["rooms", kind, _, ..] => @add_rooms(kind, words[2..])
    ["upgrades", ..] => @rank_kinds(words[1..])
    else => {
      operation = parse_operation(words)
      @require_hotel()
      @steps.push(Step { line, text, operation })
    }
  }
}

fn Draft.require_hotel(self) {
  if @opening is none or @rooms.is_empty() {
    fail Problem { message: "a script begins with `open DATE` and `rooms KIND NUMBER...`" }
  }
}

pub fn parse(source: [u8]) -> Script {
  var draft = Draft {}, line = 0
  byte_order_mark: [u8; 3] = [0xef, 0xbb, 0xbf]
  {
    for bytes in (source.strip_prefix(byte_order_mark) else source).split('\n') {
      line += 1
      draft.add_line(line, bytes)
    }

    draft.require_hotel()
  } catch problem {
    fail Mistake { line, message: problem.message }
  }

  opening = draft.opening else panic("require_hotel saw an opening date")
  Script { opening, rooms: draft.rooms, ranking: draft.ranking, steps: draft.steps }
}
