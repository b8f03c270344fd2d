// The Python front desk, as Stet sees it. desk.py answers the port by calling legacy/front_desk.py.
import time
import ./assign { Request, Verdict }
import ./rack { Night, Room, Slip }

pub type NightCount = Int where it >= 1

// Python has no `walk_in`. walk_in.stet makes one out of a booking and a check-in.
pub type Operation =
  | book(guest: Text, kind: Text, arrival: time.Date, nights: NightCount)
  | extend(guest: Text, nights: NightCount)
  | cancel(guest: Text)
  | repair(room: Text, start: time.Date, nights: NightCount)
  | check_in(guest: Text)
  | walk_in(guest: Text, kind: Text, nights: NightCount)
  | check_out(guest: Text)
  | departures
  | clean(room: Text)
  | housekeeping
  | close

// The cases are named as the Python side names its reasons.
pub table Refusal | message: Str {
  no_room         | "it clashes with a booking or a repair"
  gave_up         | "the search for a reshuffle gave up"
  unknown_guest   | "there's no open booking in that name"
  unknown_room    | "there's no such room"
  unknown_kind    | "there's no such kind of room"
  name_taken      | "there's already an open booking in that name"
  in_the_past     | "that night is over"
  off_calendar    | "that goes past the end of the calendar"
  not_due         | "the guest isn't due today"
  already_in      | "the guest has already checked in"
  not_in          | "the guest hasn't checked in"
  room_occupied   | "the last guest hasn't left the room"
  room_dirty      | "the room hasn't been cleaned"
}

// `overdue` are the guests who were due to leave, and whom the close had to check out.
pub data NightReport { rooms_sold: Size, no_shows: List<Text>, overdue: List<Text> }

pub type Reply =
  | done
  | in_room(number: Text)
  | checked_out(guests: List<Text>)
  | closed(report: NightReport)
  | refused(reason: Refusal)

// `dirty` has an entry for each room.
pub data View { today: Night, slips: List<Slip>, dirty: List<Bool> }

// Who assigns a desk's rooms: the Python module itself, or this program.
pub type Assigner = legacy | reshuffling

pub foreign type Desk

pub port Desks {
  Desk.open(rooms: [Room], today: time.Date, assigner: Assigner) -> Desk

  // Where a legacy desk would assign a room, a reshuffling one calls `place`. That answers with a
  // room for each slip of the view without history, and then one for the new slip, if there is one.
  Desk.apply(
    edit self,
    operation: Operation,
    place: nonblocking fn(Request) -> (Verdict, List<Size>),
  ) -> Reply

  // Takes a room for each slip of the view without history.
  Desk.reassign(edit self, rooms: [Size])

  // The slips are in the order that they were made. Without `history`, they leave out guests who
  // have left and repairs that are over.
  Desk.view(self, history: Bool) readonly -> View
}
