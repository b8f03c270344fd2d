// The new room assignment. It pencils a request into the rack, and reshuffles if that clashes.
import ./rack { Night, Rack, Room, Slip }
import ./search

// `slip` and `room` are positions in the rack.
pub type Request =
  | book(guest: Text, kind: Text, start: Night, end: Night)
  | extend(slip: Size, end: Night)
  | repair(room: Size, start: Night, end: Night)

pub type Verdict = placed | no_room | gave_up

// A booking or a repair that's placed becomes the rack's last slip.
pub fn place(edit rack: Rack, request: Request) -> Verdict {
  // If a reshuffle can't place everyone, all assignments stay exactly as they were.
  claim if result != :placed { rack == old rack }

  // Nobody loses their booking, their kind of room or their dates.
  claim rack.rooms == (old rack).rooms and rack.slips.size >= (old rack).slips.size
  claim every at, was in (old rack).slips {
    rack.slips[at].guest == was.guest
      and rack.slips[at].status == was.status
      and rack.rooms[rack.slips[at].room].kind == rack.rooms[was.room].kind
      and rack.slips[at].start == was.start
      and (rack.slips[at].end == was.end or request is :extend(slip, _) and slip == at)
  }

  // A guest who has checked in is never moved, and nor is a repair.
  claim every at, was in (old rack).slips {
    if was.status != :expected { rack.slips[at].room == was.room }
  }

  claim if result == :placed { is_granted(request, (old rack).slips.size, rack) }

  (wanted, room) = pencil_in(rack, request) else return :no_room
  found = search.find_rooms(rack.rooms_of_kind(rack.rooms[room].kind), wanted) catch _ {
    return :gave_up
  }

  rack = with_rooms(rack.rooms, wanted, found else return :no_room)
  :placed
}

// The rack has what was asked for, and no other new slip.
spec fn is_granted(request: Request, count_before: Int, rack: Rack) -> Bool {
  match request {
    :book(guest, kind, start, end) => rack.slips.size == count_before + 1
      and rack.slips.last() is some(new)
      and new.guest == guest
      and new.start == start
      and new.end == end
      and new.status == :expected
      and rack.rooms[new.room].kind == kind
    :extend(slip, end) =>
      rack.slips.size == count_before and slip < count_before and rack.slips[slip].end == end
    :repair(room, start, end) => rack.slips.size == count_before + 1
      and rack.slips.last() is some(new)
      and new.room == room
      and new.start == start
      and new.end == end
      and new.status == :repair
  }
}

// Returns the slips with the request among them, though they may clash, and the room that it's in.
fn pencil_in(rack: Rack, request: Request) -> (List<Slip>, Size)? {
  var slips = copy rack.slips
  match request {
    :book(guest, kind, start, end) => {
      room = try least_booked(rack, kind, start, end)
      slips.push(Slip { guest, room, start, end, status: :expected })
      (slips, room)
    }
    :extend(slip, end) => {
      slips[slip].end = end
      (slips, rack.slips[slip].room)
    }
    :repair(room, start, end) => {
      slips.push(Slip { guest: "", room, start, end, status: :repair })
      (slips, room)
    }
  }
}

// Returns the first room of a kind that has the fewest guests to move, and nothing that can't move.
// So if a room is free, this picks the one that the old desk would.
fn least_booked(rack: Rack, kind: Str, start: Night, end: Night) -> Size? {
  claim if result is some(room) { room < rack.rooms.size and rack.rooms[room].kind == kind }

  in_the_way = rack.slips.filter(slip => slip.start < end and start < slip.end)
  rack.rooms_of_kind(kind)
    .filter(room => in_the_way.all(slip => slip.room != room or slip.status == :expected))
    .min_by(room => in_the_way.count(slip => slip.room == room))
}

// The search isn't proved, so this checks its answer.
fn with_rooms(rooms: [Room], wanted: [Slip], found: [Size]) -> Rack {
  claim result.rooms == rooms and result.slips.size == wanted.size
  claim every at, was in wanted { was.may_become(result.slips[at], rooms) }

  slips = List.filled_by(wanted.size, at => Slip { ..wanted[at], room: found[at] })
  for at, was in wanted {
    if not was.may_become(slips[at], rooms) { panic("the search made a move that isn't allowed") }
  }

  Rack.of(rooms, slips) else panic("the search left a clash")
}
