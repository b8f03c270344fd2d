// The new room assignment. It pencils a request into the rack, and reshuffles if that clashes.
import ./rack { Night, Rack, Slip }
import ./search { Arrival }
import ./shortcut

// `slip` and `room` are positions in the rack. `ready_room` only assigns the room, and leaves
// checking in to the desk.
pub type Request =
  | book(guest: Text, kind: Text, start: Night, end: Night)
  | extend(slip: Size, end: Night)
  | repair(room: Size, start: Night, end: Night)
  | ready_room(arrival: Arrival)

pub type Verdict = placed | no_room | gave_up

// A booking or a repair that's placed becomes the rack's last slip.
pub fn place(edit rack: Rack, request: Request) -> Verdict {
  // If a reshuffle can't place everyone, all assignments stay exactly as they were.
  claim if result != :placed { rack == old rack }

  // Nobody loses their booking, their kind of room or their dates.
  claim rack.rooms == (old rack).rooms and rack.slips.size >= (old rack).slips.size
  claim every at, was in (old rack).slips {
    rack.slips[at].guest == was.guest
      and rack.slips[at].status == was.status
      and rack.rooms[rack.slips[at].room].kind == rack.rooms[was.room].kind
      and rack.slips[at].start == was.start
      and (rack.slips[at].end == was.end or request is :extend(slip, _) and slip == at)
  }

  // A guest who has checked in is never moved, and nor is a repair.
  claim every at, was in (old rack).slips {
    if was.status != :expected { rack.slips[at].room == was.room }
  }

  claim if result == :placed { is_granted(request, (old rack).slips.size, rack) }

  // The next two claims would say less than they seem to if `is_way` left out some reshuffles.
  claim if result == :placed { is_way(old rack, request, rack) }

  // What fits as things stand is always granted, and moves nobody.
  claim every other: Rack {
    if is_way(old rack, request, other) and moves_nobody(old rack, other) {
      result == :placed and moves_nobody(old rack, rack)
    }
  }

  // If a ready room is free for their whole stay, the guest at the desk disturbs nobody else.
  claim every room in 0..rack.rooms.size {
    if request is :ready_room(guest) and can_walk_in(old rack, guest, room) {
      result == :placed
        and every at, was in (old rack).slips { at == guest.slip or rack.slips[at] == was }
    }
  }

  // Nobody is told that there's no room when a reshuffle would make some, unless the search missed
  // a solution to the very problem that it was given.
  claim every other: Rack {
    if result == :no_room and is_way(old rack, request, other) {
      last search.find_rooms(rooms, slips, arrival, _) returned none
        and search.is_solution(rooms, slips, arrival, other.slips)
    }
  }

  claim (result == :gave_up) == (search.find_rooms failed _ and shortcut.shortest_way returned none)

  (wanted, asker) = pencil_in(rack, request) else return :no_room
  if Rack.of(rack.rooms, wanted, rack.ranking) is some(unmoved) {
    rack = unmoved
    return :placed
  }

  // The search goes first, as it's quick to rule out a full hotel. If it gives up, no way is known,
  // but there may still be a short one.
  rooms = rack.rooms_of_kind(rack.rooms[wanted[asker].room].kind)
  arrival: Arrival? = if request is :ready_room(guest) { guest } else { none }
  known: List<Size>? = some(
    search.find_rooms(rooms, wanted, arrival) else return :no_room
  ) catch _ {
    none
  }

  way = shortcut.shortest_way(rack, wanted, asker, known, arrival) else return :gave_up
  rack = with_rooms(rack, wanted, arrival, way)
  :placed
}

// `other` grants the request, and differs from `rack` in nothing else but expected guests' rooms.
spec fn is_way(rack: Rack, request: Request, other: Rack) -> Bool {
  other.rooms == rack.rooms
    and is_granted(request, rack.slips.size, other)
    and every at, was in rack.slips {
      end = if request is :extend(slip, new_end) and slip == at { new_end } else { was.end }
      now = other.slips[at]
      now.guest == was.guest
        and now.status == was.status
        and now.start == was.start
        and now.end == end
        and rack.rooms[now.room].kind == rack.rooms[was.room].kind
        and (now.room == was.room or was.status == :expected)
    }
}

spec fn can_walk_in(rack: Rack, guest: Arrival, room: Size) -> Bool {
  rack.slips.get(guest.slip) is some(stay)
    and stay.status == :expected
    and guest.ready.has(room)
    and rack.rooms.get(room)?.kind == rack.rooms[stay.room].kind
    and is_free(rack, room, stay.start, stay.end)
}

spec fn moves_nobody(before: Rack, after: Rack) -> Bool {
  every at, was in before.slips { after.slips.get(at)?.room == was.room }
}

// The rack has what was asked for, and no other new slip.
spec fn is_granted(request: Request, count_before: Int, rack: Rack) -> Bool {
  match request {
    :book(guest, kind, start, end) => rack.slips.size == count_before + 1
      and rack.slips.last() is some(new)
      and new.guest == guest
      and new.start == start
      and new.end == end
      and new.status == :expected
      and rack.rooms[new.room].kind == kind
    :extend(slip, end) =>
      rack.slips.size == count_before and slip < count_before and rack.slips[slip].end == end
    :repair(room, start, end) => rack.slips.size == count_before + 1
      and rack.slips.last() is some(new)
      and new.guest == ""
      and new.room == room
      and new.start == start
      and new.end == end
      and new.status == :repair
    :ready_room(guest) => rack.slips.size == count_before
      and guest.slip < count_before
      and guest.ready.has(rack.slips[guest.slip].room)
  }
}

// Returns the slips with the request among them, though they may clash, and its position.
fn pencil_in(rack: Rack, request: Request) -> (List<Slip>, Size)? {
  var slips = copy rack.slips
  match request {
    :book(guest, kind, start, end) => {
      room = try least_booked(rack, rack.rooms_of_kind(kind), start, end)
      slips.push(Slip { guest, kind, room, start, end, status: :expected })
      (slips, rack.slips.size)
    }
    :extend(slip, end) => {
      slips[slip].end = end
      (slips, slip)
    }
    :repair(room, start, end) => {
      slips.push(Slip { guest: "", kind: rack.rooms[room].kind, room, start, end, status: :repair })
      (slips, rack.slips.size)
    }
    :ready_room(guest) => {
      slips[guest.slip].room = try best_ready_room(rack, guest)
      (slips, guest.slip)
    }
  }
}

// Returns the guest's own room if that's ready, or else the least booked of their kind that is.
fn best_ready_room(rack: Rack, guest: Arrival) -> Size? {
  stay = rack.slips[guest.slip]
  if guest.ready.has(stay.room) { return stay.room }
  if stay.status != :expected { return none }

  rooms = rack.rooms_of_kind(rack.rooms[stay.room].kind).filter(room => guest.ready.has(room))
  least_booked(rack, rooms, stay.start, stay.end)
}

// Returns the first of the rooms that has the fewest guests to move, and nothing that can't move.
// So if a room is free, this picks the one that the old desk would.
fn least_booked(rack: Rack, rooms: [Size], start: Night, end: Night) -> Size? {
  claim if result is some(room) { rooms.has(room) }
  claim every free in rooms {
    if is_free(rack, free, start, end) {
      result is some(chosen) and is_free(rack, chosen, start, end)
    }
  }

  in_the_way = rack.slips.filter(slip => slip.start < end and start < slip.end)
  prove every room in rooms {
    is_free(rack, room, start, end) == (in_the_way.count(slip => slip.room == room) == 0)
  }

  rooms
    .filter(room => in_the_way.all(slip => slip.room != room or slip.status == :expected))
    .min_by(room => in_the_way.count(slip => slip.room == room))
}

spec fn is_free(rack: Rack, room: Int, start: Int, end: Int) -> Bool {
  every slip in rack.slips { slip.room != room or slip.end <= start or end <= slip.start }
}

// Neither the search nor the shortcut is proved, so this checks their answer.
fn with_rooms(rack: Rack, wanted: [Slip], arrival: Arrival?, found: [Size]) -> Rack {
  claim result.rooms == rack.rooms and result.slips.size == wanted.size
  claim every at, was in wanted { was.may_become(result.slips[at], rack.rooms) }
  claim every at, slip in result.slips { search.may_take(arrival, at, slip.room) }

  slips = List.filled_by(wanted.size, at => Slip { ..wanted[at], room: found[at] })
  for at, was in wanted {
    if not was.may_become(slips[at], rack.rooms) {
      panic("the search made a move that isn't allowed")
    }

    if not search.may_take(arrival, at, slips[at].room) {
      panic("the search chose a room that isn't ready")
    }
  }

  Rack.of(rack.rooms, slips, rack.ranking) else panic("the search left a clash")
}
