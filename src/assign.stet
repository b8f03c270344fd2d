// The new room assignment. It pencils a request into the rack, and reshuffles if that clashes.
import ./auction { max_looks }
import ./rack { Night, Rack, Slip, is_sound }
import ./search
import ./shortcut
import ./upgrade
import ./ways { Arrival }

// `slip` and `room` are positions in the rack. `ready_room` only assigns the room, and leaves
// checking in to the desk. So does `walk_in`, which is a booking that needs a ready room.
pub type Request =
  | book(guest: Text, kind: Text, start: Night, end: Night)
  | extend(slip: Size, end: Night)
  | repair(room: Size, start: Night, end: Night)
  | ready_room(arrival: Arrival)
  | walk_in(guest: Text, kind: Text, start: Night, end: Night, ready: List<Size>)

pub type Verdict = placed | no_room | gave_up

// A booking or a repair that's placed becomes the rack's last slip. `looks` is the limit of each
// search, which only tests lower.
pub fn place(edit rack: Rack, request: Request, looks: Int = max_looks) -> Verdict {
  // If a reshuffle can't place everyone, all assignments stay exactly as they were.
  claim if result != :placed { rack == old rack }

  // Nobody loses their booking or their dates. The ranking and the kind that they booked stay the
  // same too, and every Rack holds them to that kind or a better one.
  claim rack.ranking == (old rack).ranking
  claim rack.rooms == (old rack).rooms and rack.slips.size >= (old rack).slips.size
  claim every at, was in (old rack).slips {
    rack.slips[at].guest == was.guest
      and rack.slips[at].status == was.status
      and rack.slips[at].kind == was.kind
      and rack.slips[at].start == was.start
      and (rack.slips[at].end == was.end or request is :extend(slip, _) and slip == at)
  }

  // A guest who has checked in is never moved, and nor is a repair.
  claim every at, was in (old rack).slips {
    if was.status != :expected { rack.slips[at].room == was.room }
  }

  claim if result == :placed { is_granted(request, (old rack).slips.size, rack) }

  // The claims below would say less than they seem to if `is_way` left out some reshuffles.
  claim if result == :placed { is_way(old rack, request, rack) }

  // What fits with no move or upgrade is always granted that way.
  claim every other: Rack {
    if is_way(old rack, request, other)
        and moves_nobody(old rack, other)
        and nobody_goes_up(old rack, other) {
      result == :placed and moves_nobody(old rack, rack) and nobody_goes_up(old rack, rack)
    }
  }

  // If a ready room is free for their whole stay, and isn't a step up, the guest at the desk
  // disturbs nobody else.
  claim every room in 0..rack.rooms.size {
    if request is :ready_room(guest) and is_free_and_ready(old rack, guest, room) {
      result == :placed
        and every at, was in (old rack).slips { at == guest.slip or rack.slips[at] == was }
    }
  }

  // Nobody is told that there's no room when a reshuffle would make some, unless a search missed a
  // solution to the very problem that it was given.
  claim every other: Rack {
    if result == :no_room and is_way(old rack, request, other) {
      (last search.within_kind(rooms, slips, arrival, _) returned none
          and search.is_solution(rooms, slips, arrival, other.slips))
        or (last upgrade.across_kinds(before, wanted, guest, max_steps, _) returned none
          and max_steps is none
          and upgrade.is_solution(before, wanted, guest, other))
    }
  }

  // Nobody goes up a kind when there's a way for nobody to, with the same exception. So a search
  // for that way that gives up doesn't lead to an upgrade.
  claim every other: Rack {
    if is_way(old rack, request, other)
        and nobody_goes_up(old rack, other)
        and not nobody_goes_up(old rack, rack) {
      any upgrade.across_kinds(before, wanted, guest, max_steps, _) returned none {
        before == old rack and max_steps == 0 and upgrade.is_solution(before, wanted, guest, other)
      }
    }
  }

  claim (result == :gave_up) == (search.any_way failed _ and shortcut.shortest_way returned none)

  (wanted, asker) = pencil_in(rack, request) else return :no_room
  if Rack.of(rack.rooms, wanted, rack.ranking) is some(unmoved) {
    rack = unmoved
    return :placed
  }

  prove every other: Rack {
    not (is_way(rack, request, other) and moves_nobody(rack, other) and nobody_goes_up(rack, other))
  }

  prove every room in 0..rack.rooms.size {
    not (request is :ready_room(guest) and is_free_and_ready(rack, guest, room))
  }

  arrival = arrival_for(request, asker)
  verdict = reshuffle(edit rack, wanted, asker, arrival, looks, may_go_up: false)
  if verdict != :no_room or not rack.ranking.lists(wanted[asker].kind) { return verdict }
  reshuffle(edit rack, wanted, asker, arrival, looks, may_go_up: true)
}

// The guest who needs a ready room, if the request has one. `asker` is their slip's position.
fn arrival_for(request: Request, asker: Size) -> Arrival? {
  match request {
    :ready_room(guest) => guest
    :walk_in(_, _, _, _, ready) => Arrival { slip: asker, ready }
    :book(_, _, _, _) | :extend(_, _) | :repair(_, _, _) => none
  }
}

fn reshuffle(
  edit rack: Rack,
  wanted: [Slip],
  asker: Size,
  arrival: Arrival?,
  looks: Int,
  may_go_up: Bool,
) -> Verdict {
  found = search.best_way(rack, wanted, asker, arrival, looks, may_go_up) catch _ {
    return :gave_up
  }

  way = found else return :no_room
  rack = with_rooms(rack, wanted, arrival, may_go_up, way)
  :placed
}

// `other` grants the request, and differs from `rack` in nothing else but expected guests' rooms.
pub spec fn is_way(rack: Rack, request: Request, other: Rack) -> Bool {
  other.rooms == rack.rooms
    and other.ranking == rack.ranking
    and is_granted(request, rack.slips.size, other)
    and every at, was in rack.slips {
      end = if request is :extend(slip, new_end) and slip == at { new_end } else { was.end }
      now = other.slips[at]
      now.guest == was.guest
        and now.status == was.status
        and now.start == was.start
        and now.end == end
        and now.kind == was.kind
        and (now.room == was.room or was.status == :expected)
    }
}

// A guest who's checking in could have this room with nobody else moved, and with no step up.
spec fn is_free_and_ready(rack: Rack, guest: Arrival, room: Size) -> Bool {
  rack.slips.get(guest.slip) is some(stay)
    and stay.status == :expected
    and guest.ready.has(room)
    and room < rack.rooms.size
    and rack.ranking.allows(stay.kind, rack.rooms[room].kind)
    and not rack.ranking.is_upgrade(rack.rooms[stay.room].kind, rack.rooms[room].kind)
    and is_free(rack, room, stay.start, stay.end)
}

spec fn moves_nobody(before: Rack, after: Rack) -> Bool {
  every at, was in before.slips { after.slips.get(at)?.room == was.room }
}

// Nobody has a better kind than they held or, for a new booking, than they asked for.
pub spec fn nobody_goes_up(before: Rack, after: Rack) -> Bool {
  every at, now in after.slips {
    held = if at < before.slips.size { before.rooms[before.slips[at].room].kind } else { now.kind }
    not before.ranking.is_upgrade(held, after.rooms[now.room].kind)
  }
}

// The rack has what was asked for, and no other new slip.
spec fn is_granted(request: Request, count_before: Int, rack: Rack) -> Bool {
  match request {
    :book(guest, kind, start, end) => is_booked(guest, kind, start, end, count_before, rack)
    :walk_in(guest, kind, start, end, ready) => is_booked(
      guest, kind, start, end, count_before, rack,
    ) and ready.has(rack.slips[count_before].room)
    :extend(slip, end) =>
      rack.slips.size == count_before and slip < count_before and rack.slips[slip].end == end
    :repair(room, start, end) => rack.slips.size == count_before + 1
      and rack.slips.last() is some(new)
      and new.guest == ""
      and new.room == room
      and new.kind == rack.rooms[room].kind
      and new.start == start
      and new.end == end
      and new.status == :repair
    :ready_room(guest) => rack.slips.size == count_before
      and guest.slip < count_before
      and guest.ready.has(rack.slips[guest.slip].room)
  }
}

spec fn is_booked(
  guest: Text,
  kind: Text,
  start: Night,
  end: Night,
  count_before: Int,
  rack: Rack,
) -> Bool {
  rack.slips.size == count_before + 1
    and rack.slips.last() is some(new)
    and new.guest == guest
    and new.start == start
    and new.end == end
    and new.status == :expected
    and new.kind == kind
}

// Returns the slips with the request among them, though they may clash, and its position.
fn pencil_in(rack: Rack, request: Request) -> (List<Slip>, Size)? {
  claim every other: Rack {
    if is_way(rack, request, other) { result is not none }
  }

  // What fits is pencilled in without a clash.
  claim every other: Rack {
    if is_way(rack, request, other) and moves_nobody(rack, other) and nobody_goes_up(rack, other) {
      result is some((wanted, _)) and is_sound(rack.rooms, wanted, rack.ranking)
    }
  }

  claim every room in 0..rack.rooms.size {
    if request is :ready_room(guest) and is_free_and_ready(rack, guest, room) {
      result is some((wanted, _)) and is_sound(rack.rooms, wanted, rack.ranking)
    }
  }

  // It only pencils in an upgrade if every way has one.
  claim every other: Rack, pencilled: Rack {
    if is_way(rack, request, other)
        and nobody_goes_up(rack, other)
        and result is some((wanted, _))
        and pencilled.slips == wanted
        and pencilled.rooms == rack.rooms {
      nobody_goes_up(rack, pencilled)
    }
  }

  var slips = copy rack.slips
  match request {
    :book(guest, kind, start, end) | :walk_in(guest, kind, start, end, _) => {
      asker = rack.slips.size
      arrival = arrival_for(request, asker)
      rooms = rack.rooms_allowed(kind).filter(room => ways.may_take(arrival, asker, room))
      room = try least_booked(rack, rooms, kind, start, end)
      slips.push(Slip { guest, kind, room, start, end, status: :expected })
      (slips, asker)
    }
    :extend(slip, end) => {
      slips[slip].end = end
      (slips, slip)
    }
    :repair(room, start, end) => {
      slips.push(Slip { guest: "", kind: rack.rooms[room].kind, room, start, end, status: :repair })
      (slips, rack.slips.size)
    }
    :ready_room(guest) => {
      slips[guest.slip].room = try best_ready_room(rack, guest)
      (slips, guest.slip)
    }
  }
}

// Returns the guest's own room if that's ready, or else the least booked that is and that
// they're allowed.
fn best_ready_room(rack: Rack, guest: Arrival) -> Size? {
  stay = rack.slips[guest.slip]
  if guest.ready.has(stay.room) { return stay.room }
  if stay.status != :expected { return none }

  rooms = rack.rooms_allowed(stay.kind).filter(room => guest.ready.has(room))
  least_booked(rack, rooms, rack.rooms[stay.room].kind, stay.start, stay.end)
}

// Of the rooms that have nothing that can't move, returns the first that's the fewest steps above
// the kind `held`, and then has the fewest guests to move. So if a room of a booking's own kind is
// free, this picks the one that the old desk would.
fn least_booked(rack: Rack, rooms: [Size], held: Str, start: Night, end: Night) -> Size? {
  claim if result is some(room) { rooms.has(room) }
  claim every room in rooms {
    if can_be_cleared(rack, room, start, end) {
      result is some(chosen)
        and (rack.ranking.is_upgrade(held, rack.rooms[room].kind)
          or not rack.ranking.is_upgrade(held, rack.rooms[chosen].kind))
    }
  }

  claim every free in rooms {
    if is_free(rack, free, start, end)
        and not rack.ranking.is_upgrade(held, rack.rooms[free].kind) {
      result is some(chosen) and is_free(rack, chosen, start, end)
    }
  }

  in_the_way = rack.slips.filter(slip => slip.start < end and start < slip.end)
  rooms
    .filter(room => in_the_way.all(slip => slip.room != room or slip.status == :expected))
    .min_by(
      room => (
        rack.ranking.steps_up(held, rack.rooms[room].kind),
        in_the_way.count(slip => slip.room == room),
      )
    )
}

spec fn can_be_cleared(rack: Rack, room: Int, start: Int, end: Int) -> Bool {
  every slip in rack.slips {
    slip.room != room or slip.end <= start or end <= slip.start or slip.status == :expected
  }
}

spec fn is_free(rack: Rack, room: Int, start: Int, end: Int) -> Bool {
  every slip in rack.slips { slip.room != room or slip.end <= start or end <= slip.start }
}

// The searches and the shortcut aren't proved, so this checks their answer.
pub fn with_rooms(
  rack: Rack,
  wanted: [Slip],
  arrival: Arrival?,
  may_go_up: Bool,
  found: [Size],
) -> Rack {
  claim result.rooms == rack.rooms
    and result.ranking == rack.ranking
    and result.slips.size == wanted.size
  claim every at, was in wanted {
    result.slips[at] == Slip { ..was, room: result.slips[at].room }
      and (result.slips[at].room == was.room or was.status == :expected)
  }

  claim every at, slip in result.slips { slip.room == found[at] }
  claim may_go_up or nobody_goes_up(rack, result)
  claim every at, slip in result.slips { ways.may_take(arrival, at, slip.room) }

  slips = List.filled_by(wanted.size, at => Slip { ..wanted[at], room: found[at] })
  for at, was in wanted {
    if not may_go_up and rack.steps_to(at, was.kind, slips[at].room) > 0 {
      panic("the search upgraded a guest for nothing")
    }

    if slips[at].room != was.room and was.status != :expected {
      panic("the search made a move that isn't allowed")
    }

    if not ways.may_take(arrival, at, slips[at].room) {
      panic("the search chose a room that isn't ready")
    }
  }

  Rack.of(rack.rooms, slips, rack.ranking)
    else panic("the search left a clash, or a guest in the wrong kind")
}
