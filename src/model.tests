// A slow, obvious model of room assignment, for the tests to compare with. It calls none of the
// code that it checks.
import ./assign { Request }
import ./rack { Rack, Room, Slip }

pub fn share_a_night(a: Slip, b: Slip) -> Bool {
  for night in a.start..a.end {
    if b.start <= night < b.end { return true }
  }

  false
}

// Tries every room of the right kind for every expected guest.
pub fn can_place(rooms: [Room], slips: [Slip]) -> Bool {
  can_add(rooms, [], slips.sorted_by(slip => (slip.status == :expected, slip.start)))
}

fn can_add(rooms: [Room], placed: [Slip], rest: [Slip]) -> Bool {
  next = rest.first() else return true
  for room in 0..rooms.size {
    if room != next.room and next.status != :expected { continue }
    if rooms[room].kind != rooms[next.room].kind { continue }
    if placed.any(other => other.room == room and share_a_night(other, next)) { continue }
    if can_add(rooms, placed + [Slip { ..next, room }], rest[1..]) { return true }
  }

  false
}

// Returns each way to write a request into the rack with nobody moved, whether or not it clashes.
// A booking has one for each room of its kind. A guest at the desk is checked in to their own room
// if that's ready, or else to each ready room of its kind.
fn ways_to_write(rack: Rack, request: Request) -> List<List<Slip>> {
  var ways = List<List<Slip>>()
  match request {
    :book(guest, kind, start, end) => for room in 0..rack.rooms.size {
      if rack.rooms[room].kind != kind { continue }
      ways.push(rack.slips + [Slip { guest, kind, room, start, end, status: :expected }])
    }
    :extend(slip, end) => {
      ways.push(copy rack.slips)
      ways[0][slip].end = end
    }
    :repair(room, start, end) => ways.push(
      rack.slips
        + [Slip { guest: "", kind: rack.rooms[room].kind, room, start, end, status: :repair }]
    )
    :ready_room(guest) => for room in 0..rack.rooms.size {
      stay = rack.slips[guest.slip]
      if not guest.ready.has(room) or rack.rooms[room].kind != rack.rooms[stay.room].kind {
        continue
      }

      if guest.ready.has(stay.room) and room != stay.room { continue }
      var slips = copy rack.slips
      slips[guest.slip] = Slip { ..stay, room, status: :in_house }
      ways.push(slips)
    }
  }

  ways
}

fn has_clash(slips: [Slip]) -> Bool {
  slips.any(one => slips.count(other => other.room == one.room and share_a_night(one, other)) > 1)
}

// Returns the slips with the request among them, if it fits as things stand. A booking is in the
// first room that's free.
pub fn granted_without_moves(rack: Rack, request: Request) -> List<Slip>? {
  ways_to_write(rack, request).first_where(slips => not has_clash(slips))
}

pub fn can_grant(rack: Rack, request: Request) -> Bool {
  ways_to_write(rack, request).any(slips => can_place(rack.rooms, slips))
}

// Whether the request can be granted with no more than `moves` guests leaving their rooms.
pub fn can_grant_within(rack: Rack, request: Request, moves: Int) -> Bool {
  ways_to_write(rack, request).any(slips => can_settle(rack.rooms, slips, 0, moves))
}

// Tries every choice of guests from position `first` on, and every other room for each of them.
fn can_settle(rooms: [Room], slips: [Slip], first: Size, moves: Int) -> Bool {
  if not has_clash(slips) { return true }
  if moves == 0 { return false }
  for at in first..slips.size {
    if slips[at].status != :expected { continue }
    for room in 0..rooms.size {
      if room == slips[at].room or rooms[room].kind != rooms[slips[at].room].kind { continue }
      var moved = copy slips
      moved[at].room = room
      if can_settle(rooms, moved, at + 1, moves - 1) { return true }
    }
  }

  false
}
