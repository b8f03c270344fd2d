// A slow, obvious model of room assignment, for the tests to compare with. It calls none of the
// code that it checks.
import ./assign { Request }
import ./rack { Rack, Room, Slip }
import ./ways { Arrival }

pub fn share_a_night(a: Slip, b: Slip) -> Bool {
  for night in a.start..a.end {
    if b.start <= night < b.end { return true }
  }

  false
}

// Tries every room of the right kind for every expected guest.
pub fn can_place(rooms: [Room], slips: [Slip]) -> Bool {
  can_add(rooms, [], slips.sorted_by(slip => (slip.status == :expected, slip.start)))
}

fn can_add(rooms: [Room], placed: [Slip], rest: [Slip]) -> Bool {
  next = rest.first() else return true
  for room in 0..rooms.size {
    if room != next.room and next.status != :expected { continue }
    if rooms[room].kind != rooms[next.room].kind { continue }
    if placed.any(other => other.room == room and share_a_night(other, next)) { continue }
    if can_add(rooms, placed + [Slip { ..next, room }], rest[1..]) { return true }
  }

  false
}

// Returns each way to write a request into the rack with nobody moved, whether or not it clashes.
// A booking has one for each room of its kind. A guest at the desk is checked in to their own room
// if that's ready, or else to each ready room of its kind.
fn ways_to_write(rack: Rack, request: Request) -> List<List<Slip>> {
  var ways = List<List<Slip>>()
  match request {
    :book(guest, kind, start, end) => for room in 0..rack.rooms.size {
      if rack.rooms[room].kind != kind { continue }
      ways.push(rack.slips + [Slip { guest, kind, room, start, end, status: :expected }])
    }
    :walk_in(_, _, _, _, _) => panic("least_cost takes a walk-in as a slip and an arrival")
    :extend(slip, end) => {
      ways.push(copy rack.slips)
      ways[0][slip].end = end
    }
    :repair(room, start, end) => ways.push(
      rack.slips
        + [Slip { guest: "", kind: rack.rooms[room].kind, room, start, end, status: :repair }]
    )
    :ready_room(guest) => for room in 0..rack.rooms.size {
      stay = rack.slips[guest.slip]
      if not guest.ready.has(room) or rack.rooms[room].kind != rack.rooms[stay.room].kind {
        continue
      }

      if guest.ready.has(stay.room) and room != stay.room { continue }
      var slips = copy rack.slips
      slips[guest.slip] = Slip { ..stay, room, status: :in_house }
      ways.push(slips)
    }
  }

  ways
}

fn has_clash(slips: [Slip]) -> Bool {
  slips.any(one => slips.count(other => other.room == one.room and share_a_night(one, other)) > 1)
}

// Returns the slips with the request among them, if it fits as things stand. A booking is in the
// first room that's free.
pub fn granted_without_moves(rack: Rack, request: Request) -> List<Slip>? {
  ways_to_write(rack, request).first_where(slips => not has_clash(slips))
}

pub fn can_grant(rack: Rack, request: Request) -> Bool {
  ways_to_write(rack, request).any(slips => can_place(rack.rooms, slips))
}

// Whether the request can be granted with no more than `moves` guests leaving their rooms.
pub fn can_grant_within(rack: Rack, request: Request, moves: Int) -> Bool {
  ways_to_write(rack, request).any(slips => can_settle(rack.rooms, slips, 0, moves))
}

// Tries every choice of guests from position `first` on, and every other room for each of them.
fn can_settle(rooms: [Room], slips: [Slip], first: Size, moves: Int) -> Bool {
  if not has_clash(slips) { return true }
  if moves == 0 { return false }
  for at in first..slips.size {
    if slips[at].status != :expected { continue }
    for room in 0..rooms.size {
      if room == slips[at].room or rooms[room].kind != rooms[slips[at].room].kind { continue }
      var moved = copy slips
      moved[at].room = room
      if can_settle(rooms, moved, at + 1, moves - 1) { return true }
    }
  }

  false
}

// How many places `to` comes after `from` in the script's ranking, if they can be compared.
pub fn places_above(rack: Rack, from: Text, to: Text) -> Int? {
  if from == to { return 0 }
  (try rack.ranking.kinds.find(to)) - (try rack.ranking.kinds.find(from))
}

// Steps up, and then moves.
pub type Cost = (Int, Int)

// Adds the cost of giving a room to the slip at position `at`. Returns none if it can't have it.
fn plus_room(cost: Cost, rack: Rack, at: Size, slip: Slip, room: Size) -> Cost? {
  above_booked = try places_above(rack, slip.kind, rack.rooms[room].kind)
  if above_booked < 0 { return none }
  was = rack.slips.get(at) else return (cost.0 + above_booked, cost.1)
  above_held = try places_above(rack, rack.rooms[was.room].kind, rack.rooms[room].kind)
  (cost.0 + max(above_held, 0), cost.1 + if room == was.room { 0 } else { 1 })
}

pub fn cost_of(before: Rack, after: [Slip]) -> Cost {
  var cost: Cost = (0, 0)
  for at, slip in after {
    cost = plus_room(cost, before, at, slip, slip.room) else panic("that kind isn't allowed")
  }

  cost
}

// Tries every room that they're allowed for every expected guest, and returns the least cost.
// `wanted` is the rack's slips with a request among them.
pub fn least_cost(rack: Rack, wanted: [Slip], arrival: Arrival? = none) -> Cost? {
  order = List
    .filled_by(wanted.size, at => (Size(at), copy wanted[at]))
    .sorted_by(((_, slip)) => (slip.status == :expected, slip.start))
  var least: Cost? = none, taken = List<(Int, Int, Int)>()
  try_rooms(rack, arrival, order, (0, 0), edit taken, edit least)
  least
}

// `taken` has the room, start and end of each slip that's been placed.
fn try_rooms(
  rack: Rack,
  arrival: Arrival?,
  rest: [(Size, Slip)],
  cost: Cost,
  edit taken: List<(Int, Int, Int)>,
  edit least: Cost?,
) {
  if least is some(best) and best <= cost { return }
  some((at, slip)) = rest.first() else {
    least = cost
    return
  }

  for room in 0..rack.rooms.size {
    if room != slip.room and slip.status != :expected { continue }
    if arrival is some(guest) and guest.slip == at and not guest.ready.has(room) { continue }
    if taken.any(((held, start, end)) => held == room and start < slip.end and slip.start < end) {
      continue
    }

    more = plus_room(cost, rack, at, slip, room) else continue
    taken.push((room, slip.start, slip.end))
    try_rooms(rack, arrival, rest[1..], more, edit taken, edit least)
    _ = taken.pop()
  }
}

// Returns the least that a request could cost with upgrades, or none if there's no way.
pub fn least_cost_of(rack: Rack, request: Request) -> Cost? {
  if request is :ready_room(guest) { return least_cost(rack, rack.slips, guest) }
  least_cost(rack, try ways_to_write(rack, request).first())
}

// Of `rooms`, returns the first that's free for a stay in the lowest kind that its guest is
// allowed.
pub fn lowest_free_room(rack: Rack, others: [Slip], stay: Slip, rooms: [Size]) -> Size? {
  for above in 0..=rack.ranking.kinds.size {
    for room in rooms {
      if places_above(rack, stay.kind, rack.rooms[room].kind) != above { continue }
      if not others.any(other => other.room == room and share_a_night(other, stay)) { return room }
    }
  }

  none
}

// Returns the slips once upgraded guests have dropped, and the number of passes in which any did.
pub fn after_drops(rack: Rack) -> (List<Slip>, Int) {
  all_rooms = List.filled_by(rack.rooms.size, at => Size(at))
  var slips = copy rack.slips, passes = 0
  loop {
    before = copy slips
    for at, stay in before {
      if stay.status != :expected { continue }
      room = lowest_free_room(rack, slips, stay, all_rooms) else continue
      if places_above(rack, rack.rooms[room].kind, rack.rooms[stay.room].kind) is some(above)
          and above > 0 {
        slips[at].room = room
      }
    }

    if slips == before { return (slips, passes) }
    passes += 1
  }
}
