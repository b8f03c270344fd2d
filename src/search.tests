import random
import ./model { can_place, share_a_night }
import ./rack { Rack, Room, Status }

type SmallRoom = Int where 0 <= it <= 2
type SmallNight = Int where 0 <= it <= 5
type Length = Int where 1 <= it <= 4
data Wish { room: SmallRoom, start: SmallNight, nights: Length, status: Status }

// Returns whether there was a way.
fn check_against_model(room_count: Size, slips: [Slip]) -> Bool {
  found = within_kind(List.filled_by(room_count, at => Size(at)), slips)
  hotel = List.filled(room_count, Room { number: "", kind: "" })
  expect (found is not none) == can_place(hotel, slips)
  rooms = found else return false

  moved = List.filled_by(slips.size, at => Slip { ..slips[at], room: rooms[at] })
  expect Rack.of(hotel, moved) is not none
  if Rack.of(hotel, slips) is not none { expect moved == slips }
  for at, slip in slips {
    if rooms[at] == slip.room { continue }
    expect slip.status == :expected
    expect moved.any(other => other.room == slip.room and share_a_night(other, slip))
  }

  true
}

test "agrees with trying every room" (wishes: List<Wish>) {
  slips = wishes.map(wish => Slip {
    guest: "",
    kind: "",
    room: wish.room,
    start: wish.start,
    end: wish.start + wish.nights,
    status: wish.status,
  })

  _ = check_against_model(3, slips)
}

// Generated lists are mostly overbooked or easy. These are nearly full, and have a repair in each
// room, so many fail with no night overbooked, and some lead the search into a dead end.
test "agrees with trying every room, in a tight hotel" {
  var rng = random.new(1), solved = 0, unsolved = 0, with_dead_end = 0
  for _ in 0..1500 {
    var slips = List<Slip>()
    for at in 0..24 {
      start = rng.below(8)
      is_repair = at < 4
      slip = Slip {
        guest: "",
        kind: "",
        room: at % 4,
        start,
        end: start + 1 + rng.below(if is_repair { 2 } else { 5 }),
        status: if is_repair { :repair } else { :expected },
      }

      with_it = slips + [slip]
      if with_it.all(one => with_it.count(other => other.covers(one.start)) <= 4) {
        slips.push(slip)
      }
    }

    if check_against_model(4, slips) { solved += 1 } else { unsolved += 1 }
    _ = sweep.find_quickly([0, 1, 2, 3], slips, patience: 0) catch _ { with_dead_end += 1 }
  }

  expect solved > 100 and unsolved > 100 and with_dead_end > 20
}

// The guest at the desk has the last slip, and is due on night 0.
fn with_arrival(slips: [Slip], nights: Length, ready: [Size]) -> (List<Slip>, Arrival) {
  guest = Slip { guest: "", kind: "", room: ready[0], start: 0, end: nights, status: :expected }
  (slips + [guest], Arrival { slip: slips.size, ready: copy ready })
}

test "finds a ready room whenever checking the guest in to one would leave a way" {
  var rng = random.new(1), solved = 0, only_unready = 0
  hotel = List.filled(4, Room { number: "", kind: "" })
  for _ in 0..3000 {
    others = List.filled_by(9, at => {
      start = rng.below(6)
      status: Status = if at < 3 { :repair } else { :expected }
      end = start + 1 + if at < 3 { 0 } else { rng.below(4) }
      Slip { guest: "", kind: "", room: at % 4, start, end, status }
    })

    (slips, arrival) = with_arrival(others, 1 + rng.below(3), [rng.below(4), rng.below(4)])
    guest = slips[arrival.slip]
    found = within_kind([0, 1, 2, 3], slips, arrival)
    expect (found is not none) == arrival.ready.any(room => {
      can_place(hotel, others + [Slip { ..guest, room, status: :in_house }])
    })

    if found is some(rooms) {
      moved = List.filled_by(slips.size, at => Slip { ..slips[at], room: rooms[at] })
      expect Rack.of(hotel, moved) is not none and arrival.ready.has(rooms[arrival.slip])
      solved += 1
    } else if can_place(hotel, slips) {
      only_unready += 1
    }
  }

  expect solved > 100 and only_unready > 100
}

test "without repairs, there's never a dead end" (wishes: List<Wish>) {
  slips = wishes.map(wish => {
    start = if wish.status == :in_house { 0 } else { wish.start }
    status: Status = if wish.status == :in_house { :in_house } else { :expected }
    Slip { guest: "", kind: "", room: wish.room, start, end: start + wish.nights, status }
  })

  _ = sweep.find_quickly([0, 1, 2], slips, patience: 0)

  (with_guest, arrival) = with_arrival(slips, 2, [2, 1])
  _ = sweep.find_quickly([0, 1, 2], with_guest, arrival, patience: 0)
}

// Without looking ahead, the search took most of a minute over single bookings like these.
test "doesn't give up on twenty rooms that each have a repair, as they sell out" {
  var rng = random.new(1)
  rooms = List.filled_by(20, at => Size(at))
  for _ in 0..5 {
    var slips = List<Slip>()
    for at in 0..280 {
      start = rng.below(14)
      end = start + 1 + rng.below(if at < 20 { 2 } else { 7 })
      status: Status = if at < 20 { :repair } else { :expected }
      wanted = slips + [Slip { guest: "", kind: "", room: at % 20, start, end, status }]
      found = within_kind(rooms, wanted) else continue
      slips = List.filled_by(wanted.size, index => Slip { ..wanted[index], room: found[index] })
    }

    expect slips.size > 70
  }
}

// Trying every room is too slow here, so these start from a full rack and forget its guests' rooms.
test "a large hotel that's known to have a way is never called full" (seed: u32) {
  var rng = random.new(seed), slips = List<Slip>()
  for room in 0..12 {
    var start = rng.below(2)
    while start < 14 {
      end = start + 1 + rng.below(4)
      is_repair = rng.chance(0.1)
      slips.push(Slip {
        guest: "",
        kind: "",
        room: if is_repair { room } else { rng.below(12) },
        start,
        end,
        status: if is_repair { :repair } else { :expected },
      })

      start = end + if rng.chance(0.1) { 1 } else { 0 }
    }
  }

  expect within_kind(List.filled_by(12, at => Size(at)), slips) is not none
}
