import random
import ./clashes { rack_after, ranked_arrival, ranked_clash }
import ./model
import ./pricing { for_sale }
import ./rack { Rack, Room }

// Returns the steps in the way that the auction finds.
fn steps_found(rack: Rack, wanted: [Slip], arrival: Arrival?, max_steps: Int?) -> Int? {
  (kinds, guests) = for_sale(rack, wanted)
  var looks_left = max_looks
  way = try allot_rooms(kinds, wanted, guests, arrival, max_steps, edit looks_left)
  if arrival is some(guest) { expect guest.ready.has(way[guest.slip]) }
  model.cost_of(rack, rack_after(rack, wanted, way).slips).0
}

// Returns whether there was a way.
fn check_against_model(rack: Rack, wanted: [Slip], arrival: Arrival?) -> Bool {
  fewest = model.least_cost(rack, wanted, arrival)?.0
  expect (steps_found(rack, wanted, arrival, none) is none) == (fewest is none)
  steps = fewest else return false
  expect steps_found(rack, wanted, arrival, steps) == steps
  if steps > 0 { expect steps_found(rack, wanted, arrival, steps - 1) is none }
  true
}

test "agrees with trying every room, for any number of steps" {
  set_time_limit(120s)
  var rng = random.new(1), endings = List<Bool>()
  for _ in 0..1500 {
    (rack, wanted) = ranked_clash(edit rng, 5, 7)
    endings.push(check_against_model(rack, wanted, none))
  }

  for ending in [true, false] { expect endings.count(seen => seen == ending) > 100 }
}

test "finds a ready room for a guest at the desk just when trying every room does" {
  set_time_limit(120s)
  var rng = random.new(1), endings = List<Bool>()
  for _ in 0..3000 {
    (rack, wanted, arrival) = ranked_arrival(edit rng) else continue
    endings.push(check_against_model(rack, wanted, arrival))
  }

  for ending in [true, false] { expect endings.count(seen => seen == ending) > 100 }
}

// Rooms that are full between two repairs, where two of them change guests on each of `nights`.
// `ends` orders the later repairs. If it's sorted there's a way, though the guests aren't in it.
fn tangle(edit rng: random.Rng, ends: [Size], nights: Int) -> List<Slip> {
  rooms = ends.sorted()
  stay = Slip { guest: "", kind: "", room: 0, start: 0, end: 1, status: :expected }
  var slips = List<Slip>(), starts = rooms.map(room => room - rooms.size)
  for night in 0..nights {
    for room in rng.sample(rooms, 2) {
      slips.push(Slip { ..stay, room: rng.below(rooms.size), start: starts[room], end: night })
      starts[room] = night
    }
  }

  for room in rooms {
    slips.push(Slip { ..stay, start: starts[room], end: nights + room })
    slips.push(Slip { ..stay, room, start: -99, end: room - rooms.size, status: :repair })
    slips.push(Slip { ..stay, room, start: nights + ends[room], end: 999, status: :repair })
  }

  slips
}

fn empty_hotel(room_count: Size) -> Rack {
  Rack.of(List.filled(room_count, Room { number: "", kind: "" }), []) else panic("that's empty")
}

fn is_untangled(rooms: [Size], slips: [Slip]) -> Bool {
  hotel = empty_hotel(rooms.size)
  var looks_left = max_looks
  way = allot_rooms([copy rooms], slips, for_sale(hotel, slips).1, none, none, edit looks_left)
    else return false
  _ = rack_after(hotel, slips, way)
  true
}

test "in small tangles, it agrees with a search that never gives up" {
  set_time_limit(120s)
  var rng = random.new(1), endings = List<Bool>()
  rooms = List.filled_by(8, at => Size(at))
  for _ in 0..200 {
    slips = tangle(edit rng, rng.sample(rooms, 8), 18)
    is_possible = sweep.find_quickly(rooms, slips, none, Int.max_value()) is not none
    expect is_untangled(rooms, slips) == is_possible
    endings.push(is_possible)
  }

  for ending in [true, false] { expect endings.count(seen => seen == ending) >= 20 }
}

test "in larger tangles, it finds the way that was planted" {
  set_time_limit(120s)
  var rng = random.new(1)
  rooms = List.filled_by(16, at => Size(at))
  for _ in 0..30 { expect is_untangled(rooms, tangle(edit rng, rooms, 60)) }
}

// The market is so seldom wrong that the tests above hardly ever back up. With no care, it has no
// rounds at all, so backing up has to do all the work.
test "backing up misses no way, even with no help from the market" (seed: u32) {
  var rng = random.new(seed)
  (rack, wanted) = ranked_clash(edit rng, 4, 5)
  (kinds, guests) = for_sale(rack, wanted)
  pools = pricing.pools_in(kinds, wanted) else panic("the repairs came from a rack")
  nights = guests.map(guest => wanted[guest.slip].nights())
  var blame = copy nights, looks_left = max_looks
  is_sold = Market.new(pools, wanted, guests, none, 1) is some(root)
    and attempt(root, nights, 0, edit blame, edit looks_left) is not none
  expect is_sold == (model.least_cost(rack, wanted) is some((steps, _)) and steps <= 1)
}

test "an auction that runs out of looks gives up, and doesn't say no" (seed: u32) {
  var rng = random.new(seed)
  (rack, wanted) = ranked_clash(edit rng, 12, 14)
  if steps_found(rack, wanted, none, none) is none { return }
  (kinds, guests) = for_sale(rack, wanted)
  var looks_left = 100
  expect allot_rooms(kinds, wanted, guests, none, none, edit looks_left) fails GaveUp {}
}
