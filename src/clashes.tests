// Random racks of ranked rooms with a request that may clash, for the tests of the searches.
import random
import ./rack { Rack, Room, Slip, Status }
import ./ranking { Ranking }
import ./ways { Arrival }

pub const three_kinds = Ranking { kinds: ["single", "twin", "suite"] }

// A nearly full hotel of three ranked kinds, with repairs and upgraded guests. Returns it, and its
// slips with one more booking pencilled in.
pub fn ranked_clash(edit rng: random.Rng, room_count: Size, nights: Int) -> (Rack, List<Slip>) {
  kinds = three_kinds.kinds
  rooms = List.filled_by(room_count, at => Room { number: "{at + 1}", kind: kinds[at % 3] })
  var slips = List<Slip>()
  for room in 0..room_count {
    var start = rng.below(3)
    while start < nights {
      end = start + 1 + rng.below(4)
      status: Status = if rng.chance(0.15) { :repair } else { :expected }
      kind = kinds[if status == :repair { room % 3 } else { rng.below(room % 3 + 1) }]
      slips.push(Slip { guest: "", kind, room, start, end, status })
      start = end + rng.below(3)
    }
  }

  room = rng.below(3)
  start = rng.below(nights)
  wish = Slip {
    guest: "",
    kind: kinds[room],
    room,
    start,
    end: start + 1 + rng.below(4),
    status: :expected,
  }

  rack = Rack.of(rooms, slips, three_kinds) else panic("each slip starts after the one before")
  (rack, slips + [wish])
}

// Five such rooms, with a guest at the desk and up to two that are ready. Returns the rack, its
// slips with that guest pencilled in to a ready room, and the guest. Returns none if nobody is due,
// or no ready room is of a kind that they're allowed.
pub fn ranked_arrival(edit rng: random.Rng) -> (Rack, List<Slip>, Arrival)? {
  (rack, _) = ranked_clash(edit rng, 5, 7)
  slip = try rack.slips.find_where(stay => stay.status == :expected and stay.start == 0)
  arrival = Arrival { slip, ready: [rng.below(5), rng.below(5)] }
  var wanted = copy rack.slips
  wanted[slip].room =
    try rack.rooms_allowed(wanted[slip].kind).first_where(room => arrival.ready.has(room))
  (rack, wanted, arrival)
}

// The rack that a way leads to. It checks that the way is sound, and only moves expected guests.
pub fn rack_after(rack: Rack, wanted: [Slip], way: [Size]) -> Rack {
  slips = List.filled_by(wanted.size, at => Slip { ..wanted[at], room: way[at] })
  for at, slip in wanted { expect slip.status == :expected or way[at] == slip.room }
  Rack.of(rack.rooms, slips, rack.ranking) else panic("that way has a clash or a wrong kind")
}
