// What the searches share. Each looks for a way, which is a room for every slip with no clash.
import ./rack { Slip }

// A search has reached its limit, so it can't say whether there's a way.
pub data GaveUp {}

// A guest at the desk, by the position of their slip. They have to get one of the `ready` rooms.
pub data Arrival { slip: Size, ready: List<Size> }

// A run of nights on which a room is free. `start` rises as stays are placed in it.
pub data Opening { room: Size, start: Int, end: Int }

pub fn Opening.fits(self, stay: Slip) -> Bool { @start <= stay.start and stay.end <= @end }

// Only the guest at the desk needs a room that's ready.
pub fn may_take(arrival: Arrival?, slip: Int, room: Size) -> Bool {
  guest = arrival else return true
  slip != guest.slip or guest.ready.has(room)
}

// Returns none if the slips that can't move clash with each other.
pub fn openings_in(rooms: [Size], slips: [Slip]) -> List<Opening>? {
  var openings = List<Opening>()
  for room in rooms {
    var start = Int.min_value()
    pinned = slips.filter(slip => slip.room == room and slip.status != :expected)
    for slip in pinned.sorted_by(slip => slip.start) {
      if slip.start < start { return none }
      openings.push(Opening { room, start, end: slip.start })
      start = slip.end
    }

    openings.push(Opening { room, start, end: Int.max_value() })
  }

  openings
}

// A search may move a guest out of the way of someone who then goes elsewhere.
pub fn undo_needless_moves(before: [Slip], edit moved: List<Slip>) {
  claim moved.size == (old moved).size and every at, now in moved {
    now.room == (old moved)[at].room or now.room == before.get(at)?.room
  }

  var is_settled = false
  while not is_settled {
    is_settled = true
    for at, slip in before {
      if moved[at].room != slip.room and not moved.any(other => other.clashes(slip)) {
        moved[at].room = slip.room
        is_settled = false
      }
    }
  }
}
