// Finds rooms for bookings that clash, by moving guests who haven't arrived.
//
// The sweep goes first, and leaves the problem to the auction if it meets many dead ends.
import ./auction
import ./pricing { Guest }
import ./rack { Slip }
import ./sweep
import ./ways { Arrival }

// What the search looks for: the same slips with no clash, where only expected guests in `rooms`
// have moved, and only among `rooms`. The slips in other rooms are left out of account.
pub spec fn is_solution(rooms: [Size], slips: [Slip], arrival: Arrival?, moved: [Slip]) -> Bool {
  moved.size == slips.size and every at, slip in slips {
    if rooms.has(slip.room) {
      moved[at] == Slip { ..slip, room: moved[at].room }
        and rooms.has(moved[at].room)
        and (moved[at].room == slip.room or slip.status == :expected)
        and ways.may_take(arrival, at, moved[at].room)
        and every other in 0..at { not moved[at].clashes(moved[other]) }
    }
  }
}

// Returns the room of each slip in a solution, or none if there isn't one.
pub fn find_rooms(rooms: [Size], slips: [Slip], arrival: Arrival? = none) -> List<Size>? {
  sweep.find_quickly(rooms, slips, arrival) catch _ {
    var looks_left = auction.max_looks
    guests = sweep.expected_in(rooms, slips).map(slip => Guest { slip })
    auction.find_rooms([copy rooms], slips, guests, arrival, none, edit looks_left)
  }
}
