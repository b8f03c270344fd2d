// Finds rooms for a request that clashes, by moving guests who haven't arrived. This module runs
// the searches in turn, and each of the others uses only those that are listed before it.
//
//   ways      has the types and helpers that they share.
//   sweep     fills the rooms of one kind in order of arrival. It's quick, or soon gives up.
//   pricing   puts prices on the nights, which show where guests should go, or that they can't fit.
//   auction   follows those prices to a way. It's the slow search, for when a quick one gives up.
//   upgrade   chooses each guest's kind, has the sweep fill each kind, and falls back on the auction.
//   shortcut  tries every way with one move, then with two, and so on.
//
// The sweep, the auction and upgrade tell whether there's a way, but may move many guests. The
// shortcut moves the fewest, but can never tell that there's no way. None of them is proved, so
// assign.stet checks the way that they find.
import ./auction { max_looks }
import ./pricing { Guest }
import ./rack { Rack, Slip }
import ./shortcut
import ./sweep
import ./upgrade
import ./ways { Arrival, GaveUp }

// `wanted` is the rack's slips with a request pencilled in at position `asker`. Returns a room for
// each, by the fewest steps and then the fewest moves that it can find, or none if there's no way.
pub fn best_way(
  rack: Rack,
  wanted: [Slip],
  asker: Size,
  arrival: Arrival?,
  looks: Int,
  may_go_up: Bool,
) -> List<Size>? {
  // This goes first, as it's quick to rule out a full hotel. If it gives up, no way is known, but
  // there may still be a short one.
  var known: List<Size>? = none
  {
    known = try any_way(rack, wanted, asker, arrival, looks, may_go_up)
  } catch _ {}

  var max_steps = if may_go_up { Int.max_value() } else { 0 }
  if may_go_up and known is some(first) {
    best = upgrade.with_fewest_steps(rack, wanted, arrival, first, looks)
    max_steps = rack.steps_in(wanted, best)
    known = best
  }

  shortcut.shortest_way(rack, wanted, asker, known, arrival, max_steps) else fail GaveUp {}
}

fn any_way(
  rack: Rack,
  wanted: [Slip],
  asker: Size,
  arrival: Arrival?,
  looks: Int,
  may_go_up: Bool,
) -> List<Size>? {
  kind = wanted[asker].kind
  if not rack.ranking.lists(kind) {
    return within_kind(rack.rooms_of_kind(kind), wanted, arrival, looks)
  }

  upgrade.across_kinds(rack, wanted, arrival, if may_go_up { none } else { 0 }, looks)
}

// What `within_kind` looks for: the same slips with no clash, where only expected guests in `rooms`
// have moved, and only among `rooms`. The slips in other rooms are left out of account.
pub spec fn is_solution(rooms: [Size], slips: [Slip], arrival: Arrival?, moved: [Slip]) -> Bool {
  moved.size == slips.size and every at, slip in slips {
    if rooms.has(slip.room) {
      moved[at] == Slip { ..slip, room: moved[at].room }
        and rooms.has(moved[at].room)
        and (moved[at].room == slip.room or slip.status == :expected)
        and ways.may_take(arrival, at, moved[at].room)
        and every other in 0..at { not moved[at].clashes(moved[other]) }
    }
  }
}

// Returns the room of each slip in a solution, or none if there isn't one.
pub fn within_kind(
  rooms: [Size],
  slips: [Slip],
  arrival: Arrival? = none,
  looks: Int = max_looks,
) -> List<Size>? {
  sweep.find_quickly(rooms, slips, arrival) catch _ {
    var looks_left = looks
    guests = sweep.expected_in(rooms, slips).map(slip => Guest { slip })
    auction.allot_rooms([copy rooms], slips, guests, arrival, none, edit looks_left)
  }
}
