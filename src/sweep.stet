// The quick search among the rooms of one kind.
//
// It places the guests in order of arrival, tries the least disturbing room first, and backs up at
// a dead end. It only says no if there's no way. Without repairs in the future it never meets a
// dead end. With them the problem is NP-complete, so it looks ahead, and gives up if it still meets
// many.
import ./rack { Slip }
import ./ways { Arrival, GaveUp, Opening }

// A search that gets past this many seldom ends soon, and the auction is then quicker.
pub const max_dead_ends = 200

// Returns the room of each slip, or none if there's no way. Only expected guests in `rooms` move.
// It gives up after `patience` dead ends.
pub fn find_quickly(
  rooms: [Size],
  slips: [Slip],
  arrival: Arrival? = none,
  patience: Int = max_dead_ends,
) -> List<Size>? {
  // Anyone may be put back where they started, so the guest at the desk starts in a ready room.
  require if arrival is some(guest) { guest.ready.has(slips[guest.slip].room) }

  var moved = copy slips
  openings = try ways.openings_in(rooms, slips)
  if not fill(openings, expected_in(rooms, slips), arrival, patience, edit moved) { return none }
  ways.undo_needless_moves(slips, edit moved)
  moved.map(slip => slip.room)
}

pub fn expected_in(rooms: [Size], slips: [Slip]) -> List<Size> {
  var found = List<Size>()
  for at, slip in slips {
    if slip.status == :expected and rooms.has(slip.room) { found.push(at) }
  }

  found
}

// Moves the slips at the positions `movable` into the openings. Returns false if they don't fit.
pub fn fill(
  openings: [Opening],
  movable: [Size],
  arrival: Arrival?,
  patience: Int,
  edit slips: List<Slip>,
) -> Bool {
  // Only the first stay can be choosy about its room. The guest at the desk is due today, and the
  // close has released anyone who was due before that.
  order = movable.sorted_by(at => (slips[at].start, at != arrival?.slip))
  first_guest = if arrival is some(guest) and movable.has(guest.slip) { arrival } else { none }
  if first_guest is some(guest) and order.first() != guest.slip {
    panic("the guest at the desk isn't the first who's due")
  }

  rooms = solve(openings, order.map(at => slips[at]), first_guest, patience) else return false
  for index, room in rooms { slips[order[index]].room = room }
  true
}

// The search's place at one stay: the openings that it found, and which it has yet to try.
type Level { openings: List<Opening>, untried: List<Size> }

// Returns a room for each of the stays, which are in order of arrival. If a guest is at the desk,
// theirs is the first.
fn solve(openings: [Opening], stays: [Slip], arrival: Arrival?, patience: Int) -> List<Size>? {
  last_arrival = stays.last()?.start else return []
  if not has_hope(openings, stays, last_arrival) { return none }

  first_choices = choices(openings, stays, arrival)
  var levels: List<Level> = [Level { openings: copy openings, untried: first_choices }]
  var rooms = List<Size>(), seen = Set<(Size, List<(Int, Int)>)>(), dead_ends = 0
  loop {
    stay = stays[rooms.size]
    edit level = levels[rooms.size]
    some(choice) = level.untried.pop() else {
      _ = levels.pop()
      _ = try rooms.pop()
      continue
    }

    room = level.openings[choice].room
    rest = stays[rooms.size + 1..]
    next = rest.first() else return rooms + [room]

    var left = copy level.openings
    left[choice].start = stay.end
    left.retain(opening => max(opening.start, next.start) < opening.end)

    // Later stays can't tell rooms apart, so a shape that was a dead end once is one again.
    shape = left.map(opening => (max(opening.start, next.start), opening.end)).sorted()
    if seen.add((rest.size, shape)) and has_hope(left, rest, stay.end) {
      rooms.push(room)
      untried = choices(left, rest)
      levels.push(Level { openings: left, untried })
    } else {
      dead_ends += 1
      if dead_ends > patience { fail GaveUp {} }
    }
  }
}

// Returns the positions of the openings to try for the first of the stays, with the best one last.
// `arrival` is given if that stay's guest is at the desk.
fn choices(openings: [Opening], stays: [Slip], arrival: Arrival? = none) -> List<Size> {
  stay = stays[0]
  var displaced = Map<Size, Int>(), fitting = List<Size>()
  for later in stays[1..] {
    if later.start >= stay.end { break }
    displaced.increment(later.room)
  }

  for at, opening in openings {
    if arrival is some(guest) and not guest.ready.has(opening.room) { continue }
    if opening.fits(stay) { fitting.push(at) }
  }

  fitting.sort_by(at => (displaced.get(openings[at].room) else 0, openings[at].room != stay.room))

  // Openings that end together fit the same later stays, so one of them is enough to try.
  var ends = Set<Int>()
  fitting.filter(at => ends.add(openings[at].end)).reversed()
}

// Looks at each night up to `last_night` by itself. False means that the stays can't be placed.
fn has_hope(openings: [Opening], stays: [Slip], last_night: Int) -> Bool {
  var present = List<Slip>()
  for at, stay in stays {
    present.push(stay)
    if stays.get(at + 1)?.start == stay.start { continue }
    present.retain(other => other.end > stay.start)
    if not each_has_an_opening(openings, present) { return false }
    if stay.start > last_night { break }
  }

  true
}

// The stays share a night, so each needs an opening of its own. They're in order of arrival, so
// it's never a mistake to give each the one that ends soonest.
fn each_has_an_opening(openings: [Opening], stays: [Slip]) -> Bool {
  var free = openings.sorted_by(opening => opening.end)
  for stay in stays {
    at = free.find_where(opening => opening.fits(stay)) else return false
    _ = free.remove(at)
  }

  true
}
