// Looks for the way to grant a request that moves the fewest guests.
//
// The search is good at telling whether there's a way, but each guest that it moves may push out
// the next, until dozens have moved. So this tries every way with one move, then with two, and so
// on. Each round is many times the work of the last, so in a large hotel it only finds short ways.
import ./rack { Rack, Slip }
import ./search { Arrival }

// A try is one room for one guest. This is enough for every way of up to three moves among thirty
// rooms of a kind, or of two among ninety.
const max_tries = 1_000_000

// `wanted` is the rack's slips with a request pencilled in at position `asker`, and a way is a room
// for each of them. Returns a way with the fewest moves, or `known` if it finds none that's
// shorter.
pub fn shortest_way(
  rack: Rack,
  wanted: [Slip],
  asker: Size,
  known: List<Size>?,
  arrival: Arrival? = none,
) -> List<Size>? {
  claim if result is none { known is none }

  moves_to_beat = if known is some(way) { moves_in(rack, way) } else { wanted.size + 1 }
  var board = Board.new(rack, wanted, asker, arrival)
  for moves in 1..moves_to_beat {
    if board.can_settle([asker], moves) { return board.way }
  }

  known
}

fn moves_in(rack: Rack, way: [Size]) -> Int {
  var moves = 0
  for at, was in rack.slips {
    if way[at] != was.room { moves += 1 }
  }

  moves
}

// A way in the making. Slips are named by their positions. Those in `held` never clash, and one
// that's settled there can't be pushed out.
type Board {
  rack: read Rack,
  slips: [Slip],
  arrival: Arrival?,
  rooms: List<Size>,  // those of the asker's kind
  way: List<Size>,
  held: List<List<Size>>,  // the slips in each room
  is_settled: List<Bool>,
  tries_left: Int = max_tries,
}

// Everyone but the asker starts in their own room.
fn Board.new(rack: Rack, slips: [Slip], asker: Size, arrival: Arrival?) -> Board {
  var held = List.filled(rack.rooms.size, List<Size>())
  for at, slip in slips {
    if at != asker { held[slip.room].push(at) }
  }

  Board {
    rack,
    slips,
    arrival,
    rooms: rack.rooms_of_kind(rack.rooms[slips[asker].room].kind),
    way: slips.map(slip => slip.room),
    held,
    is_settled: slips.map(slip => slip.status != :expected),
  }
}

// Finds a room for each slip that's waiting, and for those that they push out, in at most `moves`
// moves. If it can't, it leaves the rooms as they were.
fn Board.can_settle(edit self, waiting: [Size], moves: Int) -> Bool {
  at = waiting.first() else return true
  slip = @slips[at]
  for room in copy @rooms {
    if room != slip.room and slip.status != :expected { continue }
    if not search.may_take(@arrival, at, room) { continue }
    if @tries_left == 0 { return false }
    @tries_left -= 1

    // A new booking has no room to be moved from. All who are left waiting will have to move.
    is_move = @rack.slips.get(at) is some(was) and was.room != room
    moves_left = if is_move { moves - 1 } else { moves }
    in_the_way = @held[room].filter(other => @slips[other].overlaps(slip))
    if waiting.size - 1 + in_the_way.size > moves_left { continue }
    if in_the_way.any(other => @is_settled[other]) { continue }

    staying = @held[room].filter(other => not in_the_way.has(other))
    held_before = replace(edit @held[room], staying + [at])
    was_settled = replace(edit @is_settled[at], true)
    if @can_settle(waiting[1..] + in_the_way, moves_left) {
      @way[at] = room
      return true
    }

    @held[room] = held_before
    @is_settled[at] = was_settled
  }

  false
}
