// Looks for the way to grant a request that moves the fewest guests.
//
// The other searches tell whether there's a way, but each guest that they move may push out
// the next, until dozens have moved. So this tries every way with one move, then with two, and so
// on. Each round is many times the work of the last, so in a large hotel it only finds short ways.
import ./rack { Rack, Slip }
import ./ways { Arrival }

// A try is one room for one guest. This is enough for every way of up to three moves among thirty
// rooms that the guests are allowed, or of two among ninety.
const max_tries = 1_000_000

// `wanted` is the rack's slips with a request pencilled in at position `asker`, and a way is a room
// for each of them. Returns a way with the fewest moves, of those with at most `max_steps` up, or
// `known` if it finds none that's shorter.
pub fn shortest_way(
  rack: Rack,
  wanted: [Slip],
  asker: Size,
  known: List<Size>?,
  arrival: Arrival? = none,
  max_steps: Int = 0,
) -> List<Size>? {
  claim if result is none { known is none }

  moves_to_beat = if known is some(way) { rack.moves_in(way) } else { wanted.size + 1 }
  var board = Board.new(rack, wanted, asker, arrival)

  // An upgrade may move nobody else. Then it has to be to the first free room of the lowest kind,
  // even if `known` is as short.
  own_moves = if asker < rack.slips.size { 1 } else { 0 }
  if max_steps > 0 and board.can_settle([asker], own_moves, max_steps) { return board.way }

  for moves in 1..moves_to_beat {
    if board.can_settle([asker], moves, max_steps) { return board.way }
  }

  known
}

// A way in the making. Slips are named by their positions. Those in `held` never clash, and one
// that's settled there can't be pushed out.
type Board {
  rack: read Rack,
  slips: [Slip],
  arrival: Arrival?,
  rooms: List<Size>,  // those of the asker's kind, and any that's ranked with it, lowest first
  room_ranks: List<Size>,
  booked_ranks: List<Size>,
  way: List<Size>,
  held: List<List<Size>>,  // the slips in each room
  is_settled: List<Bool>,
  tries_left: Int = max_tries,
}

// Everyone but the asker starts in their own room.
fn Board.new(rack: Rack, slips: [Slip], asker: Size, arrival: Arrival?) -> Board {
  var held = List.filled(rack.rooms.size, List<Size>())
  for at, slip in slips {
    if at != asker { held[slip.room].push(at) }
  }

  kind = slips[asker].kind
  Board {
    rack,
    slips,
    arrival,
    rooms: rack.rooms_allowed(if rack.ranking.lists(kind) { rack.ranking.kinds[0] } else { kind }),
    room_ranks: rack.rooms.map(room => rack.ranking.rank(room.kind)),
    booked_ranks: slips.map(slip => rack.ranking.rank(slip.kind)),
    way: slips.map(slip => slip.room),
    held,
    is_settled: slips.map(slip => slip.status != :expected),
  }
}

// Finds a room for each slip that's waiting, and for those that they push out, in at most `moves`
// moves and `steps` steps up. If it can't, it leaves the rooms as they were.
fn Board.can_settle(edit self, waiting: [Size], moves: Int, steps: Int) -> Bool {
  at = waiting.first() else return true
  slip = @slips[at]
  rank_held = if @rack.slips.get(at) is some(was) {
    @room_ranks[was.room]
  } else {
    @booked_ranks[at]
  }

  for room in copy @rooms {
    steps_left = steps - max(@room_ranks[room] - rank_held, 0)
    if steps_left < 0 { break }
    if @room_ranks[room] < @booked_ranks[at] { continue }
    if room != slip.room and slip.status != :expected { continue }
    if not ways.may_take(@arrival, at, room) { continue }
    if @tries_left == 0 { return false }
    @tries_left -= 1

    // A new booking has no room to be moved from. All who are left waiting will have to move.
    is_move = @rack.slips.get(at) is some(was) and was.room != room
    moves_left = if is_move { moves - 1 } else { moves }
    in_the_way = @held[room].filter(other => @slips[other].overlaps(slip))
    if waiting.size - 1 + in_the_way.size > moves_left { continue }
    if in_the_way.any(other => @is_settled[other]) { continue }

    staying = @held[room].filter(other => not in_the_way.has(other))
    held_before = replace(edit @held[room], staying + [at])
    was_settled = replace(edit @is_settled[at], true)
    if @can_settle(waiting[1..] + in_the_way, moves_left, steps_left) {
      @way[at] = room
      return true
    }

    @held[room] = held_before
    @is_settled[at] = was_settled
  }

  false
}
