// Finds rooms for bookings that clash, when the quick searches can't tell whether there's a way.
//
// The market nearly always shows by itself that there's none, or else comes close to one, with a
// few guests split between pools. This gives one of them their favorite, lets the market settle
// again, and backs up at a dead end. It only says no if there's no way, but may have to give up.
import ./pricing { Guest, Market }
import ./rack { Slip }
import ./sweep
import ./ways { Arrival, GaveUp }

// This is a few seconds' work. It's a count and not a time, so that a script always ends the same.
pub const max_looks = 300_000_000

// The numbers below only steer the search. None is exact: nearby values make little difference to
// how long test/hard_hotels.py takes, though it may change which rooms a hard request gets. The
// limits and the tolerance are for the first attempt, and each later one takes twice the care.

// The market is checked once in this many rounds, since a check costs about as much as a round.
const rounds_per_check = 10

// Shares that are slow to fit still show who's split, so settling stops after this many checks.
const max_checks = 40

// The market has settled once no night is oversold by this much of a room. Only the favorites have
// to fit, so it needn't be exact.
const tolerance = 0.05

// The market is seldom wrong, so this many dead ends suggest that an early choice was, and that
// starting again is quicker than backing up to it.
const max_dead_ends = 4

// A guest with less than this share in their favorite is split. Placing one who isn't tells the
// market nothing new, and as shares only approach 1, the line is a little below that.
const whole_share = 0.95

// `kinds` has the rooms of each rank, and only `guests` may move. Returns the room of each slip,
// within any `max_steps` up in all, or none if there's no such way.
pub fn allot_rooms(
  kinds: [List<Size>],
  slips: [Slip],
  guests: [Guest],
  arrival: Arrival?,
  max_steps: Int?,
  edit looks_left: Int,
) -> List<Size>? {
  pools = try pricing.pools_in(kinds, slips)
  start = try Market.new(pools, slips, guests, arrival, max_steps)
  sold = try sell(start, guests.map(guest => slips[guest.slip].nights()), edit looks_left)
  var moved = copy slips
  for pool, buyers in sold.buyers.group_by(buyer => buyer.favorite().pool) {
    movable = buyers.map(buyer => buyer.slip)
    if not sweep.fill(pools[pool].openings, movable, arrival, 0, edit moved) {
      panic("the pool has a room for each guest on each night")
    }
  }

  ways.undo_needless_moves(slips, edit moved)
  moved.map(slip => slip.room)
}

type OutOfPatience {}

// Returns a market where the favorites fit. An early choice that's wrong, or that has nothing to do
// with the trouble, multiplies the work that follows. So this keeps starting again with more care,
// and with the guests who were to blame for dead ends. `nights` has the length of each stay.
fn sell(take start: Market, nights: [Int], edit looks_left: Int) -> Market? {
  var root = start, blame = copy nights, care = 1
  loop {
    if not settle(edit root, care, edit looks_left) { return none }
    return attempt(root, nights, care, edit blame, edit looks_left) catch OutOfPatience(_) {
      care *= 2
      continue
    }
  }
}

fn attempt(
  root: Market,
  nights: [Int],
  care: Int,
  edit blame: List<Int>,
  edit looks_left: Int,
) -> Market? {
  var untried = List<(Size, Market)>(), current = copy root, dead_ends = 0
  while not current.favorites_fit() {
    if next_to_place(current, blame) is some(buyer) {
      (given, denied) = current.split(buyer)
      untried.push((buyer, denied))
      untried.push((buyer, given))
    }

    loop {
      var (buyer, next) = try untried.pop()
      if settle(edit next, care, edit looks_left) {
        current = next
        break
      }

      blame[buyer] += nights[buyer]
      dead_ends += 1
      if dead_ends >= max_dead_ends * care { fail OutOfPatience {} }
    }
  }

  current
}

// Of the guests who still have a choice, prefers one who's split, with much blame and a clear
// favorite.
fn next_to_place(market: Market, blame: [Int]) -> Size? {
  List
    .filled_by(blame.size, at => Size(at))
    .filter(at => market.buyers[at].offers.size > 1)
    .max_by(at => {
      share = market.buyers[at].favorite().share
      (share < whole_share, share * F64(blame[at]))
    })
}

// Haggles until the shares nearly fit, or for long enough. False means that there's no way.
fn settle(edit market: Market, care: Int, edit looks_left: Int) -> Bool {
  for _ in 0..max_checks * care {
    looks_left -= rounds_per_check * market.looks()
    if looks_left < 0 { fail GaveUp {} }

    var excess = 0.0
    for _ in 0..rounds_per_check { excess = market.haggle() }
    if market.is_oversold() { return false }
    if excess < tolerance / F64(care) { break }
  }

  true
}
