// Finds rooms for bookings that clash, when guests may change their kind of room.
//
// This only chooses each guest's kind, and leaves the rooms within a kind to the sweep. Everyone
// keeps the kind that they hold until one is too full. Then one of its guests goes down, or goes
// up, or has to stay, and each of those is tried in turn. That settles most requests at once. If it
// takes long, as it may with many repairs, the auction takes over.
import ./auction { max_looks }
import ./pricing { Guest }
import ./rack { Rack, Slip }
import ./ranking { Span }
import ./sweep
import ./ways { Arrival, GaveUp }

// A search that gets past this many seldom ends soon, and the auction is then quicker.
const max_dead_ends = 30

// Nor is it worth placing more slips than this in all, just to learn why some didn't fit.
const max_trials = 3_000

// Each of those trials gets half the sweep's usual dead ends. There are many trials, and one that
// gives up only leaves a limit less sharp.
const trial_patience = 100

// What the search looks for, steps aside: a rack with the same slips, where only expected guests
// have moved.
pub spec fn is_solution(rack: Rack, wanted: [Slip], arrival: Arrival?, moved: Rack) -> Bool {
  moved.rooms == rack.rooms
    and moved.ranking == rack.ranking
    and moved.slips.size == wanted.size
    and every at, slip in wanted {
      moved.slips[at] == Slip { ..slip, room: moved.slips[at].room }
        and (moved.slips[at].room == slip.room or slip.status == :expected)
        and ways.may_take(arrival, at, moved.slips[at].room)
    }
}

// Returns the room of each slip, within any `max_steps` up in all, or none if there's no such way.
// `wanted` is the rack's slips with a request pencilled in. Its guest may be put back where they
// started, so that has to be a room that takes as few steps as any that they could get. It
// gives up after that many `looks`.
pub fn across_kinds(
  rack: Rack,
  wanted: [Slip],
  arrival: Arrival?,
  max_steps: Int?,
  looks: Int = max_looks,
) -> List<Size>? {
  var puzzle = Puzzle.new(rack, wanted, arrival, looks)
  puzzle.solve(max_steps)
}

// Returns a way with the fewest steps, or the best that it finds within its limit. It's for a
// request that can't be met with none.
pub fn with_fewest_steps(
  rack: Rack,
  wanted: [Slip],
  arrival: Arrival?,
  take known: List<Size>,
  looks: Int = max_looks,
) -> List<Size> {
  var puzzle = Puzzle.new(rack, wanted, arrival, looks), best = known
  while rack.steps_in(wanted, best) > 1 {
    fewer = puzzle.solve(rack.steps_in(wanted, best) - 1) catch _ { none }
    best = fewer else break
  }

  best
}

// At most `most` of these slips fit in these kinds.
type Limit { slips: List<Size>, kinds: Span, most: Int }

// Slips are named by their positions, and kinds by their ranks.
type Puzzle {
  slips: [Slip],
  arrival: Arrival?,
  rooms: List<List<Size>>,  // those of each kind
  ranked: List<Size>,       // the slips whose kinds are ranked
  held: List<Int>,          // the kind that each slip's steps are counted from
  allowed: List<Span>,
  limits: List<Limit>,
  blame: List<Int>,  // each slip's nights, and as many again for each dead end that it's part of
  looks_left: Int,   // for the auction
  trials_left: Int = max_trials,
}

fn Puzzle.new(rack: Rack, slips: [Slip], arrival: Arrival?, looks_left: Int) -> Puzzle {
  rooms = rack.ranking.kinds.map(kind => rack.rooms_of_kind(kind))
  var ranked = List<Size>(), held = List<Int>(), allowed = List<Span>()
  for at, slip in slips {
    if rack.ranking.lists(slip.kind) { ranked.push(at) }
    held.push(rack.ranking.rank(rack.kind_held(at, slip.kind)))
    from_booked = Span { low: rack.ranking.rank(slip.kind), high: rooms.size - 1 }
    allowed.push(if slip.status == :expected { from_booked } else { Span.only(held[at]) })
  }

  limits = nightly_limits(slips, ranked, rooms)
  blame = slips.map(slip => slip.nights())
  Puzzle { slips, arrival, rooms, ranked, held, allowed, limits, blame, looks_left }
}

// No run of kinds holds more slips on one night than it has rooms.
fn nightly_limits(slips: [Slip], ranked: [Size], rooms: [List<Size>]) -> List<Limit> {
  var limits = List<Limit>()
  for night in Set.of(ranked.map(at => slips[at].start)) {
    present = ranked.filter(at => slips[at].covers(night))
    for low in 0..rooms.size {
      for high in low..rooms.size {
        most = rooms[low..high + 1].sum(of_kind => of_kind.size)
        if most >= present.size { break }
        limits.push(Limit { slips: copy present, kinds: Span { low, high }, most })
      }
    }
  }

  limits
}

fn Puzzle.solve(edit self, max_steps: Int?) -> List<Size>? {
  @solve_quickly(max_steps) catch _ {
    guests = @ranked
      .filter(at => @slips[at].status == :expected)
      .map(slip => Guest { slip, booked: @allowed[slip].low, held: @held[slip] })
    auction.allot_rooms(@rooms, @slips, guests, @arrival, max_steps, edit @looks_left)
  }
}

// Each choice is a span for every slip, which has the kinds that it may still get.
fn Puzzle.solve_quickly(edit self, max_steps: Int?) -> List<Size>? {
  var untried: List<List<Span>> = [copy @allowed], dead_ends = 0
  loop {
    var spans = try untried.pop()
    if not @narrow(edit spans, max_steps) {
      dead_ends += 1
      if dead_ends > max_dead_ends { fail GaveUp {} }
      continue
    }

    kinds = List.filled_by(spans.size, at => @held[at].clamp(spans[at].low, spans[at].high))
    some((full, could_leave)) = @fullest(spans, kinds) else {
      if @give_rooms(kinds) is some(way) { return way }
      untried.push(spans)  // There's now a limit that says what's wrong with them.
      continue
    }

    guest = could_leave.max_by(at => @blame[at]) else panic("narrow found that someone could leave")
    span = spans[guest]
    down = Span { ..span, high: full.low - 1 }
    up = Span { ..span, low: full.high + 1 }
    stay = Span { low: max(span.low, full.low), high: min(span.high, full.high) }
    for part in [stay, up, down] {
      spans[guest] = part
      if part.low <= part.high { untried.push(copy spans) }
    }
  }
}

// Of the limits that `kinds` break, finds the one that leaves the least choice. Returns its kinds,
// and the guests who could leave them.
fn Puzzle.fullest(self, spans: [Span], kinds: [Int]) -> (Span, List<Size>)? {
  var broken = List<(Int, Span, List<Size>)>()
  for limit in @limits {
    excess = limit.slips.count(at => limit.kinds.has(kinds[at])) - limit.most
    if excess <= 0 { continue }
    could_leave =
      limit.slips.filter(at => limit.kinds.has(kinds[at]) and not limit.kinds.covers(spans[at]))
    broken.push((could_leave.size - excess, limit.kinds, could_leave))
  }

  (_, full, could_leave) = try broken.min_by(entry => entry.0)
  (full, could_leave)
}

// Trims the kinds that would take too many steps, or that others are certain to fill. Returns false
// if that shows there's no way.
fn Puzzle.narrow(edit self, edit spans: List<Span>, max_steps: Int?) -> Bool {
  loop {
    before = copy spans
    if max_steps is some(steps) {
      spare = steps - @ranked.sum(at => max(spans[at].low - @held[at], 0))
      if spare < 0 { return false }
      for at in @ranked {
        spans[at].high = min(spans[at].high, max(spans[at].low, @held[at]) + spare)
      }
    }

    for limit in @limits {
      certain = limit.slips.count(at => limit.kinds.covers(spans[at]))
      if certain < limit.most { continue }
      if certain > limit.most {
        for at in limit.slips { @blame[at] += @slips[at].nights() }
        return false
      }

      for at in limit.slips {
        edit span = spans[at]
        if limit.kinds.covers(span) { continue }
        if limit.kinds.has(span.low) { span.low = limit.kinds.high + 1 }
        if limit.kinds.has(span.high) { span.high = limit.kinds.low - 1 }
      }
    }

    if spans == before { return true }
  }
}

// Gives each slip a room of its kind. Repairs or unready rooms may prevent that though no night is
// too full, and then this adds a limit that rules those kinds out.
fn Puzzle.give_rooms(edit self, kinds: [Int]) -> List<Size>? {
  var moved = copy @slips
  for kind in 0..@rooms.size {
    group = @ranked.filter(at => kinds[at] == kind)
    found = @rooms_for(group, kind, sweep.max_dead_ends) else {
      @learn_from(group, kind)
      return none
    }

    for index, at in group { moved[at].room = found[index] }
  }

  ways.undo_needless_moves(@slips, edit moved)
  moved.map(slip => slip.room)
}

// The group doesn't fit in this kind. The fewer of them that a limit names, the more it rules out,
// so this leaves out those without whom the rest still don't fit, many at a time at first.
fn Puzzle.learn_from(edit self, group: [Size], kind: Int) {
  var crowd = group.sorted_by(at => @slips[at].start), batch_size = group.size
  while batch_size > 1 {
    batch_size /= 2
    guests = crowd.filter(at => @slips[at].status == :expected)
    for batch in guests.chunks(batch_size) {
      others = crowd.filter(at => not batch.has(at))
      @trials_left -= others.size
      if @trials_left < 0 { fail GaveUp {} }
      found = @rooms_for(others, kind, trial_patience) catch _ { continue }
      if found is none { crowd = others }
    }
  }

  @limits.push(Limit { most: crowd.size - 1, slips: crowd, kinds: Span.only(kind) })
}

// Returns a room of this kind for each of the group, or none if there's no way.
fn Puzzle.rooms_for(self, group: [Size], kind: Int, patience: Int) -> List<Size>? {
  rooms = @rooms[kind]
  var slips = List<Slip>(), arrival: Arrival? = none
  for at in group {
    if @arrival is some(guest) and guest.slip == at {
      arrival = Arrival { ..guest, slip: slips.size }
    }

    var slip = copy @slips[at]
    if not rooms.has(slip.room) {
      slip.room = try rooms.first_where(room => ways.may_take(@arrival, at, room))
    }

    slips.push(slip)
  }

  sweep.find_quickly(rooms, slips, arrival, patience)
}
