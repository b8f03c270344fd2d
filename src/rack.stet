// The room rack: which booking or repair holds which room on which nights.
import time
import ./ranking { Ranking }

// A night is named by the day number of the date on which it begins.
pub type Night = time.DayNumber

pub data Room { number: Text, kind: Text }
pub type Status = expected | in_house | departed | repair

// A booking or a repair. It holds its room from `start` until the morning of `end`. `room` is a
// position in the rack's rooms, and `kind` is the kind that was booked. A repair's `guest` is
// empty, and its `kind` is its room's.
pub data Slip { guest: Text, kind: Text, room: Size, start: Night, end: Night, status: Status }
  where start < end

pub fn Slip.nights(self) -> Int { @end - @start }
pub fn Slip.covers(self, night: Int) -> Bool { @start <= night < @end }
pub fn Slip.overlaps(self, other: Slip) -> Bool { @start < other.end and other.start < @end }
pub fn Slip.clashes(self, other: Slip) -> Bool { @room == other.room and @overlaps(other) }

pub type Rack {
  pub readonly rooms: List<Room>,
  pub readonly slips: List<Slip>,
  pub readonly ranking: Ranking,
}
  claim is_sound(@rooms, @slips, @ranking)

// Every slip is in a room that exists, of a kind that it's allowed, and no two clash.
pub spec fn is_sound(rooms: [Room], slips: [Slip], ranking: Ranking) -> Bool {
  (every slip in slips {
    slip.room < rooms.size and ranking.allows(slip.kind, rooms[slip.room].kind)
  })
    and every i in 0..slips.size {
      every j in 0..i { not slips[i].clashes(slips[j]) }
    }
}

// The same rule in a guest's words, and without the help of `clashes`.
pub proof fn no_room_is_held_twice(rack: Rack, i: Size, j: Size, night: Int) {
  require i < rack.slips.size and j < rack.slips.size and i != j
  require rack.slips[i].start <= night < rack.slips[i].end
  require rack.slips[j].start <= night < rack.slips[j].end
  claim rack.slips[i].room != rack.slips[j].room
}

// Nor does the rule ask for more than that, which would turn guests away for nothing.
pub proof fn a_clash_is_a_shared_night(a: Slip, b: Slip) {
  require a.clashes(b)

  spec night = max(a.start, b.start)
  claim a.room == b.room and a.start <= night < a.end and b.start <= night < b.end
}

// Every guest has the kind that they booked, or one that the script lists after it. This too is
// without the help of `allows`.
pub proof fn nobody_has_less_than_they_booked(rack: Rack, slip: Slip) {
  require rack.slips.has(slip)

  spec kinds = rack.ranking.kinds
  spec given = rack.rooms[slip.room].kind
  claim given == slip.kind or any high in 0..kinds.size {
    kinds[high] == given and any low in 0..high { kinds[low] == slip.kind }
  }
}

// Returns none if two slips clash, or one is in a room that doesn't exist or that it isn't allowed.
pub fn Rack.of(rooms: [Room], slips: [Slip], ranking: Ranking = Ranking {}) -> Rack? {
  claim (result is not none) == is_sound(rooms, slips, ranking)
  claim if result is some(rack) {
    rack.rooms == rooms and rack.slips == slips and rack.ranking == ranking
  }

  for i, slip in slips {
    if slip.room >= rooms.size or slips[..i].any(other => slip.clashes(other)) { return none }
    if not ranking.allows(slip.kind, rooms[slip.room].kind) { return none }
  }

  Rack { rooms: copy rooms, slips: copy slips, ranking: copy ranking }
}

pub fn Rack.slip_at(self, room: Int, night: Int) -> read Slip? {
  @slips.first_where(slip => slip.room == room and slip.covers(night))
}

pub fn Rack.rooms_of_kind(self, kind: Str) -> List<Size> {
  claim every room in result { room < @rooms.size and @rooms[room].kind == kind }
  claim every at, room in @rooms {
    if room.kind == kind { result.has(at) }
  }

  var found = List<Size>()
  for at, room in @rooms {
    if room.kind == kind { found.push(at) }
  }

  found
}

// The rooms that a guest who booked this kind may have, lowest kind first.
pub fn Rack.rooms_allowed(self, booked: Str) -> List<Size> {
  claim every room in result {
    room < @rooms.size and @ranking.allows(booked, @rooms[room].kind)
  }

  claim every at, room in @rooms {
    if @ranking.allows(booked, room.kind) { result.has(at) }
  }

  var found = List<Size>()
  for at, room in @rooms {
    if @ranking.allows(booked, room.kind) { found.push(at) }
  }

  found.sorted_by(at => @ranking.rank(@rooms[at].kind))
}

pub fn Rack.is_upgraded(self, slip: Slip) -> Bool {
  @ranking.is_upgrade(slip.kind, @rooms[slip.room].kind)
}

// The kind that a guest's steps up are counted from: the one that they hold at position `at`, or
// for a booking that isn't in the rack yet, the one that they ask for.
pub fn Rack.kind_held(self, at: Size, booked: Str) -> Str {
  if @slips.get(at) is some(slip) { @rooms[slip.room].kind } else { booked }
}

// The steps up that the slip at position `at` would take to get `room`.
pub fn Rack.steps_to(self, at: Size, booked: Str, room: Size) -> Int {
  @ranking.steps_up(@kind_held(at, booked), @rooms[room].kind)
}

// `wanted` is the slips with a request among them, and `way` has a room for each.
pub fn Rack.steps_in(self, wanted: [Slip], way: [Size]) -> Int {
  claim result >= 0
  claim (result == 0) == every at, slip in wanted {
    not @ranking.is_upgrade(@kind_held(at, slip.kind), @rooms[way[at]].kind)
  }

  var steps = 0
  for at, slip in wanted { steps += @steps_to(at, slip.kind, way[at]) }
  steps
}

// A new booking has no room to be moved from, so it isn't counted.
pub fn Rack.moves_in(self, way: [Size]) -> Int {
  var moves = 0
  for at, was in @slips {
    if way[at] != was.room { moves += 1 }
  }

  moves
}

// Returns the rooms that are clean, with nobody checked in. A guest who's due out today doesn't
// hold their room tonight, but is in it until they leave. `dirty` has an entry for each room.
pub fn Rack.ready_rooms(self, dirty: [Bool]) -> List<Size> {
  claim every room: Size {
    result.has(room)
      == (room < dirty.size and not dirty[room] and every slip in @slips {
        if slip.status == :in_house { slip.room != room }
      })
  }

  var ready = List<Size>()
  for room, is_dirty in dirty {
    is_occupied = @slips.any(slip => slip.room == room and slip.status == :in_house)
    if not is_dirty and not is_occupied { ready.push(room) }
  }

  ready
}

// All that closing gaps may do to a slip: give an expected guest another room of the same kind.
spec fn Slip.may_become(self, moved: Slip, rooms: [Room]) -> Bool {
  moved == Slip { ..self, room: moved.room }
    and (moved.room == @room or @status == :expected)
    and @room < rooms.size
    and moved.room < rooms.size
    and rooms[moved.room].kind == rooms[@room].kind
}

// Two rooms, and the nights on which they would trade guests.
pub data Trade { first: Size, second: Size, start: Int, end: Int }

fn Trade.involves(self, slip: Slip) -> Bool {
  (slip.room == @first or slip.room == @second) and slip.start < @end and @start < slip.end
}

fn Trade.applied_to(self, slip: Slip) -> Slip {
  if not @involves(slip) { return slip }
  Slip { ..slip, room: if slip.room == @first { @second } else { @first } }
}

// Returns none if the trade would split a stay, change anyone's kind of room, or move anything
// but an expected guest. Otherwise it can't cause a clash, so there's no need to look for one.
pub fn Rack.traded(self, trade: Trade) -> Rack? {
  require trade.first < @rooms.size and trade.second < @rooms.size
  claim if result is some(rack) { @may_become(rack) }
  claim if result is some(rack) { rack.slips == @slips.map(slip => trade.applied_to(slip)) }
  claim (result is not none)
    == (@rooms[trade.first].kind == @rooms[trade.second].kind and every slip in @slips {
      if trade.involves(slip) {
        slip.status == :expected and trade.start <= slip.start and slip.end <= trade.end
      }
    })

  if @rooms[trade.first].kind != @rooms[trade.second].kind { return none }
  for slip in @slips {
    can_move = slip.status == :expected and trade.start <= slip.start and slip.end <= trade.end
    if trade.involves(slip) and not can_move { return none }
  }

  Rack {
    rooms: copy @rooms,
    slips: @slips.map(slip => trade.applied_to(slip)),
    ranking: copy @ranking,
  }
}

pub spec fn Rack.may_become(self, moved: Rack) -> Bool {
  moved.rooms == @rooms
    and moved.ranking == @ranking
    and moved.slips.size == @slips.size
    and every at, slip in @slips { slip.may_become(moved.slips[at], @rooms) }
}
