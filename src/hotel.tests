// These tests call the real Python module. Day 0 is 1970-01-01.
import random
import ./clashes { three_kinds }
import ./desk { Desks, View }
import ./model
import ./sketch { drawn, rack_of }

fn day(number: Night) -> time.Date { time.Date.from_day_number(number) }

fn hotel_after(assigner: Assigner, operations: [Operation]) -> Hotel {
  var hotel = Hotel.open(rack_of(["", ""]).rooms, day(0), assigner)
  for operation in operations { expect hotel.apply(operation).reply is not :refused(_) }
  hotel
}

fn back_to_back(assigner: Assigner) -> Hotel {
  hotel_after(assigner, [
    :book("A", "twin", day(0), 1),
    :book("b", "twin", day(1), 2),
    :check_in("A"),
  ])
}

test "an extension that the old desk refuses makes the new one move the next guest" {
  var legacy = back_to_back(:legacy), new = back_to_back(:reshuffling)
  expect legacy.apply(:extend("A", 1)) == Outcome { reply: :refused(:no_room), moves: [] }
  expect new.apply(:extend("A", 1))
    == Outcome { reply: :in_room("1"), moves: [Move { guest: "b", from: "1", to: "2" }] }
  expect drawn(legacy.rack) == "Abb ." and drawn(new.rack) == "AA .bb"
}

test "only the new desk closes gaps at night" {
  operations: List<Operation> = [
    :book("A", "twin", day(0), 2),
    :book("B", "twin", day(0), 3),
    :book("c", "twin", day(3), 1),
    :check_in("A"),
    :check_in("B"),
    :close,
  ]
  expect drawn(hotel_after(:legacy, operations).rack) == "AA.c BBB"
  expect drawn(hotel_after(:reshuffling, operations).rack) == "AA BBBc"
}

fn next_view_is(slips: [Slip]) {
  Desks.view.answer_next(View { today: 0, slips: copy slips, dirty: [false, false] })
}

test "a desk that breaks a rule is caught" {
  var hotel = back_to_back(:reshuffling)
  next_view_is(rack_of(["A"]).slips + rack_of(["b"]).slips)
  expect hotel.apply(:housekeeping) fails Fault.clash
  next_view_is(rack_of([".bb", "A"]).slips)
  expect hotel.apply(:housekeeping) fails Fault.moved_guest
  next_view_is(rack_of(["A", ".bb"]).slips)
  expect hotel.apply(:repair("1", day(0), 1)) fails Fault.ignored_plan
}

test "a desk that refuses the ready room too is caught, since guests have moved by then" {
  var hotel = back_to_back(:reshuffling)
  _ = hotel.apply(:close)
  for _ in 0..2 { Desks.apply.answer_next(:ok(:refused(:room_occupied))) }
  expect hotel.apply(:check_in("b")) fails Fault.ignored_plan
}

// Mostly sensible operations for a busy hotel, with some mistakes.
fn random_operation(edit rng: random.Rng, hotel: Hotel) -> Operation {
  guest = rng.choice(hotel.rack.slips)?.guest else "nobody"
  due = hotel.rack.slips.first_where(slip => slip.status == :expected and slip.start == hotel.today)
  room = "{rng.between(1, 5)}"
  date = day(hotel.today + rng.below(5))
  nights = 1 + rng.below(3)
  match rng.below(20) {
    0..=5 => :book("g{rng.below(99)}", if rng.chance(0.7) { "twin" } else { "suite" }, date, nights)
    6..=8 => :extend(guest, nights)
    9..=12 => :check_in(due?.guest else guest)
    13 => :cancel(guest)
    14 => :repair(room, date, nights)
    15 => :check_out(guest)
    16 => :departures
    17 => :housekeeping
    18 => :clean(room)
    else => :close
  }
}

fn five_rooms() -> List<Room> {
  List.filled_by(5, at => Room {
    number: "{at + 1}",
    kind: if at % 2 == 0 { "twin" } else { "suite" },
  })
}

const ranked_kinds: List<Text> = ["twin", "single", "suite", "single", "twin"]

fn ranked_hotel() -> Hotel {
  rooms = List.filled_by(5, at => Room { number: "{at + 1}", kind: ranked_kinds[at] })
  Hotel.open(rooms, day(0), :reshuffling, three_kinds)
}

fn is_above_booking(rack: Rack, slip: Slip) -> Bool { rack.rooms[slip.room].kind != slip.kind }

// The moves that an answer should list, where `before` has the slips of `after` in their old rooms.
fn expected_moves(before: [Slip], after: Rack) -> List<Move> {
  var moves = List<Move>()
  for at, was in before {
    now = after.slips[at]
    if now.room == was.room { continue }
    is_upgrade = is_above_booking(after, now)
    moves.push(Move { guest: was.guest, from: "{was.room + 1}", to: "{now.room + 1}", is_upgrade })
  }

  moves
}

test "the rules hold in what Python keeps, through random weeks" (seed: u32) {
  var rng = random.new(seed), hotel = Hotel.open(five_rooms(), day(0), :reshuffling)
  for _ in 0..80 {
    before = hotel.history()
    operation = random_operation(edit rng, hotel)
    outcome = hotel.apply(operation)
    after = hotel.history()
    if outcome.reply is :refused(_) {
      expect after.slips == before.slips and outcome.moves.is_empty()
    }

    for night in 0..hotel.today + 8 {
      rooms = after.slips.filter(slip => slip.start <= night < slip.end).map(slip => slip.room)
      expect Set.of(rooms).size == rooms.size
    }

    for was in before.slips.filter(slip => slip.status == :expected or slip.status == :in_house) {
      now = after.slips.first_where(
        slip => slip.guest == was.guest and slip.status != :departed
      ) else {
        expect operation is :cancel(_) | :check_out(_) | :departures | :close
        continue
      }

      expect now.start == was.start and (now.end == was.end or operation is :extend(_, _))
      expect after.rooms[now.room].kind == after.rooms[was.room].kind
      expect now.room == was.room or was.status == :expected
      expect (now.room != was.room) == outcome.moves.any(move => move.guest == was.guest)
    }
  }
}

test "the desks agree until the new one moves someone" (seed: u32) {
  var rng = random.new(seed), legacy = Hotel.open(five_rooms(), day(0), :legacy)
  var new = Hotel.open(five_rooms(), day(0), :reshuffling)
  for _ in 0..80 {
    operation = random_operation(edit rng, new)
    expected = legacy.apply(operation)
    outcome = new.apply(operation)
    if not outcome.moves.is_empty() {
      expect expected.reply is :refused(:no_room | :room_occupied | :room_dirty) | :closed(_)
      return
    }

    expect outcome == expected and new.rack.slips == legacy.rack.slips and new.dirty == legacy.dirty
  }
}

// Returns what an operation asks of the rack, or none if it needs no room or names the wrong guest.
fn request_of(operation: Operation, rack: Rack) -> Request? {
  match operation {
    :book(guest, kind, arrival, nights) => {
      if open_booking(rack, guest) is not none { return none }
      :book(guest, kind, arrival.day_number(), arrival.day_number() + nights)
    }
    :extend(guest, nights) => {
      at = try open_booking(rack, guest)
      :extend(at, rack.slips[at].end + nights)
    }
    :repair(number, start, nights) => {
      room = try rack.rooms.find_where(room => room.number == number)
      :repair(room, start.day_number(), start.day_number() + nights)
    }
    else => none
  }
}

fn open_booking(rack: Rack, guest: Str) -> Size? {
  rack.slips.find_where(slip => slip.guest == guest and slip.status is :expected | :in_house)
}

// Works a random week, and checks each answer about a room against the model. That's given the
// whole history, so it doesn't depend on which slips the desk shows to `place`. Returns the
// outcomes that it checked.
fn check_refusals(assigner: Assigner, seed: u32) -> List<Outcome> {
  var rng = random.new(seed), hotel = Hotel.open(five_rooms(), day(0), assigner)
  var checked = List<Outcome>()
  for _ in 0..80 {
    before = hotel.history()
    operation = random_operation(edit rng, hotel)
    outcome = hotel.apply(operation)
    request = request_of(operation, before) else {
      expect outcome.reply is not :refused(:no_room | :gave_up)
      continue
    }

    if model.granted_without_moves(before, request) is some(slips) {
      expect outcome.reply is not :refused(_) and hotel.history().slips == slips
    } else if assigner == :reshuffling and model.can_grant(before, request) {
      expect outcome.reply is not :refused(_) and not outcome.moves.is_empty()
    } else {
      expect outcome.reply == :refused(:no_room)
    }

    checked.push(outcome)
  }

  checked
}

test "the new desk refuses a room only if no reshuffle would help" (seed: u32) {
  _ = check_refusals(:reshuffling, seed)
}

test "the old desk refuses a room only if none is free" (seed: u32) {
  _ = check_refusals(:legacy, seed)
}

test "the random weeks are busy enough to have both refusals and reshuffles" {
  var checked = List<Outcome>()
  for seed in 0..20 { checked.append(check_refusals(:reshuffling, u32(seed))) }
  expect checked.count(outcome => outcome.reply == :refused(:no_room)) >= 20
  expect checked.count(outcome => not outcome.moves.is_empty()) >= 20
}

// Checks in a guest who's due today, and compares all that happens with the model.
fn check_arrival(edit hotel: Hotel, guest: Str) -> Outcome {
  before = hotel.history()
  slip = open_booking(before, guest) else panic("that guest is due")
  occupied = before.slips.filter(one => one.status == :in_house).map(one => one.room)
  ready = List
    .filled_by(before.rooms.size, at => Size(at))
    .filter(room => not hotel.dirty[room] and not occupied.has(room))
  request: Request = :ready_room(Arrival { slip, ready })

  outcome = hotel.apply(:check_in(guest))
  after = hotel.history()
  if not model.can_grant(before, request) {
    is_occupied = occupied.has(before.slips[slip].room)
    expect outcome.reply == :refused(if is_occupied { :room_occupied } else { :room_dirty })
    expect outcome.moves.is_empty() and after.slips == before.slips
    return outcome
  }

  stay = after.slips[slip]
  expect outcome.reply == :in_room("{stay.room + 1}")
  expect stay.status == :in_house and ready.has(stay.room)
  if model.granted_without_moves(before, request) is some(slips) { expect after.slips == slips }

  moves = expected_moves(before.slips, after)
  expect outcome.moves == moves

  // The model doesn't count the guest's own move.
  if moves.size > 1 {
    expect not model.can_grant_within(before, request, moves.size - 2)
  }

  outcome
}

// Works ten days on which guests arrive while others are still leaving and rooms are being cleaned.
// Returns the outcomes of the check-ins.
fn check_early_arrivals(seed: u32) -> List<Outcome> {
  var rng = random.new(seed), hotel = Hotel.open(five_rooms(), day(0), :reshuffling)
  var checked = List<Outcome>()
  for today in 0..10 {
    for at in 0..3 {
      kind = if rng.chance(0.7) { "twin" } else { "suite" }
      _ = hotel.apply(:book("g{today}x{at}", kind, day(today + rng.below(4)), 1 + rng.below(3)))
    }

    if rng.chance(0.5) {
      _ = hotel.apply(:repair("{rng.between(1, 5)}", day(today + rng.below(6)), 1))
    }

    due = hotel.rack.slips.filter(slip => slip.status == :expected and slip.start == today)
    for slip in due {
      if rng.chance(0.5) { _ = hotel.apply(:departures) }
      for _ in 0..2 { _ = hotel.apply(:clean("{rng.between(1, 5)}")) }
      checked.push(check_arrival(edit hotel, slip.guest))
    }

    _ = hotel.apply(:close)
  }

  checked
}

test "a guest gets a ready room whenever there's a way, or else nothing changes" (seed: u32) {
  _ = check_early_arrivals(seed)
}

test "the early arrivals meet both refusals, and reshuffles of each size" {
  var checked = List<Outcome>()
  for seed in 0..60 { checked.append(check_early_arrivals(u32(seed))) }
  expect checked.count(outcome => outcome.reply == :refused(:room_occupied)) >= 10
  expect checked.count(outcome => outcome.reply == :refused(:room_dirty)) >= 10
  for moves in 1..=3 {
    expect checked.count(outcome => outcome.moves.size == moves) >= 10
  }
}

// Works random weeks with upgrades. It checks each request's cost and each close's drops against
// the model, and the answers against what Python keeps. Returns the outcomes.
fn check_upgrades(seed: u32) -> List<Outcome> {
  var rng = random.new(seed), hotel = ranked_hotel()
  var booked = Map<Text, Text>(), outcomes = List<Outcome>()
  for _ in 0..120 {
    var operation = random_operation(edit rng, hotel)
    if edit operation is :book(_, kind, _, _) { kind = ranked_kinds[rng.below(5)] }
    before = copy hotel.rack
    var request = request_of(operation, before)
    if operation is :check_in(guest)
        and open_booking(before, guest) is some(slip)
        and before.slips[slip].status == :expected
        and before.slips[slip].start == hotel.today {
      request = :ready_room(Arrival { slip, ready: before.ready_rooms(hotel.dirty) })
    }

    outcome = hotel.apply(operation)
    after = hotel.rack
    if request is some(asked) {
      cost = if outcome.reply is :refused(_) {
        none
      } else {
        some(model.cost_of(before, after.slips))
      }

      expect cost == model.least_cost_of(before, asked) and outcome.reply != :refused(:gave_up)
    }

    if operation is :book(guest, kind, _, _) and outcome.reply is :in_room(_) {
      booked[guest] = kind
    }

    expect after.slips.all(slip => slip.status == :repair or booked.get(slip.guest) == slip.kind)
    if operation is :book(guest, _, _, _) | :extend(guest, _) | :check_in(guest)
        and outcome.reply is :in_room(_) {
      expect outcome.is_upgrade
        == after.slips.any(slip => slip.guest == guest and is_above_booking(after, slip))
    } else {
      expect not outcome.is_upgrade
    }

    var unmoved = copy after.slips
    for edit slip in unmoved {
      if open_booking(before, slip.guest) is some(at) { slip.room = before.slips[at].room }
    }

    expect outcome.moves == expected_moves(unmoved, after)
    if operation == :close {
      closed =
        Rack.of(after.rooms, unmoved, three_kinds) else panic("everyone is back where they were")
      expect after.slips.map(slip => ranked_kinds[slip.room])
        == model.after_drops(closed).0.map(slip => ranked_kinds[slip.room])
    }

    outcomes.push(outcome)
  }

  outcomes
}

test "the rules for upgrades hold in what Python keeps, through random weeks" (seed: u32) {
  _ = check_upgrades(seed)
}

test "the random weeks have upgrades for the guest who asks, for others, and after a close" {
  var seen = List<Outcome>()
  for seed in 0..60 { seen.append(check_upgrades(u32(seed))) }
  expect seen.count(outcome => outcome.is_upgrade) >= 20
  with_upgrade = seen.filter(outcome => outcome.moves.any(move => move.is_upgrade))
  expect with_upgrade.size >= 20 and with_upgrade.any(outcome => outcome.reply is :closed(_))
}
