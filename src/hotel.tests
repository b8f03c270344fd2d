// These tests call the real Python module. Day 0 is 1970-01-01.
import random
import ./assign { Request }
import ./desk { Desks, View }
import ./model
import ./rack { Slip }
import ./sketch { drawn, rack_of }

fn day(number: Night) -> time.Date { time.Date.from_day_number(number) }

fn hotel_after(assigner: Assigner, operations: [Operation]) -> Hotel {
  var hotel = Hotel.open(rack_of(["", ""]).rooms, day(0), assigner)
  for operation in operations { expect hotel.apply(operation).reply is not :refused(_) }
  hotel
}

fn back_to_back(assigner: Assigner) -> Hotel {
  hotel_after(assigner, [
    :book("A", "twin", day(0), 1),
    :book("b", "twin", day(1), 2),
    :check_in("A"),
  ])
}

test "an extension that the old desk refuses makes the new one move the next guest" {
  var legacy = back_to_back(:legacy), new = back_to_back(:reshuffling)
  expect legacy.apply(:extend("A", 1)) == Outcome { reply: :refused(:no_room), moves: [] }
  expect new.apply(:extend("A", 1))
    == Outcome { reply: :in_room("1"), moves: [Move { guest: "b", from: "1", to: "2" }] }
  expect drawn(legacy.rack) == "Abb ." and drawn(new.rack) == "AA .bb"
}

test "only the new desk closes gaps at night" {
  operations: List<Operation> = [
    :book("A", "twin", day(0), 2),
    :book("B", "twin", day(0), 3),
    :book("c", "twin", day(3), 1),
    :check_in("A"),
    :check_in("B"),
    :close,
  ]
  expect drawn(hotel_after(:legacy, operations).rack) == "AA.c BBB"
  expect drawn(hotel_after(:reshuffling, operations).rack) == "AA BBBc"
}

fn next_view_is(slips: [Slip]) {
  Desks.view.answer_next(View { today: 0, slips: copy slips, dirty: [false, false] })
}

test "a desk that breaks a rule is caught" {
  var hotel = back_to_back(:reshuffling)
  next_view_is(rack_of(["A"]).slips + rack_of(["b"]).slips)
  expect hotel.apply(:housekeeping) fails Fault.clash
  next_view_is(rack_of([".bb", "A"]).slips)
  expect hotel.apply(:housekeeping) fails Fault.moved_guest
  next_view_is(rack_of(["A", ".bb"]).slips)
  expect hotel.apply(:repair("1", day(0), 1)) fails Fault.ignored_plan
}

// Mostly sensible operations for a busy hotel, with some mistakes.
fn random_operation(edit rng: random.Rng, hotel: Hotel) -> Operation {
  guest = rng.choice(hotel.rack.slips)?.guest else "nobody"
  due = hotel.rack.slips.first_where(slip => slip.status == :expected and slip.start == hotel.today)
  room = "{rng.between(1, 5)}"
  date = day(hotel.today + rng.below(5))
  nights = 1 + rng.below(3)
  match rng.below(20) {
    0..=5 => :book("g{rng.below(99)}", if rng.chance(0.7) { "twin" } else { "suite" }, date, nights)
    6..=8 => :extend(guest, nights)
    9..=12 => :check_in(due?.guest else guest)
    13 => :cancel(guest)
    14 => :repair(room, date, nights)
    15 => :check_out(guest)
    16 => :departures
    17 => :housekeeping
    18 => :clean(room)
    else => :close
  }
}

fn five_rooms() -> List<Room> {
  List.filled_by(5, at => Room {
    number: "{at + 1}",
    kind: if at % 2 == 0 { "twin" } else { "suite" },
  })
}

test "the rules hold in what Python keeps, through random weeks" (seed: u32) {
  var rng = random.new(seed), hotel = Hotel.open(five_rooms(), day(0), :reshuffling)
  for _ in 0..80 {
    before = hotel.history()
    operation = random_operation(edit rng, hotel)
    outcome = hotel.apply(operation)
    after = hotel.history()
    if outcome.reply is :refused(_) {
      expect after.slips == before.slips and outcome.moves.is_empty()
    }

    for night in 0..hotel.today + 8 {
      rooms = after.slips.filter(slip => slip.start <= night < slip.end).map(slip => slip.room)
      expect Set.of(rooms).size == rooms.size
    }

    for was in before.slips.filter(slip => slip.status == :expected or slip.status == :in_house) {
      now = after.slips.first_where(
        slip => slip.guest == was.guest and slip.status != :departed
      ) else {
        expect operation is :cancel(_) | :check_out(_) | :departures | :close
        continue
      }

      expect now.start == was.start and (now.end == was.end or operation is :extend(_, _))
      expect after.rooms[now.room].kind == after.rooms[was.room].kind
      expect now.room == was.room or was.status == :expected
      expect (now.room != was.room) == outcome.moves.any(move => move.guest == was.guest)
    }
  }
}

test "the desks agree until the new one moves someone" (seed: u32) {
  var rng = random.new(seed), legacy = Hotel.open(five_rooms(), day(0), :legacy)
  var new = Hotel.open(five_rooms(), day(0), :reshuffling)
  for _ in 0..80 {
    operation = random_operation(edit rng, new)
    expected = legacy.apply(operation)
    outcome = new.apply(operation)
    if not outcome.moves.is_empty() {
      expect expected.reply is :refused(:no_room) | :closed(_)
      return
    }

    expect outcome == expected and new.rack.slips == legacy.rack.slips and new.dirty == legacy.dirty
  }
}

// Returns what an operation asks of the rack, or none if it needs no room or names the wrong guest.
fn request_of(operation: Operation, rack: Rack) -> Request? {
  match operation {
    :book(guest, kind, arrival, nights) => {
      if open_booking(rack, guest) is not none { return none }
      :book(guest, kind, arrival.day_number(), arrival.day_number() + nights)
    }
    :extend(guest, nights) => {
      at = try open_booking(rack, guest)
      :extend(at, rack.slips[at].end + nights)
    }
    :repair(number, start, nights) => {
      room = try rack.rooms.find_where(room => room.number == number)
      :repair(room, start.day_number(), start.day_number() + nights)
    }
    else => none
  }
}

fn open_booking(rack: Rack, guest: Str) -> Size? {
  rack.slips.find_where(slip => slip.guest == guest and slip.status is :expected | :in_house)
}

// Works a random week, and checks each answer about a room against the model. That's given the
// whole history, so it doesn't depend on which slips the desk shows to `place`. Returns the
// outcomes that it checked.
fn check_refusals(assigner: Assigner, seed: u32) -> List<Outcome> {
  var rng = random.new(seed), hotel = Hotel.open(five_rooms(), day(0), assigner)
  var checked = List<Outcome>()
  for _ in 0..80 {
    before = hotel.history()
    operation = random_operation(edit rng, hotel)
    outcome = hotel.apply(operation)
    request = request_of(operation, before) else {
      expect outcome.reply is not :refused(:no_room | :gave_up)
      continue
    }

    if model.granted_without_moves(before, request) is some(slips) {
      expect outcome.reply is not :refused(_) and hotel.history().slips == slips
    } else if assigner == :reshuffling and model.can_grant(before, request) {
      expect outcome.reply is not :refused(_) and not outcome.moves.is_empty()
    } else {
      expect outcome.reply == :refused(:no_room)
    }

    checked.push(outcome)
  }

  checked
}

test "the new desk refuses a room only if no reshuffle would help" (seed: u32) {
  _ = check_refusals(:reshuffling, seed)
}

test "the old desk refuses a room only if none is free" (seed: u32) {
  _ = check_refusals(:legacy, seed)
}

test "the random weeks are busy enough to have both refusals and reshuffles" {
  var checked = List<Outcome>()
  for seed in 0..20 { checked.append(check_refusals(:reshuffling, u32(seed))) }
  expect checked.count(outcome => outcome.reply == :refused(:no_room)) >= 20
  expect checked.count(outcome => not outcome.moves.is_empty()) >= 20
}
