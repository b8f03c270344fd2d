// These tests use the helpers in hotel.tests.

import random
import ./clashes { three_kinds }
import ./model
import ./sketch { drawn }

test "a walk-in who's refused at check-in puts back the guest whom their booking moved" {
  var hotel = hotel_after(:reshuffling, [
    :walk_in("X", "twin", 1),
    :check_out("X"),
    :book("a", "twin", day(0), 1),
    :book("y", "twin", day(1), 1),
    :book("b", "twin", day(1), 1),
    :cancel("y"),
    :walk_in("Z", "twin", 1),
    :check_out("Z"),
  ])
  expect drawn(hotel.rack) == "a .b" and hotel.dirty == [true, true]
  expect hotel.apply(:walk_in("C", "twin", 2))
    == Outcome { reply: :refused(:room_dirty), moves: [] }
  expect drawn(hotel.history()) == "a .b"
  expect not hotel.apply(:book("c", "twin", day(0), 2)).moves.is_empty()
}

test "a walk-in can't stay past the end of the calendar" {
  var hotel = hotel_after(each(Assigner.all), [])
  expect hotel.apply(:walk_in("A", "twin", Int.max_value())).reply == :refused(:off_calendar)
  expect hotel.history().slips.is_empty()
}

test "a desk that gives a walk-in a room but doesn't check them in is caught" {
  var hotel = hotel_after(:legacy, [])
  for _ in 0..2 { Desks.apply.answer_next(:ok(:in_room("1"))) }
  expect hotel.apply(:walk_in("A", "twin", 1)) fails Fault.ignored_plan
}

// What trying every room says of a walk-in, or none if there's no way.
fn least_walk_in_cost(before: Rack, stay: Slip, ready: [Size]) -> model.Cost? {
  arrival = Arrival { slip: before.slips.size, ready: copy ready }
  model.least_cost(before, before.slips + [Slip { ..stay, status: :expected }], arrival)
}

// Checks that `after` gives a walk-in a ready room at the least cost and, if nobody moves, the
// first that's free. Returns that cost.
fn check_cost_and_room(before: Rack, after: Rack, stay: Slip, ready: [Size]) -> model.Cost {
  cost = model.cost_of(before, after.slips)
  room = after.slips[before.slips.size].room
  expect cost == least_walk_in_cost(before, stay, ready) and ready.has(room)
  if cost.1 == 0 {
    expect room == model.lowest_free_room(before, before.slips, stay, ready)
  }

  cost
}

// What a student would type in place of a walk-in. Returns the last step's outcome, and whether the
// booking moved anyone.
fn Hotel.book_and_check_in(edit self, guest: Str, kind: Str, nights: Int) -> (Outcome, Bool) {
  booking = @apply(:book(guest, kind, day(@today), nights))
  if booking.reply is :refused(_) { return (booking, false) }
  (@apply(:check_in(guest)), not booking.moves.is_empty())
}

// Works random weeks at two hotels, one of which books and checks in where the other takes a
// walk-in. Returns each walk-in's outcome, and whether their booking moved anyone.
fn check_walk_ins(assigner: Assigner, ranking: Ranking, seed: u32) -> List<(Outcome, Bool)> {
  var rng = random.new(seed), checked = List<(Outcome, Bool)>()
  var hotel = Hotel.open(five_rooms(), day(0), assigner, ranking)
  var by_hand = Hotel.open(five_rooms(), day(0), assigner, ranking)
  for _ in 0..100 {
    operation = random_operation(edit rng, hotel)
    expect hotel.apply(operation) == by_hand.apply(operation)
    if rng.chance(0.85) { continue }

    guest = "g{rng.below(99)}"
    kind = if rng.chance(0.7) { "twin" } else { "suite" }
    nights = 1 + rng.below(3)
    before = copy hotel.rack
    ready = before.ready_rooms(hotel.dirty)
    history = hotel.history()
    outcome = hotel.apply(:walk_in(guest, kind, nights))
    (expected, was_reshuffled) = by_hand.book_and_check_in(guest, kind, nights)
    checked.push((outcome, was_reshuffled))
    if expected.reply is :refused(_) {
      expect outcome == expected and hotel.history().slips == history.slips
      if by_hand.rack.slips.size > before.slips.size { _ = by_hand.apply(:cancel(guest)) }
      _ = by_hand.hand_over(before)
      continue
    }

    after = hotel.rack
    stay = after.slips[before.slips.size]
    expect stay.guest == guest and stay.status == :in_house

    // The fewest steps and moves come before giving the same room. So does the first free room.
    least = check_cost_and_room(before, after, stay, ready)
    if model.cost_of(before, by_hand.rack.slips) != least { break }
    if least.1 == 0 and stay.room != by_hand.rack.slips[before.slips.size].room { break }

    expect outcome == Outcome { ..expected, moves: expected_moves(before.slips, after) }
    expect hotel.history().slips == by_hand.history().slips and hotel.dirty == by_hand.dirty
  }

  checked
}

test "a walk-in does what booking and checking in would, or else changes nothing" (
  seed: u32,
  assigner: Assigner,
  has_upgrades: Bool,
) {
  _ = check_walk_ins(assigner, if has_upgrades { three_kinds } else { Ranking {} }, seed)
}

test "the random walk-ins meet each refusal, upgrades, and reshuffles that are kept and undone" {
  var seen = List<(Outcome, Bool)>()
  for seed in 0..80 {
    seen.append(check_walk_ins(:reshuffling, three_kinds, u32(seed)))
  }

  reasons: List<desk.Refusal> = [:name_taken, :no_room, :room_occupied, :room_dirty]
  for reason in reasons {
    expect seen.any(((outcome, _)) => outcome.reply == :refused(reason))
  }

  expect seen.count(((outcome, _)) => outcome.is_upgrade) >= 10
  expect seen.count(((outcome, _)) => not outcome.moves.is_empty()) >= 10
  expect seen.count(((outcome, was_reshuffled)) => was_reshuffled and outcome.reply is :refused(_))
    >= 5
}

// Books a few days at five ranked rooms, some of them dirty, and then takes walk-ins. Each has to
// cost what trying every room does. Returns those costs.
fn check_walk_in_costs(seed: u32) -> List<model.Cost> {
  var rng = random.new(seed), hotel = ranked_hotel()
  for at, kind in ranked_kinds { _ = hotel.apply(:walk_in("x{at}", kind, 1)) }
  for at in 0..5 {
    _ = hotel.apply(:check_out("x{at}"))
    if rng.chance(0.6) { _ = hotel.apply(:clean("{at + 1}")) }
  }

  var costs = List<model.Cost>()
  for at in 0..12 {
    kind = ranked_kinds[rng.below(5)]
    if at < 5 or rng.chance(0.5) {
      _ = hotel.apply(:book("g{at}", kind, day(rng.below(4)), 1 + rng.below(3)))
      continue
    }

    before = copy hotel.rack
    ready = before.ready_rooms(hotel.dirty)
    nights = 1 + rng.below(4)
    stay = Slip { guest: "g{at}", kind, room: 0, start: 0, end: nights, status: :expected }
    outcome = hotel.apply(:walk_in(stay.guest, kind, nights))
    if outcome.reply is :in_room(_) {
      costs.push(check_cost_and_room(before, hotel.rack, stay, ready))
    } else {
      expect outcome.reply is :refused(:no_room | :room_occupied | :room_dirty)
      expect least_walk_in_cost(before, stay, ready) is none
    }
  }

  costs
}

test "a walk-in takes the fewest steps and then the fewest moves of any way" (seed: u32) {
  _ = check_walk_in_costs(seed)
}

test "that holds of random walk-ins that take up to two steps and two moves" {
  set_time_limit(120s)
  var costs = List<model.Cost>()
  for seed in 0..400 { costs.append(check_walk_in_costs(u32(seed))) }
  for steps in 0..=2 {
    for moves in 0..=2 { expect costs.has((steps, moves)) }
  }
}

// A single and a suite stand empty, and the three twins hold upgraded guests and then repairs.
fn twins_of_upgraded_guests(edit rng: random.Rng) -> Rack {
  kinds: List<Text> = ["single", "twin", "twin", "twin", "suite"]
  rooms = List.filled_by(5, at => Room { number: "{at + 1}", kind: kinds[at] })
  var slips = List<Slip>()
  for room in 1..=3 {
    start = rng.below(3)
    end = start + 1 + rng.below(4)
    slips.push(Slip {
      guest: "g{room}",
      kind: kinds[rng.below(5) / 4],
      room,
      start,
      end,
      status: :expected,
    })

    if rng.chance(0.7) {
      slips.push(Slip { guest: "", kind: "twin", room, start: end, end: end + 1, status: :repair })
    }
  }

  Rack.of(rooms, slips, three_kinds) else panic("each repair follows its room's guest")
}

// Books a walk-in and finds them a ready room, and checks the whole request's cost against trying
// every room. Returns whether those two steps sent someone up when nobody had to.
fn check_against_two_steps(seed: u32) -> Bool {
  var rng = random.new(seed)
  before = twins_of_upgraded_guests(edit rng)
  stay = Slip {
    guest: "w",
    kind: "twin",
    room: 1,
    start: 0,
    end: 2 + rng.below(3),
    status: :expected,
  }

  ready = List.filled_by(5, at => Size(at)).filter(_ => rng.chance(0.7))
  guest = Arrival { slip: before.slips.size, ready }
  var booked = copy before
  if assign.place(edit booked, :book(stay.guest, stay.kind, stay.start, stay.end)) != :placed {
    return false
  }

  var usual = copy booked
  verdict = assign.place(edit usual, :ready_room(guest))
  expect (verdict == :placed) == (least_walk_in_cost(before, stay, ready) is not none)
  if verdict != :placed { return false }

  plan = best_for_walk_in(before, usual, ready) else panic("so small a search doesn't give up")
  least = check_cost_and_room(before, plan, stay, ready)
  usual_cost = model.cost_of(before, usual.slips)
  if least.1 > 0 and usual_cost == least { expect plan.slips == usual.slips }
  usual_cost.0 > 0 and least.0 == 0
}

test "a walk-in only leaves the usual two steps if there's a cheaper way" (seed: u32) {
  _ = check_against_two_steps(seed)
}

test "some random walk-ins are spared an upgrade" {
  var spared = 0
  for seed in 0..3000 {
    if check_against_two_steps(u32(seed)) { spared += 1 }
  }

  expect spared >= 10
}
