import random
import ./clashes { three_kinds }
import ./model
import ./rack { Room }
import ./ranking { Ranking }
import ./sketch { drawn, rack_of }

fn after(rows: [Str], request: Request) -> Text {
  var rack = rack_of(rows)
  verdict = place(edit rack, request)
  "{verdict.name}: {drawn(rack)}"
}

test "a booking takes the first free room, and nobody moves" {
  expect after(["aa", "..b", ""], :book("x", "twin", 0, 2)) == "placed: aa xxb ."
}

test "a booking that fits no room as things stand makes others move" {
  expect after(["aa", "..bb"], :book("x", "twin", 1, 3)) == "placed: .xx aabb"
}

test "a guest who has checked in extends, and the next guest moves" {
  expect after(["AAbb", "C"], :extend(0, 3)) == "placed: AAA C.bb"
}

test "a guest who hasn't arrived moves for their own extension, if that disturbs nobody" {
  expect after(["aabc", ""], :extend(0, 4)) == "placed: ..bc aaaa"
}

test "one move can lead to another" {
  expect after(["Abbb", "C..d"], :extend(0, 2)) == "placed: AA.d Cbbb"
}

test "a booking doesn't move a row of guests when moving one would do" {
  expect after(["..aabbccdd", "EE.ffgghhii", ".z.yyyyyyyy"], :book("x", "twin", 1, 3))
    == "placed: .zaabbccdd EE.ffgghhii .xxyyyyyyyy"
}

test "a repair moves expected guests, but not one who has checked in" {
  expect after(["A.bb", "C"], :repair(0, 1, 3)) == "placed: A## C.bb"
  expect after(["AA", ""], :repair(0, 1, 2)) == "no_room: AA ."
  expect after([".##", ""], :repair(0, 2, 4)) == "no_room: .## ."
}

test "if one of two disturbed guests has nowhere to go, neither moves" {
  expect after(["Abc", "..d"], :extend(0, 3)) == "no_room: Abc ..d"
}

test "a guest who has checked in isn't moved, even if that would make room" {
  expect after(["A", "..#"], :book("x", "twin", 0, 3)) == "no_room: A ..#"
  expect after(["a", "..#"], :book("x", "twin", 0, 3)) == "placed: xxx a.#"
}

test "nobody is moved to another kind of room" {
  rooms = [Room { number: "1", kind: "twin" }, Room { number: "2", kind: "suite" }]
  var rack = Rack.of(rooms, rack_of(["aa", ""]).slips) else panic("that has no clash")
  expect place(edit rack, :repair(0, 0, 1)) == :no_room
  expect place(edit rack, :book("x", "suite", 0, 1)) == :placed and drawn(rack) == "aa x"
}

// Three twins and two suites, mixed so that a room's position isn't its position among its kind.
fn mixed_rooms() -> List<Room> {
  ["twin", "suite", "twin", "twin", "suite"].map(kind => Room { number: "", kind })
}

// Some of the rooms have a guest who has checked in. It's night 0, so those who end then are
// overdue.
fn random_opening(edit rng: random.Rng) -> Rack {
  var slips = List<Slip>()
  for room in 0..5 {
    if rng.chance(0.5) { continue }
    slips.push(Slip {
      guest: "G{room}",
      kind: mixed_rooms()[room].kind,
      room,
      start: -1,
      end: rng.below(4),
      status: :in_house,
    })
  }

  Rack.of(mixed_rooms(), slips) else panic("each has a room of their own")
}

fn random_request(edit rng: random.Rng, rack: Rack) -> Request {
  start = rng.below(7)
  at = rng.below(rack.slips.size + 1)
  match rng.below(10) {
    0..=2 if rack.slips.get(at) is some(slip) and slip.status != :repair =>
      :extend(at, slip.end + 1 + rng.below(2))
    3 | 4 => :repair(rng.below(5), start, start + 1 + rng.below(2))
    else => {
      kind = if rng.chance(0.6) { "twin" } else { "suite" }
      :book("g{rack.slips.size}", kind, start, start + 1 + rng.below(4))
    }
  }
}

fn moves_between(before: Rack, after: Rack) -> Int {
  var moves = 0
  for at, was in before.slips {
    if after.slips[at].room != was.room { moves += 1 }
  }

  moves
}

// Fills a hotel, checking each verdict and the number of moves against the model. Returns how the
// requests ended, as in "book moved".
fn check_filling(seed: u32) -> List<Text> {
  var rng = random.new(seed), rack = random_opening(edit rng), endings = List<Text>()
  for _ in 0..25 {
    request = random_request(edit rng, rack)
    before = copy rack
    verdict = place(edit rack, request)
    expect verdict == if model.can_grant(before, request) { :placed } else { :no_room }

    unmoved = model.granted_without_moves(before, request)
    if unmoved is some(slips) { expect rack.slips == slips }

    moves = moves_between(before, rack)
    if moves > 0 {
      expect not model.can_grant_within(before, request, moves - 1)
    }

    verb = match request {
      :book(_, _, _, _) => "book"
      :extend(_, _) => "extend"
      :repair(_, _, _) => "repair"
      :ready_room(_) | :walk_in(_, _, _, _, _) => panic("other tests make those requests")
    }

    ending = if verdict != :placed { "refused" } else if unmoved is none { "moved" } else { "fit" }
    endings.push("{verb} {ending}")
  }

  endings
}

test "a request is granted if any choice of rooms would, and by the fewest moves" (seed: u32) {
  _ = check_filling(seed)
}

test "each kind of request is seen to fit, to move others and to be refused" {
  var endings = List<Text>()
  for seed in 0..200 { endings.append(check_filling(u32(seed))) }
  for verb in ["book", "extend", "repair"] {
    for ending in ["fit", "moved", "refused"] {
      expect endings.count(seen => seen == "{verb} {ending}") >= 20
    }
  }
}

// Twenty twins that are nearly full for four weeks, with some repairs.
fn full_rack(edit rng: random.Rng) -> Rack {
  var slips = List<Slip>()
  for room in 0..20 {
    var start = rng.below(3)
    while start < 28 {
      end = start + 1 + rng.below(5)
      is_repair = rng.chance(0.1)
      guest = if is_repair { "" } else { "g{slips.size}" }
      slips.push(Slip {
        guest,
        kind: "twin",
        room,
        start,
        end,
        status: if is_repair { :repair } else { :expected },
      })

      start = end + rng.below(2)
    }
  }

  rooms = List.filled(20, Room { number: "", kind: "twin" })
  Rack.of(rooms, slips) else panic("each slip starts after the one before")
}

// Trying every room is too slow here. So this takes a guest out of a full rack, and moves up to
// three others, each into nights that the last one left. Moving them back would make room again.
test "in a large hotel, a booking moves no more guests than a way that was planted" (seed: u32) {
  var rng = random.new(seed)
  full = full_rack(edit rng)
  for at, wish in full.slips {
    if wish.status != :expected or not rng.chance(0.2) { continue }
    var slips = copy full.slips
    var vacated = slips.remove(at), planted = 0
    while planted < 3 {
      next = slips.find_where(slip => {
        slip.status == :expected
          and slip.overlaps(vacated)
          and full.slips.has(slip)
          and not slips.any(other => other.room == vacated.room and other.overlaps(slip))
      }) else break

      room = vacated.room
      vacated = copy slips[next]
      slips[next].room = room
      planted += 1
    }

    before = Rack.of(full.rooms, slips) else panic("each was moved to a free room")
    var rack = copy before
    expect place(edit rack, :book(wish.guest, "twin", wish.start, wish.end)) == :placed
    expect moves_between(before, rack) <= planted
  }
}

// The guests are laid like bricks, so each can only make way by pushing out the next.
test "a way that's too long for the shortcut is still taken" {
  var rows = List<Str>()
  for _ in 0..6 { rows.extend(["..aabbccddeeffgg", "ZZ.hhiijjkkllmmnn"]) }
  var rack = rack_of(rows)
  wish = Slip { guest: "x", kind: "twin", room: 0, start: 1, end: 3, status: :expected }
  expect shortcut.shortest_way(rack, rack.slips + [wish], rack.slips.size, none) is none
  expect place(edit rack, :book("x", "twin", 1, 3)) == :placed
}

test "a booking for a kind of room that the hotel lacks is refused" {
  expect after(["", ""], :book("x", "tent", 0, 1)) == "no_room: . ."
}

// Guest x is at the desk.
fn after_arrival(rows: [Str], ready: [Size]) -> Text {
  slip = rack_of(rows).slips.find_where(slip => slip.guest == "x") else panic("x isn't drawn")
  after(rows, :ready_room(Arrival { slip, ready: copy ready }))
}

test "a guest at the desk keeps a ready room, or else takes the first that's free" {
  expect after_arrival(["", "xx"], [0, 1]) == "placed: . xx"
  expect after_arrival(["xx", "", ".a", "..b", ""], [2, 3, 4]) == "placed: . . .a xxb ."
}

test "the ready room that's freed is the one that takes the fewest moves in all" {
  expect after_arrival(["xx.de", ".aaaa", "bc..#"], [1, 2]) == "placed: bc.de .aaaa xx..#"
}

test "if no ready room can be freed for the whole stay, nobody moves" {
  expect after_arrival(["xx.#", ".aaa"], [1]) == "no_room: xx.# .aaa"
  expect after_arrival(["xx", ".#", "#", ""], [1, 2]) == "no_room: xx .# # ."
  expect after_arrival(["xx", ""], []) == "no_room: xx ."
}

test "a ready room is freed by a way that's too long for the shortcut" {
  var rows = List<Str>(), ready = List<Size>()
  for _ in 0..6 {
    rows.extend(["xxaabbccddeeffgg", ".hhiijjkkllmmnnoo"])
    ready.push(rows.size - 1)
  }

  var rack = rack_of(rows)
  guest = Arrival { slip: 0, ready }
  expect shortcut.shortest_way(rack, rack.slips, 0, none, guest) is none
  expect place(edit rack, :ready_room(guest)) == :placed and guest.ready.has(rack.slips[0].room)
}

// Fills a hotel, and then brings each guest who's due on night 0 to the desk, checking the verdict
// and the number of moves against the model. Returns that number for each, or none if refused.
fn check_arrivals(seed: u32) -> List<Int?> {
  var rng = random.new(seed), full = random_opening(edit rng), endings = List<Int?>()
  for _ in 0..25 { _ = place(edit full, random_request(edit rng, full)) }
  for slip, stay in full.slips {
    if stay.status != :expected or stay.start != 0 { continue }
    ready = List.filled_by(5, at => Size(at)).filter(_ => rng.chance(0.5))
    request: Request = :ready_room(Arrival { slip, ready })
    var rack = copy full
    verdict = place(edit rack, request)
    expect verdict == if model.can_grant(full, request) { :placed } else { :no_room }

    if model.granted_without_moves(full, request) is some(slips) {
      expect rack.slips.map(one => one.room) == slips.map(one => one.room)
    }

    // The model doesn't count the guest's own move.
    moves = moves_between(full, rack)
    if moves > 1 { expect not model.can_grant_within(full, request, moves - 2) }
    endings.push(if verdict == :placed { moves } else { none })
  }

  endings
}

test "a ready room is found if any choice of rooms has one, and by the fewest moves" (seed: u32) {
  _ = check_arrivals(seed)
}

test "guests at the desk are seen to stay put, to move, to move others and to be refused" {
  var endings = List<Int?>()
  for seed in 0..2000 { endings.append(check_arrivals(u32(seed))) }
  expect endings.count(seen => seen is none) >= 20
  for moves in 0..=3 { expect endings.count(seen => seen == moves) >= 20 }
}

// Fills a hotel that has upgrades, with some cancellations, and with guests who check in on
// night 0. Checks each request against the model, and returns how they ended, as in "book up".
fn check_upgrades(seed: u32) -> List<Text> {
  rooms =
    ["suite", "twin", "single", "studio", "twin", "single"].map(kind => Room { number: "", kind })
  all_rooms = List.filled_by(rooms.size, at => Size(at))
  var rng = random.new(seed), slips = List<Slip>(), endings = List<Text>()
  for _ in 0..30 {
    if slips.size > 0 and rng.chance(0.15) { _ = slips.remove(rng.below(slips.size)) }
    start = max(rng.below(7) - 1, 0)
    at = rng.below(slips.size + 1)
    due = slips.find_where(slip => slip.status == :expected and slip.start == 0)
    ready = all_rooms.filter(_ => rng.chance(0.5))
    (verb, request) = match rng.below(10) {
      0 | 1 if slips.get(at) is some(slip) and slip.status != :repair =>
        ("extend", Request.extend(at, slip.end + 1))
      2 | 3 if due is some(slip) => ("checkin", Request.ready_room(Arrival { slip, ready }))
      4 => ("repair", Request.repair(rng.below(6), start, start + 1))
      else => ("book", Request.book("", rooms[rng.below(6)].kind, start, start + 1 + rng.below(4)))
    }

    before = Rack.of(rooms, slips, three_kinds) else panic("those slips came from a rack")
    var rack = copy before
    verdict = place(edit rack, request)
    some((steps, moves)) = model.least_cost_of(before, request) else {
      expect verdict == :no_room and rack.slips == slips
      endings.push("{verb} refused")
      continue
    }

    expect verdict == :placed and model.cost_of(before, rack.slips) == (steps, moves)
    if verb == "book" and moves == 0 {
      stay = rack.slips[slips.size]
      expect stay.room == model.lowest_free_room(before, slips, stay, all_rooms)
    }

    if request is :ready_room(guest) and moves == 1 {
      stay = rack.slips[guest.slip]
      expect stay.room == model.lowest_free_room(before, slips, stay, ready)
    }

    if steps > 0 { endings.push("{verb} up") }
    if steps > 1 and moves > 1 { endings.push("{verb} chain") }
    if model.cost_of(rack, slips).0 > 0 { endings.push("{verb} down") }
    slips = copy rack.slips
    if request is :ready_room(guest) { slips[guest.slip].status = :in_house }
  }

  endings
}

test "with upgrades, any way is found, by the fewest steps and then the fewest moves" (seed: u32) {
  _ = check_upgrades(seed)
}

test "each kind of request is seen to send guests up and down, and to be refused" {
  set_time_limit(120s)
  var endings = List<Text>()
  for seed in 0..2000 { endings.append(check_upgrades(u32(seed))) }
  for verb in ["book", "extend", "repair", "checkin"] {
    for ending in ["up", "chain", "down", "refused"] {
      expect endings.count(seen => seen == "{verb} {ending}") >= 10
    }
  }
}

// Packs 24 rooms for two months with long stays and repairs, and then books those guests afresh in
// a random order. So there's always room, though the desk has to find out where.
fn rebook_full_hotel(seed: u32, ranking: Ranking) {
  kinds: List<Text> = if ranking.kinds.is_empty() { ["twin"] } else { ranking.kinds }
  rooms = List.filled_by(24, at => Room { number: "", kind: kinds[at % kinds.size] })
  var rng = random.new(seed), repairs = List<Slip>(), bookings = List<Request>()
  for room in 0..rooms.size {
    var start = rng.below(4)
    while start < 60 {
      if rng.chance(0.4) {
        kind = rooms[room].kind
        repairs.push(Slip { guest: "", kind, room, start, end: start + 1, status: :repair })
        start += 1
      }

      end = start + 1 + rng.below(14)
      bookings.push(:book("", kinds[rng.below(room % kinds.size + 1)], start, end))
      start = end + rng.below(2)
    }
  }

  rng.shuffle(edit bookings)
  var rack = Rack.of(rooms, repairs, ranking) else panic("each repair starts after the one before")
  for booking in bookings { expect place(edit rack, booking) == :placed }
}

test "in a large hotel with repairs, every guest who's known to fit is given a room" {
  set_time_limit(120s)
  rebook_full_hotel(u32(each(0..10)), each(Ranking {}, three_kinds))
}
