// Closes gaps. A gap is a run of empty nights in a room, from tonight on, that ends when a guest
// arrives. With fewer of them, the empty nights are in longer runs, which are easier to sell.
import ./rack { Night, Rack, Slip, Trade }

// The guest arrives after tonight, in a room that's empty on the night before.
spec fn follows_gap(rack: Rack, guest: Slip, tonight: Night) -> Bool {
  guest.status == :expected and guest.start > tonight and every slip in rack.slips {
    not (slip.room == guest.room and slip.start <= guest.start - 1 < slip.end)
  }
}

// The guest follows a gap, and moving them alone to `room` would close it and open no other.
spec fn can_move_up(rack: Rack, guest: Slip, room: Size, tonight: Night) -> Bool {
  follows_gap(rack, guest, tonight)
    and room < rack.rooms.size
    and guest.room < rack.rooms.size
    and rack.rooms[room].kind == rack.rooms[guest.room].kind
    and (any slip in rack.slips { slip.room == room and slip.end == guest.start })
    and every slip in rack.slips {
      is_in_the_way = slip.room == room and slip.start < guest.end and guest.start < slip.end
      is_next = slip.room == guest.room and slip.start == guest.end and slip.status == :expected
      not is_in_the_way and not is_next
    }
}

spec fn nobody_can_move_up(rack: Rack, tonight: Night) -> Bool {
  every guest in rack.slips {
    every room in 0..rack.rooms.size { not can_move_up(rack, guest, room, tonight) }
  }
}

spec fn gaps_in(rack: Rack, tonight: Night) -> Int {
  rack.slips.count(slip => follows_gap(rack, slip, tonight))
}

pub fn count(rack: Rack, tonight: Night) -> Int {
  claim result == gaps_in(rack, tonight)

  arrivals_after_gaps(rack, tonight).size
}

fn arrivals_after_gaps(rack: Rack, tonight: Night) -> List<Slip> {
  claim result == rack.slips.filter(slip => follows_gap(rack, slip, tonight))

  ends = Set.of(rack.slips.map(slip => (slip.room, slip.end)))

  prove every guest in rack.slips {
    follows_gap(rack, guest, tonight)
      == (guest.status == :expected
        and guest.start > tonight
        and not ends.has((guest.room, guest.start)))
  }

  rack.slips.filter(
    slip => slip.status == :expected
      and slip.start > tonight
      and not ends.has((slip.room, slip.start))
  )
}

pub fn close(edit rack: Rack, tonight: Night) {
  claim (old rack).may_become(rack)

  // A guest who has checked in is never moved to close a gap.
  claim every at, was in (old rack).slips {
    if was.status == :in_house { rack.slips[at] == was }
  }

  // Nothing moves unless it leaves fewer gaps.
  claim rack == old rack or gaps_in(rack, tonight) < gaps_in(old rack, tonight)

  // No gap is left that moving up the guest after it would close, whatever repairs there are.
  claim nobody_can_move_up(rack, tonight)
  claim terminates

  loop {
    decreases gaps_in(rack, tonight)

    rack = with_guest_moved_up(rack, tonight) else with_gap_filled(rack, tonight) else return
  }
}

// Closes the earliest gap that it can, by moving the guest after it to a room that's vacated on
// that day.
fn with_guest_moved_up(rack: Rack, tonight: Night) -> Rack? {
  claim if result is some(better) {
    rack.may_become(better) and gaps_in(better, tonight) < gaps_in(rack, tonight)
  }

  claim if result is none { nobody_can_move_up(rack, tonight) }

  gap_count = count(rack, tonight)
  starts = Set.of(rack.slips.map(slip => (slip.room, slip.start)))
  ends = Set.of(rack.slips.map(slip => (slip.room, slip.end)))
  arrivals = arrivals_after_gaps(rack, tonight).sorted_by(slip => slip.start)
  for done, arrival in arrivals {
    invariant every guest in arrivals[..done] {
      every room in 0..rack.rooms.size { not can_move_up(rack, guest, room, tonight) }
    }

    rooms = rack.rooms_of_kind(rack.rooms[arrival.room].kind)
    for tried, room in rooms {
      invariant every other in rooms[..tried] { not can_move_up(rack, arrival, other, tonight) }

      if not ends.has((room, arrival.start)) or starts.has((room, arrival.start)) { continue }
      if trade_with(rack, arrival, room, tonight, gap_count) is some(better) { return better }
    }
  }

  none
}

// The two rooms trade their guests from that arrival on, for as few nights as leave fewer gaps.
fn trade_with(rack: Rack, arrival: Slip, room: Size, tonight: Night, gap_count: Int) -> Rack? {
  proved require rack.slips.has(arrival)
    and room < rack.rooms.size
    and gap_count == gaps_in(rack, tonight)
  claim if result is some(better) {
    rack.may_become(better) and gaps_in(better, tonight) < gap_count
  }

  claim if can_move_up(rack, arrival, room, tonight) { result is not none }

  in_either = rack.slips.filter(
    slip => (slip.room == room or slip.room == arrival.room) and slip.end >= arrival.end
  )

  ends = in_either.map(slip => slip.end).sorted()
  for tried, end in ends {
    invariant if can_move_up(rack, arrival, room, tonight) { not ends[..tried].has(arrival.end) }

    trade = Trade { first: arrival.room, second: room, start: arrival.start, end }
    if rack.traded(trade) is some(better) and count(better, tonight) < gap_count { return better }
  }

  none
}

// Closes a gap from the other side, by moving in a guest who leaves on the day that it ends. That
// helps where a repair keeps the guest after the gap from moving.
fn with_gap_filled(rack: Rack, tonight: Night) -> Rack? {
  claim if result is some(better) {
    rack.may_become(better) and gaps_in(better, tonight) < gaps_in(rack, tonight)
  }

  gap_count = count(rack, tonight)
  expected = rack.slips.filter(slip => slip.status == :expected)
  starts = Set.of(expected.map(slip => (slip.room, slip.start)))
  for arrival in arrivals_after_gaps(rack, tonight) {
    for guest in expected {
      // Moving a guest whom another follows would only open a gap before that one.
      if guest.end != arrival.start or starts.has((guest.room, guest.end)) { continue }
      trade = Trade { first: guest.room, second: arrival.room, start: guest.start, end: guest.end }
      if rack.traded(trade) is some(better) and count(better, tonight) < gap_count { return better }
    }
  }

  none
}
