// Closes gaps. A gap is a run of empty nights in a room, from tonight on, that ends when a guest
// arrives. With fewer of them, the empty nights are in longer runs, which are easier to sell.
import ./rack { Night, Rack, Slip, Trade }

pub fn count(rack: Rack, tonight: Night) -> Int { arrivals_after_gaps(rack, tonight).size }

fn arrivals_after_gaps(rack: Rack, tonight: Night) -> List<Slip> {
  ends = Set.of(rack.slips.map(slip => (slip.room, slip.end)))
  rack.slips.filter(
    slip => slip.status == :expected
      and slip.start > tonight
      and not ends.has((slip.room, slip.start))
  )
}

pub fn close(edit rack: Rack, tonight: Night) {
  claim (old rack).may_become(rack)

  // A guest who has checked in is never moved to close a gap.
  claim every at, was in (old rack).slips {
    if was.status == :in_house { rack.slips[at] == was }
  }

  // Nothing moves unless it leaves fewer gaps.
  claim rack == old rack or count(rack, tonight) < count(old rack, tonight)

  loop { rack = with_fewer_gaps(rack, tonight) else return }
}

// Closes the earliest gap that it can, by moving the guest after it to a room that's vacated on
// that day. The two rooms trade their guests from then on, for as few nights as will do.
fn with_fewer_gaps(rack: Rack, tonight: Night) -> Rack? {
  claim if result is some(better) {
    rack.may_become(better) and count(better, tonight) < count(rack, tonight)
  }

  gap_count = count(rack, tonight)
  starts = Set.of(rack.slips.map(slip => (slip.room, slip.start)))
  ends = Set.of(rack.slips.map(slip => (slip.room, slip.end)))
  for arrival in arrivals_after_gaps(rack, tonight).sorted_by(slip => slip.start) {
    for room in rack.rooms_of_kind(rack.rooms[arrival.room].kind) {
      if not ends.has((room, arrival.start)) or starts.has((room, arrival.start)) { continue }
      in_either = rack.slips.filter(
        slip => (slip.room == room or slip.room == arrival.room) and slip.end >= arrival.end
      )

      for end in in_either.map(slip => slip.end).sorted() {
        trade = Trade { first: arrival.room, second: room, start: arrival.start, end }
        if rack.traded(trade) is some(better) and count(better, tonight) < gap_count {
          return better
        }
      }
    }
  }

  none
}
