// Takes back upgrades that are no longer needed, from guests who haven't arrived.
import ./rack { Rack, Slip }

// The guest hasn't arrived, and `room` is of a lower kind that they're allowed, and free.
spec fn can_drop(rack: Rack, guest: Slip, room: Size) -> Bool {
  guest.status == :expected
    and room < rack.rooms.size
    and guest.room < rack.rooms.size
    and rack.ranking.allows(guest.kind, rack.rooms[room].kind)
    and rack.ranking.is_upgrade(rack.rooms[room].kind, rack.rooms[guest.room].kind)
    and every slip in rack.slips {
      slip.room != room or slip.end <= guest.start or guest.end <= slip.start
    }
}

spec fn cannot_drop(rack: Rack, guest: Slip) -> Bool {
  every room in 0..rack.rooms.size { not can_drop(rack, guest, room) }
}

// Nothing differs but the rooms of expected guests, and each who has moved is in a lower kind.
spec fn has_only_drops(before: Rack, after: Rack) -> Bool {
  after.rooms == before.rooms
    and after.ranking == before.ranking
    and after.slips.size == before.slips.size
    and every at, was in before.slips {
      now = after.slips[at]
      now == was
        or (now == Slip { ..was, room: now.room }
          and was.status == :expected
          and before.ranking.is_upgrade(before.rooms[now.room].kind, before.rooms[was.room].kind))
    }
}

// Goes through the guests in booking order, and again if a drop may have freed a room.
pub fn drop_guests(edit rack: Rack) {
  claim has_only_drops(old rack, rack)
  claim every guest in rack.slips { cannot_drop(rack, guest) }

  loop {
    var is_settled = true
    for at in 0..rack.slips.size {
      invariant if is_settled {
        every guest in rack.slips[..at] { cannot_drop(rack, guest) }
      }

      room = lower_room(rack, rack.slips[at]) else continue
      var slips = copy rack.slips
      slips[at].room = room
      rack = Rack.of(rack.rooms, slips, rack.ranking) else panic("that room was free")
      is_settled = false
    }

    if is_settled { return }
  }
}

// Returns the first free room of the lowest kind that the guest could drop to.
fn lower_room(rack: Rack, guest: Slip) -> Size? {
  claim if result is none { cannot_drop(rack, guest) }

  if guest.status != :expected or not rack.is_upgraded(guest) { return none }
  rack.rooms_allowed(guest.kind).first_where(room => {
    rack.ranking.is_upgrade(rack.rooms[room].kind, rack.rooms[guest.room].kind)
      and not rack.slips.any(slip => slip.room == room and slip.overlaps(guest))
  })
}
