// A hotel at work: a Python desk, and its rack as Stet last saw it. Nothing is proved about Python,
// so the rack is read back and checked after every operation.
part walk_in

import time
import ./assign { Request }
import ./auction { max_looks }
import ./desk { Assigner, Desk, Desks, NightCount, Operation, Reply }
import ./downgrade
import ./gaps
import ./rack { Night, Rack, Room, Slip }
import ./ranking { Ranking }
import ./ways { Arrival }

// `rack` leaves out guests who have left and repairs that are over.
pub type Hotel {
  desk: Desk,
  pub readonly assigner: Assigner,
  pub readonly rack: Rack,
  pub readonly today: Night,
  pub readonly dirty: List<Bool>,
}

// `is_upgrade` says that the room in `to`, or in `reply`, is better than its guest booked.
pub data Move { guest: Text, from: Text, to: Text, is_upgrade: Bool = false }
pub data Outcome { reply: Reply, moves: List<Move>, is_upgrade: Bool = false }

// The ways in which a bug in the Python could break a rule.
pub table Fault | message: Str {
  clash         | "the Python desk has double-booked a room"
  moved_guest   | "the Python desk has moved a guest who had checked in"
  ignored_plan  | "the Python desk didn't keep the rooms that it was given"
}

pub fn Hotel.open(
  rooms: [Room],
  opening: time.Date,
  assigner: Assigner,
  ranking: Ranking = Ranking {},
) -> Hotel {
  Hotel {
    desk: Desk.open(rooms, opening, assigner),
    assigner,
    rack: Rack.of(rooms, [], ranking) else panic("an empty rack has no clash"),
    today: opening.day_number(),
    dirty: List.filled(rooms.size, false),
  }
}

pub fn Hotel.apply(edit self, operation: Operation) -> Outcome {
  var outcome = match operation {
    :check_in(guest) => @check_in(guest)
    :walk_in(guest, kind, nights) => @walk_in(guest, kind, nights)
    :close => @close()
    else => @carry_out(operation)
  }

  if outcome.reply is :in_room(_)
      and operation is :book(guest, _, _, _)
        | :extend(guest, _)
        | :check_in(guest)
        | :walk_in(guest, _, _) {
    outcome.is_upgrade = @rack.slips.any(slip => slip.guest == guest and @rack.is_upgraded(slip))
  }

  outcome
}

// The rack with every night that has been worked.
pub fn Hotel.history(self) -> Rack {
  Rack.of(@rack.rooms, @desk.view(true).slips, @rack.ranking) else fail Fault.clash
}

// Gives the desk one operation, and assigns a room if it asks for one.
fn Hotel.carry_out(edit self, operation: Operation) -> Outcome {
  var plan = copy @rack, was_asked = false
  reply = @desk.apply(operation, request => {
    was_asked = true
    verdict = assign.place(edit plan, request)
    (verdict, plan.slips.map(slip => slip.room))
  })

  if was_asked { return Outcome { reply, moves: @follow(plan) } }
  @read_back()
  Outcome { reply, moves: [] }
}

fn Hotel.close(edit self) -> Outcome {
  outcome = @carry_out(:close)
  if outcome.reply is not :closed(_) or @assigner == :legacy { return outcome }

  // It's all one plan, so a guest who drops and then closes a gap has moved once.
  var plan = copy @rack
  downgrade.drop_guests(edit plan)
  gaps.close(edit plan, @today)
  Outcome { reply: outcome.reply, moves: @hand_over(plan) }
}

fn Hotel.check_in(edit self, guest: Str) -> Outcome {
  first_try = @carry_out(:check_in(guest))
  if not @would_try_elsewhere(first_try.reply) { return first_try }
  @check_in_elsewhere(guest) else first_try
}

// The desk looks at the room last, so after these replies it has no other reason to refuse a guest.
fn Hotel.would_try_elsewhere(self, reply: Reply) -> Bool {
  @assigner == :reshuffling and reply is :refused(:room_occupied | :room_dirty)
}

// Gives a ready room to a guest whose own isn't. Returns none if there's no way, so that the desk's
// refusal stands.
fn Hotel.check_in_elsewhere(edit self, guest: Str) -> Outcome? {
  // A check-in that's refused leaves all assignments exactly as they were, here and in Python.
  claim if succeeds and result?.reply is not some(:in_room(_)) {
    @rack == old @rack and Desks.reassign never called and Desks.apply never called
  }

  // The room is only blamed if there's no way, and not if the search gave up.
  claim if succeeds and result is none { assign.place returned :no_room }

  var plan = copy @rack
  match assign.place(edit plan, :ready_room(@arrival_of(guest))) {
    :no_room => none
    :gave_up => Outcome { reply: :refused(:gave_up), moves: [] }
    :placed => @check_in_as_planned(guest, plan)
  }
}

fn Hotel.arrival_of(self, guest: Str) -> Arrival {
  slip = @rack.slips.find_where(slip => slip.guest == guest and slip.status == :expected)
    else panic("the desk found that guest's booking")
  Arrival { slip, ready: @rack.ready_rooms(@dirty) }
}

// The plan gives the guest a ready room, so the desk has to take them this time.
fn Hotel.check_in_as_planned(edit self, guest: Str, plan: Rack) -> Outcome {
  moves = @hand_over(plan)
  reply = @desk.apply(:check_in(guest), _ => panic("the desk asks for no room at a check-in"))
  @read_back()
  if reply is not :in_room(_) { fail Fault.ignored_plan }
  Outcome { reply, moves }
}

// Gives the desk a plan for the slips that it has, and returns who has moved.
fn Hotel.hand_over(edit self, plan: Rack) -> List<Move> {
  @desk.reassign(plan.slips.map(slip => slip.room))
  @follow(plan)
}

// Checks that the desk now has exactly the rack that was planned, and returns who has moved.
fn Hotel.follow(edit self, plan: Rack) -> List<Move> {
  claim if succeeds { @rack.slips == plan.slips }

  moves = moves_between(@rack, plan)
  @read_back()
  if @rack.slips != plan.slips { fail Fault.ignored_plan }
  moves
}

// `after` has the same slips in the same order, and perhaps a new one, which hasn't moved.
fn moves_between(before: Rack, after: Rack) -> List<Move> {
  var moves = List<Move>()
  for at, was in before.slips {
    room = after.slips[at].room
    if room == was.room { continue }
    moves.push(Move {
      guest: was.guest,
      from: after.rooms[was.room].number,
      to: after.rooms[room].number,
      is_upgrade: after.is_upgraded(after.slips[at]),
    })
  }

  moves
}

fn Hotel.read_back(edit self) {
  view = @desk.view(false)
  now = Rack.of(@rack.rooms, view.slips, @rack.ranking) else fail Fault.clash
  for was in @rack.slips {
    if was.status != :in_house { continue }
    if now.slips.any(slip => slip.guest == was.guest and slip.room != was.room) {
      fail Fault.moved_guest
    }
  }

  @rack = now
  @today = view.today
  @dirty = view.dirty
}
