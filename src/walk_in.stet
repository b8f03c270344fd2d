// A walk-in, from start to finish. Python has no such operation, so it's made of two steps: a
// booking from today, and a check-in. Those decide who's refused, and in what words. If the room
// that was booked isn't ready, the new desk also looks for a better way to do both at once.
part of hotel

// The booking may move other guests, so if the check-in is refused, cancelling isn't enough: they
// have to be put back.
fn Hotel.walk_in(edit self, guest: Str, kind: Str, nights: NightCount) -> Outcome {
  // A walk-in ends either checked in, or with no booking made and nobody moved.
  claim if succeeds {
    if result.reply is :in_room(_) {
      @rack.slips.any(slip => slip.guest == guest and slip.status == :in_house)
    } else {
      @rack.slips == (old @rack).slips
    }
  }

  before = copy @rack
  var reply = @carry_out(:book(guest, kind, time.Date.from_day_number(@today), nights)).reply
  if reply is :in_room(_) {
    // If the booking got a ready room, no way beats that.
    reply = @carry_out(:check_in(guest)).reply
    if @would_try_elsewhere(reply) { reply = @walk_in_elsewhere(guest, before) else reply }
    if reply is :in_room(_) {
      is_in = @rack.slips.any(slip => slip.guest == guest and slip.status == :in_house)
      if not is_in { fail Fault.ignored_plan }
      return Outcome { reply, moves: moves_between(before, @rack) }
    }

    _ = @carry_out(:cancel(guest))
  }

  _ = @hand_over(before)
  Outcome { reply, moves: [] }
}

// Gives a ready room to a walk-in who's booked in to one that isn't. `before` is the rack before
// their booking. Returns none if there's no way, so that the desk's refusal stands.
fn Hotel.walk_in_elsewhere(edit self, guest: Str, before: Rack) -> Reply? {
  // As at any check-in, a refusal changes nothing, and only blames the room if there's no way.
  claim if succeeds and result is not some(:in_room(_)) {
    @rack == old @rack and Desks.reassign never called and Desks.apply never called
  }

  claim if succeeds and result is none { assign.place returned :no_room }

  arrival = @arrival_of(guest)
  var two_steps = copy @rack
  plan = match assign.place(edit two_steps, :ready_room(arrival)) {
    :no_room => return none
    :gave_up => none
    :placed => best_for_walk_in(before, two_steps, arrival.ready)
  }

  if plan is some(best) { @check_in_as_planned(guest, best).reply } else { :refused(:gave_up) }
}

// `two_steps` is `before` once a walk-in has been booked, and then moved to a ready room. Each of
// those was the best by itself, but the booking may have made way in a room that they then didn't
// get. Returns the best rack for the whole request, or none if a search gave up and the two steps
// have an upgrade, which may be needless.
pub fn best_for_walk_in(
  before: Rack,
  two_steps: Rack,
  ready: [Size],
  looks: Int = max_looks,
) -> Rack? {
  require two_steps.slips.size == before.slips.size + 1
  require two_steps.slips[before.slips.size].status == :expected
  claim if result is some(plan) {
    assign.is_way(before, walk_in_for(two_steps.slips[before.slips.size], ready), plan)
  }

  // Nobody goes up if either the two steps or the search for the whole request found a way for
  // nobody to, and then the walk-in isn't refused.
  spec is_spared = result is some(plan) and assign.nobody_goes_up(before, plan)
  claim if two_steps.rooms == before.rooms and assign.nobody_goes_up(before, two_steps) {
    is_spared
  }

  claim every assign.place(whole, _, _) returned verdict {
    if verdict == :placed and assign.nobody_goes_up(before, whole) { is_spared }
  }

  // Nor does anyone go up if that search gave up, which is the only reason to refuse.
  claim if assign.place returned :gave_up {
    result is none or is_spared
  } else {
    result is not none
  }

  stay = two_steps.slips[before.slips.size]
  var slips = copy two_steps.slips
  ways.undo_needless_moves(before.slips, edit slips)
  arrival = Arrival { slip: before.slips.size, ready: copy ready }
  way = slips.map(slip => slip.room)
  usual = assign.with_rooms(before, before.slips + [stay], arrival, true, way)

  var plan = copy before
  match assign.place(edit plan, walk_in_for(stay, ready), looks) {
    :no_room => panic("booking and checking in found a way")
    :gave_up => return if cost(before, usual).0 == 0 { usual } else { none }
    :placed => {}
  }

  // Past the limits of the searches, the usual way may be the cheaper. It also wins a tie, unless
  // nobody moves, when the room has to be the first that's free.
  (steps, moves) = cost(before, plan)
  is_tie = (steps, moves) == cost(before, usual)
  if (steps, moves) < cost(before, usual) or (is_tie and moves == 0) { plan } else { usual }
}

fn walk_in_for(stay: Slip, ready: [Size]) -> Request {
  :walk_in(stay.guest, stay.kind, stay.start, stay.end, copy ready)
}

// Steps up, and then moves.
fn cost(before: Rack, after: Rack) -> (Int, Int) {
  claim result.0 >= 0
  claim if after.rooms == before.rooms { (result.0 == 0) == assign.nobody_goes_up(before, after) }

  way = after.slips.map(slip => slip.room)
  (before.steps_in(after.slips, way), before.moves_in(way))
}
