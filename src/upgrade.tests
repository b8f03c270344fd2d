import random
import ./clashes { rack_after, ranked_arrival, ranked_clash }
import ./model
import ./rack { Room }
import ./ranking { Ranking }

fn steps_taken(rack: Rack, wanted: [Slip], way: [Size]) -> Int {
  model.cost_of(rack, rack_after(rack, wanted, way).slips).0
}

// Returns the fewest steps, or none if there was no way.
fn check_against_model(seed: u32) -> Int? {
  var rng = random.new(seed)
  (rack, wanted) = ranked_clash(edit rng, 5, 7)
  fewest = model.least_cost(rack, wanted)?.0
  budgets: List<Int?> = [0, 1, 2, 3, none]
  for max_steps in budgets {
    is_enough = fewest is some(steps) and steps <= (max_steps else steps)
    found = across_kinds(rack, wanted, none, max_steps)
    expect (found is not none) == is_enough
    if found is some(way) {
      expect steps_taken(rack, wanted, way) <= (max_steps else Int.max_value())
    }
  }

  if fewest != 0 and across_kinds(rack, wanted, none, none) is some(known) {
    expect steps_taken(rack, wanted, with_fewest_steps(rack, wanted, none, known)) == fewest
  }

  fewest
}

test "agrees with trying every room, for any number of steps" (seed: u32) {
  _ = check_against_model(seed)
}

test "the random clashes are seen to take up to three steps, and to have no way" {
  set_time_limit(120s)
  endings = List.filled_by(1000, seed => check_against_model(u32(seed)))
  expect endings.count(seen => seen is none) >= 100
  for steps in 0..=3 { expect endings.count(seen => seen == steps) >= 5 }
}

test "finds a ready room for a guest at the desk just when trying every room does" {
  var rng = random.new(1), solved = 0, unsolved = 0
  for _ in 0..3000 {
    (rack, wanted, arrival) = ranked_arrival(edit rng) else continue
    fewest = model.least_cost(rack, wanted, arrival)?.0
    found = across_kinds(rack, wanted, arrival, fewest)
    expect found.map(way => steps_taken(rack, wanted, way)) == fewest
    if found is some(way) { expect arrival.ready.has(way[arrival.slip]) }
    if fewest is none { unsolved += 1 } else { solved += 1 }
  }

  expect solved > 100 and unsolved > 100
}

// Asks twelve rooms for far more than a fortnight holds, with about ten repairs. It allows each
// search just a tenth of its looks, and fails if one gives up. Returns the number of refusals.
fn sell_out(seed: u32, kind_count: Size) -> Int {
  var rng = random.new(seed), refusals = 0
  ranking = Ranking { kinds: List.filled_by(kind_count, rank => "k{rank}") }
  rooms = List.filled_by(12, at => Room { number: "", kind: "k{at % kind_count}" })
  var rack = Rack.of(rooms, [], ranking) else panic("an empty rack has no clash")
  for _ in 0..144 {
    is_repair = rng.chance(0.08)
    room = if is_repair { rng.below(12) } else { min(rng.below(kind_count), rng.below(kind_count)) }
    start = rng.below(14)
    end = start + 1 + rng.below(if is_repair { 2 } else { 7 })
    var wanted = copy rack.slips
    wanted.push(Slip {
      guest: "",
      kind: rooms[room].kind,
      room,
      start,
      end,
      status: if is_repair { :repair } else { :expected },
    })

    found = across_kinds(rack, wanted, none, 0, max_looks / 10)
      else across_kinds(rack, wanted, none, none, max_looks / 10)
    if found is some(way) { rack = rack_after(rack, wanted, way) } else { refusals += 1 }
  }

  refusals
}

test "a sold-out fortnight in twelve rooms comes nowhere near the limit" {
  set_time_limit(120s)
  kind_count = each(2, 3, 4, 6)
  for seed in 0..25 { expect sell_out(u32(seed), kind_count) > 50 }
}
