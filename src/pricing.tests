import random
import ./clashes { ranked_clash }
import ./model
import ./rack { Rack }

// The rooms of each rank, and the guests who may move, as the market takes them.
pub fn for_sale(rack: Rack, wanted: [Slip]) -> (List<List<Size>>, List<Guest>) {
  var guests = List<Guest>()
  for slip, stay in wanted {
    if stay.status != :expected { continue }
    held = rack.ranking.rank(rack.kind_held(slip, stay.kind))
    guests.push(Guest { slip, booked: rack.ranking.rank(stay.kind), held })
  }

  (rack.ranking.kinds.map(kind => rack.rooms_of_kind(kind)), guests)
}

fn is_ruled_out(rack: Rack, wanted: [Slip], max_steps: Int?) -> Bool {
  (kinds, guests) = for_sale(rack, wanted)
  pools = pools_in(kinds, wanted) else panic("the repairs came from a rack")
  var market = Market.new(pools, wanted, guests, none, max_steps) else return true
  for _ in 0..200 {
    _ = market.haggle()
    if market.is_oversold() { return true }
  }

  false
}

test "prices never rule out a way that there is, and nearly always rule out one that there isn't" {
  set_time_limit(120s)
  var rng = random.new(1), full = List<Bool>(), too_few_steps = List<Bool>()
  for _ in 0..600 {
    (rack, wanted) = ranked_clash(edit rng, 5, 7)
    some((steps, _)) = model.least_cost(rack, wanted) else {
      full.push(is_ruled_out(rack, wanted, none))
      continue
    }

    expect not is_ruled_out(rack, wanted, none) and not is_ruled_out(rack, wanted, steps)
    if steps > 0 { too_few_steps.push(is_ruled_out(rack, wanted, steps - 1)) }
  }

  for answers in [full, too_few_steps] {
    expect answers.size > 50 and answers.count(is_seen => is_seen) * 10 > answers.size * 9
  }
}

type Wish = Int where -1000 <= it <= 1000

test "a guest's shares add up to one, whatever they wish" (first: Wish, others: List<Wish>) {
  wishes = (others + [first]).map(wish => F64(wish) / 100.0)
  cut = cut_to_one(wishes)
  expect (wishes.sum(wish => max(wish - cut, 0.0)) - 1.0).abs() < 1e-9
}
