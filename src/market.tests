import random
import ./model
import ./sketch { ranked_clash }

fn is_ruled_out(rack: Rack, wanted: [Slip], max_steps: Int?) -> Bool {
  var market = Market.new(rack, wanted, none)
  spans = wanted.map(slip => Span { low: rack.ranking.rank(slip.kind), high: 2 })
  for _ in 0..200 {
    if market.is_oversold(spans, max_steps) { return true }
  }

  false
}

test "prices never rule out a way that there is, and nearly always rule out one that there isn't" {
  set_time_limit(120s)
  var rng = random.new(1), full = List<Bool>(), too_few_steps = List<Bool>()
  for _ in 0..600 {
    (rack, wanted) = ranked_clash(edit rng, 5, 7)
    some((steps, _)) = model.least_cost(rack, wanted) else {
      full.push(is_ruled_out(rack, wanted, none))
      continue
    }

    expect not is_ruled_out(rack, wanted, none) and not is_ruled_out(rack, wanted, steps)
    if steps > 0 { too_few_steps.push(is_ruled_out(rack, wanted, steps - 1)) }
  }

  for answers in [full, too_few_steps] {
    expect answers.size > 50 and answers.count(is_seen => is_seen) * 10 > answers.size * 9
  }
}
