import random
import ./clashes { ranked_clash }
import ./model

test "guests drop just as the rule says, which sometimes takes a second pass" {
  var rng = random.new(1), passes_seen = List<Int>()
  for _ in 0..500 {
    (full, _) = ranked_clash(edit rng, 9, 10)
    var slips = full.slips.filter(_ => rng.chance(0.7))
    rng.shuffle(edit slips)
    var rack = Rack.of(full.rooms, slips, full.ranking) else panic("those slips came from a rack")
    (expected, passes) = model.after_drops(rack)
    drop_guests(edit rack)
    expect rack.slips == expected
    passes_seen.push(passes)
  }

  for passes in 1..=2 { expect passes_seen.count(seen => seen == passes) >= 20 }
}
