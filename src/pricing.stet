// Shares guests out among the rooms as if a stay could be split, by putting prices on the nights.
//
// A pool is the openings of one kind that end together. Guests fit in a pool if it has a room for
// them all on each night, so all that's to be chosen is each guest's pool. Each round moves their
// shares toward the cheaper pools, and raises the prices of the nights that are oversold. That
// leads either to shares that fit, or to prices which show that nothing does. (It's the primal-dual
// hybrid gradient method for a linear program.)
import ./rack { Slip }
import ./ways { Arrival, Opening }

// Each round goes this much further than it has to, which saves rounds. It has to be under 2.
const overshoot = 1.8

// A guest who may move, by the position of their slip. `booked` and `held` are ranks of kinds.
pub data Guest { slip: Size, booked: Int = 0, held: Int = 0 }

pub data Pool { kind: Int, openings: List<Opening> }

// `kinds` has the rooms of each rank. Returns none if the slips that can't move clash.
pub fn pools_in(kinds: [List<Size>], slips: [Slip]) -> List<Pool>? {
  var pools = List<Pool>()
  for kind, rooms in kinds {
    for _, openings in (try ways.openings_in(rooms, slips)).group_by(opening => opening.end) {
      pools.push(Pool { kind, openings })
    }
  }

  pools
}

// One night in a pool, or the steps up that there are to go round. `pace` is how fast its price
// follows demand.
type Lot { supply: Int, pace: F64, price: F64 = 0.0 }

// A pool that a guest could have, and the run of lots that their stay would take there.
pub data Offer { pool: Size, steps: Int, first_lot: Size, end_lot: Size, share: F64 }

// `pace` is how fast their shares follow the prices.
pub data Buyer { slip: Size, offers: List<Offer>, pace: F64 = 0.0 }

pub type Market { lots: List<Lot>, steps: Lot, pub readonly buyers: List<Buyer> }

// Each guest starts with all their share in the pool that they're in. Returns none if one of them
// has no offer.
pub fn Market.new(
  pools: [Pool],
  slips: [Slip],
  guests: [Guest],
  arrival: Arrival?,
  max_steps: Int?,
) -> Market? {
  var lots = List<Lot>(), buyers = guests.map(guest => Buyer { slip: guest.slip, offers: [] })
  for number, pool in pools {
    var takers = List<(Size, Int)>()
    for at, guest in guests {
      steps = if max_steps is none { 0 } else { max(pool.kind - guest.held, 0) }
      if pool.kind < guest.booked or steps > (max_steps else 0) { continue }
      if pool.openings.any(
        one => one.fits(slips[guest.slip]) and ways.may_take(arrival, guest.slip, one.room)
      ) {
        takers.push((at, steps))
      }
    }

    first_lot = lots.size
    nights = add_lots(edit lots, pool, takers.map(((at, _)) => slips[guests[at].slip]))
    for (at, steps) in takers {
      stay = slips[guests[at].slip]
      is_in_it = pool.openings.any(one => one.room == stay.room and one.fits(stay))
      buyers[at].offers.push(Offer {
        pool: number,
        steps,
        first_lot: first_lot + nights.partition_point(night => night < stay.start),
        end_lot: first_lot + nights.partition_point(night => night < stay.end),
        share: if is_in_it { 1.0 } else { 0.0 },
      })
    }
  }

  // The rounds only settle down if each pace is divided among all that it affects.
  for edit buyer in buyers {
    most_lots = try buyer.offers.map(one => one.end_lot - one.first_lot + min(one.steps, 1)).max()
    buyer.pace = 1.0 / F64(max(most_lots, 1))
  }

  weight = buyers.sum(buyer => buyer.offers.sum(offer => offer.steps * offer.steps))
  Market { lots, steps: Lot { supply: max_steps else 0, pace: 1.0 / F64(max(weight, 1)) }, buyers }
}

// Adds a lot for each night on which the stays could overfill the pool, and returns those nights.
// It's at its fullest on a night when someone arrives, so only those count.
fn add_lots(edit lots: List<Lot>, pool: Pool, stays: [Slip]) -> List<Int> {
  var nights = List<Int>()
  for night in Set.of(stays.map(stay => stay.start)).keys().sorted() {
    supply = pool.openings.count(opening => opening.start <= night)
    demand = stays.count(stay => stay.covers(night))
    if demand <= supply { continue }
    lots.push(Lot { supply, pace: 1.0 / F64(demand) })
    nights.push(night)
  }

  nights
}

// The work of one round, which goes over each offer about twice.
pub fn Market.looks(self) -> Int { @lots.size + 2 * @buyers.sum(buyer => buyer.offers.size) }

// Has one round, and returns the most that the shares oversell any lot by.
pub fn Market.haggle(edit self) -> F64 {
  var running = List.filled(@lots.size + 1, 0.0), changes = List.filled(@lots.size + 1, 0.0)
  for at, lot in @lots { running[at + 1] = running[at] + lot.price }

  var wishes = List<F64>(), steps = 0.0
  for edit buyer in @buyers {
    wishes.clear()
    for offer in buyer.offers {
      bill = running[offer.end_lot] - running[offer.first_lot] + F64(offer.steps) * @steps.price
      wishes.push(offer.share - buyer.pace * bill)
    }

    cut = cut_to_one(wishes)
    for at, edit offer in buyer.offers {
      change = max(wishes[at] - cut, 0.0) - offer.share

      // Prices follow where the shares are heading, or the two would chase each other in circles.
      heading = offer.share + 2.0 * change
      changes[offer.first_lot] += heading
      changes[offer.end_lot] -= heading
      steps += F64(offer.steps) * heading
      offer.share += overshoot * change
    }
  }

  var demand = 0.0, worst = @steps.follow(steps)
  for at, edit lot in @lots {
    demand += changes[at]
    worst = max(worst, lot.follow(demand))
  }

  worst
}

// Returns how much to take off each wish, so that those left above zero add up to one.
fn cut_to_one(wishes: [F64]) -> F64 {
  var count = wishes.size, cut = (wishes.sum() - 1.0) / F64(wishes.size)
  loop {
    var left = 0, total = 0.0
    for wish in wishes {
      if wish > cut {
        left += 1
        total += wish
      }
    }

    if left >= count { return cut }
    (count, cut) = (left, (total - 1.0) / F64(left))
  }
}

// Adjusts the price, and returns the excess demand.
fn Lot.follow(edit self, demand: F64) -> F64 {
  excess = demand - F64(@supply)
  @price += overshoot * max(@pace * excess, -@price)
  excess
}

// Any prices from zero up will do for `is_oversold`. Whole ones keep rounding out of its answer.
fn Lot.whole_price(self) -> Int { (@price * 1e6).to_int_clamped(0, 1_000_000_000_000) }

// True means that there's no way: with each guest in their cheapest pool, they'd still pay more
// than all the lots are worth.
pub fn Market.is_oversold(self) -> Bool {
  per_step = @steps.whole_price()
  var running = List.filled(@lots.size + 1, 0), worth = @steps.supply * per_step, paid = 0
  for at, lot in @lots {
    running[at + 1] = running[at] + lot.whole_price()
    worth += lot.supply * lot.whole_price()
  }

  for buyer in @buyers {
    var lowest = Int.max_value()
    for offer in buyer.offers {
      bill = running[offer.end_lot] - running[offer.first_lot] + offer.steps * per_step
      lowest = min(lowest, bill)
    }

    paid += lowest
  }

  paid > worth
}

// The offer in which they have the largest share.
pub fn Buyer.favorite(self) -> Offer {
  @offers.max_by(offer => offer.share) else panic("every buyer has an offer")
}

// Whether there's room for each guest to have all of their favorite.
pub fn Market.favorites_fit(self) -> Bool {
  var left = @lots.map(lot => lot.supply), steps_left = @steps.supply
  for buyer in @buyers {
    offer = buyer.favorite()
    for lot in offer.first_lot..offer.end_lot { left[lot] -= 1 }
    steps_left -= offer.steps
  }

  steps_left >= 0 and left.all(rooms => rooms >= 0)
}

// Returns the market where a buyer has to have their favorite, and the one where they can't.
pub fn Market.split(self, buyer: Size) -> (Market, Market) {
  require @buyers[buyer].offers.size > 1

  favorite = @buyers[buyer].favorite()
  var given = copy self, denied = copy self
  given.buyers[buyer].offers = [favorite]
  denied.buyers[buyer].offers.retain(offer => offer.pool != favorite.pool)
  (given, denied)
}
