// Shows that guests can't all fit, even though there's room on each night by itself.
//
// Put any price on each room night. If the guests would pay more than all the nights are worth,
// even with each in the cheapest room that they could have, there can't be room for them all. This
// looks for prices that show it, by raising those of the nights that are in demand.
import ./rack { Rack, Slip }
import ./ranking { Span }
import ./search { Arrival, Opening }

// What a guest pays for a step up. Any price is sound, and this one did well in trials.
const step_price = 20

// One night in a pool, which is the openings of one kind that end together.
type Lot { rooms: Int, price: Int = 0 }

// A pool that a guest could have, and the run of lots that their stay would take there.
type Offer { kind: Int, steps: Int, first_lot: Size, end_lot: Size }

pub type Market { lots: List<Lot>, offers: Map<Size, List<Offer>> }

pub fn Market.new(rack: Rack, slips: [Slip], arrival: Arrival?) -> Market {
  var lots = List<Lot>(), offers = Map<Size, List<Offer>>()
  for at, slip in slips {
    if slip.status == :expected and rack.ranking.lists(slip.kind) { offers[at] = [] }
  }

  // A pool is at its fullest on a night when someone arrives, so only those nights are priced.
  nights = Set.of(offers.map((at, _) => slips[at].start)).keys().sorted()
  for kind, name in rack.ranking.kinds {
    for _, pool in openings_in(rack.rooms_of_kind(name), slips).group_by(opening => opening.end) {
      for at in offers.keys() {
        stay = slips[at]
        opening = pool.first_where(one => one.fits(stay) and search.may_take(arrival, at, one.room))
          else continue
        offers.get_or_insert(at, []).push(Offer {
          kind,
          steps: rack.steps_to(at, stay.kind, opening.room),
          first_lot: lots.size + nights.partition_point(night => night < stay.start),
          end_lot: lots.size + nights.partition_point(night => night < stay.end),
        })
      }

      for night in nights {
        lots.push(Lot { rooms: pool.count(one => one.start <= night < one.end) })
      }
    }
  }

  Market { lots, offers }
}

// A room whose pinned slips clash has none.
fn openings_in(rooms: [Size], slips: [Slip]) -> List<Opening> {
  rooms.flat_map(room => search.openings_in([room], slips) else [])
}

pub fn Market.size(self) -> Int { @lots.size + @offers.map((_, offers) => offers.size).sum() }

// True means that there's no way to give each guest a kind in their span within `max_steps`.
// Otherwise this adjusts the prices, so asking again may show more.
pub fn Market.is_oversold(edit self, spans: [Span], max_steps: Int?) -> Bool {
  per_step = if max_steps is none { 0 } else { step_price }
  var paid = 0, demand = List.filled(@lots.size, 0)
  for at, offers in @offers {
    var cheapest: (Int, Offer)? = none
    for offer in offers {
      if not spans[at].has(offer.kind) { continue }
      bill = offer.steps * per_step + @lots[offer.first_lot..offer.end_lot].sum(lot => lot.price)
      if cheapest is some((lowest, _)) and lowest <= bill { continue }
      cheapest = (bill, offer)
    }

    (bill, offer) = cheapest else return true
    paid += bill
    for lot in offer.first_lot..offer.end_lot { demand[lot] += 1 }
  }

  if paid > @lots.sum(lot => lot.rooms * lot.price) + (max_steps else 0) * per_step { return true }
  for at, edit lot in @lots { lot.price = max(lot.price + demand[at] - lot.rooms, 0) }
  false
}
