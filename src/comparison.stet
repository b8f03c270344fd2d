// Gives the same operations to the old desk and the new one, and notes where they differ.
import ./desk { Operation, Reply }
import ./gaps
import ./hotel { Hotel, Outcome }
import ./rack { Night, Rack }
import ./ranking { Ranking }
import ./script { Script, Step }

pub data Both<T> { legacy: T, new: T }

// One operation, and what each desk made of it. `day` is the date that it was given on.
pub data Exchange { step: Step, day: Night, outcomes: Both<Outcome> }

// An exchange, and the racks just after it.
pub data Scene { exchange: Exchange, racks: Both<Rack> }

pub data NightFigures { night: Night, rooms_sold: Size, gaps_ahead: Int }

// The counts are of the requests that were granted.
pub data Tally {
  bookings: Int = 0,
  extensions: Int = 0,
  repairs: Int = 0,
  refused_for_room: Int = 0,
  given_up: Int = 0,  // There may have been room for these.
  moves: Int = 0,
  upgraded_nights: Int = 0,
  nights: List<NightFigures> = [],
}

// The desks part ways when their racks first differ. They disagree when one refuses what the other
// grants.
pub data Comparison {
  ranking: Ranking,
  parting: Scene? = none,
  first_disagreement: Scene? = none,
  disagreements: List<Exchange> = [],
  refused_at_both: List<Exchange> = [],
  tallies: Both<Tally> = Both { legacy: Tally {}, new: Tally {} },
}

pub fn compare(script: Script) -> Comparison {
  var legacy = Hotel.open(script.rooms, script.opening, :legacy, script.ranking)
  var new = Hotel.open(script.rooms, script.opening, :reshuffling, script.ranking)
  var comparison = Comparison { ranking: script.ranking }
  for step in script.steps {
    day = new.today
    outcomes = Both { legacy: legacy.apply(step.operation), new: new.apply(step.operation) }
    comparison.tallies.legacy.add(step.operation, outcomes.legacy, day, legacy)
    comparison.tallies.new.add(step.operation, outcomes.new, day, new)

    exchange = Exchange { step, day, outcomes }
    if comparison.parting is none and legacy.rack.slips != new.rack.slips {
      comparison.parting = scene(exchange, legacy, new)
    }

    if is_refusal(outcomes.legacy.reply) != is_refusal(outcomes.new.reply) {
      if comparison.first_disagreement is none {
        comparison.first_disagreement = scene(exchange, legacy, new)
      }

      comparison.disagreements.push(exchange)
    } else if is_refusal(outcomes.new.reply) {
      comparison.refused_at_both.push(exchange)
    }
  }

  comparison
}

fn is_refusal(reply: Reply) -> Bool { reply is :refused(_) }

fn scene(exchange: Exchange, legacy: Hotel, new: Hotel) -> Scene {
  Scene { exchange, racks: Both { legacy: legacy.history(), new: new.history() } }
}

fn Tally.add(edit self, operation: Operation, outcome: Outcome, day: Night, hotel: Hotel) {
  @moves += outcome.moves.size
  match (operation, outcome.reply) {
    (_, :refused(:no_room)) => @refused_for_room += 1
    (_, :refused(:gave_up)) => @given_up += 1
    (_, :refused(_)) => {}
    (:book(_, _, _, _) | :walk_in(_, _, _), _) => @bookings += 1
    (:extend(_, _), _) => @extensions += 1
    (:repair(_, _, _), _) => @repairs += 1
    (_, :closed(report)) => {
      // The night was sold to just those who are still checked in after the close.
      @upgraded_nights += hotel.rack.slips.count(
        slip => slip.status == :in_house and hotel.rack.is_upgraded(slip)
      )
      gaps_ahead = gaps.count(hotel.rack, hotel.today)
      @nights.push(NightFigures { night: day, rooms_sold: report.rooms_sold, gaps_ahead })
    }
    else => {}
  }
}
