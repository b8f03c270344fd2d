// Puts a comparison into words, charts and tables.
import unicode
import ./chart
import ./comparison { Both, Comparison, Exchange, Scene, Tally }
import ./rack { Night, Rack, Slip }
import ./ranking { Ranking }
import ./transcript { describe }

pub fn text(comparison: Comparison, opening: Night) -> Text {
  var sections = List<Text>()
  if comparison.parting is some(parting) {
    sections.push("The desks first part ways at {show_scene(parting, opening)}")
    sections.push("{chart.legend(comparison.ranking)}  ^ differs\n")
    sections.append(disagreements(comparison, parting, opening))
  } else {
    sections.push("The desks never part ways.\n")
  }

  sections.append(listing("Refused at both desks", comparison.refused_at_both))
  if not comparison.tallies.new.nights.is_empty() { sections.push(nightly(comparison.tallies)) }
  sections.push(totals(comparison.tallies, comparison.ranking))
  sections.join("\n")
}

fn disagreements(comparison: Comparison, parting: Scene, opening: Night) -> List<Text> {
  first = comparison.first_disagreement
    else return ["Neither desk refuses anything that the other grants.\n"]

  var sections = List<Text>()
  if first.exchange.step.line != parting.exchange.step.line {
    sections.push("One first refuses what the other grants at {show_scene(first, opening)}")
  }

  sections + listing("Later disagreements", comparison.disagreements[1..])
}

// Returns one section, or none if there's nothing to list.
fn listing(heading: Str, exchanges: [Exchange]) -> List<Text> {
  if exchanges.is_empty() { return [] }
  ["{heading}:\n{exchanges.map(exchange => show_exchange(exchange)).join("")}"]
}

fn show_exchange(exchange: Exchange) -> Text {
  """
    line {exchange.step.line}, {chart.day_label(exchange.day)}: {exchange.step.text}
      Old desk: {describe(exchange.outcomes.legacy)}
      New desk: {describe(exchange.outcomes.new)}

    """
}

// Charts both racks for each week in which a difference begins, or the operation asked for a room.
fn show_scene(scene: Scene, opening: Night) -> Text {
  today = scene.exchange.day
  var nights = difference_starts(scene.racks, today)
  if first_night_asked_for(scene) is some(night) { nights.push(night) }
  var weeks = nights.map(night => chart.week_of(night, opening))
  weeks.sort()
  weeks.dedup()

  var shown = show_exchange(scene.exchange)
  for first in weeks {
    var marked = List<(Size, Night)>()
    for room in 0..scene.racks.new.rooms.size {
      for night in max(first, today)..first + 7 {
        if differ(scene.racks, room, night) { marked.push((room, night)) }
      }
    }

    shown.add("\nOld desk\n{chart.draw(scene.racks.legacy, first, marked)}")
    shown.add("\nNew desk\n{chart.draw(scene.racks.new, first, marked)}")
  }

  shown
}

fn first_night_asked_for(scene: Scene) -> Night? {
  match scene.exchange.step.operation {
    :book(_, _, start, _) | :repair(_, start, _) => start.day_number()
    // One desk has refused the extension, so it still has the stay as it was.
    :extend(guest, _) => (scene.racks.legacy.slips + scene.racks.new.slips)
      .filter(slip => slip.guest == guest and slip.status != :departed)
      .map(slip => slip.end)
      .min()
    :check_in(_) | :walk_in(_, _, _) => scene.exchange.day
    else => none
  }
}

// Returns the nights from `today` on when a room begins to differ. A stay may be years long, so
// this only looks where a slip starts or ends.
fn difference_starts(racks: Both<Rack>, today: Night) -> List<Night> {
  claim every room: Int, night: Night {
    if begins_to_differ(racks, room, night, today) { result.has(night) }
  }

  var nights = List<Night>()
  slips = racks.legacy.slips + racks.new.slips
  for done, slip in slips {
    invariant every seen in slips[..done] { has_its_edges(nights, racks, seen, today) }

    edges = [max(slip.start, today), max(slip.end, today)]
    for tried, night in edges {
      invariant every edge in edges[..tried] {
        if begins_to_differ(racks, slip.room, edge, today) { nights.has(edge) }
      }

      continues = night > today and differ(racks, slip.room, night - 1)
      if differ(racks, slip.room, night) and not continues { nights.push(night) }
    }
  }

  proof edges_are_enough(nights, racks, today)
  nights
}

spec fn begins_to_differ(racks: Both<Rack>, room: Int, night: Night, today: Night) -> Bool {
  night >= today
    and differ(racks, room, night)
    and (night == today or not differ(racks, room, night - 1))
}

// `nights` has each difference that begins where the slip starts or ends.
spec fn has_its_edges(nights: [Night], racks: Both<Rack>, slip: Slip, today: Night) -> Bool {
  every edge in [max(slip.start, today), max(slip.end, today)] {
    if begins_to_differ(racks, slip.room, edge, today) { nights.has(edge) }
  }
}

proof fn edges_are_enough(nights: [Night], racks: Both<Rack>, today: Night) {
  require every slip in racks.legacy.slips + racks.new.slips {
    has_its_edges(nights, racks, slip, today)
  }

  claim every room: Int, night: Night {
    if begins_to_differ(racks, room, night, today) { nights.has(night) }
  }
}

fn differ(racks: Both<Rack>, room: Int, night: Int) -> Bool {
  legacy = racks.legacy.slip_at(room, night)
  new = racks.new.slip_at(room, night)
  legacy?.guest != new?.guest or legacy?.status != new?.status
}

fn nightly(tallies: Both<Tally>) -> Text {
  var rows: List<List<Text>> = [["Night", "Sold, old", "Sold, new", "Gaps, old", "Gaps, new"]]
  for at, legacy in tallies.legacy.nights {
    new = tallies.new.nights[at]
    figures = [legacy.rooms_sold, new.rooms_sold, legacy.gaps_ahead, new.gaps_ahead]
    rows.push([chart.day_label(legacy.night)] + figures.map(figure => "{figure}"))
  }

  unicode.format_table(rows, [:left, :right, :right, :right, :right])
}

fn totals(tallies: Both<Tally>, ranking: Ranking) -> Text {
  var rows: List<List<Text>> = [
    ["Totals", "Old desk", "New desk"],
    total("Bookings taken", tallies, tally => tally.bookings),
    total("Extensions granted", tallies, tally => tally.extensions),
    total("Repairs scheduled", tallies, tally => tally.repairs),
    total("Refused for want of a room", tallies, tally => tally.refused_for_room),
  ]
  if tallies.new.given_up > 0 {
    rows.push(total("Refused as the search gave up", tallies, tally => tally.given_up))
  }

  rows.append([
    total("Moves before arrival", tallies, tally => tally.moves),
    total("Room nights sold", tallies, tally => tally.nights.sum(night => night.rooms_sold)),
  ])
  if not ranking.kinds.is_empty() {
    rows.push(total("Upgraded nights", tallies, tally => tally.upgraded_nights))
  }

  unicode.format_table(rows, [:left, :right, :right])
}

fn total(label: Str, tallies: Both<Tally>, figure: fn(Tally) -> Int) -> List<Text> {
  [label, "{figure(tallies.legacy)}", "{figure(tallies.new)}"]
}
