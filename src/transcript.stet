// Runs a script at one desk, and tells what happened.
import ./chart
import ./desk { Assigner, Reply }
import ./hotel { Hotel, Outcome }
import ./script { Script }

fn describe_reply(reply: Reply) -> Text {
  match reply {
    :done => "done"
    :in_room(number) => "room {number}"
    :checked_out(guests) => if guests.is_empty() {
      "nobody is due out"
    } else {
      "{guests.join(", ")} left"
    }
    :refused(reason) => "refused, as {reason.message}"
    :closed(report) => {
      var text = "{report.rooms_sold.with_noun("room", "rooms")} sold"
      if not report.no_shows.is_empty() { text.add("; no-shows: {report.no_shows.join(", ")}") }
      if not report.overdue.is_empty() {
        text.add("; checked out late: {report.overdue.join(", ")}")
      }

      text
    }
  }
}

fn upgrade_note(is_upgrade: Bool) -> Str {
  if is_upgrade { " (upgrade)" } else { "" }
}

pub fn describe(outcome: Outcome) -> Text {
  reply = describe_reply(outcome.reply) + upgrade_note(outcome.is_upgrade)
  if outcome.moves.is_empty() { return reply }
  moves = outcome.moves.map(
    move => "{move.guest} from {move.from} to {move.to}{upgrade_note(move.is_upgrade)}"
  )
  "{reply}; moved {moves.join(", ")}"
}

// Lists each operation with its answer, and then charts each week that the hotel has reached.
pub fn run(script: Script, assigner: Assigner) -> Text {
  var hotel = Hotel.open(script.rooms, script.opening, assigner, script.ranking)
  var text = ""
  var is_new_day = true
  for step in script.steps {
    if is_new_day { text.add("{chart.day_label(hotel.today)}\n") }
    outcome = hotel.apply(step.operation)
    text.add("  {step.text}: {describe(outcome)}\n")
    is_new_day = outcome.reply is :closed(_)
  }

  history = hotel.history()
  for first in script.opening.day_number()..=hotel.today by 7 {
    text.add("\n{chart.draw(history, first)}")
  }

  text + "\nRooms to clean: {dirty_rooms(hotel)}\n{chart.legend(script.ranking)}\n"
}

pub fn dirty_rooms(hotel: Hotel) -> Text {
  var numbers = List<Text>()
  for at, room in hotel.rack.rooms {
    if hotel.dirty[at] { numbers.push(room.number) }
  }

  if numbers.is_empty() { "none" } else { numbers.join(" ") }
}
