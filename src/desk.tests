// These tests call the real Python module. Day 0 is 1970-01-01.
fn day(number: Night) -> time.Date { time.Date.from_day_number(number) }

fn one_room() -> Desk {
  Desk.open([Room { number: "7", kind: "twin" }], day(0), :legacy)
}

fn Desk.ask(edit self, operation: Operation) -> Reply {
  @apply(operation, _ => panic("a legacy desk assigns its own rooms"))
}

test "a stay goes from booking to check-out" {
  var desk = one_room()
  expect desk.ask(:book("Ann", "twin", day(0), 1)) == :in_room("7")
  expect desk.ask(:check_in("Ann")) == :in_room("7")
  expect desk.ask(:close) == :closed(NightReport { rooms_sold: 1, no_shows: [], overdue: [] })

  ann = Slip { guest: "Ann", kind: "twin", room: 0, start: 0, end: 1, status: :in_house }
  expect desk.view(false) == View { today: 1, slips: [ann], dirty: [true] }
  expect desk.ask(:departures) == :checked_out(["Ann"])
  expect desk.ask(:clean("7")) == :done
  expect desk.view(false) == View { today: 1, slips: [], dirty: [false] }
  expect desk.view(true).slips == [Slip { ..ann, status: :departed }]
}

test "the module's refusals come back as replies" {
  var desk = one_room()
  expect desk.ask(:repair("7", day(1), 1)) == :done
  expect desk.ask(:book("Ann", "twin", day(0), 2)) == :refused(:no_room)
  expect desk.ask(:book("Ann", "twin", day(2), Int.max_value())) == :refused(:off_calendar)
  expect desk.ask(:cancel("Ann")) == :refused(:unknown_guest)
}

test "a search that gives up isn't reported as a full hotel, and changes nothing" {
  var desk = Desk.open([Room { number: "7", kind: "twin" }], day(0), :reshuffling)
  booking: Operation = :book("Ann", "twin", day(0), 1)
  expect desk.apply(booking, _ => (:gave_up, [])) == :refused(:gave_up)
  expect desk.apply(booking, _ => (:no_room, [])) == :refused(:no_room)
  expect desk.view(true).slips.is_empty()
}
