// These tests call the real Python module. Day 0 is 1970-01-01.
fn day(number: Night) -> time.Date { time.Date.from_day_number(number) }

fn one_room() -> Desk { Desk.open([Room { number: "7", kind: "twin" }], day(0)) }

test "a stay goes from booking to check-out" {
  var desk = one_room()
  expect desk.apply(:book("Ann", "twin", day(0), 1)) == :in_room("7")
  expect desk.apply(:check_in("Ann")) == :in_room("7")
  expect desk.apply(:close) == :closed(NightReport { rooms_sold: 1, no_shows: [], overdue: [] })

  ann = Slip { guest: "Ann", room: 0, start: 0, end: 1, status: :in_house }
  expect desk.view(false) == View { today: 1, slips: [ann], dirty: [true] }
  expect desk.apply(:departures) == :checked_out(["Ann"])
  expect desk.apply(:clean("7")) == :done
  expect desk.view(false) == View { today: 1, slips: [], dirty: [false] }
  expect desk.view(true).slips == [Slip { ..ann, status: :departed }]
}

test "the module's refusals come back as replies" {
  var desk = one_room()
  expect desk.apply(:repair("7", day(1), 1)) == :done
  expect desk.apply(:book("Ann", "twin", day(0), 2)) == :refused(:no_room)
  expect desk.apply(:book("Ann", "twin", day(2), Int.max_value())) == :refused(:off_calendar)
  expect desk.apply(:cancel("Ann")) == :refused(:unknown_guest)
}
