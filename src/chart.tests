import ./clashes { three_kinds }
import ./rack { Room }
import ./sketch { rack_of }

test "a week has a bar for each stay, and marks where it's told to" {
  expect draw(rack_of(["AAAb.#", "", "......ccc"]), 1, [(0, 3), (0, 4)]) == """
    1970-01  Fri 2    Sat 3    Sun 4    Mon 5    Tue 6    Wed 7    Thu 8
    1 twin   <A=============== -b------ .        #repair# .        .
                               ^^^^^^^^ ^^^^^^^^
    2 twin   .        .        .        .        .        .        .
    3 twin   .        .        .        .        .        -c-------------->

    """
}

test "long and wide names keep to their nights, and a chart stops with the calendar" {
  slips = [
    Slip {
      guest: "Featherstone",
      kind: "twin",
      room: 0,
      start: 2_932_894,
      end: 2_932_895,
      status: :departed,
    },
    Slip {
      guest: "山田",
      kind: "twin",
      room: 0,
      start: 2_932_895,
      end: 2_932_896,
      status: :expected,
    },
  ]
  rack = Rack.of([Room { number: "1", kind: "twin" }], slips) else panic("those don't clash")
  expect draw(rack, 2_932_894) == """
    9999-12  Wed 29   Thu 30   Fri 31
    1 twin   ~Feath…~ -山田--- .

    """
}

test "an upgraded stay keeps its + when its name is shortened, and when it began in another week" {
  stay = Slip {
    guest: "Featherstone",
    kind: "single",
    room: 0,
    start: 0,
    end: 2,
    status: :departed,
  }

  slips = [stay, Slip { ..stay, guest: "Dubois", start: 2, end: 3 }]
  rack = Rack.of([Room { number: "1", kind: "twin" }], slips, three_kinds)
    else panic("those don't clash")
  expect draw(rack, 1).contains("\n1 twin   <+Feat…~ ~+Dubo…~ .  ")
}

expect week_of(9, 3) == 3 and week_of(10, 3) == 10
expect day_label(0) == "Thu 1970-01-01"
