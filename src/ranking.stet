// Which kinds of room are better than which, as a script's `upgrades` line ranks them.

// The kinds are lowest first. One that isn't listed neither gives nor gets upgrades.
pub data Ranking { kinds: List<Text> = [] }

pub fn Ranking.is_upgrade(self, from: Str, to: Str) -> Bool {
  @kinds.find_where(kind => kind == from) is some(low)
    and @kinds.find_where(kind => kind == to) is some(high)
    and low < high
}

pub fn Ranking.allows(self, booked: Str, given: Str) -> Bool {
  given == booked or @is_upgrade(booked, given)
}
