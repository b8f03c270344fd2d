// Which kinds of room are better than which, as a script's `upgrades` line ranks them.

// The kinds are lowest first. One that isn't listed neither gives nor gets upgrades.
pub data Ranking { kinds: List<Text> = [] }

pub fn Ranking.is_upgrade(self, from: Str, to: Str) -> Bool {
  @kinds.find_where(kind => kind == from) is some(low)
    and @kinds.find_where(kind => kind == to) is some(high)
    and low < high
}

pub fn Ranking.allows(self, booked: Str, given: Str) -> Bool {
  given == booked or @is_upgrade(booked, given)
}

// How many kinds are ranked below this one.
pub fn Ranking.rank(self, kind: Str) -> Size { @kinds.find_where(each => each == kind) else 0 }

// Going down is no steps.
pub fn Ranking.steps_up(self, from: Str, to: Str) -> Int {
  claim result >= 0 and (result > 0) == @is_upgrade(from, to)

  if @is_upgrade(from, to) { @rank(to) - @rank(from) } else { 0 }
}

pub fn Ranking.lists(self, kind: Str) -> Bool { @kinds.any(each => each == kind) }

// A run of kinds, by their ranks.
pub data Span { low: Int, high: Int }

pub fn Span.only(rank: Int) -> Span { Span { low: rank, high: rank } }
pub fn Span.has(self, rank: Int) -> Bool { @low <= rank <= @high }
pub fn Span.covers(self, other: Span) -> Bool { @low <= other.low and other.high <= @high }
