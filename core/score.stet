// Occupancy scores, and the add-and-clamp functions that beams apply to them.
//
// Clamping makes the order of beams matter, so their effects can't simply be summed. But two
// add-and-clamp functions in a row are again one add-and-clamp function. Any stretch of a cell's
// history therefore fits in four bytes, and can be worked out without knowing what came before it.

part score/plain

// What a map stores for a cell: a score, or `unknown` if no beam has reached it.
pub const unknown: i8 = -128

// How beams change scores, and what the scores mean. A cell starts at 0 when it's first reached.
// By default a hit outweighs five misses, so that beams which graze a wall don't wear it away.
pub data Scoring {
  // A beam adds `hit` to the cell that echoed, and subtracts `miss` from each cell that it crosses.
  hit: i8 where it > 0 = 20,
  miss: i8 where it > 0 = 4,
  lowest: i8 where -127 <= it < 0 = -40,
  highest: i8 where it > 0 = 100,
  // A score between these two is neither free nor occupied.
  free_at: i8 where it < 0 = -20,
  occupied_at: i8 where it > 0 = 40,
} where lowest <= free_at and occupied_at <= highest

pub type State = unknown | free | uncertain | occupied

internal inline fn Scoring.state_of(self, cell: i8) -> State {
  claim (result is :unknown) == (cell == unknown)
  claim if result is :occupied { cell > 0 }

  if cell == unknown { return :unknown }
  if cell <= @free_at { :free } else if cell >= @occupied_at { :occupied } else { :uncertain }
}

// No two scores are further apart than this, so adding more has no further effect.
const full_swing = 255

// The function `score => (score + add).clamp(low, high)`. `add` has room for that of any Tail.
pub data Update { add: i16 where -full_swing <= it <= 2 * full_swing, low: i8, high: i8 }

// The update of a cell that no beam reached. Only such an update has `unknown` as its `low`.
pub const unchanged = Update { add: 0, low: unknown, high: 127 }

// Returns a cell's new value. An unknown cell starts from 0, unless no beam reached it.
pub inline fn Update.apply(self, cell: i8) -> i8 {
  @add_and_clamp(if (cell == unknown) & (@low != unknown) { 0 } else { cell })
}

inline fn Update.add_and_clamp(self, score: i8) -> i8 {
  i8(min(max(i16(score) + @add, i16(@low)), i16(@high)))
}

// A cell's update for the end of a stretch, which is worked out from the last beam backward.
//
// Bounds make a cell forget. After enough hits or misses its score no longer depends on what it was
// before them, so the update is *settled*, and earlier beams needn't be looked at.
//
// It's for a cell whose score is at most some `ceiling`. Before clamping, it takes that score to
// `room` above `low`, so it's settled exactly when `room` is 0.
pub data Tail { room: u8, low: i8, high: i8 }

// The distance between two scores fits a byte, but not a signed one.
pub inline fn Tail.empty(scoring: Scoring, ceiling: i8) -> Tail {
  Tail { room: u8.wrap(ceiling -% scoring.lowest), low: scoring.lowest, high: scoring.highest }
}

pub inline fn Tail.with_earlier_misses(self, scoring: Scoring, count: u8) -> Tail {
  Tail { ..self, room: u8(max(Int(@room) - Int(count) * Int(scoring.miss), 0)) }
}

// The ceiling of a cell that's hit has to be the highest score.
pub inline fn Tail.with_earlier_hit(self, scoring: Scoring) -> Tail {
  swing = Int(scoring.highest) - Int(scoring.lowest)
  raised = Int(@room) + Int(scoring.hit)
  high = min(Int(@high), Int(@low) + Int(@room))
  low = min(Int(@low) + max(raised - swing, 0), high)
  Tail { room: if low == high { 0 } else { u8(min(raised, swing)) }, low: i8(low), high: i8(high) }
}

pub inline fn Tail.update(self, scoring: Scoring, ceiling: i8) -> Update {
  empty = Tail.empty(scoring, ceiling)
  is_empty = (@room == empty.room) & (@low == empty.low) & (@high == empty.high)
  Update {
    add: i16(@room) + i16(@low) - i16(ceiling),
    low: if is_empty { unchanged.low } else { @low },
    high: @high,
  }
}
