// Counts how often each cell of a tile has gone between free and occupied.
import ./score { Scoring }
import ./tile { Slot }

// For each cell, the side that a check last found it on, and the changes so far. A side is -1 for
// free, 1 for occupied and 0 for neither, so that whole rows can be compared at once.
pub type Tally {
  sides: [i8; tile.area] = [0; tile.area],
  changes: [u32; tile.area] = [0; tile.area],
}

pub fn Tally.new() -> Tally { Tally {} }

// Checks every cell. One that's neither free nor occupied keeps its side, so a score that wavers
// around one threshold never counts as changing.
pub simd fn Tally.check(edit self, scoring: Scoring, cells: [i8; tile.area]) {
  for slot in 0..tile.area {
    side = side_of(scoring, cells[slot])
    @changes[slot] += u32(is_change(@sides[slot], side))
    @sides[slot] = if side == 0 { @sides[slot] } else { side }
  }
}

// Returns the count that one cell would have after another check.
pub inline fn Tally.changes_with(self, scoring: Scoring, slot: Slot, cell: i8) -> Int {
  Int(@changes[slot]) + Int(is_change(@sides[slot], side_of(scoring, cell)))
}

// Whether any check found the cell free, or another one would.
pub fn Tally.was_free_with(self, scoring: Scoring, slot: Slot, cell: i8) -> Bool {
  @changes[slot] > 0 or @sides[slot] == -1 or side_of(scoring, cell) == -1
}

inline fn side_of(scoring: Scoring, cell: i8) -> i8 {
  claim result == match scoring.state_of(cell) {
    :free => -1
    :occupied => 1
    :unknown | :uncertain => 0
  }

  i8(cell >= scoring.occupied_at) - i8((cell <= scoring.free_at) & (cell != score.unknown))
}

inline fn is_change(before: i8, now: i8) -> Bool { (before != 0) & (now != 0) & (before != now) }
