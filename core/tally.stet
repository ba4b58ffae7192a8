// Counts how often each cell of a tile has gone between free and occupied.
import masks
import cpu/simd512
import ./score { Scoring }
import ./tile { Bits, Slot, area, side }

// The cells that a check last found free or occupied, and the changes so far. Those are in binary,
// with a bitmap for each digit, lowest first. So a tile where nothing changes has none.
pub type Tally { free: Bits = [0; side], occupied: Bits = [0; side], digits: List<Box<Bits>> = [] }

pub fn Tally.new() -> Tally { Tally {} }

// Checks every cell. One that's neither free nor occupied keeps its side, so a score that wavers
// around one threshold never counts as changing.
pub simd fn Tally.check(edit self, scoring: Scoring, cells: [i8; area]) {
  simd512.enable()
  var free = [u64(0); side], occupied = [u64(0); side], carry = [u64(0); side]
  for y in 0..side {
    free[y] = masks.bitmask_x64(x => is_free(scoring, cells[y * side + x]))
    occupied[y] = masks.bitmask_x64(x => is_occupied(scoring, cells[y * side + x]))
  }

  for y in 0..side {
    carry[y] = (free[y] & @occupied[y]) | (occupied[y] & @free[y])
    @free[y] = free[y] | (@free[y] & ~occupied[y])
    @occupied[y] = occupied[y] | (@occupied[y] & ~free[y])
  }

  for edit digit in @digits {
    if is_empty(carry) { return }
    for y in 0..side {
      (digit.value[y], carry[y]) = (digit.value[y] ^ carry[y], digit.value[y] & carry[y])
    }
  }

  if not is_empty(carry) { @digits.push(Box.of(carry)) }
}

// Returns the count that one cell would have after another check.
pub inline fn Tally.changes_with(self, scoring: Scoring, slot: Slot, cell: i8) -> Int {
  is_change = (has(@free, slot) and is_occupied(scoring, cell))
    or (has(@occupied, slot) and is_free(scoring, cell))
  @changes(slot) + Int(is_change)
}

// Whether any check found the cell free, or another one would.
pub fn Tally.was_free_with(self, scoring: Scoring, slot: Slot, cell: i8) -> Bool {
  has(@free, slot) or is_free(scoring, cell) or @changes(slot) > 0
}

// Returns the cells that would have changed at all after another check.
pub simd fn Tally.changed_with(self, scoring: Scoring, cells: [i8; area]) -> Bits {
  var changed = [u64(0); side]
  for y in 0..side {
    changed[y] = (@occupied[y] & masks.bitmask_x64(x => is_free(scoring, cells[y * side + x])))
      | (@free[y] & masks.bitmask_x64(x => is_occupied(scoring, cells[y * side + x])))
  }

  for digit in @digits {
    for y in 0..side { changed[y] |= digit.value[y] }
  }

  changed
}

fn Tally.changes(self, slot: Slot) -> Int {
  var count = 0
  for digit in reverse @digits { count = 2 * count + Int(has(digit.value, slot)) }
  count
}

inline fn is_free(scoring: Scoring, cell: i8) -> Bool {
  claim result == (scoring.state_of(cell) is :free)

  (cell <= scoring.free_at) & (cell != score.unknown)
}

inline fn is_occupied(scoring: Scoring, cell: i8) -> Bool {
  claim result == (scoring.state_of(cell) is :occupied)

  cell >= scoring.occupied_at
}

inline fn has(bits: Bits, slot: Slot) -> Bool { (bits[slot / side] >> (slot % side)) & 1 != 0 }

inline fn is_empty(bits: Bits) -> Bool {
  var any: u64 = 0
  for row in bits { any |= row }
  any == 0
}
