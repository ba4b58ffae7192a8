// Lemmas for clearance.stet, and the terms that only its proofs use.
part of clearance

// A row of three tiles that are one above another, counted from the first of the middle one.
spec fn row_of(below: Bits, own: Bits, above: Bits, y: Int) -> u64 {
  if y < 0 {
    below.get(y + side) else 0
  } else if y < side {
    own[y]
  } else {
    above.get(y - side) else 0
  }
}

// The same for a cell of three rows that are side by side.
spec fn cell_of(left: u64, own: u64, right: u64, x: Int) -> Bool {
  if x < 0 {
    has_bit(left, x + side)
  } else if x < side {
    has_bit(own, x)
  } else {
    has_bit(right, x - side)
  }
}

spec fn along_y(below: Bits, own: Bits, above: Bits, y: Int, steps: Int) -> u64 {
  if steps <= 0 { return row_of(below, own, above, y) }
  along_y(below, own, above, y, steps - 1)
    & (row_of(below, own, above, y - steps) & row_of(below, own, above, y + steps))
}

spec fn along_x(left: u64, own: u64, right: u64, steps: Int) -> u64 {
  if steps <= 0 or steps > widest { return own }
  along_x(left, own, right, steps - 1) & on_both_sides(left, own, right, steps)
}

proof fn is_along_y(below: Bits, own: Bits, above: Bits, x: Int, y: Int, steps: Int) {
  require 0 <= x < side, steps >= 0
  decreases steps
  claim has_bit(along_y(below, own, above, y, steps), x)
    == every row in y - steps..y + steps + 1 { has_bit(row_of(below, own, above, row), x) }

  if steps > 0 { is_along_y(below, own, above, x, y, steps - 1) }
}

proof fn is_along_x(left: u64, own: u64, right: u64, x: Int, steps: Int) {
  require 0 <= x < side, 0 <= steps <= widest
  decreases steps
  claim has_bit(along_x(left, own, right, steps), x)
    == every column in x - steps..x + steps + 1 { cell_of(left, own, right, column) }

  if steps > 0 { is_along_x(left, own, right, x, steps - 1) }
}

// What `clear_along_y` gives for a row in one of the three columns of tiles.
spec fn in_column(around: Around, column: Int, y: Int, clearance: Int) -> u64 {
  require 0 <= column < 3

  along_y(around[column].free, around[column + 3].free, around[column + 6].free, y, clearance)
}

proof fn column_is_free(around: Around, clearance: Clearance, x: Int, y: Int) {
  require -side <= x < 2 * side, 0 <= y < side
  claim cell_of(
    in_column(around, 0, y, clearance),
    in_column(around, 1, y, clearance),
    in_column(around, 2, y, clearance),
    x,
  ) == is_free_along_y(around, clearance, x, y)

  at = x.floor_div(side) + 1
  (below, own, above) = (around[at].free, around[at + 3].free, around[at + 6].free)
  is_along_y(below, own, above, x.floor_mod(side), y, clearance)
  prove every row in y - clearance..y + clearance + 1 {
    is_free_at(around, x, row) == has_bit(row_of(below, own, above, row), x.floor_mod(side))
  }
}

proof fn square_is_free(around: Around, clearance: Clearance, slot: Slot) {
  spec (x, y) = (slot % side, slot / side)
  spec (left, own, right) = (
    in_column(around, 0, y, clearance),
    in_column(around, 1, y, clearance),
    in_column(around, 2, y, clearance),
  )
  claim has_bit(along_x(left, own, right, clearance), x) == is_clear(around, clearance, slot)

  is_along_x(left, own, right, x, clearance)
  prove every column in x - clearance..x + clearance + 1 {
    cell_of(left, own, right, column) == is_free_along_y(around, clearance, column, y)
  } by {
    column_is_free(around, clearance, column, y)
  }
}
