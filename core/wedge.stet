// The cells that beams from one place may cross, as a range of columns in each row.
import ./beam { Beam, Point, subcells }
import ./tile { Bitmap, Cell, Key, Slot, side }

// A side of a wedge, which is at column `start + slope * row`, counted from the laser's cell.
data Edge { start: F64, slope: F64 }

inline fn Edge.at(self, row: F64) -> F64 { @slope.mul_add(row, @start) }

// A rectangle of cells, counted from the laser's cell. It includes all four of these.
pub data Extent { left: i16, bottom: i16, right: i16, top: i16 }

// The cells within `extent` that are from the column that `left` is in, up to but not including the
// one that `right` is in.
//
// It only keeps the low bits of the laser's cell, which are enough to place a tile that it reaches.
pub type Wedge { origin_x: i16, origin_y: i16, extent: Extent, left: Edge, right: Edge }

// Returns exactly the cells that a beam crosses, including its last.
//
// The beam's test for a cell is on integers. Here it's solved for the column, with a half added so
// that the answer is at least 2^-24 from a whole number. Floats are far more exact than that.
pub inline fn Wedge.of_beam(ray: Beam) -> Wedge {
  (line, from, to) = (ray.line(), ray.from.cell(), ray.to.cell())
  (x, y) = (i16(to.x - from.x), i16(to.y - from.y))

  // A level beam is tilted by so little that both edges are beyond its ends.
  per_column = 1.0 / if line.per_column == 0 { 1e-6 } else { F64(line.per_column) }
  slope = F64(line.per_row) * per_column
  one = (F64(line.offset) + 0.5) * per_column + 1.0
  other = one - F64(line.width) * per_column
  Wedge {
    origin_x: i16.wrap(from.x),
    origin_y: i16.wrap(from.y),
    extent: Extent { left: min(x, 0), bottom: min(y, 0), right: max(x, 0), top: max(y, 0) },
    left: Edge { start: if one < other { one } else { other }, slope },
    right: Edge { start: if one < other { other } else { one }, slope },
  }
}

// How far a beam may be, in subcells, from where F32s put it. Rounding its ends accounts for 1, and
// the floats for under 5 at the longest range.
const slack = 8

// Returns at least the cells of beams that point between two directions and stay within `extent`.
// The directions are the x and y of unit vectors, which are both upward or both downward.
pub inline fn Wedge.between(
  from: Point,
  one: (F32, F32),
  other: (F32, F32),
  extent: Extent,
) -> Wedge {
  // These are the columns that each goes for a row away from the laser.
  (first, second) = (one.0 / at_least(one.1.abs(), 1e-7), other.0 / at_least(other.1.abs(), 1e-7))
  (leftward, rightward) = (F64(at_most(first, second)), F64(at_least(first, second)))
  sign = if one.1 < 0.0 { -1.0 } else { 1.0 }

  // Each edge is as far out as its direction gets anywhere in a row.
  margin = F64(slack) / F64(subcells)
  x = (F64(from.x & (subcells - 1)) + 0.5) / F64(subcells)
  to_middle = 0.5 - (F64(from.y & (subcells - 1)) + 0.5) / F64(subcells)
  left = x - margin + leftward * sign * to_middle - leftward.abs() * (0.5 + margin)
  right = x + margin + rightward * sign * to_middle + rightward.abs() * (0.5 + margin)
  Wedge {
    origin_x: i16.wrap(from.cell().x),
    origin_y: i16.wrap(from.cell().y),
    extent,
    left: Edge { start: left, slope: leftward * sign },
    right: Edge { start: right + 1.0, slope: rightward * sign },
  }
}

inline fn at_most(a: F32, b: F32) -> F32 {
  if a < b { a } else { b }
}

inline fn at_least(a: F32, b: F32) -> F32 {
  if a > b { a } else { b }
}

// Returns a tile's first cell, counted from the laser's.
pub inline fn Wedge.corner_of(self, key: Key) -> (i16, i16) {
  (i16.wrap(key.x *% side) -% @origin_x, i16.wrap(key.y *% side) -% @origin_y)
}

// Returns the slot that a single beam ends in, if that's in this tile.
pub inline fn Wedge.end_in(self, key: Key) -> Slot? {
  (corner_x, corner_y) = @corner_of(key)
  x = Int(@extent.left) + @extent.right - corner_x
  y = Int(@extent.bottom) + @extent.top - corner_y
  if 0 <= x < side and 0 <= y < side { y * side + x } else { none }
}

// Returns the first and last tiles of the rectangle around the wedge, given the laser's cell.
pub inline fn Wedge.corner_tiles(self, origin: Cell) -> (Key, Key) {
  (
    tile.key_of(Cell { x: origin.x + @extent.left, y: origin.y + @extent.bottom }),
    tile.key_of(Cell { x: origin.x + @extent.right, y: origin.y + @extent.top }),
  )
}

// Visits each tile that has any of the wedge's cells, given the laser's cell.
pub inline fn Wedge.each_tile(self, origin: Cell, visit: fn(Key)) {
  (low, high) = @corner_tiles(origin)
  for y in low.y..=high.y {
    bottom = F64(max(y * side - origin.y, Int(@extent.bottom)))
    top = F64(min(y * side + side - 1 - origin.y, Int(@extent.top)))
    first = column_at(@left.at(if @left.slope < 0.0 { top } else { bottom }))
    end = column_at(@right.at(if @right.slope < 0.0 { bottom } else { top }))
    from = tile.key_of(Cell { x: origin.x + first, y: 0 })
    to = tile.key_of(Cell { x: origin.x + end - 1, y: 0 })
    for x in max(from.x, low.x)..=min(to.x, high.x) { visit(Key { x, y }) }
  }
}

// No beam goes further than this, so a column that's beyond it needn't be exact.
const beyond_reach = 1 << 15

inline fn column_at(x: F64) -> Int {
  (x + F64(beyond_reach)).to_int_clamped(0, 2 * beyond_reach) - beyond_reach
}

// This many rows are worked on at once, as one vector.
const band = 8

// Finds which of a tile's `wanted` cells are in the wedge. It returns a bit for each row that has
// any, and sets those rows of `found`.
pub inline fn Wedge.find(self, key: Key, wanted: Bitmap, edit found: [u64; side]) -> u64 {
  (corner_x, corner_y) = @corner_of(key)
  (x, y) = (Int(corner_x), Int(corner_y))
  rows = wanted.used_rows & bits_between(@extent.bottom - y, @extent.top - y)
  columns = wanted.used_columns & bits_between(@extent.left - x, @extent.right - x)
  if (rows == 0) | (columns == 0) { return 0 }

  left = Edge { start: @left.at(F64(y)) - F64(x), slope: @left.slope }
  right = Edge { start: @right.at(F64(y)) - F64(x), slope: @right.slope }
  var waiting = rows, rows_found: u64 = 0
  while waiting != 0 {
    first = waiting.trailing_zeros() & (side - band)
    waiting &= ~(u64(0xff) <<% first)

    var cells = [u64(0); band]
    for k in 0..band {
      row = row_numbers[first + k]
      inside = bits_from(left.at(row)) & ~bits_from(right.at(row))
      cells[k] = wanted.rows[first + k] & columns & inside
    }

    var any: u8 = 0
    for k in 0..band {
      any |= if cells[k] != 0 { u8(1) << k } else { 0 }
    }

    for k in 0..band { found[first + k] = cells[k] }
    rows_found |= u64(any) <<% first
  }

  rows_found & rows
}

const row_numbers = count_rows()

fn count_rows() -> [F64; side] {
  var rows = [0.0; side]
  for row in 0..side { rows[row] = F64(row) }
  rows
}

inline fn bits_from(column: F64) -> u64 { bits_at_or_after(column.to_int_clamped(0, side)) }

inline fn bits_between(first: Int, last: Int) -> u64 {
  bits_at_or_after(max(first, 0)) & ~bits_at_or_after(max(last + 1, 0))
}

inline fn bits_at_or_after(first: Int) -> u64 {
  require first >= 0

  if first < side { u64.max_value() <<% first } else { 0 }
}
