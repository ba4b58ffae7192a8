// The cells that beams from one place may cross, as a range of columns in each row.
import ./beam { Beam }
import ./tile { Bitmap, Bounds, Cell, Key, side }

// A side of a wedge, which is at column `start + slope * row`, counted from the laser's cell.
data Edge { start: F64, slope: F64 }

inline fn Edge.at(self, row: F64) -> F64 { @slope.mul_add(row, @start) }

// The cells within `bounds` that are from the column that `left` is in, up to but not including the
// one that `right` is in.
pub type Wedge { origin: Cell, bounds: Bounds, left: Edge, right: Edge }

// Returns exactly the cells that a beam crosses, including its last.
//
// The beam's test for a cell is on integers. Here it's solved for the column, with a half added so
// that the answer is at least 2^-24 from a whole number. Floats are far more exact than that.
pub inline fn Wedge.of_beam(ray: Beam) -> Wedge {
  line = ray.line()
  origin = ray.from.cell()

  // A level beam is tilted by so little that both edges are beyond its ends.
  per_column = 1.0 / if line.per_column == 0 { 1e-6 } else { F64(line.per_column) }
  slope = F64(line.per_row) * per_column
  one = (F64(line.offset) + 0.5) * per_column + 1.0
  other = one - F64(line.width) * per_column
  Wedge {
    origin,
    bounds: tile.around(origin, ray.to.cell()),
    left: Edge { start: if one < other { one } else { other }, slope },
    right: Edge { start: if one < other { other } else { one }, slope },
  }
}

// Visits each tile that has any of the wedge's cells.
pub inline fn Wedge.each_tile(self, visit: fn(Key)) {
  Bounds { low, high } = @bounds
  for y in tile.key_of(low).y..=tile.key_of(high).y {
    bottom = F64(max(y * side, low.y) - @origin.y)
    top = F64(min(y * side + side - 1, high.y) - @origin.y)
    first = @left.at(if @left.slope < 0.0 { top } else { bottom }).floor().to_int_clamped()
    end = @right.at(if @right.slope < 0.0 { bottom } else { top }).floor().to_int_clamped()
    from = Cell { x: max(@origin.x + first, low.x), y: 0 }
    to = Cell { x: min(@origin.x + end - 1, high.x), y: 0 }
    for x in tile.key_of(from).x..=tile.key_of(to).x { visit(Key { x, y }) }
  }
}

// This many rows are worked on at once, as one vector.
const band = 8

// Finds which of a tile's `wanted` cells are in the wedge. It returns a bit for each row that has
// any, and sets those rows of `found`.
pub inline fn Wedge.find(self, key: Key, wanted: Bitmap, edit found: [u64; side]) -> u64 {
  corner = key.cell(0)
  rows = wanted.used_rows & bits_between(@bounds.low.y - corner.y, @bounds.high.y - corner.y)
  columns = wanted.used_columns & bits_between(@bounds.low.x - corner.x, @bounds.high.x - corner.x)
  if (rows == 0) | (columns == 0) { return 0 }

  (x, y) = (F64(corner.x - @origin.x), F64(corner.y - @origin.y))
  left = Edge { start: @left.at(y) - x, slope: @left.slope }
  right = Edge { start: @right.at(y) - x, slope: @right.slope }
  var waiting = rows, rows_found: u64 = 0
  while waiting != 0 {
    first = waiting.trailing_zeros() & (side - band)
    waiting &= ~(u64(0xff) <<% first)

    var cells = [u64(0); band]
    for k in 0..band {
      row = row_numbers[first + k]
      inside = bits_from(left.at(row)) & ~bits_from(right.at(row))
      cells[k] = wanted.rows[first + k] & columns & inside
    }

    var any: u8 = 0
    for k in 0..band {
      any |= if cells[k] != 0 { u8(1) << k } else { 0 }
    }

    for k in 0..band { found[first + k] = cells[k] }
    rows_found |= u64(any) <<% first
  }

  rows_found & rows
}

const row_numbers = count_rows()

fn count_rows() -> [F64; side] {
  var rows = [0.0; side]
  for row in 0..side { rows[row] = F64(row) }
  rows
}

inline fn bits_from(column: F64) -> u64 { bits_at_or_after(column.to_int_clamped(0, side)) }

inline fn bits_between(first: Int, last: Int) -> u64 {
  bits_at_or_after(max(first, 0)) & ~bits_at_or_after(max(last + 1, 0))
}

inline fn bits_at_or_after(first: Int) -> u64 {
  require first >= 0

  if first < side { u64.max_value() <<% first } else { 0 }
}
