// The cells that beams from one place may cross, as a range of columns in each row.
import masks
import ./beam { Beam, Point, subcells }
import ./tile { Bitmap, Cell, Key, Slot, side }

// A side of a wedge, which is at column `start + slope * row`, counted from the laser's cell.
data Edge { start: F64, slope: F64 }

inline fn Edge.at(self, row: F64) -> F64 { @slope.mul_add(row, @start) }

// A rectangle of cells, counted from the laser's cell. It includes all four of these.
pub data Extent { left: i16, bottom: i16, right: i16, top: i16 }

// The cells within `extent` that are from the column that `left` is in, up to but not including the
// one that `right` is in.
//
// It only keeps the low bits of the laser's cell, which are enough to place a tile that it reaches.
pub type Wedge { origin_x: i16, origin_y: i16, extent: Extent, left: Edge, right: Edge }

// Returns exactly the cells that a beam crosses, including its last.
//
// The beam's test for a cell is on integers. Here it's solved for the column, with a half added so
// that the answer is at least 2^-24 from a whole number. Floats are far more exact than that.
pub inline fn Wedge.of_beam(ray: Beam) -> Wedge {
  (line, from, to) = (ray.line(), ray.from.cell(), ray.to.cell())
  (x, y) = (i16(to.x - from.x), i16(to.y - from.y))

  // A level beam is tilted by so little that both edges are beyond its ends.
  per_column = 1.0 / if line.per_column == 0 { 1e-6 } else { F64(line.per_column) }
  slope = F64(line.per_row) * per_column
  one = (F64(line.offset) + 0.5) * per_column + 1.0
  other = one - F64(line.width) * per_column
  Wedge {
    origin_x: i16.wrap(from.x),
    origin_y: i16.wrap(from.y),
    extent: Extent { left: min(x, 0), bottom: min(y, 0), right: max(x, 0), top: max(y, 0) },
    left: Edge { start: if one < other { one } else { other }, slope },
    right: Edge { start: if one < other { other } else { one }, slope },
  }
}

// How far a beam may be, in subcells, from where F32s put it. Rounding its ends accounts for 1, and
// the floats for under 5 at the longest range.
const slack = 8

// Returns at least the cells of beams that point between two directions and stay within `extent`.
// The directions are the x and y of unit vectors, which are both upward or both downward.
pub inline fn Wedge.between(
  from: Point,
  one: (F32, F32),
  other: (F32, F32),
  extent: Extent,
) -> Wedge {
  // These are the columns that each goes for a row away from the laser.
  (first, second) = (one.0 / at_least(one.1.abs(), 1e-7), other.0 / at_least(other.1.abs(), 1e-7))
  (leftward, rightward) = (F64(at_most(first, second)), F64(at_least(first, second)))
  sign = if one.1 < 0.0 { -1.0 } else { 1.0 }

  // Each edge is as far out as its direction gets anywhere in a row.
  margin = F64(slack) / F64(subcells)
  x = (F64(from.x & (subcells - 1)) + 0.5) / F64(subcells)
  to_middle = 0.5 - (F64(from.y & (subcells - 1)) + 0.5) / F64(subcells)
  left = x - margin + leftward * sign * to_middle - leftward.abs() * (0.5 + margin)
  right = x + margin + rightward * sign * to_middle + rightward.abs() * (0.5 + margin)
  Wedge {
    origin_x: i16.wrap(from.cell().x),
    origin_y: i16.wrap(from.cell().y),
    extent,
    left: Edge { start: left, slope: leftward * sign },
    right: Edge { start: right + 1.0, slope: rightward * sign },
  }
}

inline fn at_most(a: F32, b: F32) -> F32 {
  if a < b { a } else { b }
}

inline fn at_least(a: F32, b: F32) -> F32 {
  if a > b { a } else { b }
}

// Returns a tile's first cell, counted from the laser's.
pub inline fn Wedge.corner_of(self, key: Key) -> (i16, i16) {
  (i16.wrap(key.x *% side) -% @origin_x, i16.wrap(key.y *% side) -% @origin_y)
}

// Returns the slot that a single beam ends in, if that's in this tile.
pub inline fn Wedge.end_in(self, key: Key) -> Slot? {
  (corner_x, corner_y) = @corner_of(key)
  x = Int(@extent.left) + @extent.right - corner_x
  y = Int(@extent.bottom) + @extent.top - corner_y
  if 0 <= x < side and 0 <= y < side { y * side + x } else { none }
}

// Returns the first and last tiles of the rectangle around the wedge, given the laser's cell.
pub inline fn Wedge.corner_tiles(self, origin: Cell) -> (Key, Key) {
  (
    tile.key_of(Cell { x: origin.x + @extent.left, y: origin.y + @extent.bottom }),
    tile.key_of(Cell { x: origin.x + @extent.right, y: origin.y + @extent.top }),
  )
}

// Visits each tile that has any of the wedge's cells, given the laser's cell.
pub inline fn Wedge.each_tile(self, origin: Cell, visit: fn(Key)) {
  (low, high) = @corner_tiles(origin)
  for y in low.y..=high.y {
    bottom = F64(max(y * side - origin.y, Int(@extent.bottom)))
    top = F64(min(y * side + side - 1 - origin.y, Int(@extent.top)))
    first = column_at(@left.at(if @left.slope < 0.0 { top } else { bottom }))
    end = column_at(@right.at(if @right.slope < 0.0 { bottom } else { top }))
    from = tile.key_of(Cell { x: origin.x + first, y: 0 })
    to = tile.key_of(Cell { x: origin.x + end - 1, y: 0 })
    for x in max(from.x, low.x)..=min(to.x, high.x) { visit(Key { x, y }) }
  }
}

// No beam goes further than this, so a column that's beyond it needn't be exact.
const beyond_reach = 1 << 15

inline fn column_at(x: F64) -> Int {
  (x + F64(beyond_reach)).to_int_clamped(0, 2 * beyond_reach) - beyond_reach
}

pub const wedges_at_once = 32

pub type Place = masks.Lane32

// This many wedges are one vector.
const lanes = 8

// Finds the cells of a tile that are in each of some wedges. They're worked on side by side, a row
// of the tile at a time, so there's no branch that depends on any one of them.
pub type Search {
  origin_x: [i16; wedges_at_once] = [0; wedges_at_once],
  origin_y: [i16; wedges_at_once] = [0; wedges_at_once],
  lefts: [i16; wedges_at_once] = [0; wedges_at_once],
  bottoms: [i16; wedges_at_once] = [0; wedges_at_once],
  rights: [i16; wedges_at_once] = [0; wedges_at_once],
  tops: [i16; wedges_at_once] = [0; wedges_at_once],
  left_starts: [F64; wedges_at_once] = [0.0; wedges_at_once],
  left_slopes: [F64; wedges_at_once] = [0.0; wedges_at_once],
  right_starts: [F64; wedges_at_once] = [0.0; wedges_at_once],
  right_slopes: [F64; wedges_at_once] = [0.0; wedges_at_once],
  // For each wedge, a bit for each row that has cells in it. `cells` is only set for those rows.
  pub readonly rows: [u64; wedges_at_once] = [0; wedges_at_once],
  pub readonly cells: [[u64; wedges_at_once]; side] = [[0; wedges_at_once]; side],
}

pub inline fn Search.new() -> Search { Search {} }

pub inline fn Search.put(edit self, at: Place, wedge: Wedge) {
  (@origin_x[at], @origin_y[at]) = (wedge.origin_x, wedge.origin_y)
  (@lefts[at], @bottoms[at]) = (wedge.extent.left, wedge.extent.bottom)
  (@rights[at], @tops[at]) = (wedge.extent.right, wedge.extent.top)
  (@left_starts[at], @left_slopes[at]) = (wedge.left.start, wedge.left.slope)
  (@right_starts[at], @right_slopes[at]) = (wedge.right.start, wedge.right.slope)
}

// Looks for the wanted cells in the first `count` wedges, and returns a bit for each that has any.
pub inline fn Search.run(edit self, count: Int, key: Key, wanted: Bitmap) -> u32 {
  require 0 <= count <= wedges_at_once

  (corner_x, corner_y) = (i16.wrap(key.x *% side), i16.wrap(key.y *% side))
  for first in 0..count by lanes {
    at = first & (wedges_at_once - lanes)
    var left = [0.0; lanes]
    var right = [0.0; lanes]
    var left_slope = [0.0; lanes]
    var right_slope = [0.0; lanes]
    var columns = [u64(0); lanes], in_extent = [u64(0); lanes], rows = [u64(0); lanes]
    for k in 0..lanes {
      (x, y) = (i32(corner_x -% @origin_x[at + k]), i32(corner_y -% @origin_y[at + k]))
      (left_slope[k], right_slope[k]) = (@left_slopes[at + k], @right_slopes[at + k])
      left[k] = left_slope[k].mul_add(F64(y), @left_starts[at + k]) - F64(x)
      right[k] = right_slope[k].mul_add(F64(y), @right_starts[at + k]) - F64(x)
      columns[k] = bits_between(i32(@lefts[at + k]) - x, i32(@rights[at + k]) - x)
      in_extent[k] = bits_between(i32(@bottoms[at + k]) - y, i32(@tops[at + k]) - y)
    }

    tile.each_bit(wanted.used_rows, y => {
      (row, bit, in_row) = (row_numbers[y], u64(1) << y, wanted.rows[y])
      var cells = [u64(0); lanes]
      for k in 0..lanes {
        inside = bits_from(left_slope[k].mul_add(row, left[k]))
          & ~bits_from(right_slope[k].mul_add(row, right[k]))
        cells[k] = inside & columns[k] & in_row
        rows[k] = if cells[k] != 0 { rows[k] | bit } else { rows[k] }
      }

      for k in 0..lanes { @cells[y][at + k] = cells[k] }
    })

    for k in 0..lanes { @rows[at + k] = rows[k] & in_extent[k] }
  }

  masks.bitmask_x32(k => @rows[k] != 0) & u32.wrap((u64(1) << count) - 1)
}

const row_numbers = count_rows()

fn count_rows() -> [F64; side] {
  var rows = [0.0; side]
  for row in 0..side { rows[row] = F64(row) }
  rows
}

inline fn bits_from(column: F64) -> u64 { bits_at_or_after(column.to_int_clamped(0, side)) }

inline fn bits_between(first: i32, last: i32) -> u64 {
  bits_at_or_after(max(first, 0)) & ~bits_at_or_after(max(last +% 1, 0))
}

inline fn bits_at_or_after(first: Int) -> u64 {
  require first >= 0

  if first < side { u64.max_value() <<% first } else { 0 }
}
