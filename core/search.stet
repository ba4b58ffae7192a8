// Finds the cells of a tile that are in each of several wedges. They're worked on side by side, a
// row of the tile at a time, so no branch depends on any one of them.
import masks
import ./tile { Bitmap, Key, side }
import ./wedge { Wedge, Wedges }

pub const wedges_at_once = 32

pub type Place = masks.Lane32

// This many wedges are one vector.
const lanes = 8

pub type Search {
  wedges: Wedges<wedges_at_once> = Wedges.new(),
  // For each wedge, a bit for each row that has cells in it. `cells` is only set for those rows.
  pub readonly rows: [u64; wedges_at_once] = [0; wedges_at_once],
  pub readonly cells: [[u64; wedges_at_once]; side] = [[0; wedges_at_once]; side],
}

pub inline fn Search.new() -> Search { Search {} }

pub inline fn Search.put(edit self, at: Place, wedge: Wedge) { @wedges.put(at, wedge) }

// Looks for the wanted cells in the first `count` wedges, and returns a bit for each that has any.
pub inline fn Search.run(edit self, count: Int, key: Key, wanted: Bitmap) -> u32 {
  require 0 <= count <= wedges_at_once

  for first in 0..count by lanes {
    at = first & (wedges_at_once - lanes)
    var left = [0.0; lanes]
    var right = [0.0; lanes]
    var left_slope = [0.0; lanes]
    var right_slope = [0.0; lanes]
    var columns = [u64(0); lanes], in_extent = [u64(0); lanes], rows = [u64(0); lanes]
    for k in 0..lanes {
      wedge = @wedges.get(at + k)
      (x, y) = wedge.corner_of(key)
      (one, other) = wedge.edges()
      (left[k], left_slope[k]) = (one.at(F64(y)) - F64(x), one.slope)
      (right[k], right_slope[k]) = (other.at(F64(y)) - F64(x), other.slope)
      columns[k] = bits_between(-x, i32(wedge.far_x) - x)
      in_extent[k] = bits_between(-y, i32(wedge.far_y) - y)
    }

    tile.each_bit(wanted.used_rows, y => {
      (row, bit, in_row) = (row_numbers[y], u64(1) << y, wanted.rows[y])
      var cells = [u64(0); lanes]
      for k in 0..lanes {
        inside = bits_from(left_slope[k].mul_add(row, left[k]))
          & ~bits_from(right_slope[k].mul_add(row, right[k]))
        cells[k] = inside & columns[k] & in_row
        rows[k] = if cells[k] != 0 { rows[k] | bit } else { rows[k] }
      }

      for k in 0..lanes { @cells[y][at + k] = cells[k] }
    })

    for k in 0..lanes { @rows[at + k] = rows[k] & in_extent[k] }
  }

  masks.bitmask_x32(k => @rows[k] != 0) & u32.wrap((u64(1) << count) - 1)
}

const row_numbers = count_rows()

fn count_rows() -> [F64; side] {
  var rows = [0.0; side]
  for row in 0..side { rows[row] = F64(row) }
  rows
}

inline fn bits_from(column: F64) -> u64 { bits_at_or_after(column.to_int_clamped(0, side)) }

inline fn bits_between(one: i32, other: i32) -> u64 {
  bits_at_or_after(max(min(one, other), 0)) & ~bits_at_or_after(max(max(one, other) + 1, 0))
}

inline fn bits_at_or_after(first: Int) -> u64 {
  require first >= 0

  if first < side { u64.max_value() <<% first } else { 0 }
}
