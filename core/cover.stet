// Finds the tiles that 16 wedges from one laser reach. They're worked on side by side, a row of
// tiles at a time.
import masks
import ./block { lanes }
import ./tile { Key, side, side_bits }
import ./wedge { Wedges }

// Visits each tile that has cells of the first `count` wedges, with a bit for each of those that
// reaches it. A tile's key is counted from the laser's tile. Some calls have no bits.
pub inline fn each_tile(wedges: Wedges<lanes>, count: Int, visit: fn(Key, u16)) {
  require 0 < count <= lanes

  // Columns and rows are counted from the first cell of the laser's tile.
  (x, y) = wedges.get(0).cell_in_tile()
  var left = [0.0; lanes]
  var left_slope = [0.0; lanes]
  var right = [0.0; lanes]
  var right_slope = [0.0; lanes]
  var low_x = [i32(0); lanes]
  var high_x = [i32(0); lanes]
  var low_y = [i32(0); lanes]
  var high_y = [i32(0); lanes]
  for k in 0..lanes {
    wedge = wedges.get(k)
    (one, other) = wedge.edges()
    (left[k], left_slope[k]) = (one.start + F64(x + beyond_reach), one.slope)
    (right[k], right_slope[k]) = (other.start + F64(x + beyond_reach - 1), other.slope)
    (low_x[k], high_x[k]) = (x + min(wedge.far_x, 0), x + max(wedge.far_x, 0))
    (low_y[k], high_y[k]) = (y + min(wedge.far_y, 0), y + max(wedge.far_y, 0))
  }

  var bottom: i32 = 0, top: i32 = 0
  for k in 0..lanes {
    (low_y[k], high_y[k]) = if k < count {
      (low_y[k], high_y[k])
    } else {
      (beyond_reach, -beyond_reach)
    }

    (bottom, top) = (min(bottom, low_y[k]), max(top, high_y[k]))
  }

  for row in Int(bottom >> side_bits)..=Int(top >> side_bits) {
    // Each wedge's first and last tiles in this row.
    var firsts = [i32(0); lanes], lasts = [i32(0); lanes]
    for k in 0..lanes {
      below = max(i32.wrap(row * side), low_y[k])
      above = min(i32.wrap(row * side + side - 1), high_y[k])
      first = column_at(
        left_slope[k].mul_add(F64((if left_slope[k] < 0.0 { above } else { below }) -% y), left[k])
      )
      last = column_at(
        right_slope[k].mul_add(
          F64((if right_slope[k] < 0.0 { below } else { above }) -% y),
          right[k],
        )
      )
      firsts[k] = if below <= above { max(first, low_x[k]) >> side_bits } else { beyond_reach }
      lasts[k] = if below <= above { min(last, high_x[k]) >> side_bits } else { -beyond_reach }
    }

    var end = i32.min_value()
    for k in 0..lanes { end = max(end, lasts[k]) }

    var column = next_column(firsts, lasts, -beyond_reach)
    while column <= end {
      // Skipping a gap costs more than going through a short one.
      stop = min(column +% longest_gap, end +% 1)
      for at in Int(column)..Int(stop) {
        visit(
          Key { x: at, y: row },
          masks.bitmask_x16(k => (firsts[k] <= i32(at)) & (i32(at) <= lasts[k])),
        )
      }

      if stop > end { break }
      column = next_column(firsts, lasts, stop)
    }
  }
}

const longest_gap = 24

// Returns the first column from `from` on that any wedge has.
inline fn next_column(firsts: [i32; lanes], lasts: [i32; lanes], from: i32) -> i32 {
  var next = i32.max_value()
  for k in 0..lanes {
    next = min(next, if lasts[k] >= from { firsts[k] } else { beyond_reach })
  }

  max(next, from)
}

// No beam goes this many cells. Adding it makes every column positive, so that it rounds down.
const beyond_reach = 1 << 15

inline fn column_at(x: F64) -> i32 { i32(x.to_int_clamped(0, 2 * beyond_reach)) - beyond_reach }
