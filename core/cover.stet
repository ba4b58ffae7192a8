// Finds the tiles that 16 wedges from one laser reach. They're worked on side by side, a row of
// tiles at a time.
import masks
import ./block { lanes }
import ./tile { Key, side, side_bits }
import ./wedge { Wedges }

// Visits each tile that has cells of the first `count` wedges, with a bit for each of those that
// reaches it. A tile's key is counted from the laser's tile. Some calls have no bits.
pub inline fn each_tile(wedges: Wedges<lanes>, count: Int, visit: fn(Key, u16)) {
  require 0 < count <= lanes

  outlines = Outlines.of(wedges, count)
  var bottom: i32 = 0, top: i32 = 0
  for k in 0..lanes {
    (bottom, top) = (min(bottom, outlines.bottom[k]), max(top, outlines.top[k]))
  }

  for y in Int((outlines.y + bottom) >> side_bits)..=Int((outlines.y + top) >> side_bits) {
    (firsts, lasts) = outlines.tiles_in_row(i16(y))
    var end = -beyond_reach
    for k in 0..lanes {
      invariant end <= beyond_reach

      end = max(end, lasts[k])
    }

    // Skipping empty columns costs more than going through a few.
    var x = -beyond_reach
    while x <= end {
      invariant x >= -beyond_reach

      start = next_column(firsts, lasts, x)
      x = min(start + columns_at_once, end + 1)
      for at in start..x {
        visit(
          Key { x: at, y },
          masks.bitmask_x16(k => (firsts[k] <= i32(at)) & (i32(at) <= lasts[k])),
        )
      }
    }
  }
}

// This many columns of tiles are visited before looking for the next one that a wedge has.
const columns_at_once = 24

// No beam goes this many cells.
pub const beyond_reach: i32 = 1 << 15

// The wedges' edges and rectangles. They're counted from the laser's cell, which is at `x` and `y`
// in its tile. A lane that isn't in use has no rows.
data Outlines {
  x: InTile,
  y: InTile,
  left: [F64; lanes] = [0.0; lanes],
  left_slope: [F64; lanes] = [0.0; lanes],
  right: [F64; lanes] = [0.0; lanes],
  right_slope: [F64; lanes] = [0.0; lanes],
  far_x: [i16; lanes] = [0; lanes],
  bottom: [i16; lanes] = [0; lanes],
  top: [i16; lanes] = [0; lanes],
}

type InTile = i32 where 0 <= it < side

inline fn Outlines.of(wedges: Wedges<lanes>, count: Int) -> Outlines {
  (x, y) = wedges.get(0).cell_in_tile()
  var found = Outlines { x, y }
  for k in 0..lanes {
    wedge = wedges.get(k)
    (left, right) = wedge.edges()
    (found.left[k], found.left_slope[k]) = (left.start, left.slope)
    (found.right[k], found.right_slope[k]) = (right.start, right.slope)
    found.far_x[k] = wedge.far_x
    found.bottom[k] = if k < count { min(wedge.far_y, 0) } else { i16.max_value() }
    found.top[k] = if k < count { max(wedge.far_y, 0) } else { i16.min_value() }
  }

  found
}

// Returns each wedge's first and last tiles in a row of them. The first is higher if it has none.
inline fn Outlines.tiles_in_row(self, row: i16) -> ([i32; lanes], [i32; lanes]) {
  claim every k in 0..lanes { result.1[k] <= beyond_reach }

  start = i32(row) * side - @y
  var firsts = [i32(0); lanes], lasts = [i32(0); lanes]
  for k in 0..lanes {
    (below, above) = (F64(max(start, @bottom[k])), F64(min(start + side - 1, @top[k])))
    left = @left_slope[k].mul_add(if @left_slope[k] < 0.0 { above } else { below }, @left[k])
    right = @right_slope[k].mul_add(if @right_slope[k] < 0.0 { below } else { above }, @right[k])
    first = @x + max(column_at(left), min(@far_x[k], 0))
    last = @x + min(column_at(right) - 1, max(@far_x[k], 0))
    firsts[k] = if below <= above { first >> side_bits } else { beyond_reach }
    lasts[k] = if below <= above { last >> side_bits } else { -beyond_reach }
  }

  (firsts, lasts)
}

// Rounds down. An edge may be far outside its rectangle, where any column outside it will do.
inline fn column_at(x: F64) -> i32 {
  i32((x + F64(beyond_reach)).to_int_clamped(0, 2 * beyond_reach)) - beyond_reach
}

// Returns the first column from `from` on that any wedge has.
inline fn next_column(firsts: [i32; lanes], lasts: [i32; lanes], from: i32) -> i32 {
  claim result >= from

  var next = i32.max_value()
  for k in 0..lanes {
    next = min(next, if lasts[k] >= from { firsts[k] } else { beyond_reach })
  }

  max(next, from)
}
