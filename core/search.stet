// Finds the cells of a tile that are in each of several wedges. They're worked on side by side, a
// row of the tile at a time, so no branch depends on any one of them.
import masks
import ./tile { Bitmap, Key, Slot, area, side }
import ./wedge { Edge, Wedge, Wedges }

part proofs/search

pub const wedges_at_once = 32

// The position of one of a search's wedges.
pub type WedgeIndex = masks.Lane32

// This many wedges are one vector.
const lanes = 8

pub type Search {
  pub readonly wedges: Wedges<wedges_at_once> = Wedges.new(),
  // For each wedge, a bit for each row that has cells in it. `cells` is only set for those rows.
  pub readonly rows: [u64; wedges_at_once] = [0; wedges_at_once],
  pub readonly cells: [[u64; wedges_at_once]; side] = [[0; wedges_at_once]; side],
}

pub inline fn Search.new() -> Search { Search {} }

pub inline fn Search.put(edit self, at: WedgeIndex, wedge: Wedge) { @wedges.put(at, wedge) }

// Whether a cell was found in a wedge.
pub inline fn Search.has(self, at: WedgeIndex, slot: Slot) -> Bool {
  claim result
    == (has_bit(@rows[at], slot / side) and has_bit(@cells[slot / side][at], slot % side))

  (@rows[at] >> (slot / side)) & (@cells[slot / side][at] >> (slot % side)) & 1 != 0
}

// Whether what was found in a wedge is exactly its wanted cells.
pub spec fn Search.is_done(self, at: WedgeIndex, key: Key, wanted: Bitmap) -> Bool {
  every slot in 0..area {
    @has(at, slot) == (tile.has(wanted.rows, slot) and @wedges.get(at).covers(key, slot))
  }
}

// Looks for the wanted cells in the first `count` wedges, and returns a bit for each that has any.
pub inline fn Search.run(edit self, count: Int, key: Key, wanted: Bitmap) -> u32 {
  require 0 <= count <= wedges_at_once
  claim identical(@wedges, old @wedges), every at in 0..count { @is_done(at, key, wanted) }
  claim every at in 0..wedges_at_once { has_bit(result, at) == (at < count and @rows[at] != 0) }

  for first in 0..count by lanes {
    invariant first % lanes == 0,
      identical(@wedges, old @wedges),
      every at in 0..min(first, count) { @is_done(at, key, wanted) }

    @run_vector(first & (wedges_at_once - lanes), key, wanted)
  }

  masks.bitmask_x32(k => @rows[k] != 0) & u32.wrap((u64(1) << count) - 1)
}

inline fn Search.run_vector(edit self, at: Int, key: Key, wanted: Bitmap) {
  require 0 <= at <= wedges_at_once - lanes
  claim identical(@wedges, old @wedges), every k in at..at + lanes { @is_done(k, key, wanted) }
  claim every k in 0..at {
    @rows[k] == (old @rows)[k] and every y in 0..side { @cells[y][k] == (old @cells)[y][k] }
  }

  outlines = Outlines.of(@wedges, at, key)
  var rows = [u64(0); lanes]
  tile.each_bit(wanted.used_rows, y => {
    invariant every k in 0..lanes {
      every row in 0..side {
        if has_bit(rows[k], row) {
          row < y and @cells[row][at + k] == outlines.wanted_in(k, row, wanted)
        } else {
          row >= y or outlines.wanted_in(k, row, wanted) == 0
        }
      }
    }

    (row, bit, in_row) = (row_numbers[y], u64(1) << y, wanted.rows[y])
    proof rows_are_numbered(y)
    spec (earlier, was) = (rows, @cells)
    var cells = [u64(0); lanes]
    for k in 0..lanes {
      cells[k] = outlines.row(k, row) & in_row
      rows[k] = if cells[k] != 0 { rows[k] | bit } else { rows[k] }
    }

    prove every k in 0..lanes { cells[k] == outlines.wanted_in(k, y, wanted) }
    prove every k in 0..lanes {
      every j in 0..side {
        has_bit(rows[k], j) == (has_bit(earlier[k], j) or (j == y and cells[k] != 0))
      }
    }

    for k in 0..lanes { @cells[y][at + k] = cells[k] }
    prove every k in 0..lanes {
      every j in 0..side {
        @cells[j][at + k] == if j == y { cells[k] } else { was[j][at + k] }
      }
    }
  })

  for k in 0..lanes { @rows[at + k] = rows[k] & outlines.rows[k] }
  prove every k in 0..lanes {
    every slot in 0..area {
      @has(at + k, slot)
        == (has_bit(outlines.rows[k], slot / side)
          and has_bit(outlines.wanted_in(k, slot / side, wanted), slot % side))
    }
  }

  prove every k in 0..lanes { @is_done(at + k, key, wanted) }
}

// The edges of a vector's wedges in one tile, and a bit for each column and row of their
// rectangles.
data Outlines {
  left: [F64; lanes] = [0.0; lanes],
  left_slope: [F64; lanes] = [0.0; lanes],
  right: [F64; lanes] = [0.0; lanes],
  right_slope: [F64; lanes] = [0.0; lanes],
  columns: [u64; lanes] = [0; lanes],
  rows: [u64; lanes] = [0; lanes],
}

type Lane = Int where 0 <= it < lanes

inline fn Outlines.of(wedges: Wedges<wedges_at_once>, at: Int, key: Key) -> Outlines {
  require 0 <= at <= wedges_at_once - lanes
  claim every k in 0..lanes {
    every slot in 0..area {
      wedges.get(at + k).covers(key, slot)
        == (has_bit(result.rows[k], slot / side)
          and has_bit(result.row(k, F64(slot / side)), slot % side))
    }
  }

  var found = Outlines {}
  for k in 0..lanes {
    invariant every j in 0..k { found.is_of(j, wedges.get(at + j), key) }

    wedge = wedges.get(at + k)
    (x, y) = wedge.corner_of(key)
    (left, right) = wedge.edges()
    (found.left[k], found.left_slope[k]) = (left.in_tile(x, y).start, left.slope)
    (found.right[k], found.right_slope[k]) = (right.in_tile(x, y).start, right.slope)
    found.columns[k] = bits_between(-x, i32(wedge.far_x) - x)
    found.rows[k] = bits_between(-y, i32(wedge.far_y) - y)
  }

  found
}

// Returns a wedge's cells in a row of its rectangle.
inline fn Outlines.row(self, k: Lane, row: F64) -> u64 {
  left = Edge { start: @left[k], slope: @left_slope[k] }
  right = Edge { start: @right[k], slope: @right_slope[k] }
  between(left, right, row) & @columns[k]
}

const row_numbers = count_rows()

fn count_rows() -> [F64; side] {
  var rows = [0.0; side]
  for row in 0..side { rows[row] = F64(row) }
  rows
}

inline fn between(left: Edge, right: Edge, row: F64) -> u64 {
  claim every x in 0..side {
    has_bit(result, x) == (left.column(row) <= x < right.column(row))
  }

  bits_at_or_after(left.column(row)) & ~bits_at_or_after(right.column(row))
}

inline fn bits_between(one: i32, other: i32) -> u64 {
  claim every k in 0..side {
    has_bit(result, k) == (min(one, other) <= k <= max(one, other))
  }

  bits_at_or_after(max(min(one, other), 0)) & ~bits_at_or_after(max(max(one, other) + 1, 0))
}

inline fn bits_at_or_after(first: Int) -> u64 {
  require first >= 0
  claim every k in 0..side { has_bit(result, k) == (k >= first) }

  if first < side { u64.max_value() <<% first } else { 0 }
}
