// Groups a block's beams into fans, which are sorted into tiles and looked for in them as one.
import masks
import ./beam { Point, subcell_bits, subcells }
import ./block { Block, Lane, Source, lanes }
import ./scan { Direction }
import ./wedge { Extent, Wedge }

// Beams that are next to each other in a block, and close together all the way. `members` has a bit
// for each, and so does `echoes` if it echoed. The wedge of a single beam has exactly its cells,
// and any other has at least the fan's.
pub data Fan { wedge: Wedge, source: u32, block: u32, members: u16, echoes: u16 }

pub inline fn Fan.is_single(self) -> Bool { @members & (@members -% 1) == 0 }

// Beams whose ends are more cells apart than this, sideways, are in separate fans. Most of the
// cells between them would be looked at for nothing, and `Lines` needs fans to be narrow.
const widest_gap = 8

// Visits the wedge and the members of each fan of a block, in order.
pub inline fn each_in(source: Source, first: Direction, beams: Block, visit: fn(Wedge, u16)) {
  from = source.origin.point
  (columns, rows) = (block.cells_of(beams.x, from.x), block.cells_of(beams.y, from.y))
  var along_x = [F32(0); lanes], along_y = [F32(0); lanes], lengths = [F32(0); lanes]
  for k in 0..lanes {
    (turn_x, turn_y) = (source.turns.rough_x[k], source.turns.rough_y[k])
    along_x[k] = F32(first.x).mul_add(turn_x, -F32(first.y) * turn_y)
    along_y[k] = F32(first.x).mul_add(turn_y, F32(first.y) * turn_x)
    lengths[k] = F32(F64(beams.lengths[k]) * source.subcells_a_meter)
  }

  valid = masks.bitmask_x16(k => beams.lengths[k] > 0.0)
  downward = masks.bitmask_x16(k => along_y[k] < 0.0)
  apart = masks.bitmask_x16(
    k => are_apart(lengths[k], lengths[(k + lanes - 1) % lanes], source.turns.chord)
  )

  // A bit is set for each beam that's in the same fan as the one before it.
  joined = u32(valid & (valid <<% 1) & ~(downward ^ (downward <<% 1)) & ~apart)
  var waiting = u32(valid)
  while waiting != 0 {
    start = waiting.trailing_zeros() & (lanes - 1)
    last = (start + (~(joined >> (start + 1))).trailing_zeros()) & (lanes - 1)
    members = u16.wrap((u32(2) << last) -% (u32(1) << start))
    waiting &= ~u32(members)

    wedge = if start == last {
      Wedge.of_beam(beams.beam(from, start))
    } else {
      (left, right) = reach_of(columns, members)
      (bottom, top) = reach_of(rows, members)
      one = (along_x[start], along_y[start])
      other = (along_x[last], along_y[last])
      Wedge.between(from, one, other, Extent { left, bottom, right, top })
    }

    visit(wedge, members)
  }
}

// Whether two beams of these lengths in subcells belong in separate fans. A much longer one has
// passed something that stopped the other, so the wedge around both would be mostly shadow.
inline fn are_apart(one: F32, other: F32, chord: F32) -> Bool {
  longer = (if one > other { one } else { other }) + F32(32 * subcells)
  (longer * chord > F32(widest_gap * subcells)) | ((one - other).abs() > longer * 0.25)
}

// The lowest and highest of 0 and the members' cells.
inline fn reach_of(cells: [i32; lanes], members: u16) -> (i16, i16) {
  var low: i32 = 0, high: i32 = 0
  for k in 0..lanes {
    cell = if (u32(members) >> k) & 1 != 0 { cells[k] } else { 0 }
    (low, high) = (min(low, cell), max(high, cell))
  }

  (i16(low), i16(high))
}

// The exact test for which of a fan's beams reach a cell. It's `Beam.line` in each lane, with the
// cell that the beam ends in. Cells are counted from the laser's.
//
// The sums wrap, but no cell of a fan's wedge is over 200 cells from any of its beams, so the true
// result for one fits 32 bits.
pub data Lines {
  offset: [u32; lanes],
  per_row: [u32; lanes],
  per_column: [u32; lanes],
  width: [u32; lanes],
  x: [i32; lanes],
  y: [i32; lanes],
}

pub inline fn Lines.of(from: Point, ends: Block) -> Lines {
  var offset = [u32(0); lanes], per_row = offset, per_column = offset, width = offset
  (middle_x, middle_y) = (u32.wrap(beam.to_middle(from.x)), u32.wrap(beam.to_middle(from.y)))
  for k in 0..lanes {
    (dx, dy) = (ends.x[k], ends.y[k])
    (span_x, span_y) = (u32.wrap(max(dx, 0 -% dx)), u32.wrap(max(dy, 0 -% dy)))
    per_row[k] = if dy < 0 { 0 -% span_x } else { span_x }
    per_column[k] = if dx < 0 { 0 -% span_y } else { span_y }
    width[k] = max(span_x +% span_y, 1)
    middle = per_row[k] *% middle_y -% per_column[k] *% middle_x
    offset[k] = ((width[k] <<% subcell_bits) +% middle) >> (subcell_bits + 1)
  }

  Lines {
    offset,
    per_row,
    per_column,
    width,
    x: block.cells_of(ends.x, from.x),
    y: block.cells_of(ends.y, from.y),
  }
}

// Returns a bit for each beam that reaches the cell, and one for each that ends in it.
pub inline fn Lines.reaching(self, x: i32, y: i32) -> (u16, u16) {
  reach = masks.bitmask_x16(k => {
    across = @offset[k] +% @per_row[k] *% u32.wrap(y) -% @per_column[k] *% u32.wrap(x)
    (across < @width[k]) & is_on_the_way(x, @x[k]) & is_on_the_way(y, @y[k])
  })

  (reach, masks.bitmask_x16(k => (@x[k] == x) & (@y[k] == y)))
}

inline fn is_on_the_way(at: i32, end: i32) -> Bool { (min(end, 0) <= at) & (at <= max(end, 0)) }
