// Groups a block's beams into fans, which are sorted into tiles and looked for in them as one.
import masks
import ./beam { Point, subcell_bits, subcells }
import ./block { Ends, Source, lanes }
import ./scan { Direction }
import ./wedge { Extent, Wedge, slack }

// Beams that are next to each other in a block, and close together all the way. `members` has a bit
// for each, and `first` is the direction of the block's first reading.
//
// A fan of one beam has an exact wedge, and `echoes` is exactly the cell that it hit, or is empty.
// A wider fan's have at least those cells.
pub data Fan { first: Direction, echoes: Extent, source: u32, block: u32, members: u16 }

pub inline fn Fan.is_single(self) -> Bool { @members & (@members -% 1) == 0 }

const no_cells = Extent { left: 32_767, bottom: 32_767, right: -32_768, top: -32_768 }

// Beams whose ends are more cells apart than this, sideways, are in separate fans. Most of the
// cells between them would be looked at for nothing, and `Lines` needs fans to be narrow.
const widest_gap: F32 = 8.0

// Visits the fans of a block's valid readings, in order.
pub inline fn each_in_block(
  source: Source,
  position: u32,
  index: u32,
  first: Direction,
  visit: fn(Fan, Wedge),
) {
  readings = source.readings(index)
  from = source.origin.point
  scale = F64(subcells) / source.cell_size
  (first_x, first_y) = (F32(first.x), F32(first.y))
  var lengths = [F32(0); lanes], along_x = [F32(0); lanes], along_y = [F32(0); lanes]
  var x = [i32(0); lanes], y = [i32(0); lanes]
  for k in 0..lanes {
    lengths[k] = F32(F64(block.length_of(source.laser, readings[k])) * scale)
  }

  for k in 0..lanes {
    (turn_x, turn_y) = (F32(source.turns.x[k]), F32(source.turns.y[k]))
    along_x[k] = first_x.mul_add(turn_x, -first_y * turn_y)
    along_y[k] = first_x.mul_add(turn_y, first_y * turn_x)
    x[k] = nearest(lengths[k] * along_x[k])
    y[k] = nearest(lengths[k] * along_y[k])
  }

  chord = F32((source.turns.step.x - 1.0).abs() + source.turns.step.y.abs())
  valid = masks.bitmask_x16(k => block.length_of(source.laser, readings[k]) > 0.0)
  downward = masks.bitmask_x16(k => along_y[k] < 0.0)
  apart = masks.bitmask_x16(k => are_apart(lengths[k], lengths[(k + lanes - 1) % lanes], chord))

  // A bit is set for each beam that's in the same fan as the one before it.
  joined = u32(valid & (valid <<% 1) & ~(downward ^ (downward <<% 1)) & ~apart)
  var waiting = u32(valid)
  while waiting != 0 {
    start = waiting.trailing_zeros() & (lanes - 1)
    last = (start + (~(joined >> (start + 1))).trailing_zeros()) & (lanes - 1)
    members = u16.wrap((u32(2) << last) -% (u32(1) << start))
    waiting &= ~u32(members)

    if start == last {
      ray = source.ends(index, first).beam(from, start)
      echoes = if ray.has_echo { Extent.of_end(ray) } else { no_cells }
      visit(Fan { first, echoes, source: position, block: index, members }, Wedge.of_beam(ray))
    } else {
      (left, right) = cells_between(x, members, from.x)
      (bottom, top) = cells_between(y, members, from.y)
      echoes = Extent { left, bottom, right, top }
      visit(
        Fan { first, echoes, source: position, block: index, members },
        Wedge.between(
          from,
          (along_x[start], along_y[start]),
          (along_x[last], along_y[last]),
          echoes,
        ),
      )
    }
  }
}

// Whether two beams of these lengths in subcells belong in separate fans. A much longer one has
// passed something that stopped the other, so the wedge around both would be mostly shadow.
inline fn are_apart(one: F32, other: F32, chord: F32) -> Bool {
  longer = (if one > other { one } else { other }) + F32(32 * subcells)
  (longer * chord > widest_gap * F32(subcells)) | ((one - other).abs() > longer * 0.25)
}

inline fn nearest(at: F32) -> i32 { i32(at.to_int_clamped(-(1 << 30), 1 << 30)) }

// The first and last cells that the members' ends may be in along one axis, from the laser's cell.
inline fn cells_between(ends: [i32; lanes], members: u16, from: Int) -> (i16, i16) {
  var low = i32.max_value(), high = i32.min_value()
  for k in 0..lanes {
    is_member = (u32(members) >> k) & 1 != 0
    low = min(low, if is_member { ends[k] } else { i32.max_value() })
    high = max(high, if is_member { ends[k] } else { i32.min_value() })
  }

  start = from & (subcells - 1)
  (i16((start + low - slack) >> subcell_bits), i16((start + high + slack) >> subcell_bits))
}

// The exact test for which of a fan's beams reach a cell. It's `Beam.line` in each lane, with the
// cell that the beam ends in. Cells are counted from the laser's.
//
// The sums wrap, but no cell of a fan's wedge is over 200 cells from any of its beams, so the true
// result for one fits 32 bits.
pub data Lines {
  offset: [u32; lanes],
  per_row: [u32; lanes],
  per_column: [u32; lanes],
  width: [u32; lanes],
  x: [i32; lanes],
  y: [i32; lanes],
}

pub inline fn Lines.of(from: Point, ends: Ends) -> Lines {
  var offset = [u32(0); lanes], per_row = offset, per_column = offset, width = offset
  (middle_x, middle_y) = (u32.wrap(beam.to_middle(from.x)), u32.wrap(beam.to_middle(from.y)))
  for k in 0..lanes {
    (dx, dy) = (ends.x[k], ends.y[k])
    (span_x, span_y) = (u32.wrap(max(dx, 0 -% dx)), u32.wrap(max(dy, 0 -% dy)))
    per_row[k] = if dy < 0 { 0 -% span_x } else { span_x }
    per_column[k] = if dx < 0 { 0 -% span_y } else { span_y }
    width[k] = max(span_x +% span_y, 1)
    middle = per_row[k] *% middle_y -% per_column[k] *% middle_x
    offset[k] = ((width[k] <<% subcell_bits) +% middle) >> (subcell_bits + 1)
  }

  Lines {
    offset,
    per_row,
    per_column,
    width,
    x: cells_of(ends.x, from.x),
    y: cells_of(ends.y, from.y),
  }
}

// The cells that beams end in along one axis, from the laser's cell.
pub inline fn cells_of(ends: [i32; lanes], from: Int) -> [i32; lanes] {
  var cells = [i32(0); lanes]
  for k in 0..lanes {
    cells[k] = (ends[k] +% i32(from & (subcells - 1))) >> subcell_bits
  }

  cells
}

// Returns a bit for each beam that reaches the cell, and one for each that ends in it.
pub inline fn Lines.reaching(self, x: i32, y: i32) -> (u16, u16) {
  reach = masks.bitmask_x16(k => {
    across = @offset[k] +% @per_row[k] *% u32.wrap(y) -% @per_column[k] *% u32.wrap(x)
    (across < @width[k]) & is_on_the_way(x, @x[k]) & is_on_the_way(y, @y[k])
  })

  (reach, masks.bitmask_x16(k => (@x[k] == x) & (@y[k] == y)))
}

inline fn is_on_the_way(at: i32, end: i32) -> Bool { (min(end, 0) <= at) & (at <= max(end, 0)) }
