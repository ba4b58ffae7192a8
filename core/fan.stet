// Groups a block's beams into fans, which are sorted into tiles and looked for in them as one.
import masks
import ./beam { Point, subcell_bits, subcells }
import ./block { Block, Lane, Source, lanes }
import ./wedge { Wedge }

// Beams that are next to each other in a block, go into the same quadrant, and are close together
// all the way. The wedge of a single beam has exactly its cells, and any other has at least the
// fan's. There are many of these to write and read again, so it's kept to 32 bytes.
pub data Fan {
  wedge: Wedge,
  // The position of its source in its stretch, and of its block in that.
  source: u32,
  block: u8,
  // Its first lane, plus 16 times its last.
  ends: u8,
  has_echo: Bool,
}

pub inline fn Fan.is_single(self) -> Bool { @ends % lanes == @ends / lanes }

// Returns a bit for each of its lanes.
pub inline fn Fan.members(self) -> u16 { lanes_between(@ends % lanes, @ends / lanes) }

inline fn lanes_between(first: Lane, last: Lane) -> u16 {
  u16.wrap((u32(2) << last) -% (u32(1) << first))
}

// Beams whose ends are more cells apart than this, sideways, are in separate fans. Most of the
// cells between them would be looked at for nothing, and `Lines` needs fans to be narrow.
const widest_gap = 8

// Visits the fans of a block in order, given its position and its source's.
pub inline fn each_in(beams: Block, index: u8, source: Source, position: u32, visit: fn(Fan)) {
  from = source.origin.point
  (end_x, end_y) = (block.cells_of(beams.x, from.x), block.cells_of(beams.y, from.y))
  var lengths = [F32(0); lanes], slopes = [u32(0); lanes]
  for k in 0..lanes {
    lengths[k] = F32(beams.x[k]).abs() + F32(beams.y[k]).abs()
    slopes[k] = wedge.slope_of(beams.x[k], beams.y[k]).bits()  // These are in the same order.
  }

  leftward = masks.bitmask_x16(k => beams.x[k] < 0)
  downward = masks.bitmask_x16(k => beams.y[k] < 0)
  turns = (leftward ^ (leftward <<% 1)) | (downward ^ (downward <<% 1))
  apart = masks.bitmask_x16(k => {
    are_apart(lengths[k], lengths[(k + lanes - 1) % lanes], source.turns.chord)
  })

  // A bit is set for each beam that's in the same fan as the one before it.
  joined = beams.valid & (beams.valid <<% 1) & ~turns & ~apart
  var firsts = beams.valid & ~joined, lasts = beams.valid & ~(joined >> 1)
  while firsts != 0 {
    (first, last) = (firsts.trailing_zeros() % lanes, lasts.trailing_zeros() % lanes)
    (firsts, lasts) = (firsts & (firsts - 1), lasts & (lasts -% 1))
    members = lanes_between(first, last)

    shape = if first == last {
      Wedge.of_beam(beams.beam(from, first))
    } else {
      var columns: i32 = 0, rows: i32 = 0, steepest = u32.max_value(), flattest: u32 = 0
      for k in 0..lanes {
        is_member = (u32(members) >> k) & 1 != 0
        columns = max(columns, if is_member { magnitude(end_x[k]) } else { 0 })
        rows = max(rows, if is_member { magnitude(end_y[k]) } else { 0 })
        steepest = min(steepest, if is_member { slopes[k] } else { u32.max_value() })
        flattest = max(flattest, if is_member { slopes[k] } else { 0 })
      }

      extremes = (F32.from_bits(steepest), F32.from_bits(flattest))
      Wedge.around(beams.beam(from, first), extremes, i16(columns), i16(rows))
    }

    has_echo = beams.echoes & members != 0
    visit(Fan {
      wedge: shape,
      block: index,
      source: position,
      ends: u8(first + last * lanes),
      has_echo,
    })
  }
}

// Whether two beams that go this many subcells along x and y together belong in separate fans. A
// much longer one has passed something that stopped the other, so the wedge around both would be
// mostly shadow.
inline fn are_apart(one: F32, other: F32, chord: F32) -> Bool {
  longer = (if one > other { one } else { other }) + F32(32 * subcells)
  (longer * chord > F32(widest_gap * subcells)) | ((one - other).abs() > longer * 0.25)
}

// The exact test for which of a fan's beams reach a cell, in a mirror that sends them all up and to
// the right. Cells are counted from the laser's.
//
// A line passes through a cell if it goes between two opposite corners, which a cross product
// tells: `0 <= offset + run * y - rise * x < width`. The sums wrap, but a fan that's over 2,800
// cells long is under 250 wide, so for a cell in its wedge the true result fits 32 bits.
//
// Each step of a beam adds 1 to `x + y`, so that tells how far along the line a cell is.
pub type Lines {
  offset: [i32; lanes],
  run: [i32; lanes],
  rise: [i32; lanes],
  width: [u32; lanes],
  steps: [i32; lanes],
  // The same as `steps` for a beam that echoed, and -1 for any other.
  steps_to_echo: [i32; lanes],
}

pub inline fn Lines.of(each: Fan, beams: Block) -> Lines {
  (x, y) = each.wedge.mirrored_start()
  members = u32(each.members())
  var offset = [i32(0); lanes], run = offset, rise = offset, steps = offset, steps_to_echo = offset
  var width = [u32(0); lanes]
  for k in 0..lanes {
    (run[k], rise[k]) = (magnitude(beams.x[k]), magnitude(beams.y[k]))
    sum = max(run[k] +% rise[k], 1)

    // This is from the laser's point to the first cell's top left corner, in half subcells.
    corner = run[k] *% (2 * subcells - 1 - 2 * y) +% rise[k] *% (2 * x + 1)
    offset[k] = i32.wrap(u32.wrap(corner) >> (subcell_bits + 1))
    width[k] = if (members >> k) & 1 != 0 { u32.wrap(sum) } else { 0 }
    steps[k] = ((x +% run[k]) >> subcell_bits) +% ((y +% rise[k]) >> subcell_bits)
    steps_to_echo[k] = if (u32(beams.echoes) >> k) & 1 != 0 { steps[k] } else { -1 }
  }

  Lines { offset, run, rise, width, steps, steps_to_echo }
}

// Returns a bit for each beam that reaches a cell of the fan's wedge, and one for each that hits
// it.
pub inline fn Lines.reaching(self, column: i32, row: i32) -> (u16, u16) {
  (x, y) = (magnitude(column), magnitude(row))
  reach = masks.bitmask_x16(k => {
    (u32.wrap(@offset[k] +% @run[k] *% y -% @rise[k] *% x) < @width[k]) & (x <= @steps[k] -% y)
  })

  (reach, reach & masks.bitmask_x16(k => x == @steps_to_echo[k] -% y))
}

inline fn magnitude(n: i32) -> i32 { i32.wrap(n.abs()) }
