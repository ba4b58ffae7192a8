// Groups a block's beams into fans, which are sorted into tiles and looked for in them as one.
import masks
import ./beam { Line, Point, subcell_bits, subcells }
import ./block { Block, Lane, Source, lanes }
import ./tile { Key, Slot, side }
import ./touch { Touch }
import ./wedge { Wedge }

part proofs/fan

// Beams that are next to each other in a block, go into the same quadrant, and are close together
// all the way. The wedge of a single beam has exactly its cells, and any other has at least the
// fan's. There are many of these to write and read again, so it's kept to 32 bytes.
pub data Fan {
  wedge: Wedge,
  // The position of its source in its stretch, and of its block in that.
  source: u32,
  block: u8,
  // Its first lane, plus 16 times its last.
  ends: u8,
  has_echo: Bool,
}

pub inline fn Fan.is_single(self) -> Bool { @ends % lanes == @ends / lanes }

// What a single beam does to a cell of its wedge.
pub spec fn Fan.single_touch(self, key: Key, slot: Slot) -> Touch {
  if @has_echo and @wedge.end_in(key) == slot { :hit } else { :miss }
}

// Whether it starts at a laser, and as a single beam only echoes where one of a block's does.
pub spec fn Fan.is_from(self, from: Point, beams: Block) -> Bool {
  @wedge.from_x == i32.wrap(from.x)
    and @wedge.from_y == i32.wrap(from.y)
    and if @is_single() and @has_echo { beams.echoes_in(from, @wedge.far_x, @wedge.far_y) }
}

// Whether its wedge has the cells of each of its beams. A single beam's has no others.
pub spec fn Fan.has_its_cells(self, from: Point, beams: Block) -> Bool {
  opaque
  (every k in 0..lanes {
    if has_bit(@members(), k) and beams.is_in_range(from) {
      holds(@wedge, beams, from, k, @is_single())
    }
  })
    and if @is_single() {
      spec lane = Int(@ends % lanes)
      @has_echo == has_bit(beams.echoes, lane)
        and @wedge.far_x == block.cell_of(beams.x[lane], from.x)
        and @wedge.far_y == block.cell_of(beams.y[lane], from.y)
    }
}

// What a fan's first few lanes do to a cell, one beam after another.
pub spec fn Fan.touches(
  self,
  from: Point,
  beams: Block,
  key: Key,
  slot: Slot,
  count: Int,
) -> [Touch] {
  if not (0 < count <= lanes and beams.is_in_range(from)) { return [] }
  earlier = @touches(from, beams, key, slot, count - 1)
  if has_bit(@members(), count - 1) {
    earlier + beams.beam(from, count - 1).touches(key, slot)
  } else {
    earlier
  }
}

// Whether a cell is close enough to each of its beams that no sum in `Lines` wraps.
pub spec fn Fan.is_narrow_at(self, beams: Block, key: Key, slot: Slot) -> Bool {
  (corner_x, corner_y) = @wedge.corner_of(key)
  (x, y) = ((corner_x + slot % side).abs(), (corner_y + slot / side).abs())
  every k in 0..lanes {
    if has_bit(@members(), k) { @line(beams, k).under(x, y).abs() <= 1 << 40 }
  }
}

spec fn holds(shape: Wedge, beams: Block, from: Point, lane: Lane, is_exact: Bool) -> Bool {
  opaque
  if not beams.is_in_range(from) { return false }
  ray = beams.beam(from, lane)
  shape.starts_as(ray) and every key: Key {
    every slot in 0..tile.area {
      if wedge.is_near(from, key) {
        if ray.crosses_in(key, slot) {
          shape.covers(key, slot)
        } else {
          not (is_exact and shape.covers(key, slot))
        }
      }
    }
  }
}

// The lanes before `end` that have a bit.
spec fn lanes_in(bits: u16, end: Int) -> [Int] { range_list(0, end).filter(k => has_bit(bits, k)) }

// Returns a bit for each of its lanes.
pub inline fn Fan.members(self) -> u16 { lanes_between(@ends % lanes, @ends / lanes) }

inline fn lanes_between(first: Lane, last: Lane) -> u16 {
  (u16.max_value() <<% first) & (u16.max_value() >> (lanes - 1 - last))
}

// Beams whose ends are more cells apart than this, sideways, are in separate fans. Most of the
// cells between them would be looked at for nothing, and `Lines` needs fans to be narrow.
const widest_spacing = 8

// Appends the fans of a block in order, given its position and its source's.
pub inline fn add_fans(
  edit fans: List<Fan>,
  beams: Block,
  index: u8,
  source: Source,
  position: u32,
) {
  claim fans.size >= old fans.size, identical(fans[..old fans.size], old fans)
  claim every each in fans[old fans.size..] {
    each.source == position and each.block == index and each.is_from(source.origin.point, beams)
  }

  // Each valid beam is in one fan, in order, whose wedge has its cells.
  claim fans[old fans.size..].flat_map(each => lanes_in(each.members(), lanes))
    == lanes_in(beams.valid, lanes)
  claim every each in fans[old fans.size..] { each.has_its_cells(source.origin.point, beams) }

  from = source.origin.point
  var lengths = [F32(0); lanes], slopes = [u32(0); lanes]
  for k in 0..lanes {
    lengths[k] = F32(beams.x[k]).abs() + F32(beams.y[k]).abs()
    slopes[k] = wedge.slope_of(beams.x[k], beams.y[k]).bits()  // These are in the same order.
  }

  leftward = masks.bitmask_x16(k => beams.x[k] < 0)
  downward = masks.bitmask_x16(k => beams.y[k] < 0)
  new_quadrant = (leftward ^ (leftward <<% 1)) | (downward ^ (downward <<% 1))
  apart = masks.bitmask_x16(k => {
    are_apart(lengths[k], lengths[(k + lanes - 1) % lanes], source.rotations.chord)
  })

  // A bit is set for each beam that's in the same fan as the one before it.
  joined = beams.valid & (beams.valid <<% 1) & ~new_quadrant & ~apart
  var firsts = beams.valid & ~joined, lasts = beams.valid & ~(joined >> 1)
  prove every k in 0..lanes {
    wedge.slope_of(beams.x[k], beams.y[k]).bits() <= flattest_bits
  } by {
    slope_is_bounded(beams.x[k], beams.y[k])
  }

  prove are_joinable(joined, beams.valid, leftward, downward), are_slopes(slopes, beams)
  spec var done = 0
  while firsts != 0 {
    // The lowest bits of these two are the ends of the next fan after the lane `done`.
    invariant are_left(firsts, lasts, joined, beams.valid, done)
    invariant fans[old fans.size..].flat_map(each => lanes_in(each.members(), lanes))
      == lanes_in(beams.valid, done)

    (first, last) = (firsts.trailing_zeros() % lanes, lasts.trailing_zeros() % lanes)
    proof takes_a_fan(firsts, lasts, joined, beams.valid, leftward, downward, done, first, last)
    (firsts, lasts) = (firsts & (firsts - 1), lasts & (lasts - 1))
    found = Fan.of(beams, slopes, from, first, last, position, index)
    spec before = fans[old fans.size..]
    fans.push(found)
    prove identical(fans[old fans.size..], before + [found])
    spec done = last + 1
  }

  proof none_are_left(lasts, joined, beams.valid, leftward, downward, done)
}

// Makes a fan of the beams in some lanes, given the bits of each beam's slope.
inline fn Fan.of(
  beams: Block,
  slopes: [u32; lanes],
  from: Point,
  first: Lane,
  last: Lane,
  source: u32,
  index: u8,
) -> Fan {
  proved require first <= last,
    are_slopes(slopes, beams),
    every k in first..last + 1 { go_alike(beams, first, k) }
  claim result.source == source,
    result.block == index,
    result.members() == lanes_between(first, last)
  claim result.is_from(from, beams), result.has_its_cells(from, beams)

  members = lanes_between(first, last)
  prove every k in 0..lanes { has_bit(members, k) == (first <= k <= last) }
  shape = if first == last {
    Wedge.of_beam(beams.beam(from, first))
  } else {
    around(beams, slopes, from, first, members)
  }

  has_echo = beams.echoes & members != 0
  found = Fan { wedge: shape, block: index, source, ends: u8(first + last * lanes), has_echo }
  prove found.is_single() == (first == last), found.members() == members
  prove if first == last { has_echo == has_bit(beams.echoes, first) }
  prove if first == last {
    shape.far_x == block.cell_of(beams.x[first], from.x)
      and shape.far_y == block.cell_of(beams.y[first], from.y)
  }

  proof if first == last and beams.is_in_range(from) { single_holds(beams, from, first, shape) }
  found
}

inline fn around(
  beams: Block,
  slopes: [u32; lanes],
  from: Point,
  first: Lane,
  members: u16,
) -> Wedge {
  proved require are_slopes(slopes, beams),
    every k in 0..lanes {
      if has_bit(members, k) { go_alike(beams, first, k) }
    }

  claim result.from_x == i32.wrap(from.x), result.from_y == i32.wrap(from.y)
  claim every k in 0..lanes {
    if has_bit(members, k) and beams.is_in_range(from) { holds(result, beams, from, k, false) }
  }

  var columns: u32 = 0, rows: u32 = 0, steepest = u32.max_value(), flattest: u32 = 0
  for k in 0..lanes {
    invariant every j in 0..k {
      if has_bit(members, j) {
        steepest <= slopes[j] <= flattest
          and block.cell_of(beams.x[j], from.x).abs() <= columns
          and block.cell_of(beams.y[j], from.y).abs() <= rows
      }
    }

    is_member = (u32(members) >> k) & 1 != 0
    columns = max(columns, if is_member { block.cell_of(beams.x[k], from.x).abs() } else { 0 })
    rows = max(rows, if is_member { block.cell_of(beams.y[k], from.y).abs() } else { 0 })
    steepest = min(steepest, if is_member { slopes[k] } else { u32.max_value() })
    flattest = max(flattest, if is_member { slopes[k] } else { 0 })
  }

  extremes = (F32.from_bits(steepest), F32.from_bits(flattest))
  shape = Wedge.around(beams.beam(from, first), extremes, i16(columns), i16(rows))
  prove every k in 0..lanes {
    if has_bit(members, k) and beams.is_in_range(from) { holds(shape, beams, from, k, false) }
  } by {
    bits_keep_order(steepest, wedge.slope_of(beams.x[k], beams.y[k]), flattest)
    member_holds(beams, from, first, k, extremes, i16(columns), i16(rows), shape)
  }

  shape
}

// Whether two beams that go this many subcells along x and y together belong in separate fans. A
// much longer one has passed something that stopped the other, so the wedge around both would be
// mostly shadow.
inline fn are_apart(one: F32, other: F32, chord: F32) -> Bool {
  longer = (if one > other { one } else { other }) + F32(32 * subcells)
  (longer * chord > F32(widest_spacing * subcells)) | ((one - other).abs() > longer * 0.25)
}

// The exact test for which of a fan's beams reach a cell, in a mirror that sends them all up and to
// the right. Cells are counted from the laser's.
//
// A line passes through a cell if it goes between two opposite corners, which a cross product
// tells: `0 <= offset + run * y - rise * x < width`. The sums wrap, but a fan that's over 2,800
// cells long is under 250 wide, so for a cell in its wedge the true result fits 32 bits.
//
// Each border that a beam crosses adds 1 to `x + y`, which tells how far along the line a cell is.
pub type Lines {
  offset: [u32; lanes],
  run: [u32; lanes],
  rise: [u32; lanes],
  width: [u32; lanes],
  // How many borders each beam crosses, the cell that it ends in, and a bit for each that echoed.
  crossings: [Crossings; lanes],
  end_x: [i32; lanes],
  end_y: [i32; lanes],
  echoes: u16,
}

// A count of the borders between cells that a beam crosses.
type Crossings = i32 where 0 <= it < 1 << 17

// The beam in one of a block's lanes, in the fan's mirror.
pub spec fn Fan.line(self, beams: Block, lane: Lane) -> Line {
  (x, y) = @wedge.mirrored_start()
  Line { x, y, run: beams.x[lane].abs(), rise: beams.y[lane].abs() }
}

// Whether these have the ends and echoes of a block's beams.
pub spec fn Lines.end_as(self, beams: Block, from_x: Int, from_y: Int) -> Bool {
  @echoes == beams.echoes and every k in 0..lanes {
    @end_x[k] == block.cell_of(beams.x[k], from_x)
      and @end_y[k] == block.cell_of(beams.y[k], from_y)
  }
}

pub inline fn Lines.of(each: Fan, beams: Block) -> Lines {
  claim result.end_as(beams, each.wedge.from_x, each.wedge.from_y)
  claim result.are_of(each, beams)

  (x, y) = each.wedge.mirrored_start()
  members = u32(each.members())
  var offset = [u32(0); lanes], runs = offset, rises = offset, width = offset
  var crossings: [Crossings; lanes] = [0; lanes], end_x = [i32(0); lanes], end_y = end_x
  for k in 0..lanes {
    (run, rise) = (beams.x[k].abs(), beams.y[k].abs())
    (runs[k], rises[k]) = (run, rise)

    // This is from the laser's point to the first cell's top left corner, in half subcells.
    corner = run * (2 * subcells - 1 - 2 * u32(y)) + rise * (2 * u32(x) + 1)
    offset[k] = corner >> (subcell_bits + 1)
    width[k] = if (members >> k) & 1 != 0 { max(run + rise, 1) } else { 0 }
    crossings[k] = i32(((u32(x) + run) >> subcell_bits) + ((u32(y) + rise) >> subcell_bits))
    end_x[k] = block.cell_of(beams.x[k], each.wedge.from_x)
    end_y[k] = block.cell_of(beams.y[k], each.wedge.from_y)
  }

  Lines { offset, run: runs, rise: rises, width, crossings, end_x, end_y, echoes: beams.echoes }
}

// Returns a bit for each beam that reaches a cell of its wedge, and one for each that hits it.
pub inline fn Lines.reaching(self, column: i16, row: i16) -> (u16, u16) {
  claim result.1 & ~result.0 == 0

  claim every k in 0..lanes { has_bit(result.0, k) == @reaches(k, column.abs(), row.abs()) }

  // A beam only hits a cell if it echoed there.
  claim every k in 0..lanes {
    has_bit(result.1, k)
      == (has_bit(result.0, k) and has_bit(@echoes, k) and @end_x[k] == column and @end_y[k] == row)
  }

  (x, y) = (i32(column.abs()), i32(row.abs()))
  reach = masks.bitmask_x16(k => {
    (@offset[k] +% @run[k] *% u32(y) -% @rise[k] *% u32(x) < @width[k]) & (x <= @crossings[k] - y)
  })

  // This is written so that all but one comparison can be done once for the whole row.
  hits = masks.bitmask_x16(k => {
    is_in_row = ((u32(@echoes) >> k) & 1 != 0) & (@end_y[k] == row)
    column == if is_in_row { @end_x[k] } else { i32.max_value() }
  })

  (reach, reach & hits)
}

// That's exactly the fan's beams that cross the cell, unless one is so far off that its sum wraps.
pub proof fn lines_are_exact(
  lines: Lines,
  each: Fan,
  beams: Block,
  lane: Lane,
  column: i16,
  row: i16,
) {
  spec (line, x, y) = (each.line(beams, lane), column.abs(), row.abs())
  spec is_member = has_bit(each.members(), lane)

  require lines.are_of(each, beams), not is_member or line.under(x, y).abs() <= 1 << 40

  claim has_bit(lines.reaching(column, row).0, lane) == (is_member and line.crosses(x, y))

  lane_is_exact(lines, lane, line, is_member, x, y)
}

// The same for a cell of a tile, given the tile's first cell.
pub spec fn Lines.reaching_in(self, corner: (i32, i32), slot: Slot) -> (u16, u16) {
  opaque

  claim result.1 & ~result.0 == 0

  @reaching(i16.wrap(corner.0 + slot % side), i16.wrap(corner.1 + slot / side))
}
