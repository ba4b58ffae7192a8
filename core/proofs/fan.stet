// Lemmas for fan.stet, and the terms that only its proofs use.
part of fan

// Whether a lane has the numbers for a line.
spec fn Lines.has(self, k: Lane, line: Line, is_member: Bool) -> Bool {
  @run[k] == line.run
    and @rise[k] == line.rise
    and @offset[k] == line.under(0, 1) >> (subcell_bits + 1)
    and @width[k] == (if is_member { max(line.run + line.rise, 1) } else { 0 })
    and @crossings[k]
      == ((line.x + line.run) >> subcell_bits) + ((line.y + line.rise) >> subcell_bits)
}

pub spec fn Lines.are_of(self, each: Fan, beams: Block) -> Bool {
  every k in 0..lanes { @has(k, each.line(beams, k), has_bit(each.members(), k)) }
}

spec fn Lines.reaches(self, k: Lane, x: u16, y: u16) -> Bool {
  @offset[k] +% @run[k] *% u32(y) -% @rise[k] *% u32(x) < @width[k] and x + y <= @crossings[k]
}

proof fn lane_is_exact(lines: Lines, k: Lane, line: Line, is_member: Bool, x: u16, y: u16) {
  require lines.has(k, line, is_member),
    0 <= line.x < subcells,
    0 <= line.y < subcells,
    line.run <= 1 << 23,
    line.rise <= 1 << 23
  require not is_member or line.under(x, y).abs() <= 1 << 40
  claim lines.reaches(k, x, y) == (is_member and line.crosses(x, y))

  if is_member {
    if line.run + line.rise > 0 and line.under(x + 1, y) < 0 and line.under(x, y + 1) >= 0 {
      steps_tell_the_end(line, x, y)
    }
  }
}

// A line that has passed its last column is in its last row or past it, and the other way round.
proof fn steps_tell_the_end(line: Line, x: Int, y: Int) {
  spec (last_x, last_y) =
    ((line.x + line.run) >> subcell_bits, (line.y + line.rise) >> subcell_bits)

  require 0 <= line.x < subcells,
    0 <= line.y < subcells,
    line.run >= 0,
    line.rise >= 0,
    line.run + line.rise > 0,
    x >= 0,
    y >= 0
  require line.under(x + 1, y) < 0, line.under(x, y + 1) >= 0

  claim if x > last_x { y >= last_y }
  claim if y > last_y { x >= last_x }
}

pub proof fn hits_are_echoes(
  lines: Lines,
  beams: Block,
  from: Point,
  corner: (i32, i32),
  slot: Slot,
) {
  spec (column, row) = (corner.0 + slot % side, corner.1 + slot / side)

  require lines.end_as(beams, i32.wrap(from.x), i32.wrap(from.y)),
    i16.wrap(column) == column,
    i16.wrap(row) == row

  claim if lines.reaching_in(corner, slot).1 != 0 { beams.echoes_in(from, column, row) }
}

// The bits of 4e7, which is more than any slope.
const flattest_bits = 0x4c18_9680

spec fn are_slopes(slopes: [u32; lanes], beams: Block) -> Bool {
  every k in 0..lanes {
    slopes[k] == wedge.slope_of(beams.x[k], beams.y[k]).bits() and slopes[k] <= flattest_bits
  }
}

proof fn slope_is_bounded(dx: block.Reach, dy: block.Reach) {
  claim wedge.slope_of(dx, dy).bits() <= flattest_bits

  prove 0.0 <= wedge.slope_of(dx, dy) <= 4e7
}

proof fn bits_keep_order(low: u32, slope: F32, high: u32) {
  require low <= slope.bits() <= high <= flattest_bits
  claim 0.0 <= F32.from_bits(low) <= slope <= F32.from_bits(high) <= 4e7
}

spec fn go_alike(beams: Block, one: Lane, other: Lane) -> Bool {
  (beams.x[one] < 0) == (beams.x[other] < 0) and (beams.y[one] < 0) == (beams.y[other] < 0)
}

proof fn single_holds(beams: Block, from: Point, lane: Lane, shape: Wedge) {
  require beams.is_in_range(from), identical(shape, Wedge.of_beam(beams.beam(from, lane)))
  claim holds(shape, beams, from, lane, true)

  ray = beams.beam(from, lane)
  prove every key: Key {
    every slot in 0..tile.area {
      if wedge.is_near(from, key) { shape.covers(key, slot) == ray.crosses_in(key, slot) }
    }
  } by {
    wedge.beam_is_exact(ray, key, slot)
  }
}

proof fn member_holds(
  beams: Block,
  from: Point,
  first: Lane,
  lane: Lane,
  slopes: (F32, F32),
  columns: i16,
  rows: i16,
  shape: Wedge,
) {
  require beams.is_in_range(from), go_alike(beams, first, lane)
  require identical(shape, Wedge.around(beams.beam(from, first), slopes, columns, rows))
  require 0.0 <= slopes.0 <= wedge.slope_of(beams.x[lane], beams.y[lane]) <= slopes.1 <= 4e7
  require block.cell_of(beams.x[lane], from.x).abs() <= columns,
    block.cell_of(beams.y[lane], from.y).abs() <= rows
  claim holds(shape, beams, from, lane, false)

  (any, ray) = (beams.beam(from, first), beams.beam(from, lane))
  wedge.fan_loses_no_cell(any, slopes, columns, rows, ray, tile.key_of(from.cell()), 0)
  prove every key: Key {
    every slot in 0..tile.area {
      if wedge.is_near(from, key) and ray.crosses_in(key, slot) { shape.covers(key, slot) }
    }
  } by {
    wedge.fan_loses_no_cell(any, slopes, columns, rows, ray, key, slot)
  }
}

// Whether each beam that's joined to the one before is valid like it, and goes the same way.
spec fn are_joinable(joined: u16, valid: u16, leftward: u16, downward: u16) -> Bool {
  joined & ~(valid & (valid <<% 1)) == 0
    and joined & ((leftward ^ (leftward <<% 1)) | (downward ^ (downward <<% 1))) == 0
}

// Whether these are the first and last lanes of the fans from the lane `done` on.
spec fn are_left(firsts: u16, lasts: u16, joined: u16, valid: u16, done: Int) -> Bool {
  0 <= done <= lanes
    and not has_bit(joined, done)
    and u32(firsts) == u32(valid & ~joined) & (u32(0xffff) << done)
    and u32(lasts) == u32(valid & ~(joined >> 1)) & (u32(0xffff) << done)
}

proof fn takes_a_fan(
  firsts: u16,
  lasts: u16,
  joined: u16,
  valid: u16,
  leftward: u16,
  downward: u16,
  done: Int,
  first: Lane,
  last: Lane,
) {
  require are_joinable(joined, valid, leftward, downward),
    are_left(firsts, lasts, joined, valid, done),
    firsts != 0
  require first == firsts.trailing_zeros() % lanes, last == lasts.trailing_zeros() % lanes
  claim lasts != 0
    and are_left(firsts & (firsts - 1), lasts & (lasts - 1), joined, valid, last + 1) by bits
  claim done <= first <= last by bits
  claim every k in 0..16 {
    if first <= k <= last {
      has_bit(leftward, k) == has_bit(leftward, first)
        and has_bit(downward, k) == has_bit(downward, first)
    }
  } by bits

  claim lanes_in(valid, last + 1)
    == lanes_in(valid, done) + lanes_in(lanes_between(first, last), lanes)

  prove done <= first <= last by bits
  prove every k in 0..16 {
    has_bit(lanes_between(first, last), k) == (done <= k <= last and has_bit(valid, k))
  } by bits

  adds_lanes(valid, lanes_between(first, last), done, last + 1, lanes)
}

proof fn adds_lanes(valid: u16, members: u16, start: Int, end: Int, count: Int) {
  require 0 <= start <= end <= lanes,
    0 <= count <= lanes,
    every k in 0..lanes {
      has_bit(members, k) == (start <= k < end and has_bit(valid, k))
    }

  decreases count
  claim lanes_in(valid, min(end, count))
    == lanes_in(valid, min(start, count)) + lanes_in(members, count)

  if count > 0 {
    adds_lanes(valid, members, start, end, count - 1)
    prove range_list(0, count) == range_list(0, count - 1) + [count - 1]
  }
}

proof fn none_are_left(
  lasts: u16,
  joined: u16,
  valid: u16,
  leftward: u16,
  downward: u16,
  done: Int,
) {
  require are_joinable(joined, valid, leftward, downward), are_left(0, lasts, joined, valid, done)
  claim lanes_in(valid, done) == lanes_in(valid, lanes)

  adds_lanes(valid, 0, done, lanes, lanes)
}

// Whether a fan is from a block, and a tile is near its laser.
pub spec fn Fan.is_ready(self, from: Point, beams: Block, key: Key) -> Bool {
  @is_from(from, beams)
    and @has_its_cells(from, beams)
    and beams.is_in_range(from)
    and wedge.is_near(from, key)
}

// What a member's beam does to a cell, in the terms that a summary has.
proof fn member_touches(each: Fan, from: Point, beams: Block, key: Key, slot: Slot, lane: Lane) {
  spec (column, row) =
    (each.wedge.corner_of(key).0 + slot % side, each.wedge.corner_of(key).1 + slot / side)
  spec (covers, crosses) =
    (each.wedge.covers(key, slot), each.line(beams, lane).crosses(column.abs(), row.abs()))
  spec is_hit = has_bit(beams.echoes, lane)
    and block.cell_of(beams.x[lane], from.x) == column
    and block.cell_of(beams.y[lane], from.y) == row

  require each.is_ready(from, beams, key), has_bit(each.members(), lane)

  claim beams.beam(from, lane).touches(key, slot)
    == if covers and crosses {
      [if is_hit { Touch.hit } else { Touch.miss }]
    } else {
      []
    }

  claim if covers and each.is_single() { crosses }

  ray = beams.beam(from, lane)
  wedge.corner_is_exact(each.wedge, from, key)
  prove each.wedge.starts_as(ray), each.line(beams, lane) == ray.line()
  prove if ray.crosses_in(key, slot) { covers } else { not (covers and each.is_single()) }
}

pub proof fn outside_is_untouched(
  each: Fan,
  from: Point,
  beams: Block,
  key: Key,
  slot: Slot,
  count: Int,
) {
  require each.is_ready(from, beams, key), not each.wedge.covers(key, slot), 0 <= count <= lanes
  decreases count
  claim each.touches(from, beams, key, slot, count).is_empty()

  if count > 0 {
    outside_is_untouched(each, from, beams, key, slot, count - 1)
    if has_bit(each.members(), count - 1) {
      member_touches(each, from, beams, key, slot, count - 1)
    }
  }
}

pub proof fn single_touches(
  each: Fan,
  from: Point,
  beams: Block,
  key: Key,
  slot: Slot,
  count: Int,
) {
  require each.is_ready(from, beams, key),
    each.wedge.covers(key, slot),
    each.is_single(),
    0 <= count <= lanes
  decreases count
  claim each.touches(from, beams, key, slot, count)
    == if count > each.ends % lanes { [each.single_touch(key, slot)] } else { [] }

  if count > 0 {
    single_touches(each, from, beams, key, slot, count - 1)
    prove has_bit(each.members(), count - 1) == (count - 1 == each.ends % lanes)
    unfold each.has_its_cells(from, beams)
    if has_bit(each.members(), count - 1) {
      member_touches(each, from, beams, key, slot, count - 1)
    }
  }
}

pub proof fn lanes_touch(
  lines: Lines,
  each: Fan,
  from: Point,
  beams: Block,
  key: Key,
  slot: Slot,
  count: Int,
) {
  spec found = lines.reaching_in(each.wedge.corner_of(key), slot)

  require each.is_ready(from, beams, key),
    each.wedge.covers(key, slot),
    each.is_narrow_at(beams, key, slot),
    0 <= count <= lanes
  require lines.are_of(each, beams), lines.end_as(beams, each.wedge.from_x, each.wedge.from_y)
  decreases count

  claim each.touches(from, beams, key, slot, count) == touch.of_lanes(found.0, found.1, count)

  if count > 0 {
    lanes_touch(lines, each, from, beams, key, slot, count - 1)
    lane_touches(lines, each, from, beams, key, slot, count - 1)
  }
}

proof fn lane_touches(
  lines: Lines,
  each: Fan,
  from: Point,
  beams: Block,
  key: Key,
  slot: Slot,
  lane: Lane,
) {
  spec found = lines.reaching_in(each.wedge.corner_of(key), slot)

  require each.is_ready(from, beams, key),
    each.wedge.covers(key, slot),
    each.is_narrow_at(beams, key, slot)
  require lines.are_of(each, beams), lines.end_as(beams, each.wedge.from_x, each.wedge.from_y)

  claim if has_bit(found.0, lane) { has_bit(each.members(), lane) }
  claim if has_bit(each.members(), lane) {
    beams.beam(from, lane).touches(key, slot)
      == if has_bit(found.0, lane) {
        [if has_bit(found.1, lane) { Touch.hit } else { Touch.miss }]
      } else {
        []
      }
  }

  (column, row) =
    (each.wedge.corner_of(key).0 + slot % side, each.wedge.corner_of(key).1 + slot / side)
  prove found == lines.reaching(i16(column), i16(row))
  lines_are_exact(lines, each, beams, lane, i16(column), i16(row))
  prove lines.end_x[lane] == block.cell_of(beams.x[lane], from.x),
    lines.end_y[lane] == block.cell_of(beams.y[lane], from.y)
  if has_bit(each.members(), lane) { member_touches(each, from, beams, key, slot, lane) }
}
