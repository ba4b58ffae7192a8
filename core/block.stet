// Works on 16 readings of a scan at once, one in each lane of a vector.
import masks
import ./beam { Beam, Point, subcells }
import ./gap { LongestGap }
import ./scan { Direction, Laser, Origin, Scan }
import ./tile { Cell }

pub const lanes = 16

pub type Lane = masks.Lane16

// A longer scan is taken in parts of this many blocks, so that no direction is too far from one
// that was found exactly.
const most_blocks = 128

// What a laser's step turns a direction by: from a block's first reading to each of its others, and
// from the first block to each later one.
pub type Rotations {
  step: Direction,
  // At least the distance between two directions that are one step apart.
  pub readonly chord: F32,
  x: [F64; lanes] = [0.0; lanes],
  y: [F64; lanes] = [0.0; lanes],
  to_blocks: List<Direction> = [],
}

pub fn Rotations.of(angle_step: F64) -> Rotations {
  step = scan.direction_of(angle_step)
  var rotations = Rotations { step, chord: F32((step.x - 1.0).abs() + step.y.abs()) }
  var rotation = Direction { x: 1.0, y: 0.0 }
  for k in 0..lanes {
    (rotations.x[k], rotations.y[k]) = (rotation.x, rotation.y)
    rotation = rotation.turned_by(step)
  }

  rotations.to_blocks = [Direction { x: 1.0, y: 0.0 }, rotation]
  rotations
}

// Prepares for a scan of this many readings.
pub fn Rotations.allow(edit self, readings: Size) {
  for index in @to_blocks.size..min(readings.ceil_div(lanes), most_blocks) {
    @to_blocks.push(@to_blocks[index - 1].turned_by(@to_blocks[1]))
  }
}

// Adding this to a float leaves the float's value in its low bits, with this many after the point.
const fraction_bits = 20
const magic = 1.5 * F64(1 << (52 - fraction_bits))

// A scan or a part of one, with what its blocks have in common.
pub type Source {
  pub readonly ranges: [F32],
  // All of its scan's readings, and where its own start in them. A gap can go on into another part.
  whole: [F32],
  offset: Size,
  longest_gap: LongestGap,
  pub readonly origin: Origin,
  pub readonly rotations: read Rotations,
  // The direction of its first reading.
  first: Direction,
  subcells_a_meter: F64,
  laser: Laser,
  cell_size: F64,
  // The two ways to find an end differ by less than this, in the last bits of a fraction.
  doubt: u16,
  // The laser's place in its subcell, plus `magic`, `doubt` and a half for rounding.
  start_x: F64,
  start_y: F64,
}
  claim @offset + @ranges.size <= @whole.size
  claim every i, range in @ranges { identical(range, @whole[@offset + i]) }

pub spec fn Source.has_echo(self) -> Bool { @ranges.any(range => @laser.is_echo(range)) }

// Appends a scan's sources, in order.
pub fn add_sources(
  edit sources: List<Source>,
  each: Scan,
  rotations: Rotations,
  cell_size: F64,
  longest_gap: LongestGap,
) {
  from each, rotations
  claim if not each.has_echo() and not (old sources).any(source => source.has_echo()) {
    not sources.any(source => source.has_echo())
  }

  claim sources.size >= old sources.size
  claim every source in sources[old sources.size..] {
    identical(source.whole, each.ranges)
      and identical(source.laser, each.laser)
      and source.longest_gap == longest_gap
  }

  origin = each.origin(cell_size)

  // The two ways of turning lose under 4 of those bits each, at the end of the longest beam. Each
  // sum loses up to a half, or more far from the origin.
  doubt = 10 + (max(origin.point.x.abs(), origin.point.y.abs()) >> (50 - fraction_bits))
  added = magic + 0.5 + F64(doubt) / F64(1 << fraction_bits)
  var first = scan.direction_of(each.pose.heading + each.laser.first_angle)
  for start in 0..each.ranges.size by most_blocks * lanes {
    if start > 0 { first = turned(first, rotations.step, most_blocks * lanes) }
    sources.push(Source {
      ranges: each.ranges[start..].first_items(most_blocks * lanes),
      whole: each.ranges,
      offset: start,
      longest_gap,
      origin,
      rotations,
      first,
      subcells_a_meter: F64(subcells) / cell_size,
      laser: each.laser,
      cell_size,
      doubt: u16(doubt),
      start_x: origin.x - F64(origin.point.x) + added,
      start_y: origin.y - F64(origin.point.y) + added,
    })
  }
}

fn turned(first: Direction, step: Direction, times: Int) -> Direction {
  var direction = first
  for _ in 0..times { direction = direction.turned_by(step) }
  direction
}

pub inline fn Source.blocks(self) -> Int { @ranges.size.ceil_div(lanes) }

// How far a beam goes along one axis, in subcells.
pub type Reach = i32 where -(1 << 23) <= it < 1 << 23

// The beams of 16 readings. It has their ends in subcells from the laser, and a bit for each one
// that's valid and each one that echoed.
pub data Block { x: [Reach; lanes], y: [Reach; lanes], valid: u16, echoes: u16 }

pub spec fn Block.is_in_range(self, from: Point) -> Bool {
  from.x.abs() <= 1 << 48
    and from.y.abs() <= 1 << 48
    and every k in 0..lanes { beam.is_span(@x[k]) and beam.is_span(@y[k]) }
}

// The cell that a beam ends in.
pub spec fn Block.end(self, from: Point, lane: Lane) -> Cell {
  Cell {
    x: from.cell().x + cell_of(@x[lane], from.x),
    y: from.cell().y + cell_of(@y[lane], from.y),
  }
}

// Whether one of the beams echoed in a cell, which is counted from the laser's.
pub spec fn Block.echoes_in(self, from: Point, column: Int, row: Int) -> Bool {
  any k in 0..lanes {
    has_bit(@echoes, k) and cell_of(@x[k], from.x) == column and cell_of(@y[k], from.y) == row
  }
}

// Finds a block's beams, or returns none if it's past the last reading.
//
// All 16 directions are found at once, which differs from turning one into the next in the last few
// bits. If that might round an end to another subcell, they're found one by one.
pub inline fn Source.block(self, index: u8) -> Block? {
  // Only a reading that's classed as an echo gives a beam that has one.
  claim if result is some(beams) {
    every k in 0..lanes {
      has_bit(beams.echoes, k)
        == (@ranges.get(index * lanes + k) is some(range) and @laser.is_echo(range))
    }
  }

  if Int(index) * lanes >= @ranges.size { return none }
  readings = @readings(index)
  lengths = @lengths(index, readings)
  var fixed_x = [u64(0); lanes], fixed_y = [u64(0); lanes]
  first = @first.turned_by(@rotations.to_blocks[index])
  (first_x, first_y) = (first.x * @subcells_a_meter, first.y * @subcells_a_meter)
  for k in 0..lanes {
    along_x = first_x.mul_add(@rotations.x[k], -first_y * @rotations.y[k])
    along_y = first_x.mul_add(@rotations.y[k], first_y * @rotations.x[k])
    fixed_x[k] = F64(lengths[k]).mul_add(along_x, @start_x).bits()
    fixed_y[k] = F64(lengths[k]).mul_add(along_y, @start_y).bits()
  }

  var x: [Reach; lanes] = [0; lanes], y: [Reach; lanes] = [0; lanes]
  for k in 0..lanes {
    (x[k], y[k]) = (whole_part(fixed_x[k]), whole_part(fixed_y[k]))
  }

  in_doubt =
    masks.bitmask_x16(k => min(fraction(fixed_x[k]), fraction(fixed_y[k])) < 2 * u32(@doubt))
  if in_doubt != 0 { (x, y) = @ends_one_by_one(index) }

  valid = masks.bitmask_x16(k => lengths[k] > 0.0)
  Block { x, y, valid, echoes: masks.bitmask_x16(k => @laser.is_echo(readings[k])) }
}

inline fn whole_part(fixed: u64) -> Reach { i32.wrap(fixed >> (fraction_bits - 8)) >> 8 }

inline fn fraction(fixed: u64) -> u32 { u32.wrap(fixed) & ((1 << fraction_bits) - 1) }

fn Source.ends_one_by_one(self, index: u8) -> ([Reach; lanes], [Reach; lanes]) {
  var x: [Reach; lanes] = [0; lanes], y: [Reach; lanes] = [0; lanes]
  var direction = turned(@first, @rotations.step, Int(index) * lanes)
  for k, length in @lengths(index, @readings(index)) {
    to = @origin.end(direction, length, @cell_size)
    (x[k], y[k]) = (i32(to.x - @origin.point.x), i32(to.y - @origin.point.y))
    direction = direction.turned_by(@rotations.step)
  }

  (x, y)
}

// Returns the length in meters of each of a block's beams, given its readings.
inline fn Source.lengths(self, index: u8, readings: [F32; lanes]) -> [F32; lanes] {
  proved require every k in 0..lanes {
    identical(readings[k], @ranges.get(index * lanes + k) else 0.0)
  }

  // Only the readings in gaps are filled in, and with a setting of 0 none is.
  claim every k in 0..lanes {
    if @longest_gap == 0 or @laser.classify(readings[k]) is not :no_echo {
      identical(result[k], @laser.length_of(readings[k]))
    }
  }

  // A gap is one of the whole scan, wherever its blocks and parts end.
  spec at = @offset + index * lanes
  claim every k in 0..lanes {
    if @laser.max_range > 0.0
        and @laser.min_range < @laser.max_range
        and @laser.has_no_echo(readings[k]) {
      gap.is_length_at(@whole, @laser, @longest_gap, at + k, result[k])
        and gap.stops_by_echoes(@whole, @laser, @longest_gap, at + k, result[k])
    }
  }

  var lengths = [F32(0); lanes]
  for k in 0..lanes { lengths[k] = @laser.length_of(readings[k]) }
  if @longest_gap == 0 { return lengths }

  // A gap's length is found at its first lane, and given to every lane with no echo from there on.
  // The next gap then replaces its own.
  lost = masks.bitmask_x16(k => @laser.has_no_echo(readings[k]))
  firsts = lost & ~(lost <<% 1)
  tile.each_bit(firsts, first => {
    invariant every k in 0..lanes {
      if @laser.max_range > 0.0
          and has_bit(lost, k)
          and (every j in first..k + 1 { not has_bit(firsts, j) }) {
        gap.is_length_at(@whole, @laser, @longest_gap, at + k, lengths[k])
      }
    }

    length = gap.length_at(@whole, @laser, @longest_gap, @offset + Int(index) * lanes + first)
    prove every k in first..lanes {
      if @laser.max_range > 0.0
          and has_bit(lost, k)
          and (every j in first + 1..k + 1 { not has_bit(firsts, j) }) {
        gap.is_length_at(@whole, @laser, @longest_gap, at + k, length)
      }
    } by {
      gap.one_gap_has_one_length(@whole, @laser, @longest_gap, at + first, at + k, length)
    }

    later = u32(lost) >> first << first
    for k in 0..lanes {
      lengths[k] = if (later >> k) & 1 != 0 { length } else { lengths[k] }
    }
  })

  lengths
}

// The last block is filled up with invalid readings.
inline fn Source.readings(self, index: u8) -> [F32; lanes] {
  claim every k in 0..lanes {
    identical(result[k], @ranges.get(index * lanes + k) else 0.0)
  }

  first = Int(index) * lanes
  var found = [F32(0); lanes]
  if first + lanes <= @ranges.size {
    for k in 0..lanes { found[k] = @ranges[first + k] }
  } else {
    found = padded(@ranges[first..])
  }

  found
}

fn padded(ranges: [F32]) -> [F32; lanes] {
  claim every k in 0..lanes { identical(result[k], ranges.get(k) else 0.0) }

  var found = [F32(0); lanes]
  found[..ranges.size].copy_from(ranges)
  found
}

pub inline fn Block.beam(self, from: Point, lane: Lane) -> Beam {
  to = Point { x: from.x + @x[lane], y: from.y + @y[lane] }
  Beam { from, to, has_echo: (@echoes >> lane) & 1 != 0 }
}

// Returns the cell that a beam ends in along one axis, counted from the laser's cell.
pub inline fn cell_of(end: Reach, from: Int) -> i32 {
  claim result == ((from + end) >> beam.subcell_bits) - (from >> beam.subcell_bits)

  (end + i32(from & (subcells - 1))) >> beam.subcell_bits
}
