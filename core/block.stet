// Works on 16 readings of a scan at once, one in each lane of a vector.
import masks
import ./beam { Beam, Point, subcells }
import ./scan { Direction, Laser, Origin, Scan }

pub const lanes = 16

pub type Lane = masks.Lane16

// What a laser's step turns a direction by, from the first reading of a block to each one.
pub data Turns {
  step: Direction,
  // At least the distance between two directions that are one step apart.
  chord: F32,
  x: [F64; lanes] = [0.0; lanes],
  y: [F64; lanes] = [0.0; lanes],
}

pub fn Turns.of(angle_step: F64) -> Turns {
  step = scan.direction_of(angle_step)
  var turns = Turns { step, chord: F32((step.x - 1.0).abs() + step.y.abs()) }
  var turn = Direction { x: 1.0, y: 0.0 }
  for k in 0..lanes {
    (turns.x[k], turns.y[k]) = (turn.x, turn.y)
    turn = turn.turned_by(step)
  }

  turns
}

// Adding this to a float leaves the float's value in its low bits, with this many after the point.
const fraction_bits = 20
const magic = 1.5 * F64(1 << (52 - fraction_bits))

// A scan, with what its blocks have in common.
pub type Source {
  pub readonly ranges: [F32],
  pub readonly origin: Origin,
  pub readonly turns: read Turns,
  subcells_a_meter: F64,
  laser: Laser,
  cell_size: F64,
  // The two ways to find an end differ by less than this, in the last bits of a fraction.
  doubt: u32,
  // The laser's place in its subcell, plus `magic`, `doubt` and a half for rounding.
  start_x: F64,
  start_y: F64,
}

pub fn Source.of(each: Scan, turns: Turns, cell_size: F64) -> Source {
  origin = each.origin(cell_size)

  // Turning loses under a tenth of one of those bits, and each sum up to a half. Far from the
  // origin, adding the laser's position loses more.
  doubt = 4 + (max(origin.point.x.abs(), origin.point.y.abs()) >> (50 - fraction_bits))
  added = magic + 0.5 + F64(doubt) / F64(1 << fraction_bits)
  Source {
    ranges: each.ranges,
    origin,
    turns,
    subcells_a_meter: F64(subcells) / cell_size,
    laser: each.laser,
    cell_size,
    doubt: u32(doubt),
    start_x: origin.x - F64(origin.point.x) + added,
    start_y: origin.y - F64(origin.point.y) + added,
  }
}

// The beams of 16 readings. It has their ends in subcells from the laser, and a bit for each one
// that's valid and each one that echoed.
pub data Block { x: [i32; lanes], y: [i32; lanes], valid: u16, echoes: u16 }

// Finds a block's beams, given the direction of its first reading.
//
// All 16 directions are turned from the first at once, which differs from turning one into the next
// in the last few bits. If that might round an end to another subcell, they're found one by one.
pub inline fn Source.block(self, index: u32, first: Direction) -> Block {
  readings = @readings(index)
  var lengths = [F32(0); lanes], fixed_x = [u64(0); lanes], fixed_y = [u64(0); lanes]
  for k in 0..lanes { lengths[k] = @laser.length_of(readings[k]) }

  (first_x, first_y) = (first.x * @subcells_a_meter, first.y * @subcells_a_meter)
  for k in 0..lanes {
    along_x = first_x.mul_add(@turns.x[k], -first_y * @turns.y[k])
    along_y = first_x.mul_add(@turns.y[k], first_y * @turns.x[k])
    fixed_x[k] = F64(lengths[k]).mul_add(along_x, @start_x).bits()
    fixed_y[k] = F64(lengths[k]).mul_add(along_y, @start_y).bits()
  }

  var x = [i32(0); lanes], y = [i32(0); lanes]
  for k in 0..lanes {
    (x[k], y[k]) = (whole_part(fixed_x[k]), whole_part(fixed_y[k]))
  }

  in_doubt = masks.bitmask_x16(k => min(fraction(fixed_x[k]), fraction(fixed_y[k])) < 2 *% @doubt)
  if in_doubt != 0 { (x, y) = @ends_one_by_one(index, first) }

  valid = masks.bitmask_x16(k => lengths[k] > 0.0)
  Block { x, y, valid, echoes: masks.bitmask_x16(k => @laser.is_echo(readings[k])) }
}

inline fn whole_part(fixed: u64) -> i32 { i32.wrap(fixed >> fraction_bits) ^ i32.min_value() }

inline fn fraction(fixed: u64) -> u32 { u32.wrap(fixed) & ((1 << fraction_bits) - 1) }

fn Source.ends_one_by_one(self, index: u32, first: Direction) -> ([i32; lanes], [i32; lanes]) {
  var x = [i32(0); lanes], y = [i32(0); lanes], direction = first
  for k, range in @readings(index) {
    to = @origin.end(direction, @laser.length_of(range), @cell_size)
    (x[k], y[k]) = (i32(to.x - @origin.point.x), i32(to.y - @origin.point.y))
    direction = direction.turned_by(@turns.step)
  }

  (x, y)
}

// The last block is filled up with invalid readings.
inline fn Source.readings(self, index: u32) -> [F32; lanes] {
  first = Int(index) * lanes
  var found = [F32(0); lanes]
  if first + lanes <= @ranges.size {
    for k in 0..lanes { found[k] = @ranges[first + k] }
  } else {
    found = padded(@ranges[first..])
  }

  found
}

fn padded(ranges: [F32]) -> [F32; lanes] {
  var found = [F32(0); lanes]
  found[..ranges.size].copy_from(ranges)
  found
}

pub inline fn Block.beam(self, from: Point, lane: Lane) -> Beam {
  to = Point { x: from.x + @x[lane], y: from.y + @y[lane] }
  Beam { from, to, has_echo: (@echoes >> lane) & 1 != 0 }
}

// Returns the cells that beams end in along one axis, counted from the laser's cell.
pub inline fn cells_of(ends: [i32; lanes], from: Int) -> [i32; lanes] {
  start = u32.wrap(from) & (subcells - 1)
  var cells = [i32(0); lanes]
  for k in 0..lanes { cells[k] = (ends[k] +% i32.wrap(start)) >> beam.subcell_bits }
  cells
}

// The directions of one block's first reading, for each of 16 scans.
pub data Headings { x: [F64; lanes], y: [F64; lanes] }

// Lists the headings of each block of up to 16 scans. Each turn has to wait for the last, so the
// scans go side by side.
pub inline fn list_headings(firsts: [Direction], sources: [Source], edit found: List<Headings>) {
  var now = Headings { x: [0.0; lanes], y: [0.0; lanes] }, steps = copy now, longest = 0
  for k, source in sources {
    (now.x[k], now.y[k]) = (firsts[k].x, firsts[k].y)
    (steps.x[k], steps.y[k]) = (source.turns.step.x, source.turns.step.y)
    longest = max(longest, source.ranges.size)
  }

  found.clear()
  var x = now.x, y = now.y
  for _ in 0..longest by lanes {
    found.push(Headings { x, y })
    for _ in 0..lanes {
      for k in 0..lanes {
        turned =
          Direction { x: x[k], y: y[k] }.turned_by(Direction { x: steps.x[k], y: steps.y[k] })
        (x[k], y[k]) = (turned.x, turned.y)
      }
    }
  }
}
