// Works on 16 readings of a scan at once, one in each lane of a vector.
import masks
import ./beam { Beam, Point, subcells }
import ./scan { Direction, Laser, Origin, Scan }

pub const lanes = 16

pub type Lane = masks.Lane16

// What a laser's step turns a direction by, from the first reading of a block to each one.
pub data Turns { step: Direction, x: [F64; lanes], y: [F64; lanes] }

pub fn Turns.of(angle_step: F64) -> Turns {
  var turns = Turns { step: scan.direction_of(angle_step), x: [0.0; lanes], y: [0.0; lanes] }
  var turn = Direction { x: 1.0, y: 0.0 }
  for k in 0..lanes {
    (turns.x[k], turns.y[k]) = (turn.x, turn.y)
    turn = turn.turned_by(turns.step)
  }

  turns
}

// A scan, with what its blocks have in common.
pub data Source { ranges: [F32], laser: Laser, origin: Origin, cell_size: F64, turns: read Turns }

// Returns a block's readings. The last is filled up with invalid ones.
pub inline fn Source.readings(self, block: u32) -> [F32; lanes] {
  first = Int(block) * lanes
  var found = [F32(0); lanes]
  if first + lanes <= @ranges.size {
    for k in 0..lanes { found[k] = @ranges[first + k] }
  } else {
    found = padded(@ranges[first..])
  }

  found
}

fn padded(ranges: [F32]) -> [F32; lanes] {
  var found = [F32(0); lanes]
  found[..ranges.size].copy_from(ranges)
  found
}

// The length of a reading's beam in meters, or 0 if it's invalid.
pub inline fn length_of(laser: Laser, range: F32) -> F32 {
  length = if range < laser.max_range { range } else { laser.max_range }
  if (range > 0.0) & (range >= laser.min_range) { length } else { 0.0 }
}

// Where a block's beams end, in subcells from where they start, and which of them echoed.
pub data Ends { x: [i32; lanes], y: [i32; lanes], echoes: u16 }

// Adding this to a float leaves the float's value in its low bits, with this many after the point.
const fraction_bits = 20
const magic = 1.5 * F64(1 << (52 - fraction_bits))

// Two ways to find an end agree to within this many of those bits. The most that they lose is 2^-12
// of a subcell, in each of two sums, at 2^32 cells from the origin.
const doubt = 1 << 10

// Finds a block's ends, given the direction of its first reading.
//
// All 16 directions are turned from the first at once, which differs from turning one into the next
// in the last few bits. If that might round an end to another subcell, they're found one by one.
pub inline fn Source.ends(self, block: u32, first: Direction) -> Ends {
  readings = @readings(block)
  scale = F64(subcells) / @cell_size
  (first_x, first_y) = (first.x * scale, first.y * scale)
  start_x = @origin.x - F64(@origin.point.x) + (magic + 0.5 + F64(doubt) / F64(1 << fraction_bits))
  start_y = @origin.y - F64(@origin.point.y) + (magic + 0.5 + F64(doubt) / F64(1 << fraction_bits))

  var lengths = [F32(0); lanes], fixed_x = [u64(0); lanes], fixed_y = [u64(0); lanes]
  for k in 0..lanes { lengths[k] = length_of(@laser, readings[k]) }
  for k in 0..lanes {
    along_x = first_x.mul_add(@turns.x[k], -first_y * @turns.y[k])
    along_y = first_x.mul_add(@turns.y[k], first_y * @turns.x[k])
    fixed_x[k] = F64(lengths[k]).mul_add(along_x, start_x).bits()
    fixed_y[k] = F64(lengths[k]).mul_add(along_y, start_y).bits()
  }

  var x = [i32(0); lanes], y = [i32(0); lanes]
  for k in 0..lanes {
    x[k] = whole_part(fixed_x[k])
    y[k] = whole_part(fixed_y[k])
  }

  if masks.bitmask_x16(k => is_in_doubt(fixed_x[k]) | is_in_doubt(fixed_y[k])) != 0 {
    (x, y) = @ends_one_by_one(block, first)
  }

  Ends {
    x,
    y,
    echoes: masks.bitmask_x16(k => (lengths[k] > 0.0) & (lengths[k] < @laser.max_range)),
  }
}

inline fn whole_part(fixed: u64) -> i32 { i32.wrap(fixed >> fraction_bits) ^ i32.min_value() }

inline fn is_in_doubt(fixed: u64) -> Bool { fixed & ((1 << fraction_bits) - 2 * doubt) == 0 }

fn Source.ends_one_by_one(self, block: u32, first: Direction) -> ([i32; lanes], [i32; lanes]) {
  var x = [i32(0); lanes], y = [i32(0); lanes], direction = first
  for k, range in @readings(block) {
    to = @origin.end(direction, length_of(@laser, range), @cell_size)
    (x[k], y[k]) = (i32(to.x - @origin.point.x), i32(to.y - @origin.point.y))
    direction = direction.turned_by(@turns.step)
  }

  (x, y)
}

pub inline fn Ends.beam(self, from: Point, lane: Lane) -> Beam {
  to = Point { x: from.x + @x[lane], y: from.y + @y[lane] }
  Beam { from, to, has_echo: (@echoes >> lane) & 1 != 0 }
}

// The directions of one block's first reading, for each of 16 scans.
pub data Headings { x: [F64; lanes], y: [F64; lanes] }

// Lists the headings of each block of up to 16 scans. Each turn has to wait for the last, so the
// scans go side by side.
pub inline fn list_headings(firsts: [Direction], sources: [Source], edit found: List<Headings>) {
  var now = Headings { x: [0.0; lanes], y: [0.0; lanes] }, steps = copy now, longest = 0
  for k, source in sources {
    (now.x[k], now.y[k]) = (firsts[k].x, firsts[k].y)
    (steps.x[k], steps.y[k]) = (source.turns.step.x, source.turns.step.y)
    longest = max(longest, source.ranges.size)
  }

  found.clear()
  var x = now.x, y = now.y
  for _ in 0..longest by lanes {
    found.push(Headings { x, y })
    for _ in 0..lanes {
      for k in 0..lanes {
        turned =
          Direction { x: x[k], y: y[k] }.turned_by(Direction { x: steps.x[k], y: steps.y[k] })
        (x[k], y[k]) = (turned.x, turned.y)
      }
    }
  }
}
