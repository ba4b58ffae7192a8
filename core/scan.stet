// Laser scans, and the beams that they stand for. Lengths are in meters. Angles are in radians, and
// grow from the x axis toward the y axis.
import ./beam { Point }
import ./tile { Cell }

// How far a laser may be from the origin along each axis, in cells. Floats still place a beam to a
// small part of a subcell there.
const max_distance = 1 << 32

// The side of a cell, in meters.
pub type CellSize = F64 where it > 0.0 and it.is_finite()

// Where the laser was, and which way it faced.
pub data Pose { x: F64, y: F64, heading: F64 }

// Reading i of a scan is at `first_angle + i * angle_step` from the laser's heading. The limits are
// F32s like the readings, so that a reading of `max_range` can't round to just under it.
pub data Laser { first_angle: F64, angle_step: F64, min_range: F32 = 0.0, max_range: F32 }

pub data Scan { time: Moment, pose: Pose, laser: Laser, ranges: List<F32> }

internal type Reading = echo | no_echo | invalid

// Lasers report a failed measurement as NaN, 0 or a number that's too low. That says nothing about
// the cells in its way, unlike a beam that went all the way and met nothing.
internal inline fn Laser.classify(self, range: F32) -> Reading {
  claim (result is :echo) == (range > 0.0 and @min_range <= range < @max_range)

  if range > 0.0 and @min_range <= range < @max_range { return :echo }
  if range >= @max_range { :no_echo } else { :invalid }
}

// These three say the same as `classify`, in a form that suits vectors.
internal inline fn Laser.is_echo(self, range: F32) -> Bool {
  claim result == (@classify(range) is :echo)

  (range > 0.0) & (@min_range <= range) & (range < @max_range)
}

internal inline fn Laser.has_no_echo(self, range: F32) -> Bool {
  claim result == (@classify(range) is :no_echo)

  range >= @max_range
}

// Returns the length of a reading's beam in meters, or 0 if it has none.
internal inline fn Laser.length_of(self, range: F32) -> F32 {
  claim if @min_range < @max_range and @max_range > 0.0 {
    result == match @classify(range) {
      :echo => range
      :no_echo => @max_range
      :invalid => 0.0
    }
  }

  length = if range < @max_range { range } else { @max_range }
  if (range > 0.0) & (@min_range <= range) { length } else { 0.0 }
}

pub spec fn Scan.has_echo(self) -> Bool { @ranges.any(range => @laser.classify(range) is :echo) }

pub table Problem | explanation: Str {
  bad_position    | "its position isn't a number, or is over 2^32 cells from the origin"
  bad_angle       | "one of its angles isn't finite"
  bad_range_limit | "its laser's min_range and max_range leave no range to measure"
  reaches_too_far | "its laser's max_range is over 20,000 cells"
  too_early       | "it's from before a scan that's already merged"
}

// Returns the cell that a position is in, or none if it isn't a number or is too far away.
pub fn cell_at(x: F64, y: F64, cell_size: CellSize) -> Cell? {
  claim never panics

  if not [x, y].all(at => (at / cell_size).abs() <= F64(max_distance)) { return none }
  nearest_point(in_subcells(x, cell_size), in_subcells(y, cell_size)).cell()
}

// Says why the scan's beams can't be placed on a grid, if they can't. NaN fails each of the tests.
pub fn Scan.problem(self, cell_size: CellSize) -> Problem? {
  claim never panics

  if cell_at(@pose.x, @pose.y, cell_size) is none { return :bad_position }
  if not ((@pose.heading + @laser.first_angle).is_finite() and @laser.angle_step.is_finite()) {
    return :bad_angle
  }

  if not (@laser.min_range < @laser.max_range and @laser.max_range > 0.0) {
    return :bad_range_limit
  }

  if not (F64(@laser.max_range) / cell_size <= F64(beam.max_length)) { return :reaches_too_far }
  none
}

// Where a scan's beams start, in subcells.
internal data Origin { x: F64, y: F64, point: Point }

// The scan must have no `problem`.
internal fn Scan.origin(self, cell_size: F64) -> Origin {
  (x, y) = (in_subcells(@pose.x, cell_size), in_subcells(@pose.y, cell_size))
  Origin { x, y, point: nearest_point(x, y) }
}

// Returns where a beam of this many meters ends.
internal fn Origin.end(self, direction: Direction, meters: F32, cell_size: F64) -> Point {
  length = in_subcells(meters, cell_size)
  nearest_point(@x + length * direction.x, @y + length * direction.y)
}

inline fn in_subcells(meters: F64, cell_size: F64) -> F64 {
  meters / cell_size * F64(beam.subcells)
}

// Rounding to the nearest subcell keeps a beam along a grid line on one side of it, whatever the
// last bit of a sine is.
inline fn nearest_point(x: F64, y: F64) -> Point { Point { x: nearest(x), y: nearest(y) } }

inline fn nearest(at: F64) -> Int {
  (at + 0.5).floor().to_int() else panic("the scan has no problem")
}

// Each reading's direction is the last one's, turned by the laser's step. That costs far less than
// a sine and a cosine for each.
internal data Direction { x: F64, y: F64 }

internal fn direction_of(angle: F64) -> Direction {
  Direction { x: angle.cos_full_range(), y: angle.sin_full_range() }
}

internal inline fn Direction.turned_by(self, rotation: Direction) -> Direction {
  Direction { x: @x * rotation.x - @y * rotation.y, y: @x * rotation.y + @y * rotation.x }
}
