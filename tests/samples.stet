// Scans, cells and settings for tests.
import floormap { Cell, Laser, Pose, Scan, Scoring, Settings }
import math
import random

pub fn at(seconds: Int) -> Moment { Moment.from_seconds(seconds) }

pub const meter_cells = Settings {
  cell_size: 1.0,
  scoring: Scoring { hit: 17, miss: 8, lowest: -40, highest: 70, free_at: -20, occupied_at: 35 },
  clearance: 0,
}

// A scan of one beam along x, from the middle of the square meter at the origin.
pub fn ping(seconds: Int, range: F32) -> Scan {
  Scan {
    time: at(seconds),
    pose: Pose { x: 0.5, y: 0.5, heading: 0.0 },
    laser: Laser { first_angle: 0.0, angle_step: 0.0, max_range: 10.0 },
    ranges: [range],
  }
}

// Scans from within `reach` meters of the origin and `seconds` of 1970, in no order. They have
// every kind of reading, and many share a moment.
pub fn random_scans(seed: Int, count: Size, reach: F64, seconds: Int) -> List<Scan> {
  var rng = random.new(seed)
  List.filled_by(count, _ => Scan {
    time: at(rng.between(-seconds, seconds)),
    pose: Pose {
      x: (rng.float() * 2.0 - 1.0) * reach,
      y: (rng.float() * 2.0 - 1.0) * reach,
      heading: rng.float() * 7.0,
    },
    laser: Laser {
      first_angle: -rng.float(),
      angle_step: rng.float() - 0.5,
      min_range: F32(reach * 0.05),
      max_range: F32(reach * (0.5 + rng.float())),
    },
    ranges: List.filled_by(rng.below(20), _ => match rng.below(20) {
      0 => F32.nan()
      1 => F32.infinity()
      2 => 0.0
      else => F32(rng.float() * reach)
    }),
  })
}

// Scans whose beams are close together and end on wavy walls, with some gaps and bad readings.
// Many have beams along the axes, and are taken from the borders of cells.
pub fn dense_scans(seed: Int, count: Size, reach: F64, center: F64 = 0.0) -> List<Scan> {
  var rng = random.new(seed)
  List.filled_by(count, _ => {
    is_square = rng.chance(0.3)
    (x, y) = (center + (rng.float() - 0.5) * 20.0, -center + (rng.float() - 0.5) * 20.0)
    heading = F64(rng.below(4)) * math.pi / 2.0 + if is_square { 0.0 } else { rng.normal() * 0.5 }
    angle_step = F64(rng.between(-1, 1)) * 10.0.powi(-rng.below(4)) * 12.0 / reach * rng.float()
    first_angle = -F64(rng.below(30)) * angle_step
    var wall = reach * rng.float()
    Scan {
      time: at(rng.below(5)),
      pose: if is_square {
        Pose { x: x.round(), y: y.round(), heading }
      } else {
        Pose { x, y, heading }
      },
      laser: Laser { first_angle, angle_step, max_range: F32(reach * 0.9) },
      ranges: List.filled_by(rng.below(60), _ => {
        wall = if rng.chance(0.03) {
          reach * rng.float()
        } else {
          wall + rng.normal() * reach * 0.01
        }

        match rng.below(40) {
          0 => F32.nan()
          1 => F32.infinity()
          else => F32(wall)
        }
      }),
    }
  })
}

// Readings with gaps of up to 18, which are between echoes, ignored readings or the ends.
pub fn gappy_ranges(seed: Int, count: Size, max_range: F32) -> List<F32> {
  var rng = random.new(seed), ranges = List<F32>()
  while ranges.size < count {
    match rng.below(8) {
      0 => ranges.push([F32.nan(), 0.0, max_range * 0.01][rng.below(3)])
      1 => ranges.grow_by(rng.between(1, 18), F32.infinity())
      2 | 3 => ranges.push([max_range, max_range * 2.0, F32.infinity()][rng.below(3)])
      else => ranges.push(F32(rng.float()) * max_range)
    }
  }

  ranges.truncate(count)
  ranges
}

// Random and dense scans that have such readings, in time order.
pub fn gappy_scans(seed: Int, count: Size, reach: F64) -> List<Scan> {
  var scans = random_scans(seed, count / 2, reach, 5) + dense_scans(seed, count / 2, reach)
  for i, edit scan in scans {
    scan.ranges = gappy_ranges(seed + i, scan.ranges.size, scan.laser.max_range)
  }

  scans.sorted_by(scan => scan.time)
}

// With these, the last beam to reach a cell decides its state.
pub const decisive = Settings {
  cell_size: 1.0,
  scoring: Scoring { hit: 2, miss: 2, lowest: -1, highest: 1, free_at: -1, occupied_at: 1 },
}

pub const no_clearance = Settings { ..decisive, clearance: 0 }

pub const origin = Cell { x: 0, y: 0 }

pub fn row(first: Int, count: Size) -> List<Cell> {
  List.filled_by(count, i => Cell { x: first + i, y: 0 })
}

pub fn square(corner: Int, side: Size) -> List<Cell> {
  List.filled_by(side * side, i => Cell { x: corner + i % side, y: corner + i / side })
}

// A scan that only reaches one square meter, and misses it.
pub fn clear(seconds: Int, x: Int, y: Int) -> Scan {
  Scan {
    time: at(seconds),
    pose: Pose { x: F64(x) + 0.5, y: F64(y) + 0.5, heading: 0.0 },
    laser: Laser { first_angle: 0.0, angle_step: 0.0, max_range: 0.25 },
    ranges: [F32.infinity()],
  }
}

pub fn hit(seconds: Int, x: Int, y: Int) -> Scan {
  Scan { ..clear(seconds, x, y), ranges: [0.125] }
}

// A scan with no readings, which only moves time on.
pub fn empty(seconds: Int) -> Scan { Scan { ..clear(seconds, 0, 0), ranges: [] } }

pub fn hit_all(seconds: Int, cells: [Cell]) -> List<Scan> {
  cells.map(cell => hit(seconds, cell.x, cell.y))
}

pub fn clear_all(seconds: Int, cells: [Cell]) -> List<Scan> {
  cells.map(cell => clear(seconds, cell.x, cell.y))
}

// Clears every cell within `reach` of one along both axes.
pub fn clear_square(seconds: Int, x: Int, y: Int, reach: Size = 2) -> List<Scan> {
  side = 2 * reach + 1
  List.filled_by(side * side, i => clear(seconds, x - reach + i % side, y - reach + i / side))
}

// Scans for the `decisive` settings, in time order. They clear a patch of floor around a cell, and
// then hit and clear a few spots within `reach` of it, with gaps of up to two minutes. The patch
// may end too near a spot, and there may be ten quiet minutes.
pub fn comings_and_goings(seed: Int, x: Int, y: Int, reach: Size, count: Size) -> List<Scan> {
  var rng = random.new(seed), scans = List<Scan>(), seconds = -90
  (left, right) = (-rng.between(reach, 2 * reach), rng.between(reach, 2 * reach))
  (bottom, top) = (-rng.between(reach, 2 * reach), rng.between(reach, 2 * reach))
  for row in bottom..=top {
    start = clear(seconds, x + left, y + row)
    scans.push(Scan { ..start, laser: Laser { ..start.laser, max_range: F32(right - left) } })
  }

  spots = List.filled_by(4, _ => (x + rng.between(-reach, reach), y + rng.between(-reach, reach)))
  for _ in 0..count {
    seconds += if rng.chance(0.02) { 600 } else { [0, 0, 10, 30, 60, 120][rng.below(6)] }
    (column, row) = spots[rng.below(spots.size)]
    scans.push(
      if rng.chance(0.4) { hit(seconds, column, row) } else { clear(seconds, column, row) }
    )
  }

  scans
}
