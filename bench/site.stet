// A made-up field trial. Five robots drive the aisles of a warehouse that's 120 by 60 meters, while
// a door opens and shuts and pallets come and go.
import floormap { Laser, Pose, Scan }
import math { pi }
import parallel
import random

pub const start = Moment.from_seconds(1_799_395_200)  // 2027-01-08, at 08:00 UTC.

const robots = 5
const scans_a_minute = 600
const meters_a_scan = 0.15
const readings = 1081
const noise = 0.015

const laser = Laser {
  first_angle: -0.75 * pi,
  angle_step: pi / 720.0,
  min_range: 0.1,
  max_range: 30.0,
}

data Block { left: F64, bottom: F64, right: F64, top: F64 }

const walls = [
  Block { left: -0.3, bottom: -0.3, right: 120.3, top: 0.02 },
  Block { left: -0.3, bottom: 60.01, right: 120.3, top: 60.3 },
  Block { left: -0.3, bottom: 0.0, right: 0.03, top: 60.0 },
  Block { left: 120.02, bottom: 0.0, right: 120.3, top: 28.0 },
  Block { left: 120.02, bottom: 32.0, right: 120.3, top: 60.0 },
]

const door = Block { left: 120.02, bottom: 28.0, right: 120.1, top: 32.0 }

// There's a row of racks between each aisle and the next, with two gaps in it.
const aisles = 12
const rack_ends = [(6.21, 40.13), (43.32, 76.74), (79.93, 113.86)]

fn middle_of_aisle(aisle: Int) -> F64 { 2.05 + 5.083 * F64(aisle) }

fn blocks_in(minute: Int) -> List<Block> {
  var blocks = copy walls[..]
  if minute / 5 % 2 == 0 { blocks.push(door) }
  for aisle in 0..aisles - 1 {
    (bottom, top) = (middle_of_aisle(aisle) + 1.55, middle_of_aisle(aisle + 1) - 1.55)
    for (left, right) in rack_ends { blocks.push(Block { left, bottom, right, top }) }
    if (minute + aisle) / (4 + aisle % 5) % 2 == 1 {
      left = 9.0 + 9.37 * F64(aisle)
      blocks.push(Block { left, bottom: bottom - 0.95, right: left + 1.2, top: bottom - 0.15 })
    }
  }

  blocks
}

// Returns one robot's log of a minute after another's. The whole site is turned by `turn` radians.
pub fn scans_in(minute: Int, turn: F64) -> List<Scan> {
  (blocks, corners) = (blocks_in(minute), route())
  parallel.filled_by(robots * scans_a_minute, i => {
    (robot, tick) = (i / scans_a_minute, minute * scans_a_minute + i % scans_a_minute)
    var rng = random.new(tick * robots + robot)
    pose = pose_after(corners, F64(tick) * meters_a_scan + F64(robot) * 295.7)
    Scan {
      time: start + 100ms * tick + 17ms * robot,
      pose: Pose {
        x: pose.x * turn.cos() - pose.y * turn.sin() + rng.normal() * noise,
        y: pose.x * turn.sin() + pose.y * turn.cos() + rng.normal() * noise,
        heading: pose.heading + turn,
      },
      laser,
      ranges: distances(pose, blocks).map(distance => {
        if rng.below(100) == 0 { F32.infinity() } else { distance + F32(rng.normal() * noise) }
      }),
    }
  })
}

// The corners of a lap, which goes up one aisle and down the next.
fn route() -> List<(F64, F64)> {
  var corners = List<(F64, F64)>()
  for aisle in 0..aisles {
    for x in if aisle % 2 == 0 { [3.0, 117.0] } else { [117.0, 3.0] } {
      corners.push((x, middle_of_aisle(aisle)))
    }
  }

  corners
}

// Where a robot is when it has driven this many meters. It weaves a little as it goes.
fn pose_after(corners: [(F64, F64)], meters: F64) -> Pose {
  var left = meters, leg = 0
  loop {
    (from, to) = (corners[leg], corners[(leg + 1) % corners.size])
    (dx, dy) = (to.0 - from.0, to.1 - from.1)
    length = dx.hypot(dy)
    if left <= length {
      return Pose {
        x: from.0 + dx * left / length,
        y: from.1 + dy * left / length + 0.1 * (meters * 0.3).sin(),
        heading: dy.atan2(dx) + 0.03 * (meters * 0.3).cos(),
      }
    }

    (left, leg) = (left - length, (leg + 1) % corners.size)
  }
}

// How far each beam goes before it meets a block, which may be forever.
simd fn distances(pose: Pose, blocks: [Block]) -> [F32; readings] {
  var per_x = [F32(0); readings], per_y = [F32(0); readings]
  for i in 0..readings {
    angle = pose.heading + laser.first_angle + F64(i) * laser.angle_step
    (per_x[i], per_y[i]) = (F32(1.0 / angle.cos()), F32(1.0 / angle.sin()))
  }

  var nearest = [F32.infinity(); readings]
  for block in blocks {
    (left, right) = (F32(block.left - pose.x), F32(block.right - pose.x))
    (bottom, top) = (F32(block.bottom - pose.y), F32(block.top - pose.y))
    for i in 0..readings {
      (x1, x2, y1, y2) = (left * per_x[i], right * per_x[i], bottom * per_y[i], top * per_y[i])
      enters = max(min(x1, x2), min(y1, y2))
      leaves = min(max(x1, x2), max(y1, y2))
      nearest[i] = if (0.0 < enters) & (enters <= leaves) {
        min(nearest[i], enters)
      } else {
        nearest[i]
      }
    }
  }

  nearest
}
