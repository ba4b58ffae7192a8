// A made-up field trial, in place of a real log. A robot drives laps of a hall that's 40 by 20
// meters, while a pallet comes and goes and a door opens and shuts.
import floormap { Laser, Pose, Scan }
import math { pi, tau }
import parallel
import random

pub const start = Moment.from_seconds(1_799_395_200)  // 2027-01-08, at 08:00 UTC.
pub const scans_a_minute = 600

const laser = Laser { first_angle: -pi, angle_step: tau / 360.0, min_range: 0.1, max_range: 20.0 }

data Block { left: F64, bottom: F64, right: F64, top: F64 }

const walls_and_racks = [
  Block { left: -0.3, bottom: -0.3, right: 40.3, top: 0.02 },
  Block { left: -0.3, bottom: 20.01, right: 40.3, top: 20.3 },
  Block { left: -0.3, bottom: 0.0, right: 0.03, top: 20.0 },
  Block { left: 40.02, bottom: 0.0, right: 40.3, top: 8.0 },
  Block { left: 40.02, bottom: 11.0, right: 40.3, top: 20.0 },
  Block { left: 6.21, bottom: 4.13, right: 18.44, top: 7.37 },
  Block { left: 21.62, bottom: 4.13, right: 33.83, top: 7.37 },
  Block { left: 6.21, bottom: 12.64, right: 18.44, top: 15.86 },
  Block { left: 21.62, bottom: 12.64, right: 33.83, top: 15.86 },
]

const door = Block { left: 40.02, bottom: 8.0, right: 40.1, top: 11.0 }
const pallet = Block { left: 12.02, bottom: 18.61, right: 13.22, top: 19.41 }

// The corners of a lap, which passes every rack.
const route = [
  (3.0, 2.0),
  (37.0, 2.0),
  (37.0, 10.0),
  (3.0, 10.0),
  (3.0, 17.5),
  (37.0, 17.5),
  (37.0, 10.0),
  (3.0, 10.0),
  (3.0, 2.0),
]

// Returns the scans of one minute of the trial. The same minute always has the same ones.
pub fn scans_in(minute: Int) -> List<Scan> {
  var blocks = copy walls_and_racks[..]
  if minute / 10 % 2 == 0 { blocks.push(door) }
  if minute / 6 % 2 == 1 { blocks.push(pallet) }
  parallel.filled_by(scans_a_minute, i => scan_at(minute * scans_a_minute + i + 1, blocks))
}

fn scan_at(tick: Int, blocks: [Block]) -> Scan {
  var noise = random.new(tick)
  pose = pose_after(F64(tick) * 0.1037)
  ranges = List.filled_by(360, i => {
    angle = pose.heading + laser.first_angle + F64(i) * laser.angle_step
    (dx, dy) = (angle.cos(), angle.sin())
    var nearest = F64.infinity()
    for block in blocks { nearest = min(nearest, block.distance(pose, dx, dy)) }
    F32(nearest + noise.normal() * 0.01)
  })

  Scan { time: start + 100ms * tick, pose, laser, ranges }
}

// Where the robot is when it has driven this many meters.
fn pose_after(meters: F64) -> Pose {
  legs =
    List.filled_by(route.size - 1, i => (route[i + 1].0 - route[i].0, route[i + 1].1 - route[i].1))
  var left = meters.floor_mod(legs.sum(((dx, dy)) => dx.hypot(dy))), leg = 0
  while leg < legs.size - 1 and left > legs[leg].0.hypot(legs[leg].1) {
    left -= legs[leg].0.hypot(legs[leg].1)
    leg += 1
  }

  heading = legs[leg].1.atan2(legs[leg].0)
  Pose { x: route[leg].0 + left * heading.cos(), y: route[leg].1 + left * heading.sin(), heading }
}

// How far a beam in the given direction goes before it meets the block, which may be forever.
fn Block.distance(self, from: Pose, dx: F64, dy: F64) -> F64 {
  (x1, x2) = ((@left - from.x) / dx, (@right - from.x) / dx)
  (y1, y2) = ((@bottom - from.y) / dy, (@top - from.y) / dy)
  enters = max(min(x1, x2), min(y1, y2))
  leaves = min(max(x1, x2), max(y1, y2))
  if 0.0 < enters <= leaves { enters } else { F64.infinity() }
}
