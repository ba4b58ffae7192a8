import math { pi }
import sim
import tasks
import ./beam { Beam }
import ./helpers { beams_of }

const laser = Laser { first_angle: 0.0, angle_step: pi / 2.0, min_range: 0.5, max_range: 29.9 }
const origin = Pose { x: 0.0, y: 0.0, heading: 0.0 }

fn scan_from(pose: Pose, take ranges: List<F32> = []) -> Scan {
  Scan { time: Moment.epoch(), pose, laser, ranges }
}

test "only a reading within the laser's limits is an echo" {
  expect laser.classify(each(0.5, 29.89)) == :echo
  expect laser.classify(each(29.9, 1000.0, F32.infinity())) == :no_echo
  expect laser.classify(each(0.49, -1.0, F32.nan(), -F32.infinity())) == :invalid
  expect Laser { ..laser, min_range: 0.0 }.classify(0.0) == :invalid
}

test "beams fan out from the pose, and an invalid reading keeps its turn" {
  scan = scan_from(Pose { x: 1.0, y: 2.0, heading: pi / 2.0 }, [1.0, F32.nan(), 3.0, 50.0])
  from = Point { x: 256, y: 512 }
  expect beams_of(scan, 1.0) == [
    Beam { from, to: Point { x: 256, y: 768 }, has_echo: true },
    Beam { from, to: Point { x: 256, y: -256 }, has_echo: true },
    Beam { from, to: Point { x: 7910, y: 512 }, has_echo: false },
  ]
}

test "a beam along a grid line stays in one row" {
  scan = scan_from(Pose { ..origin, heading: each(pi, -pi, 0.0, 2.0 * pi) }, [10.0])
  expect beams_of(scan, 0.05)[0].to.y == 0
}

test "directions don't drift over a long scan" {
  scan = Scan {
    ..scan_from(origin, List.filled(100_000, 25.0)),
    laser: Laser { ..laser, angle_step: 0.001 },
  }

  for i, found in beams_of(scan, 0.01) {
    angle = F64(i) * 0.001
    expect (F64(found.to.x) - 640_000.0 * angle.cos()).abs() < 0.501
    expect (F64(found.to.y) - 640_000.0 * angle.sin()).abs() < 0.501
  }
}

test "a scan that can't be placed has a problem" {
  bad = each(F64.nan(), F64.infinity(), -F64.infinity())
  expect scan_from(origin).problem(0.05) is none
  expect scan_from(Pose { ..origin, x: bad }).problem(0.05) == :bad_position
  expect scan_from(Pose { ..origin, y: -3e8 }).problem(0.05) == :bad_position
  expect scan_from(Pose { ..origin, heading: bad }).problem(0.05) == :bad_angle
  expect problem_with(Laser { ..laser, first_angle: bad }) == :bad_angle
  expect problem_with(Laser { ..laser, angle_step: bad }) == :bad_angle
  expect problem_with(Laser { ..laser, min_range: 29.9 }) == :bad_range_limit
  expect problem_with(Laser { ..laser, min_range: -2.0, max_range: -1.0 }) == :bad_range_limit
  expect problem_with(Laser { ..laser, max_range: F32.nan() }) == :bad_range_limit
  expect problem_with(Laser { ..laser, max_range: 1000.0 }) is none
  expect problem_with(Laser { ..laser, max_range: 1000.1 }) == :reaches_too_far
}

test "a scan may be exactly 2^32 cells from the origin, and no further" {
  limit = each(-1.0, 1.0) * F64(1 << 32)
  expect scan_from(Pose { ..origin, x: limit, y: limit }).problem(1.0) is none
  expect scan_from(Pose { ..origin, x: limit * 1.000_000_001 }).problem(1.0) == :bad_position
}

test "a cell size that no map can have is the caller's mistake, and not the scan's" {
  sim.allow_panics(1)
  cell_size = each(-0.05, 0.0, F64.nan(), F64.infinity())
  scan = scan_from(Pose { ..origin, x: 1e12 })
  expect tasks.isolated(() => scan.problem(cell_size)) fails tasks.StopReport { .. }
}

fn problem_with(other: Laser) -> Problem? {
  Scan { ..scan_from(origin), laser: other }.problem(0.05)
}

test "any scan without a problem can be traced" (scan: Scan, cell_size: CellSize) {
  if scan.problem(cell_size) is none {
    expect beams_of(scan, cell_size).size
      == scan.ranges.count(range => scan.laser.classify(range) != :invalid)
  }
}
