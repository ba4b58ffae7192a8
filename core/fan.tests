import random
import ../tests/plain
import ../tests/samples { dense_scans }
import ./bins { Bins }
import ./helpers { bins_of, cells_in, members_of }
import ./scan { Laser, Pose, Scan }
import ./tile

// Lists each lane of a fan with each cell that it reaches, as a summary would find them.
fn reached(binned: Bins, position: Int) -> Set<(Int, Int, Int)> {
  each = binned.fans[position]
  from = binned.sources[each.source].origin.point
  lines = binned.lines_of(each) else panic("the fan is from these bins")
  var cells = Set<(Int, Int, Int)>()
  for cell in cells_in(each.wedge, from.cell()) {
    (beams, _) = lines.reaching(i16(cell.x - from.cell().x), i16(cell.y - from.cell().y))
    tile.each_bit(beams, lane => { cells.add((lane, cell.x, cell.y)) })
  }

  cells
}

fn expect_exact_fans(scans: [Scan]) {
  rotation_table = bins.rotation_table_of(scans)
  binned = bins_of(scans, rotation_table, 1.0)
  for position in 0..binned.fans.size {
    var expected = Set<(Int, Int, Int)>()
    for (lane, ray) in members_of(binned, position) {
      for (x, y) in plain.cells_on_line((ray.from.x, ray.from.y), (ray.to.x, ray.to.y)) {
        expected.add((lane, x, y))
      }
    }

    expect reached(binned, position) == expected
  }
}

test "a fan reaches exactly the cells of its beams" (seed: u32) {
  expect_exact_fans(dense_scans(seed, 2, each(3.0, 100.0), each(0.0, 4e9)))
}

fn scan_of(heading: F64, angle_step: F64, take ranges: List<F32>) -> Scan {
  laser = Laser { first_angle: 0.0, angle_step, max_range: 20_000.0 }
  Scan { time: Moment.epoch(), pose: Pose { x: 0.0, y: 0.998, heading }, laser, ranges }
}

test "the longest fans reach exactly the cells of their beams" {
  expect_exact_fans([
    scan_of(each(-1e-8, 0.785, 4.712), each(2e-8, 3e-4), List.filled(3, 19_999.9)),
  ])
}

// `lines_are_exact` needs this. The widest fans have the largest step that keeps their longest beam
// with the next, and beams that shorten as fast as they may, since rounding turns a short one most.
test "no cell of a fan's wedge is so far from one of its beams that a sum wraps" (seed: u32) {
  var rng = random.new(seed), length = each(19_999.0, 2_500.0 + 17_000.0 * rng.float())
  (heading, shrink) = (rng.float() * 6.3, each(1.0, 0.751, 0.1))
  ranges = List.filled_by(
    lanes,
    _ => F32(max(replace(edit length, (length + 32.0) * shrink - 32.0), 0.001)),
  )
  for doublings in 0..8 {
    scans = [scan_of(heading, F64(1 << doublings) * (1.0 + rng.float()) / F64(ranges[0]), ranges)]
    rotation_table = bins.rotation_table_of(scans)
    binned = bins_of(scans, rotation_table, 1.0)
    for position in 0..binned.fans.size { expect furthest_from_beams(binned, position) <= 1 << 40 }
  }
}

// The largest `Line.under` of a fan's beams, at both ends of some of its rows and with a cell to
// spare.
fn furthest_from_beams(binned: Bins, position: Int) -> Int {
  shape = binned.fans[position].wedge
  (left, right) = shape.edges()
  (low, high) = (min(shape.far_x, 0), max(shape.far_x, 0))
  var furthest = 0
  for step in 0..=64 {
    row = Int(shape.far_y) * step / 64
    (first, last) = (
      left.at(F64(row)).to_int_clamped(low, high + 1),
      right.at(F64(row)).to_int_clamped(low - 1, high),
    )
    if first > last { continue }
    for (_, ray) in members_of(binned, position) {
      (run, rise) = (ray.to.x - ray.from.x, ray.to.y - ray.from.y)
      across = max((run * row - rise * first).abs(), (run * row - rise * last).abs())
      furthest = max(furthest, (across + 2 * (run.abs() + rise.abs())) * 2 * subcells)
    }
  }

  furthest
}

fn sizes_of(scan: Scan) -> List<Int> {
  scans = [scan]
  rotation_table = bins.rotation_table_of(scans)
  bins_of(scans, rotation_table, 1.0).fans.map(each => each.members().count_ones())
}

test "a fan ends at a lost echo, a bad reading, an axis, a wide gap or the end of a block" {
  wall = List.filled(5, F32(40.0))
  expect sizes_of(scan_of(1.0, 0.004, wall + [F32.infinity()] + wall)) == [5, 1, 5]
  expect sizes_of(scan_of(1.0, 0.004, wall + [F32.nan()] + wall)) == [5, 5]
  expect sizes_of(scan_of(each(-0.005, 1.565), 0.004, wall)) == [2, 3]
  expect sizes_of(scan_of(1.0, 0.2, wall)) == [1, 1, 1, 1, 1]
  expect sizes_of(scan_of(1.0, 0.004, wall + wall + wall + wall)) == [16, 4]
}
