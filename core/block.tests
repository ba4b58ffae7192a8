import math { pi }
import random
import ../tests/plain
import ../tests/samples { dense_scans, gappy_ranges }
import ./bins
import ./helpers { beams_in, bins_of }
import ./scan { Pose }

fn matches_plain(scans: [Scan], cell_size: F64, longest_gap: LongestGap = 0) -> Bool {
  rotation_table = bins.rotation_table_of(scans)
  beams_in(bins_of(scans, rotation_table, cell_size, longest_gap))
      .map(ray => (ray.to.x, ray.to.y, ray.has_echo))
    == scans.flat_map(each => plain.ends_of(each, cell_size, longest_gap))
}

test "a block's ends are those that turning one by one gives, near and far" (seed: u32) {
  expect matches_plain(dense_scans(seed, 20, each(5.0, 500.0), each(0.0, 1.2e9)), 0.3)
}

test "ends that are all but halfway between two subcells are rounded as they are one by one" {
  laser = Laser { first_angle: 0.0, angle_step: pi / each(2.0, 3.0, 6.0), max_range: 50.0 }
  pose = Pose { x: each(0.0, 1.0 / 512.0), y: 1.0 / 512.0, heading: 0.0 }
  ranges = List.filled_by(100, i => F32(i * 37) / 256.0)
  expect matches_plain([Scan { time: Moment.epoch(), pose, laser, ranges }], 1.0)
}

test "a scan of several parts has the ends that turning one by one gives, at the longest range" {
  laser = Laser { first_angle: 0.3, angle_step: each(0.0021, -2.9), max_range: 20_000.0 }
  ranges = List.filled_by(2 * most_blocks * lanes + each(0, 21), i => 19_990.0 + F32(i % 17))
  pose = Pose { x: 0.37, y: -0.11, heading: 0.0 }
  scans = [Scan { time: Moment.epoch(), pose, laser, ranges }]
  rotation_table = bins.rotation_table_of(scans)
  rotations = rotation_table.get(laser.angle_step.bits()) else panic("it has this step")

  var sources = List<Source>(), ends = List<(Int, Int, Bool)>()
  add_sources(edit sources, scans[0], rotations, 1.0, 0)
  for source in sources {
    for i in 0..source.ranges.size {
      beams = source.block(u8(i / lanes)) else panic("it has this block")
      ray = beams.beam(source.origin.point, i % lanes)
      ends.push((ray.to.x, ray.to.y, ray.has_echo))
    }
  }

  expect ends == plain.ends_of(scans[0], 1.0)
}

// From halfway between two subcells, a beam along an axis has its block's ends found one by one.
test "beams that are filled in end as they do one by one" (seed: u32, longest_gap: LongestGap) {
  laser = Laser { first_angle: 0.0, angle_step: each(0.0, 0.01), min_range: 1.0, max_range: 50.0 }
  pose = Pose { x: 0.0, y: 1.0 / 512.0, heading: 0.0 }
  ranges = gappy_ranges(seed, most_blocks * lanes + 21, laser.max_range)
  expect matches_plain([Scan { time: Moment.epoch(), pose, laser, ranges }], 1.0, longest_gap)
}

// The two ways of turning have drifted furthest apart by the end of a part, and the laser is moved
// so that the beam there ends within a millionth of a subcell of halfway.
test "the longest beam at the end of a part is rounded as it is one by one" (seed: u32) {
  var rng = random.new(seed), ranges = List.filled(most_blocks * lanes, F32(0.0))
  laser = Laser { first_angle: rng.float(), angle_step: rng.float(), max_range: 20_000.0 }
  last = ranges.size - 1 - rng.below(lanes)
  ranges[last] = 20_000.0
  direction =
    turned(scan.direction_of(laser.first_angle), scan.direction_of(laser.angle_step), last)
  reach = 20_000.0 * 256.0 * direction.x
  x = (reach.floor() + 0.5 - reach + each(-1e-6, -1e-8, 1e-8, 1e-6)) / 256.0
  expect matches_plain(
    [Scan { time: Moment.epoch(), pose: Pose { x, y: 0.0, heading: 0.0 }, laser, ranges }],
    1.0,
  )
}

// The proofs about wedges and fans rest on this, as `Block.is_in_range`.
test "no beam of a scan that's accepted is longer than the proofs allow" (heading: u16) {
  cell_size = each(1e-30, 0.05, 1.0, 1e30)
  range = F32(19_999.99 * cell_size)
  laser = Laser { first_angle: 0.0, angle_step: pi / 8.0, max_range: range }
  pose = Pose { x: each(0.0, 4.29e9) * cell_size, y: -0.3 * cell_size, heading: F64(heading) }
  scans = [Scan { time: Moment.epoch(), pose, laser, ranges: List.filled(lanes, F32.infinity()) }]
  expect scans[0].problem(cell_size) is none

  rotation_table = bins.rotation_table_of(scans)
  rotations = rotation_table.get(laser.angle_step.bits()) else panic("it has this step")
  var sources = List<Source>()
  add_sources(edit sources, scans[0], rotations, cell_size, 0)
  beams = sources[0].block(0) else panic("it has this block")
  expect beams.valid == u16.max_value()
  for k in 0..lanes {
    expect max(beams.x[k].abs(), beams.y[k].abs()) <= beam.max_span
  }
}
