import math { pi }
import ../tests/plain
import ../tests/samples { dense_scans }
import ./bins
import ./helpers { beams_in, bins_of }
import ./scan { Pose }

fn matches_plain(scans: [Scan], cell_size: F64) -> Bool {
  steps = bins.steps_of(scans)
  beams_in(bins_of(scans, steps, cell_size)).map(ray => (ray.to.x, ray.to.y, ray.has_echo))
    == scans.flat_map(each => plain.ends_of(each, cell_size))
}

test "a block's ends are those that turning one by one gives, near and far" (seed: u32) {
  expect matches_plain(dense_scans(seed, 20, each(5.0, 500.0), each(0.0, 1.2e9)), 0.3)
}

test "ends that are all but halfway between two subcells are rounded as they are one by one" {
  laser = Laser { first_angle: 0.0, angle_step: pi / each(2.0, 3.0, 6.0), max_range: 50.0 }
  pose = Pose { x: each(0.0, 1.0 / 512.0), y: 1.0 / 512.0, heading: 0.0 }
  ranges = List.filled_by(100, i => F32(i * 37) / 256.0)
  expect matches_plain([Scan { time: Moment.epoch(), pose, laser, ranges }], 1.0)
}

test "a scan of several parts has the ends that turning one by one gives, at the longest range" {
  laser = Laser { first_angle: 0.3, angle_step: each(0.0021, -2.9), max_range: 20_000.0 }
  ranges = List.filled_by(2 * most_blocks * lanes + each(0, 21), i => 19_990.0 + F32(i % 17))
  pose = Pose { x: 0.37, y: -0.11, heading: 0.0 }
  scans = [Scan { time: Moment.epoch(), pose, laser, ranges }]
  steps = bins.steps_of(scans)
  turns = steps.get(laser.angle_step.bits()) else panic("it has this step")

  var sources = List<Source>(), ends = List<(Int, Int, Bool)>()
  add_sources(edit sources, scans[0], turns, 1.0)
  for source in sources {
    for i in 0..source.ranges.size {
      beams = source.block(u8(i / lanes)) else panic("it has this block")
      ray = beams.beam(source.origin.point, i % lanes)
      ends.push((ray.to.x, ray.to.y, ray.has_echo))
    }
  }

  expect ends == plain.ends_of(scans[0], 1.0)
}
