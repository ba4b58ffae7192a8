import ../tests/plain
import ../tests/samples { gappy_ranges }

const laser = Laser { first_angle: 0.0, angle_step: 0.0, min_range: 0.5, max_range: 10.0 }
const lost = F32.infinity()

// The length of each beam that has no echo.
fn lengths_in(ranges: [F32], longest: LongestGap) -> List<F32> {
  positions = List.filled_by(ranges.size, at => at).filter(at => laser.has_no_echo(ranges[at]))
  positions.map(at => length_at(ranges, laser, longest, at))
}

test "a gap takes the shorter of the echoes beside it" {
  expect lengths_in([6.0, lost, 3.0], 1) == [3.0]
  expect lengths_in([1.0, 3.0, lost, 10.0, 6.0, lost, 7.0], 2) == [3.0, 3.0, 6.0]
}

test "a gap with one echo beside it takes that one, and looks no further" {
  ignored: F32 = each(F32.nan(), 0.25, 0.0, -1.0)
  expect lengths_in([lost, 6.0, 3.0, lost], 1) == [6.0, 3.0]
  expect lengths_in([3.0, ignored, lost, 6.0, lost, ignored, 3.0], 1) == [6.0, 6.0]
}

test "a gap with no echo right beside it is left whole" {
  expect lengths_in([lost], 16) == [10.0]
  expect lengths_in([3.0, 0.25, lost, F32.nan(), lost, 3.0], 16) == [10.0, 3.0]
}

test "a gap that's one too long is left whole" (longest: LongestGap) {
  (fits, too_long) = (List.filled(longest, lost), List.filled(longest + 1, lost))
  expect lengths_in([3.0] + fits + [4.0], longest) == List.filled(longest, 3.0)
  expect lengths_in([3.0] + too_long + [4.0], longest) == List.filled(longest + 1, 10.0)
}

test "gaps match the plain version" (seed: u32, longest: LongestGap) {
  ranges = gappy_ranges(seed, 200, laser.max_range)
  expected = plain.lengths_of(ranges, laser, longest)
  for at, range in ranges {
    if range >= laser.max_range { expect length_at(ranges, laser, longest, at) == expected[at] }
  }
}
