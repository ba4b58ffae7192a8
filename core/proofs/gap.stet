// Lemmas for gap.stet.
part of gap

pub proof fn one_gap_has_one_length(
  ranges: [F32],
  laser: Laser,
  longest: Int,
  first: Size,
  last: Size,
  length: F32,
) {
  require first <= last < ranges.size, every i in first..last + 1 { laser.has_no_echo(ranges[i]) }
  require is_length_at(ranges, laser, longest, first, length)

  claim is_length_at(ranges, laser, longest, last, length)
}
