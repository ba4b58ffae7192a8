// Fills in lost echoes. A gap is a whole run of readings with no echo in one scan, and the echoes
// right beside a short one show how far its beams really went. They still hit nothing.
import ./scan { Laser }

part proofs/gap

// The most readings that a gap can have and still be filled in.
pub type LongestGap = Int where 0 <= it <= 16

spec fn is_gap(ranges: [F32], laser: Laser, start: Int, end: Int) -> Bool {
  0 <= start < end <= ranges.size
    and (every i in start..end { laser.classify(ranges[i]) is :no_echo })
    and (start == 0 or laser.classify(ranges[start - 1]) is not :no_echo)
    and (end == ranges.size or laser.classify(ranges[end]) is not :no_echo)
}

spec fn echo_at(ranges: [F32], laser: Laser, at: Int) -> F32? {
  if ranges.get(at) is some(range) and laser.classify(range) is :echo { range } else { none }
}

// How far a gap's beams go.
spec fn length_of(ranges: [F32], laser: Laser, longest: Int, start: Int, end: Int) -> F32 {
  if end - start > longest { return laser.max_range }
  match (echo_at(ranges, laser, start - 1), echo_at(ranges, laser, end)) {
    (some(before), some(after)) => if before <= after { before } else { after }
    (some(only), none) | (none, some(only)) => only
    (none, none) => laser.max_range
  }
}

// Whether a length is that of the gap that a reading is in.
pub spec fn is_length_at(ranges: [F32], laser: Laser, longest: Int, at: Int, length: F32) -> Bool {
  every start in 0..at + 1 {
    every end in at + 1..ranges.size + 1 {
      if is_gap(ranges, laser, start, end) {
        identical(length, length_of(ranges, laser, longest, start, end))
      }
    }
  }
}

// Whether a beam of this length goes no farther than any echo beside its gap, unless that's too
// long.
pub spec fn stops_by_echoes(
  ranges: [F32],
  laser: Laser,
  longest: Int,
  at: Int,
  length: F32,
) -> Bool {
  every start in 0..at + 1 {
    every end in at + 1..start + longest + 1 {
      if is_gap(ranges, laser, start, end) {
        (if echo_at(ranges, laser, start - 1) is some(before) { length <= before })
          and if echo_at(ranges, laser, end) is some(after) { length <= after }
      }
    }
  }
}

// Returns the length in meters of the beams in the gap that a reading is in, given all of its
// scan's readings.
pub inline fn length_at(ranges: [F32], laser: Laser, longest: LongestGap, at: Size) -> F32 {
  claim is_length_at(ranges, laser, longest, at, result)

  var start = at, end = at + 1
  while end - start <= longest and start > 0 and laser.has_no_echo(ranges[start - 1]) { start -= 1 }
  while end - start <= longest and end < ranges.size and laser.has_no_echo(ranges[end]) { end += 1 }
  if end - start > longest { return laser.max_range }

  (before, after) = (limit_from(ranges, laser, start - 1), limit_from(ranges, laser, end))
  if before < after { before } else { after }
}

// How far the reading beside a gap lets its beams go. Only an echo stops them short.
inline fn limit_from(ranges: [F32], laser: Laser, beside: Int) -> F32 {
  if ranges.get(beside) is some(range) and laser.is_echo(range) { range } else { laser.max_range }
}
