// Fills in lost echoes. A gap is a whole run of readings with no echo in one scan, and the echoes
// right beside a short one show how far its beams really went. They still hit nothing.
import ./scan { Laser }

// The most readings that a gap can have and still be filled in.
pub type LongestGap = Int where 0 <= it <= 16

// Returns the length in meters of the beams in the gap that a reading is in, given all of its
// scan's readings.
pub inline fn length_at(ranges: [F32], laser: Laser, longest: LongestGap, at: Size) -> F32 {
  var start = at, end = at + 1
  while end - start <= longest and start > 0 and laser.has_no_echo(ranges[start - 1]) { start -= 1 }
  while end - start <= longest and end < ranges.size and laser.has_no_echo(ranges[end]) { end += 1 }
  if end - start > longest { return laser.max_range }

  (before, after) = (limit_from(ranges, laser, start - 1), limit_from(ranges, laser, end))
  if before < after { before } else { after }
}

// How far the reading beside a gap lets its beams go. Only an echo stops them short.
inline fn limit_from(ranges: [F32], laser: Laser, beside: Int) -> F32 {
  if ranges.get(beside) is some(range) and laser.is_echo(range) { range } else { laser.max_range }
}
