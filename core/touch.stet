// What it means to apply beams one by one, for one cell. Nothing here runs: it's what the claims
// about summaries, tiles and maps are stated in.
import ./score { Scoring, Tail, unknown }

// What one beam does to one cell.
pub type Touch = hit | miss

// The rule as SPEC.md gives it.
pub spec fn after_touch(scoring: Scoring, cell: Int, touch: Touch) -> i8 {
  moved = if touch is :hit { start_of(cell) + scoring.hit } else { start_of(cell) - scoring.miss }
  i8(min(max(moved, scoring.lowest), scoring.highest))
}

pub spec fn start_of(cell: Int) -> Int {
  if cell == unknown { 0 } else { cell }
}

pub spec fn is_valid_cell(scoring: Scoring, cell: Int) -> Bool {
  cell == unknown or scoring.lowest <= cell <= scoring.highest
}

pub spec fn is_no_higher(cell: Int, before: Int) -> Bool {
  if before == unknown { cell < 0 } else { cell <= before }
}

pub spec fn one_by_one(scoring: Scoring, cell: i8, touches: [Touch]) -> i8 {
  claim if is_valid_cell(scoring, cell) { is_valid_cell(scoring, result) }
  claim (result == unknown) == (cell == unknown and touches.is_empty())

  // Misses alone never raise a score, and never make a new cell look like an obstacle.
  claim if is_valid_cell(scoring, cell) and not touches.has(:hit) { is_no_higher(result, cell) }

  last = touches.last() else return cell
  after_touch(scoring, one_by_one(scoring, cell, touches[..touches.size - 1]), last)
}

// It doesn't matter where time is cut.
pub proof fn in_turn(scoring: Scoring, cell: i8, first: [Touch], second: [Touch]) {
  claim one_by_one(scoring, cell, first + second)
    == one_by_one(scoring, one_by_one(scoring, cell, first), second)
}

// The rest is about how a summary finds the same score, which is from the last touch backward.

// Adds earlier touches to a tail, without looking at any from before it was settled.
pub spec fn with_earlier(scoring: Scoring, tail: Tail, touches: [Touch]) -> Tail {
  decreases touches.size
  claim if tail.room == 0 or touches.is_empty() { result == tail }

  last = touches.last() else return tail
  if tail.room == 0 { return tail }
  with_earlier(scoring, with_one_earlier(scoring, tail, last), touches[..touches.size - 1])
}

pub spec fn with_one_earlier(scoring: Scoring, tail: Tail, touch: Touch) -> Tail {
  if touch is :hit { tail.with_earlier_hit(scoring) } else { tail.with_earlier_misses(scoring, 1) }
}

pub proof fn backward_in_turn(scoring: Scoring, tail: Tail, first: [Touch], second: [Touch]) {
  decreases second.size
  claim with_earlier(scoring, tail, first + second)
    == with_earlier(scoring, with_earlier(scoring, tail, second), first)

  if second.last() is some(last) {
    backward_in_turn(
      scoring,
      with_one_earlier(scoring, tail, last),
      first,
      second[..second.size - 1],
    )
  }
}

pub spec fn is_within(scoring: Scoring, cell: Int, ceiling: Int) -> Bool {
  is_valid_cell(scoring, cell) and start_of(cell) <= ceiling <= scoring.highest
}

pub spec fn is_valid_tail(scoring: Scoring, tail: Tail, ceiling: Int) -> Bool {
  scoring.lowest <= tail.low <= tail.high <= scoring.highest
    and Int(tail.room) <= ceiling - scoring.lowest
    and (ceiling == scoring.highest
      or (tail.low == scoring.lowest and tail.high == scoring.highest))
}

// Working backward and stopping early gives the score that the touches give one by one. The ceiling
// only has to be the highest score if the cell is hit.
pub proof fn backward_is_one_by_one(
  scoring: Scoring,
  tail: Tail,
  ceiling: i8,
  cell: i8,
  touches: [Touch],
) {
  require is_within(scoring, cell, ceiling), is_valid_tail(scoring, tail, ceiling)
  require ceiling == scoring.highest or not touches.has(:hit)
  decreases touches.size
  claim with_earlier(scoring, tail, touches).update(scoring, ceiling).apply(cell)
    == tail.update(scoring, ceiling).apply(one_by_one(scoring, cell, touches))

  if touches.last() is some(last) and tail.room != 0 {
    earlier = touches[..touches.size - 1]
    one_step_back(scoring, tail, ceiling, one_by_one(scoring, cell, earlier), last)
    backward_is_one_by_one(scoring, with_one_earlier(scoring, tail, last), ceiling, cell, earlier)
  }
}

proof fn one_step_back(scoring: Scoring, tail: Tail, ceiling: i8, cell: i8, touch: Touch) {
  require is_within(scoring, cell, ceiling), is_valid_tail(scoring, tail, ceiling), tail.room != 0
  require ceiling == scoring.highest or touch is :miss
  claim is_valid_tail(scoring, with_one_earlier(scoring, tail, touch), ceiling)
  claim with_one_earlier(scoring, tail, touch).update(scoring, ceiling).apply(cell)
    == tail.update(scoring, ceiling).apply(after_touch(scoring, cell, touch))
}

// The touches of the first few lanes, given a bit for each that reaches a cell and each that hits
// it.
pub spec fn of_lanes(beams: u16, hits: u16, count: Int) -> [Touch] {
  claim if result.has(:hit) { hits != 0 }

  if count <= 0 { return [] }
  earlier = of_lanes(beams, hits, count - 1)
  if not has_bit(beams, count - 1) { return earlier }
  earlier + [if has_bit(hits, count - 1) { Touch.hit } else { Touch.miss }]
}

pub spec fn lanes_before(bits: u16, end: Int) -> u32 {
  require 0 <= end <= 16

  u32(bits) & u32((1 << end) - 1)
}

// The lanes between two hits can be counted, and added all at once.
pub proof fn misses_at_once(
  scoring: Scoring,
  tail: Tail,
  beams: u16,
  hits: u16,
  start: Int,
  end: Int,
) {
  require 0 <= start <= end <= 16, lanes_before(hits, end) >> start == 0
  decreases end

  spec count = (lanes_before(beams, end) >> start).count_ones()
  claim with_earlier(scoring, tail, of_lanes(beams, hits, end)) == with_earlier(
    scoring,
    tail.with_earlier_misses(scoring, u8(count)),
    of_lanes(beams, hits, start),
  )

  if start < end {
    rest = (lanes_before(beams, end - 1) >> start).count_ones()
    prove count == rest + Int(has_bit(beams, end - 1)) by bits
    prove not has_bit(hits, end - 1), lanes_before(hits, end - 1) >> start == 0
    if has_bit(beams, end - 1) {
      prove tail.with_earlier_misses(scoring, 1).with_earlier_misses(scoring, u8(rest))
        == tail.with_earlier_misses(scoring, u8(count))
      misses_at_once(scoring, tail.with_earlier_misses(scoring, 1), beams, hits, start, end - 1)
    } else {
      misses_at_once(scoring, tail, beams, hits, start, end - 1)
    }
  } else {
    prove count == 0 by bits
  }
}
