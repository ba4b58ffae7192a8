// The laws that let a cell's history be summarized in pieces. This file is only here for its
// proofs, and the package's users can't import it.
import ./core/score { Scoring, Tail, Update, unchanged, unknown }

// What one beam does to one cell.
pub type Touch = hit | miss

// The rule as SPEC.md gives it.
spec fn after_touch(scoring: Scoring, cell: Int, touch: Touch) -> Int {
  before = if cell == unknown { 0 } else { cell }
  moved = if touch is :hit { before + scoring.hit } else { before - scoring.miss }
  min(max(moved, scoring.lowest), scoring.highest)
}

spec fn one_by_one(scoring: Scoring, cell: Int, touches: [Touch]) -> Int {
  last = touches.last() else return cell
  after_touch(scoring, one_by_one(scoring, cell, touches[..touches.size - 1]), last)
}

spec fn is_valid_cell(scoring: Scoring, cell: Int) -> Bool {
  cell == unknown or scoring.lowest <= cell <= scoring.highest
}

spec fn is_valid_update(scoring: Scoring, update: Update) -> Bool {
  update == unchanged or scoring.lowest <= update.low <= update.high <= scoring.highest
}

// Composing two updates gives the same cell as applying them in turn, so it doesn't matter where
// time is cut into stretches.
pub proof fn composing_keeps_order(scoring: Scoring, first: Update, second: Update, cell: i8) {
  require is_valid_update(scoring, first), is_valid_update(scoring, second)

  claim first.then(second).apply(cell) == second.apply(first.apply(cell))
  claim is_valid_update(scoring, first.then(second))
}

// Misses in a row can be counted, and the count can stop at 255.
pub proof fn misses_can_be_counted(scoring: Scoring, count: u8, cell: i8) {
  require is_valid_cell(scoring, cell)

  claim Update.of_misses(scoring, 0).apply(cell) == cell
  claim Update.of_misses(scoring, count.saturating_add(1)).apply(cell)
    == after_touch(scoring, Update.of_misses(scoring, count).apply(cell), :miss)
}

// Returns a cell's value after a stretch of its history, by way of a single update.
pub fn by_summary(scoring: Scoring, cell: i8, touches: [Touch]) -> i8 {
  proved require is_valid_cell(scoring, cell)

  claim result == one_by_one(scoring, cell, touches)
  claim is_valid_cell(scoring, result)
  claim (result == unknown) == (cell == unknown and touches.is_empty())

  // Misses alone never raise a score, and never make a new cell look like an obstacle.
  claim if not touches.has(:hit) {
    if cell == unknown { result < 0 } else { result <= cell }
  }

  var update = unchanged, misses: u8 = 0
  for at, touch in touches {
    invariant is_valid_update(scoring, update)

    // The update up to the last hit, and the misses since, stand for all the touches so far.
    invariant Update.of_misses(scoring, misses).apply(update.apply(cell))
      == one_by_one(scoring, cell, touches[..at])
    invariant (update == unchanged) == not touches[..at].has(:hit)
    invariant (update == unchanged and misses == 0) == (at == 0)

    match touch {
      :miss => misses = misses.saturating_add(1)
      :hit => {
        update = update.then(Update.of_misses(scoring, misses).then(Update.of_hit(scoring)))
        misses = 0
      }
    }
  }

  Update.of_misses(scoring, misses).apply(update.apply(cell))
}

// The rest is about how a summary really finds that update, which is from the last touch backward.

spec fn is_within(scoring: Scoring, cell: Int, ceiling: Int) -> Bool {
  is_valid_cell(scoring, cell)
    and (if cell == unknown { 0 } else { cell }) <= ceiling <= scoring.highest
}

spec fn is_valid_tail(scoring: Scoring, tail: Tail, ceiling: Int) -> Bool {
  scoring.lowest <= tail.low <= tail.high <= scoring.highest
    and Int(tail.room) <= ceiling - scoring.lowest
    and (ceiling == scoring.highest
      or (tail.low == scoring.lowest and tail.high == scoring.highest))
}

// Earlier misses can be counted, and added all at once.
pub proof fn earlier_misses_can_be_counted(scoring: Scoring, tail: Tail, count: u8) {
  require count < 255

  claim tail.with_earlier_misses(scoring, 0) == tail
  claim tail.with_earlier_misses(scoring, count + 1)
    == tail.with_earlier_misses(scoring, count).with_earlier_misses(scoring, 1)
}

// A settled update gives every cell one score, so it doesn't matter which earlier touches are
// added.
pub proof fn settled_stays_settled(scoring: Scoring, tail: Tail, ceiling: i8, cell: i8, count: u8) {
  require is_within(scoring, cell, ceiling), is_valid_tail(scoring, tail, ceiling), tail.room == 0

  claim tail.update(scoring, ceiling).apply(cell) == tail.low
  claim tail.with_earlier_misses(scoring, count) == tail
  claim tail.with_earlier_hit(scoring) == Tail { ..tail, high: tail.low }
}

proof fn stays_within(scoring: Scoring, cell: i8, ceiling: i8, touches: [Touch]) {
  require is_within(scoring, cell, ceiling), ceiling == scoring.highest or not touches.has(:hit)
  decreases touches.size

  claim is_within(scoring, one_by_one(scoring, cell, touches), ceiling)
  claim (one_by_one(scoring, cell, touches) == unknown) == (cell == unknown and touches.is_empty())

  if not touches.is_empty() {
    stays_within(scoring, cell, ceiling, touches[..touches.size - 1])
  }
}

// Returns a cell's value after a stretch of its history, without looking at any touch from before
// its update was settled. The ceiling only has to be the highest score if the cell is hit.
pub fn by_tail(scoring: Scoring, cell: i8, ceiling: i8, touches: [Touch]) -> i8 {
  proved require is_within(scoring, cell, ceiling)
  proved require ceiling == scoring.highest or not touches.has(:hit)

  claim result == one_by_one(scoring, cell, touches)

  var tail = Tail.empty(scoring, ceiling), left: Size = touches.size
  while left > 0 and tail.room > 0 {
    invariant left <= touches.size, is_valid_tail(scoring, tail, ceiling)

    // The tail stands for all the touches from `left` on.
    invariant tail.update(scoring, ceiling).apply(i8(one_by_one(scoring, cell, touches[..left])))
      == one_by_one(scoring, cell, touches)

    left -= 1
    proof stays_within(scoring, cell, ceiling, touches[..left])
    tail = match touches[left] {
      :miss => tail.with_earlier_misses(scoring, 1)
      :hit => tail.with_earlier_hit(scoring)
    }
  }

  proof stays_within(scoring, cell, ceiling, touches[..left])
  tail.update(scoring, ceiling).apply(cell)
}
