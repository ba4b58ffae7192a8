// The laws that let a cell's history be summarized in pieces. This file is only here for its
// proofs, and the package's users can't import it.
import ./core/score { Scoring, Update, unchanged, unknown }

// What one beam does to one cell.
pub type Touch = hit | miss

// The rule as SPEC.md gives it.
spec fn after_touch(scoring: Scoring, cell: Int, touch: Touch) -> Int {
  before = if cell == unknown { 0 } else { cell }
  moved = if touch is :hit { before + scoring.hit } else { before - scoring.miss }
  min(max(moved, scoring.lowest), scoring.highest)
}

spec fn one_by_one(scoring: Scoring, cell: Int, touches: [Touch]) -> Int {
  last = touches.last() else return cell
  after_touch(scoring, one_by_one(scoring, cell, touches[..touches.size - 1]), last)
}

spec fn is_valid_cell(scoring: Scoring, cell: Int) -> Bool {
  cell == unknown or scoring.lowest <= cell <= scoring.highest
}

spec fn is_valid_update(scoring: Scoring, update: Update) -> Bool {
  update == unchanged or scoring.lowest <= update.low <= update.high <= scoring.highest
}

// Composing two updates gives the same cell as applying them in turn, so it doesn't matter where
// time is cut into stretches.
pub proof fn composing_keeps_order(scoring: Scoring, first: Update, second: Update, cell: i8) {
  require is_valid_update(scoring, first), is_valid_update(scoring, second)

  claim first.then(second).apply(cell) == second.apply(first.apply(cell))
  claim is_valid_update(scoring, first.then(second))
}

// Misses in a row can be counted, and the count can stop at 255.
pub proof fn misses_can_be_counted(scoring: Scoring, count: u8, cell: i8) {
  require is_valid_cell(scoring, cell)

  claim Update.of_misses(scoring, 0).apply(cell) == cell
  claim Update.of_misses(scoring, count.saturating_add(1)).apply(cell)
    == after_touch(scoring, Update.of_misses(scoring, count).apply(cell), :miss)
}

// Returns a cell's value after a stretch of its history, by way of a single update.
pub fn by_summary(scoring: Scoring, cell: i8, touches: [Touch]) -> i8 {
  proved require is_valid_cell(scoring, cell)

  claim result == one_by_one(scoring, cell, touches)
  claim is_valid_cell(scoring, result)
  claim (result == unknown) == (cell == unknown and touches.is_empty())

  // Misses alone never raise a score, and never make a new cell look like an obstacle.
  claim if not touches.has(:hit) {
    if cell == unknown { result < 0 } else { result <= cell }
  }

  var update = unchanged, misses: u8 = 0
  for at, touch in touches {
    invariant is_valid_update(scoring, update)

    // The update up to the last hit, and the misses since, stand for all the touches so far.
    invariant Update.of_misses(scoring, misses).apply(update.apply(cell))
      == one_by_one(scoring, cell, touches[..at])
    invariant (update == unchanged) == not touches[..at].has(:hit)
    invariant (update == unchanged and misses == 0) == (at == 0)

    match touch {
      :miss => misses = misses.saturating_add(1)
      :hit => {
        update = update.then(Update.of_misses(scoring, misses).then(Update.of_hit(scoring)))
        misses = 0
      }
    }
  }

  Update.of_misses(scoring, misses).apply(update.apply(cell))
}
