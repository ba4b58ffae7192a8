// Laws of the add-and-clamp functions. This file is only here for its proofs, and the package's
// users can't import it. The claims about what the mapper does are beside its code.
import ./core/score { Scoring, Tail, Update, unchanged }
import ./core/touch { after_touch, is_valid_cell, is_valid_tail, is_within }

spec fn is_valid_update(scoring: Scoring, update: Update) -> Bool {
  update == unchanged or scoring.lowest <= update.low <= update.high <= scoring.highest
}

// Composing two updates gives the same cell as applying them in turn, so it doesn't matter where
// time is cut into stretches.
pub proof fn composing_keeps_order(scoring: Scoring, first: Update, second: Update, cell: i8) {
  require is_valid_update(scoring, first), is_valid_update(scoring, second)

  claim first.then(second).apply(cell) == second.apply(first.apply(cell))
  claim is_valid_update(scoring, first.then(second))
}

// Misses in a row can be counted, and the count can stop at 255.
pub proof fn misses_can_be_counted(scoring: Scoring, count: u8, cell: i8) {
  require is_valid_cell(scoring, cell)

  claim Update.of_misses(scoring, 0).apply(cell) == cell
  claim Update.of_misses(scoring, count.saturating_add(1)).apply(cell)
    == after_touch(scoring, Update.of_misses(scoring, count).apply(cell), :miss)
}

// Earlier misses can be counted, and added all at once.
pub proof fn earlier_misses_can_be_counted(scoring: Scoring, tail: Tail, count: u8) {
  require count < 255

  claim tail.with_earlier_misses(scoring, 0) == tail
  claim tail.with_earlier_misses(scoring, count + 1)
    == tail.with_earlier_misses(scoring, count).with_earlier_misses(scoring, 1)
}

// A settled update gives every cell one score, so it doesn't matter which earlier touches are
// added.
pub proof fn settled_stays_settled(scoring: Scoring, tail: Tail, ceiling: i8, cell: i8, count: u8) {
  require is_within(scoring, cell, ceiling), is_valid_tail(scoring, tail, ceiling), tail.room == 0

  claim tail.update(scoring, ceiling).apply(cell) == tail.low
  claim tail.with_earlier_misses(scoring, count) == tail
  claim tail.with_earlier_hit(scoring) == Tail { ..tail, high: tail.low }
}
