// A tile's journal says when each of its cells started or stopped being found occupied. All of the
// dated answers come from it.
//
// Most cells are only ever found free. No answer depends on when, so they have no entries.
import ./tile

// `step` is what it adds to a count of occupied cells.
pub table Kind         | is_change: Bool | step: Int {
  first_found_occupied | false           | 1
  became_occupied      | true            | 1
  became_free          | true            | -1
}

// What the check at the end of a period found of one cell.
pub data Entry { period: Int, slot: u16 where it < tile.area, kind: Kind }

pub type Finding = free | occupied

// A check found a cell free after occupied, or the other way round.
pub data Change { date: Moment, became: Finding }
