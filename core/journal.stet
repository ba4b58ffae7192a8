// A tile's journal says when each of its cells started or stopped being found occupied. All of the
// dated answers come from it.
//
// Most cells are only ever found free. No answer depends on when, so they have no entries.
import ./tile { Cell, Key }

// `step` is what it adds to a count of occupied cells.
pub table Kind         | is_change: Bool | step: Int {
  first_found_occupied | false           | 1
  became_occupied      | true            | 1
  became_free          | true            | -1
}

// What the check at the end of a period found of one cell.
pub data Entry { period: Int, slot: u16 where it < tile.area, kind: Kind }

// An entry without its cell.
pub spec data Turn { period: Int, kind: Kind }

// One cell's entries.
pub spec fn turns_in(entries: [Entry], slot: Int) -> [Turn] {
  entries
    .filter(each => each.slot == slot)
    .map(each => Turn { period: each.period, kind: each.kind })
}

pub type Finding = free | occupied

// A check found a cell free after occupied, or the other way round.
pub data Change { date: Moment, became: Finding }

// Lists the cells that have at least this many of a tile's entries, with their counts.
pub fn cells_with_at_least(entries: [Entry], key: Key, least: Int) -> List<(Cell, Int)> {
  var counts = Map<Cell, Int>()
  for entry in entries { counts.increment(key.cell(entry.slot)) }
  counts.filter_map((cell, count) => if count >= least { (cell, count) } else { none })
}
