// A tile's journal says when each of its cells started or stopped being found occupied. All of the
// dated answers come from it.
//
// Most cells are only ever found free. No answer depends on when, so they have no entries.
import ./schedule { Dates, Window }
import ./tile { Cell, Key }

part proofs/journal

// `step` is what it adds to a count of occupied cells.
pub table Kind         | is_change: Bool | step: Int {
  first_found_occupied | false           | 1
  became_occupied      | true            | 1
  became_free          | true            | -1
}

// What the check at the end of a period found of one cell.
pub data Entry { period: Int, slot: u16 where it < tile.area, kind: Kind }

// An entry without its cell.
pub spec data Turn { period: Int, kind: Kind }

pub spec fn Entry.turn(self) -> Turn { Turn { period: @period, kind: @kind } }

pub spec fn Turn.is_change_in(self, window: Window, dates: Dates) -> Bool {
  @kind.is_change and window.start.micros() < dates.micros_of(@period) <= window.end.micros()
}

// One cell's entries.
pub spec fn turns_in(entries: [Entry], slot: Int) -> [Turn] {
  entries.filter(entry => entry.slot == slot).map(entry => entry.turn())
}

// Whether a cell's last finding by a moment is occupied.
pub spec fn is_occupied_at(turns: [Turn], dates: Dates, moment: Moment) -> Bool {
  last = turns.last() else return false
  if dates.micros_of(last.period) <= moment.micros() { return last.kind is not :became_free }
  is_occupied_at(turns[..turns.size - 1], dates, moment)
}

// Whether they start with occupied, and go between that and free in rising periods.
pub spec fn take_turns(turns: [Turn]) -> Bool {
  turns.first()?.kind != :became_free
    and every i in 1..turns.size { turns[i].follows(turns[i - 1]) }
}

pub spec fn Turn.follows(self, before: Turn) -> Bool {
  before.period < @period
    and @kind == if before.kind is :became_free { :became_occupied } else { :became_free }
}

pub type Finding = free | occupied

// A check found a cell free after occupied, or the other way round.
pub data Change { date: Moment, became: Finding }

pub spec fn are_changes_of(changes: [Change], turns: [Turn], dates: Dates) -> Bool {
  own = turns.filter(turn => turn.kind.is_change)
  changes.size == own.size and every i, change in changes {
    change.date.micros() == dates.micros_of(own[i].period)
      and (change.became is :free) == (own[i].kind is :became_free)
  }
}

// Whether they go between free and occupied at rising dates.
pub spec fn alternate(changes: [Change]) -> Bool {
  every i in 1..changes.size {
    changes[i - 1].date < changes[i].date and changes[i - 1].became != changes[i].became
  }
}

// Lists the changes among one cell's entries.
pub fn changes_in(entries: [Entry], dates: Dates) -> List<Change> {
  spec turns = entries.map(entry => entry.turn())

  proved require take_turns(turns)
  claim are_changes_of(result, turns, dates), alternate(result)

  own = entries.filter(entry => entry.kind.is_change)
  prove own.map(entry => entry.turn()) == turns.filter(turn => turn.kind.is_change)
  proof changes_take_turns(turns)
  own.map(entry => Change {
    date: dates.of(entry.period),
    became: if entry.kind is :became_free { :free } else { :occupied },
  })
}

// Lists the cells that have at least this many of a tile's entries, with their counts.
pub fn cells_with_at_least(entries: [Entry], key: Key, least: Int) -> List<(Cell, Int)> {
  claim every (cell, count) in result {
    tile.key_of(cell) == key
      and count == turns_in(entries, tile.slot_of(cell)).size
      and count >= least
  }

  var counts = Map<Cell, Int>()
  for at, entry in entries {
    invariant every cell, _ in counts { tile.key_of(cell) == key }
    invariant every cell: Cell {
      if tile.key_of(cell) == key {
        (counts.get(cell) else 0) == turns_in(entries[..at], tile.slot_of(cell)).size
      }
    }

    counts.increment(key.cell(entry.slot))
  }

  counts.filter_map((cell, count) => if count >= least { (cell, count) } else { none })
}
