// Lemmas for journal.stet, and the terms that only proofs use.
part of journal

// Only the first turn can be a first finding.
proof fn changes_take_turns(turns: [Turn]) {
  require take_turns(turns)

  spec changes = turns.filter(turn => turn.kind.is_change)
  claim every i in 1..changes.size { changes[i].follows(changes[i - 1]) }

  if not turns.is_empty() { filter_all(turns[1..], turn => turn.kind.is_change) }
}

pub proof fn window_keeps_turns(entries: [Entry], window: Window, dates: Dates, slot: Int) {
  claim turns_in(entries.filter(entry => entry.turn().is_change_in(window, dates)), slot).size
    == turns_in(entries, slot).count(turn => turn.is_change_in(window, dates))

  if not entries.is_empty() {
    window_keeps_turns(entries[..entries.size - 1], window, dates, slot)
  }
}

pub spec fn Turn.step_by(self, dates: Dates, moment: Moment) -> Int {
  if dates.micros_of(@period) <= moment.micros() { @kind.step } else { 0 }
}

// A cell's steps add up to 1 while it's occupied, and otherwise to 0.
pub proof fn steps_add_up(turns: [Turn], dates: Dates, moment: Moment) {
  require take_turns(turns)
  claim turns.sum(turn => turn.step_by(dates, moment)) == Int(is_occupied_at(turns, dates, moment))

  if turns.last() is some(last) {
    earlier = turns[..turns.size - 1]
    steps_add_up(earlier, dates, moment)
  }
}

pub spec fn Entry.is_of(self, key: Key, cells: [Cell]) -> Bool {
  opaque
  cells.any(cell => tile.key_of(cell) == key and tile.slot_of(cell) == @slot)
}

// The sum of some cells' steps by a moment, given a tile's entries.
pub spec fn total_of(
  entries: [Entry],
  key: Key,
  cells: [Cell],
  dates: Dates,
  moment: Moment,
) -> Int {
  entries.sum(entry => if entry.is_of(key, cells) {
    entry.turn().step_by(dates, moment)
  } else {
    0
  })
}

pub proof fn one_more_cell(
  entries: [Entry],
  key: Key,
  cells: [Cell],
  cell: Cell,
  dates: Dates,
  moment: Moment,
) {
  require not cells.has(cell)

  spec own = turns_in(entries, tile.slot_of(cell)).sum(turn => turn.step_by(dates, moment))
  claim total_of(entries, key, cells + [cell], dates, moment)
    == total_of(entries, key, cells, dates, moment) + if tile.key_of(cell) == key { own } else { 0 }

  prove every other in cells {
    tile.key_of(other) != tile.key_of(cell) or tile.slot_of(other) != tile.slot_of(cell)
  }

  if not entries.is_empty() {
    one_more_cell(entries[..entries.size - 1], key, cells, cell, dates, moment)
  }
}
