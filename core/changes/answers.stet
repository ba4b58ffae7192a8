// Answers questions about one tile's changes. Each answer counts the latest map as one last check,
// which isn't stored.
//
// `count_of` and `changing_cells` need no dates, so they read the tally's digits. The others read
// its journal. The comment on `Tally` says why it has both.
part of changes

// Counts a cell's changes, including one that a check of the latest map would find.
pub inline fn Changes.count_of(self, floor: Floor, own: States, cell: Cell) -> Int {
  proved require floor.is_checked(), own == floor.timeline_of(tile.key_of(cell)).now()
  claim result == @findings(floor, cell).changes

  // The cells around it only matter if it's just been cleared.
  slot = tile.slot_of(cell)
  if @tally.was_occupied(slot) and tile.has(own.free, slot) {
    return @tally.count_after(@found_next(floor, tile.key_of(cell)), slot)
  }

  proof has_latest(floor, @period + 1, cell)
  @tally.count_after(own, slot)
}

// Lists the cells that changed at least this often, with their counts.
pub fn Changes.changing_cells(self, floor: Floor, key: Key, min_changes: Int) -> List<(Cell, Int)> {
  require min_changes >= 1
  proved require floor.is_checked()
  claim every (cell, changes) in result {
    tile.key_of(cell) == key
      and changes == @findings(floor, cell).changes
      and changes >= min_changes
  }

  found = @found_next(floor, key)
  var cells = List<(Cell, Int)>()
  for y, row in @tally.ever_changed_after(found) {
    invariant every (cell, changes) in cells {
      tile.key_of(cell) == key
        and changes
          == @tally.findings(tile.slot_of(cell)).changes_after(found.state(tile.slot_of(cell)))
        and changes >= min_changes
    }

    tile.each_bit(row, x => {
      slot = y * side + x
      changes = @tally.count_after(found, slot)
      if changes >= min_changes { cells.push((key.cell(slot), changes)) }
    })
  }

  cells
}

// Lists one cell's entries, including one that a check of the latest map would add.
pub fn Changes.entries_of(self, floor: Floor, cell: Cell) -> List<Entry> {
  proved require floor.is_checked()
  claim result.map(entry => entry.turn()) == @findings(floor, cell).turns

  slot = tile.slot_of(cell)
  @entries_where(floor, tile.key_of(cell), entry => entry.slot == slot)
}

// Lists the cells that changed at least this often in a window, with their counts there.
pub fn Changes.changing_cells_in(
  self,
  floor: Floor,
  key: Key,
  window: Window,
  dates: Dates,
  min_changes: Int,
) -> List<(Cell, Int)> {
  proved require floor.is_checked()
  claim every (cell, changes) in result {
    tile.key_of(cell) == key
      and changes == @findings(floor, cell).changes_in(window, dates)
      and changes >= min_changes
  }

  entries =
    @entries_where(floor, key, entry => entry.kind.is_change and window.has(dates.of(entry.period)))
  spec all = @tally.journal + @next_entries(floor, key)
  prove entries == all.filter(entry => entry.turn().is_change_in(window, dates))
  prove every cell: Cell {
    if tile.key_of(cell) == key {
      journal.turns_in(entries, tile.slot_of(cell)).size
        == @findings(floor, cell).changes_in(window, dates)
    }
  } by {
    journal.window_keeps_turns(all, window, dates, tile.slot_of(cell))
  }

  journal.cells_with_at_least(entries, key, min_changes)
}

// Lists the findings that changed how many of the chosen cells in a tile were occupied.
pub fn Changes.steps(self, floor: Floor, key: Key, chosen: Set<Cell>, dates: Dates) -> List<Step> {
  require key.x.abs() <= farthest, key.y.abs() <= farthest
  proved require floor.is_checked()
  claim every moment: Moment {
    stay.count_at(result, moment) == @count_occupied(floor, key, chosen.keys(), dates, moment)
  }

  entries = @entries_where(floor, key, entry => chosen.has(key.cell(entry.slot)))
  steps = stay.steps_of(entries, dates)
  spec (all, cells) = (@tally.journal + @next_entries(floor, key), chosen.keys())
  prove entries == all.filter(entry => chosen.has(key.cell(entry.slot)))
  prove every entry in all { chosen.has(key.cell(entry.slot)) == entry.is_of(key, cells) }
  proof filter_same(
    all,
    entry => chosen.has(key.cell(entry.slot)),
    entry => entry.is_of(key, cells),
  )
  prove entries == all.filter(entry => entry.is_of(key, cells))
  prove every moment: Moment {
    stay.count_at(steps, moment) == @count_occupied(floor, key, cells, dates, moment)
  } by {
    prove stay.count_at(steps, moment) == entries.sum(entry => entry.turn().step_by(dates, moment))
    prove stay.count_at(steps, moment) == journal.total_of(all, key, cells, dates, moment)
    total_is_the_count(self, floor, key, all, cells, dates, moment)
  }

  steps
}

// How many of the given cells in a tile were last found occupied, by a moment.
pub spec fn Changes.count_occupied(
  self,
  floor: Floor,
  key: Key,
  cells: [Cell],
  dates: Dates,
  moment: Moment,
) -> Int {
  cells.count(
    cell => tile.key_of(cell) == key
      and journal.is_occupied_at(@findings(floor, cell).turns, dates, moment)
  )
}

// Lists some of the journal's entries, and those of them that a check of the latest map would add.
inline fn Changes.entries_where(
  self,
  floor: Floor,
  key: Key,
  is_wanted: pure fn(Entry) -> Bool,
) -> List<Entry> {
  proved require floor.is_checked()

  @tally.journal.filter(is_wanted) + @next_entries(floor, key).filter(is_wanted)
}

// What a check of the latest map would add to the journal.
fn Changes.next_entries(self, floor: Floor, key: Key) -> List<Entry> {
  proved require floor.is_checked()
  claim every cell: Cell {
    if tile.key_of(cell) == key {
      journal.turns_in(@tally.journal + result, tile.slot_of(cell)) == @findings(floor, cell).turns
    }
  }

  @tally.entries_for(@found_next(floor, key), @period)
}

// What a check of the latest map finds in a tile.
fn Changes.found_next(self, floor: Floor, key: Key) -> States {
  proved require floor.is_checked()
  claim every cell: Cell {
    if tile.key_of(cell) == key {
      @findings(floor, cell)
        == @tally.findings(tile.slot_of(cell)).after(result.state(tile.slot_of(cell)), @period)
    }
  }

  proof shows_itself(floor)
  floor.found_before(
    floor.timelines_around(key),
    @period + 1,
    proof_only(Course { floor, visits: [] }),
    proof_only(key),
  )
}
