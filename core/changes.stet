// Makes the regular checks, once all of a round's beams have been applied.
//
// A tile is only checked when the next beams reach it or a tile beside it. None of those has
// changed since the last ones, so that's as good as checking on time, and a tile that no robot is
// near costs nothing.
import arrays
import ./bins { Visit }
import ./clearance { Clearance }
import ./history { History }
import ./score { State }
import ./states { States }
import ./tally { Findings, Tally }
import ./tile { Cell, Key, Slot }
import ./timeline { Timeline }

// One tile's changes, as counted by the checks before `period`.
pub type Changes { pub readonly period: Int, pub readonly tally: Tally = Tally.new() }

// Starts the counts of a tile that's first reached in the given period.
pub fn Changes.new(period: Int) -> Changes {
  claim result.period == period
  claim every slot in 0..tile.area { result.tally.findings(slot) == Findings {} }

  Changes { period }
}

// What the checks look at.
pub data Floor { positions: read Map<Key, Int>, tiles: [History], clearance: Clearance }

// A floor, and some visits that are to be applied to it. The claims about counts are stated in
// this.
pub spec data Course { floor: Floor, visits: [List<(Int, Visit)>] }

// A cell's state at the start of a period, with the beams applied one by one.
pub spec fn Course.state_before(self, period: Int, cell: Cell) -> State {
  position = @floor.positions.get(tile.key_of(cell)) else return :uncertain
  each = @floor.tiles.get(position) else return :uncertain
  each.state_before(period, bins.visits_to(@visits, position), tile.slot_of(cell))
}

// What a check finds of the cell then. This is the rule as NOTES.md gives it.
pub spec fn Course.found_before(self, period: Int, cell: Cell) -> State {
  if @state_before(period, cell) is :occupied { return :occupied }
  if @is_clear_before(period, cell) { :free } else { :uncertain }
}

spec fn Course.is_clear_before(self, period: Int, cell: Cell) -> Bool {
  every other: Cell {
    if (other.x - cell.x).abs() <= @floor.clearance
        and (other.y - cell.y).abs() <= @floor.clearance {
      @state_before(period, other) is :free
    }
  }
}

// What's been found of a cell before a period, with a check at the end of every earlier one.
pub spec fn Changes.findings_before(self, course: Course, period: Int, cell: Cell) -> Findings {
  decreases period - @period

  if period <= @period { return @tally.findings(tile.slot_of(cell)) }
  @findings_before(course, period - 1, cell).after(course.found_before(period, cell))
}

// Counts a cell's changes, including one that a check of the latest map would find.
pub inline fn Changes.at(self, floor: Floor, own: History, slot: Slot) -> Int {
  // The cells around it only matter if it's just been cleared.
  if @tally.was_occupied(slot) and tile.has(own.timeline.now().free, slot) {
    return @tally.changes_with(@found_next(floor, own.key), slot)
  }

  @tally.changes_with(own.timeline.now(), slot)
}

// Lists the cells that changed at least this often, with their counts.
pub fn Changes.at_least(self, floor: Floor, key: Key, min_changes: Int) -> List<(Cell, Int)> {
  require min_changes >= 1

  found = @found_next(floor, key)
  var cells = List<(Cell, Int)>()
  for y, row in @tally.changed_with(found) {
    tile.each_bit(row, x => {
      slot = y * tile.side + x
      changes = @tally.changes_with(found, slot)
      if changes >= min_changes { cells.push((key.cell(slot), changes)) }
    })
  }

  cells
}

fn Changes.found_next(self, floor: Floor, key: Key) -> States {
  found_before(floor.timelines_around(key), floor.clearance, @period + 1)
}

// Brings the changes up to date, given the positions of the tiles that have a past.
pub fn count(edit changes: [Changes], floor: Floor, reached: [Int]) {
  var is_due = List.filled(changes.size, false), is_any_due = false
  for position in reached {
    each = floor.tiles[position]
    if each.timeline.past.is_empty() { continue }
    for key in keys_around(each.key) {
      if floor.positions.get(key) is some(near)
          and each.timeline.past.any(past => past.period > changes[near].period) {
        (is_due[near], is_any_due) = (true, true)
      }
    }
  }

  if not is_any_due { return }
  changes.parallel_each((position, edit each) => {
    if is_due[position] { each.catch_up(floor, floor.tiles[position].key) }
  })
}

// Makes a check before each period in which the tile or one beside it changed, which stands for all
// since the last.
fn Changes.catch_up(edit self, floor: Floor, key: Key) {
  timelines = floor.timelines_around(key)
  while timeline.next_period(timelines, @period) is some(period) {
    @tally.check(found_before(timelines, floor.clearance, period))
    @period = period
  }
}

// What the check before a period finds in the middle one of these tiles.
fn found_before(timelines: [read Timeline; 9], reach: Clearance, period: Int) -> States {
  around = arrays.map(timelines, each => each.before(period))
  around[clearance.middle].only_free_in(clearance.clear_cells(around, reach))
}

fn Floor.timelines_around(self, key: Key) -> [read Timeline; 9] {
  arrays.map(keys_around(key), near => @timeline(near))
}

inline fn Floor.timeline(self, key: Key) -> read Timeline {
  from self

  position = @positions.get(key) else return timeline.unreached
  @tiles[position].timeline
}

// A tile and its neighbors, row by row.
inline fn keys_around(key: Key) -> [Key; 9] {
  arrays.map([0, 1, 2, 3, 4, 5, 6, 7, 8], i => Key { x: key.x + i % 3 - 1, y: key.y + i / 3 - 1 })
}
