// Makes the regular checks, once all of a round's beams have been applied.
//
// A tile is only checked when the next beams reach it or a tile beside it. None of those has
// changed since the last ones, so that's as good as checking on time, and a tile that no robot is
// near costs nothing.
import ./bins { Visit }
import ./clearance { Around, Clearance }
import ./history { History }
import ./journal { Entry }
import ./schedule { Dates, Window }
import ./score { State }
import ./states { States }
import ./stay { Step }
import ./tally { Findings, Tally }
import ./tile { Cell, Key, side }
import ./timeline { Timeline }

part proofs/changes

// One tile's changes, as counted by the checks before `period`.
pub type Changes { pub readonly period: Int, pub readonly tally: Tally = Tally.new() }
  claim every slot in 0..tile.area { @tally.findings(slot).are_in_order(@period) }

// Starts the counts of a tile that's first reached in the given period.
pub fn Changes.new(period: Int) -> Changes {
  claim result.period == period
  claim every slot in 0..tile.area { result.tally.findings(slot) == Findings {} }

  Changes { period }
}

// What the checks look at.
pub data Floor { positions: read Map<Key, Int>, tiles: [History], clearance: Clearance }

pub spec fn Floor.timeline_of(self, key: Key) -> Timeline {
  position = @positions.get(key) else return timeline.unreached
  each = @tiles.get(position) else return timeline.unreached
  each.timeline
}

pub spec fn Floor.is_checked(self) -> Bool { @tiles.all(each => each.timeline.past.is_empty()) }

// A floor, and some visits that are to be applied to it. The claims about counts are stated in
// this.
pub spec data Course { floor: Floor, visits: [List<(Int, Visit)>] }

// A cell's state at the start of a period, with the beams applied one by one.
pub spec fn Course.state_before(self, period: Int, cell: Cell) -> State {
  position = @floor.positions.get(tile.key_of(cell)) else return :uncertain
  each = @floor.tiles.get(position) else return :uncertain
  each.state_before(period, bins.visits_to(@visits, position), tile.slot_of(cell))
}

// What a check finds of the cell then. This is the rule as NOTES.md gives it.
pub spec fn Course.found_before(self, period: Int, cell: Cell) -> State {
  if @state_before(period, cell) is :occupied { return :occupied }
  if @is_clear_before(period, cell) { :free } else { :uncertain }
}

spec fn Course.is_clear_before(self, period: Int, cell: Cell) -> Bool {
  every other: Cell {
    if (other.x - cell.x).abs() <= @floor.clearance
        and (other.y - cell.y).abs() <= @floor.clearance {
      @state_before(period, other) is :free
    }
  }
}

// What's been found of a cell before a period, with a check at the end of every earlier one.
pub spec fn Changes.findings_before(self, course: Course, period: Int, cell: Cell) -> Findings {
  decreases period - @period

  if period <= @period { return @tally.findings(tile.slot_of(cell)) }
  @findings_before(course, period - 1, cell).after(course.found_before(period, cell), period - 1)
}

// The same, if the latest map counts as one last check.
pub spec fn Changes.findings(self, floor: Floor, cell: Cell) -> Findings {
  @findings_before(Course { floor, visits: [] }, @period + 1, cell)
}

// What the checks would have found if they only looked at the cell itself.
pub spec fn Changes.own_findings_before(self, course: Course, period: Int, cell: Cell) -> Findings {
  decreases period - @period

  if period <= @period { return @tally.findings(tile.slot_of(cell)) }
  @own_findings_before(course, period - 1, cell)
    .after(course.state_before(period, cell), period - 1)
}

// The clearance can only leave changes out, so a cell really went between free and occupied as
// often as it's counted. A clearance of 0 leaves none out.
pub proof fn no_change_is_made_up(start: Changes, course: Course, period: Int, cell: Cell) {
  decreases period - start.period

  spec found = start.findings_before(course, period, cell)
  spec own = start.own_findings_before(course, period, cell)
  claim found.changes <= own.changes
  claim if found.last is :free | :occupied {
    (own.last is :free | :occupied) and (found.last == own.last or found.changes < own.changes)
  }

  claim if course.floor.clearance == 0 { found == own }

  if period > start.period { no_change_is_made_up(start, course, period - 1, cell) }
}

// The past is fixed. Beams from a period on can't alter what the checks before it find, and all
// that later checks add is from that period on.
pub proof fn past_is_fixed(start: Changes, course: Course, period: Int, later: Int, cell: Cell) {
  require start.period <= period <= later
  require every in_stretch in course.visits {
    every (_, visit) in in_stretch { period <= visit.bins.span.period }
  }

  decreases later - period

  spec past = start.findings_before(Course { ..course, visits: [] }, period, cell).turns
  spec all = start.findings_before(course, later, cell).turns
  claim past.is_prefix_of(all) and all[past.size..].all(turn => turn.period >= period)

  if later > period {
    past_is_fixed(start, course, period, later - 1, cell)
  } else {
    later_beams_are_unseen(start, course, period, cell)
  }
}

// Whether the timelines have the states that a course goes through.
pub spec fn Floor.shows(self, course: Course) -> Bool {
  @clearance == course.floor.clearance and every cell: Cell {
    every period: Int {
      @timeline_of(tile.key_of(cell)).state_before(period, tile.slot_of(cell))
        == course.state_before(period, cell)
    }
  }
}

// Whether a tile has had a course's checks, up to the last period in which anything changed around
// it.
pub spec fn Changes.has_caught_up(
  self,
  start: Changes,
  floor: Floor,
  course: Course,
  key: Key,
) -> Bool {
  @has_followed(start, floor, course, key) and every near: Key {
    if is_beside(key, near) { floor.timeline_of(near).is_by(@period) }
  }
}

// Counts a cell's changes, including one that a check of the latest map would find.
pub inline fn Changes.count_of(self, floor: Floor, own: States, cell: Cell) -> Int {
  proved require floor.is_checked(), own == floor.timeline_of(tile.key_of(cell)).now()
  claim result == @findings(floor, cell).changes

  // The cells around it only matter if it's just been cleared.
  slot = tile.slot_of(cell)
  if @tally.was_occupied(slot) and tile.has(own.free, slot) {
    return @tally.count_after(@found_next(floor, tile.key_of(cell)), slot)
  }

  proof has_latest(floor, @period + 1, cell)
  @tally.count_after(own, slot)
}

// Lists the cells that changed at least this often, with their counts.
pub fn Changes.changing_cells(self, floor: Floor, key: Key, min_changes: Int) -> List<(Cell, Int)> {
  require min_changes >= 1
  proved require floor.is_checked()
  claim every (cell, changes) in result {
    tile.key_of(cell) == key
      and changes == @findings(floor, cell).changes
      and changes >= min_changes
  }

  found = @found_next(floor, key)
  var cells = List<(Cell, Int)>()
  for y, row in @tally.ever_changed_after(found) {
    invariant every (cell, changes) in cells {
      tile.key_of(cell) == key
        and changes
          == @tally.findings(tile.slot_of(cell)).changes_after(found.state(tile.slot_of(cell)))
        and changes >= min_changes
    }

    tile.each_bit(row, x => {
      slot = y * side + x
      changes = @tally.count_after(found, slot)
      if changes >= min_changes { cells.push((key.cell(slot), changes)) }
    })
  }

  cells
}

// Lists some of the journal's entries, and those of them that a check of the latest map would add.
pub inline fn Changes.entries_where(
  self,
  floor: Floor,
  key: Key,
  is_wanted: pure fn(Entry) -> Bool,
) -> List<Entry> {
  proved require floor.is_checked()

  @tally.journal.filter(is_wanted) + @next_entries(floor, key).filter(is_wanted)
}

// Lists one cell's entries in the same way.
pub fn Changes.entries_of(self, floor: Floor, cell: Cell) -> List<Entry> {
  proved require floor.is_checked()
  claim result.map(entry => entry.turn()) == @findings(floor, cell).turns

  slot = tile.slot_of(cell)
  @entries_where(floor, tile.key_of(cell), entry => entry.slot == slot)
}

// Lists the cells that changed at least this often in a window, with their counts there.
pub fn Changes.changing_cells_in(
  self,
  floor: Floor,
  key: Key,
  window: Window,
  dates: Dates,
  min_changes: Int,
) -> List<(Cell, Int)> {
  proved require floor.is_checked()
  claim every (cell, changes) in result {
    tile.key_of(cell) == key
      and changes == @findings(floor, cell).changes_in(window, dates)
      and changes >= min_changes
  }

  entries =
    @entries_where(floor, key, entry => entry.kind.is_change and window.has(dates.of(entry.period)))
  spec all = @tally.journal + @next_entries(floor, key)
  prove entries == all.filter(entry => entry.turn().is_change_in(window, dates))
  prove every cell: Cell {
    if tile.key_of(cell) == key {
      journal.turns_in(entries, tile.slot_of(cell)).size
        == @findings(floor, cell).changes_in(window, dates)
    }
  } by {
    journal.window_keeps_turns(all, window, dates, tile.slot_of(cell))
  }

  journal.cells_with_at_least(entries, key, min_changes)
}

// Lists the findings that changed how many of the chosen cells in a tile were occupied.
pub fn Changes.steps(self, floor: Floor, key: Key, chosen: Set<Cell>, dates: Dates) -> List<Step> {
  require key.x.abs() <= farthest, key.y.abs() <= farthest
  proved require floor.is_checked()
  claim every moment: Moment {
    stay.count_at(result, moment) == @count_occupied(floor, key, chosen.keys(), dates, moment)
  }

  entries = @entries_where(floor, key, entry => chosen.has(key.cell(entry.slot)))
  steps = stay.steps_of(entries, dates)
  spec (all, cells) = (@tally.journal + @next_entries(floor, key), chosen.keys())
  prove entries == all.filter(entry => chosen.has(key.cell(entry.slot)))
  prove every entry in all { chosen.has(key.cell(entry.slot)) == entry.is_of(key, cells) }
  proof filter_same(
    all,
    entry => chosen.has(key.cell(entry.slot)),
    entry => entry.is_of(key, cells),
  )
  prove entries == all.filter(entry => entry.is_of(key, cells))
  prove every moment: Moment {
    stay.count_at(steps, moment) == @count_occupied(floor, key, cells, dates, moment)
  } by {
    prove stay.count_at(steps, moment) == entries.sum(entry => entry.turn().step_by(dates, moment))
    prove stay.count_at(steps, moment) == journal.total_of(all, key, cells, dates, moment)
    total_is_the_count(self, floor, key, all, cells, dates, moment)
  }

  steps
}

// How many of the given cells in a tile were last found occupied, by a moment.
pub spec fn Changes.count_occupied(
  self,
  floor: Floor,
  key: Key,
  cells: [Cell],
  dates: Dates,
  moment: Moment,
) -> Int {
  cells.count(
    cell => tile.key_of(cell) == key
      and journal.is_occupied_at(@findings(floor, cell).turns, dates, moment)
  )
}

// What a check of the latest map would add to the journal.
fn Changes.next_entries(self, floor: Floor, key: Key) -> List<Entry> {
  proved require floor.is_checked()
  claim every cell: Cell {
    if tile.key_of(cell) == key {
      journal.turns_in(@tally.journal + result, tile.slot_of(cell)) == @findings(floor, cell).turns
    }
  }

  @tally.entries_for(@found_next(floor, key), @period)
}

// What a check of the latest map finds in a tile.
fn Changes.found_next(self, floor: Floor, key: Key) -> States {
  proved require floor.is_checked()
  claim every cell: Cell {
    if tile.key_of(cell) == key {
      @findings(floor, cell)
        == @tally.findings(tile.slot_of(cell)).after(result.state(tile.slot_of(cell)), @period)
    }
  }

  proof shows_itself(floor)
  floor.found_before(
    floor.timelines_around(key),
    @period + 1,
    proof_only(Course { floor, visits: [] }),
    proof_only(key),
  )
}

// Brings the changes up to date, given the positions of all the tiles that may have a past.
pub fn count(edit changes: [Changes], floor: Floor, reached: [Int], course: ProofOnly<Course>) {
  proved require floor.shows(course), changes.size == floor.tiles.size
  proved require every key, at in floor.positions {
    floor.tiles.get(at) is some(each) and each.key == key
  }

  proved require every at, each in floor.tiles {
    floor.positions.get(each.key) == at and (reached.has(at) or each.timeline.past.is_empty())
  }

  claim changes.size == floor.tiles.size
  claim every at, each in floor.tiles {
    changes[at].has_caught_up((old changes)[at], floor, course, each.key)
  }

  is_due = floor.find_due(changes, reached) else return

  changes.parallel_each((position, edit each) => {
    if is_due[position] { each.catch_up(floor, floor.tiles[position].key, course) }
  })
}

// Marks each tile that's behind one around it, or returns none if there aren't any.
fn Floor.find_due(self, changes: [Changes], reached: [Int]) -> List<Bool>? {
  proved require changes.size == @tiles.size
  claim if result is some(is_due) { is_due.size == changes.size }
  claim every position in reached {
    every key: Key {
      if @tiles.get(position) is some(each)
          and is_beside(each.key, key)
          and @positions.get(key) is some(near)
          and changes.get(near) is some(other) {
        each.timeline.is_by(other.period) or (result is some(is_due) and is_due[near])
      }
    }
  }

  var is_due = List.filled(changes.size, false), is_any_due = false
  for at, position in reached {
    invariant is_due.size == changes.size, is_any_due or is_due.all(due => not due)
    invariant every done in reached[..at] {
      every key: Key {
        if @tiles.get(done) is some(each) and is_beside(each.key, key) {
          @is_marked(changes, is_due, each.timeline, key)
        }
      }
    }

    each = @tiles[position]
    if each.timeline.past.is_empty() { continue }
    keys = keys_around(each.key)
    spec marked = is_due
    for i, key in keys {
      invariant every k in 0..is_due.size { is_due[k] or not marked[k] }
      invariant every k in 0..i { @is_marked(changes, is_due, each.timeline, keys[k]) }

      near = @positions.get(key) else continue
      if each.timeline.past.any(past => past.period > changes[near].period) {
        (is_due[near], is_any_due) = (true, true)
      }
    }
  }

  if is_any_due { is_due } else { none }
}

// Makes a check before each period in which the tile or one beside it changed, which stands for all
// since the last. Only the first of those can find anything new, so it has that one's date.
fn Changes.catch_up(edit self, floor: Floor, key: Key, course: ProofOnly<Course>) {
  proved require floor.shows(course)
  claim @has_caught_up(old self, floor, course, key)

  timelines = floor.timelines_around(key)
  while timeline.next_period(timelines, @period) is some(period) {
    invariant @has_followed(old self, floor, course, key)

    prove every cell: Cell {
      if tile.key_of(cell) == key {
        (old self).findings_before(course, period, cell)
          == (old self).findings_before(course, @period, cell)
            .after(course.found_before(period, cell), @period)
      }
    } by {
      checks_again(old self, floor, course, cell, @period, period)
    }

    prove every i in 0..9 {
      identical(timelines[i], floor.timeline_of(Key { x: key.x + i % 3 - 1, y: key.y + i / 3 - 1 }))
    }

    found = floor.found_before(timelines, period, course, proof_only(key))
    prove every slot in 0..tile.area {
      @tally.findings(slot).after(found.state(slot), @period).are_in_order(period)
    } by {
      tally.check_keeps_order(@tally.findings(slot), found.state(slot), @period, period)
    }

    @tally.check(found, @period)
    @period = period
  }
}

// What the check before a period finds in the middle one of these tiles.
fn Floor.found_before(
  self,
  timelines: [read Timeline; 9],
  period: Int,
  course: ProofOnly<Course>,
  key: ProofOnly<Key>,
) -> States {
  proved require @shows(course), @are_around(key, timelines)
  claim every cell: Cell {
    if tile.key_of(cell) == key {
      result.state(tile.slot_of(cell)) == course.found_before(period, cell)
    }
  }

  var around: Around = [states.none_known; 9]
  for i in 0..9 { around[i] = timelines[i].before(period) }
  clear = clearance.clear_cells(around, @clearance)
  prove every cell: Cell {
    if tile.key_of(cell) == key {
      tile.has(clear, tile.slot_of(cell)) == course.is_clear_before(period, cell)
        and around[clearance.middle].state(tile.slot_of(cell)) == course.state_before(period, cell)
    }
  } by {
    clear_is_the_rule(course, period, around, cell)
  }

  around[clearance.middle].only_free_in(clear)
}

// Lasers stay far short of this, so each cell around a tile has a column and a row that fit.
const farthest = 1 << 56

fn Floor.timelines_around(self, key: Key) -> [read Timeline; 9] {
  require key.x.abs() <= farthest, key.y.abs() <= farthest
  claim @are_around(key, result)

  keys = keys_around(key)
  var timelines: [read Timeline; 9] = [timeline.unreached; 9]
  for i in 0..9 { timelines[i] = @timeline(keys[i]) }
  timelines
}

inline fn Floor.timeline(self, key: Key) -> read Timeline {
  from self
  claim identical(result, @timeline_of(key))

  position = @positions.get(key) else return timeline.unreached
  @tiles[position].timeline
}

// A tile and its neighbors, row by row.
inline fn keys_around(key: Key) -> [Key; 9] {
  claim every near: Key {
    if is_beside(key, near) { result[place_of(key, near)] == near }
  }

  var keys = [key; 9]
  for i in 0..9 { keys[i] = Key { x: key.x + i % 3 - 1, y: key.y + i / 3 - 1 } }
  keys
}
