// Merges laser scans from robot runs into a floor map, on all cores.
//
//     var mapper = floormap.Mapper.new(moments: [noon])
//     mapper.add(scans)
//     (at_noon, at_end) = (mapper.map_at(noon), mapper.latest_map())
//     places = mapper.changing_places(min_changes: 4)
//
// Every cell ends up exactly as if the beams had been applied one by one in time order. Threads
// summarize stretches of time separately, and each tile then applies those summaries in order.

pub module

import parallel
import ./core/bins { Bins, RotationTable, Visit, visits_to }
import ./core/changes { Changes, Course, Floor }
import ./core/clearance
import ./core/dispatch
import ./core/gap
import ./core/grid
import ./core/history { History }
import ./core/journal
import ./core/packed { Packed }
import ./core/place
import ./core/scan
import ./core/schedule { Dates, Schedule, Span }
import ./core/score
import ./core/stay { Step }
import ./core/stretch { Stretch }
import ./core/tally { Findings }
import ./core/tile
import ./core/touch

part core/proofs/floormap

pub type Scan = scan.Scan
pub type Pose = scan.Pose
pub type Laser = scan.Laser
pub type Problem = scan.Problem
pub type CellSize = scan.CellSize
pub type Clearance = clearance.Clearance
pub type LongestGap = gap.LongestGap
pub type Scoring = score.Scoring
pub type State = score.State
pub type FloorMap = grid.FloorMap
pub type Cell = tile.Cell
pub type Bounds = tile.Bounds
pub type Place = place.Place
pub type Change = journal.Change
pub type Finding = journal.Finding
pub type Window = schedule.Window
pub type Stay = stay.Stay

pub data Settings {
  // The side of a cell, in meters.
  cell_size: CellSize = 0.05,
  scoring: Scoring = Scoring {},
  // How often cells are checked for changes. Checks fall on the multiples of this since 1970.
  check_every: Duration where it > 0s = 1m,
  // A check only finds a cell free if all within this many cells of it along both axes are free.
  // That keeps the flickering faces of walls from counting. Noisier poses need more of it.
  clearance: Clearance = 2,
  // A run of up to this many readings with no echo is taken for lost echoes. Its beams stop at the
  // range of the nearer echo right beside it, and still mark no obstacle.
  longest_gap: LongestGap = 0,
}

// The scan at this position in its batch couldn't be merged.
pub data BadScan { index: Int, problem: Problem }

BadScan is Shown {
  fn text(self) -> Text { "can't merge scan {@index}: {@problem.explanation}" }
}

// A map was asked for at a moment that wasn't given to `Mapper.new`.
pub data NotChosen { moment: Moment }

NotChosen is Shown {
  fn text(self) -> Text {
    "no map was kept for {@moment}, since it wasn't a chosen moment"
  }
}

pub type Mapper {
  settings: Settings,
  times: Schedule,
  tiles: List<History> = [],
  // Each of those tiles' changes.
  changes: List<Changes> = [],
  positions: Map<tile.Key, Int> = Map(),
  latest_time: Moment? = none,
}
  claim @changes.size == @tiles.size, @tiles.all(each => each.timeline.past.is_empty())
  claim every key, at in @positions { @tiles.get(at) is some(each) and each.key == key }
  claim every at, each in @tiles {
    @positions.get(each.key) == at and each.scoring == @settings.scoring
  }

// A cell's score, or `unknown`.
spec fn Mapper.cell(self, cell: Cell) -> i8 {
  position = @positions.get(tile.key_of(cell)) else return score.unknown
  @tiles[position].cell(tile.slot_of(cell))
}

// The same at the end of an era.
spec fn Mapper.cell_after(self, era: Int, cell: Cell) -> i8 {
  position = @positions.get(tile.key_of(cell)) else return score.unknown
  @tiles[position].cell_after(era, [], tile.slot_of(cell))
}

// What's been found of a cell before a period, after some more visits.
spec fn Mapper.findings_before(
  self,
  period: Int,
  visits: [List<(Int, Visit)>],
  cell: Cell,
) -> Findings {
  position = @positions.get(tile.key_of(cell)) else return Findings {}
  @changes[position].findings_before(Course { floor: @floor(), visits }, period, cell)
}

// What's been found of a cell, if the latest map counts as one last check.
spec fn Mapper.findings(self, cell: Cell) -> Findings {
  position = @positions.get(tile.key_of(cell)) else return Findings {}
  @changes[position].findings(@floor(), cell)
}

// Nothing is dated until a scan is merged, so until then any moment will do.
spec fn Mapper.dates_so_far(self) -> Dates { @times.dates(@latest_time else Moment.epoch()) }

// Whether a cell's last finding by a moment is occupied.
spec fn Mapper.is_occupied_at(self, cell: Cell, moment: Moment) -> Bool {
  journal.is_occupied_at(@findings(cell).turns, @dates_so_far(), moment)
}

// Whether the checks have found what they would if some visits' beams had been applied to `before`
// one by one, by any period from the last visit's on.
spec fn Mapper.has_counted(self, before: Mapper, visits: [List<(Int, Visit)>]) -> Bool {
  every cell: Cell {
    every period: Int {
      if before.has_reached(period, visits, cell) {
        @findings_before(period, [], cell) == before.findings_before(period, visits, cell)
      }
    }
  }
}

// Whether a cell's tile is in the map, and neither it nor any visit is from after a period.
spec fn Mapper.has_reached(self, period: Int, visits: [List<(Int, Visit)>], cell: Cell) -> Bool {
  position = @positions.get(tile.key_of(cell)) else return false
  @changes[position].period <= period and every in_stretch in visits {
    every (_, visit) in in_stretch { visit.bins.span.period <= period }
  }
}

spec fn Mapper.is_in_bounds(self, map: FloorMap) -> Bool {
  every cell: Cell { touch.is_valid_cell(@settings.scoring, map.cell(cell)) }
}

// Whether every cell that was known still is, and no score has risen unless there was an echo.
spec fn Mapper.goes_on_from(self, before: Mapper, has_echo: Bool) -> Bool {
  identical(@settings, before.settings) and @times == before.times and every cell: Cell {
    (before.cell(cell) == score.unknown or @cell(cell) != score.unknown)
      and (has_echo or touch.is_no_higher(@cell(cell), before.cell(cell)))
  }
}

// The scans themselves aren't kept, so the moments for `map_at` have to be chosen here. They may be
// in any order. Each costs a copy of the tiles that beams reached since the one before it.
pub fn Mapper.new(settings: Settings = Settings {}, moments: [Moment] = []) -> Mapper {
  claim every cell: Cell { result.cell(cell) == score.unknown }
  claim identical(result.settings, settings), result.latest_time is none
  claim result.times.follows(moments, settings.check_every)

  Mapper { settings, times: Schedule.new(moments, settings.check_every) }
}

// Merges a batch of scans, which may be in any order. Scans from the same moment are applied in the
// order given. No scan may be from before one in an earlier batch. If it fails, nothing is merged.
pub fn Mapper.add(edit self, batch: [Scan]) fails BadScan {
  claim fails == batch.any(each => (old self).refuses(each))
  claim if fails { identical(self, old self) }

  // A known cell stays known, and a batch with no echo raises no score.
  claim @goes_on_from(old self, batch.any(each => each.has_echo()))

  // No scan from before one of these can be merged afterward.
  claim if succeeds {
    every each in batch { @latest_time is some(latest) and each.time <= latest }
  }

  claim if old @latest_time is some(before) { @latest_time is some(latest) and before <= latest }

  // Nothing but a merged scan makes another too early.
  claim @latest_time == old @latest_time or batch.any(each => @latest_time == each.time)

  @refuse_bad_scans(batch)
  weight = batch.sum(each => stretch.weight_of(each, @settings.cell_size))
  @merge(batch, (weight / stretch.in_a_round).clamp(stretch.lightest, stretch.heaviest))
}

// Returns the map of all the scans so far.
pub fn Mapper.latest_map(self) -> FloorMap {
  claim every cell: Cell { result.cell(cell) == @cell(cell) }
  claim @is_in_bounds(result)

  grid.new(@settings.cell_size, @settings.scoring, Map.of(@tiles, each => (each.key, each.cells)))
}

// Returns the map of the scans so far that were taken at or before a chosen moment.
pub fn Mapper.map_at(self, moment: Moment) -> FloorMap fails NotChosen {
  claim succeeds == @times.is_chosen(moment)
  claim if succeeds { @is_in_bounds(result) }
  claim if succeeds and @times.era_ending_at(moment) is some(era) {
    every cell: Cell { result.cell(cell) == @cell_after(era, cell) }
  }

  era = @times.era_ending_at(moment) else fail NotChosen { moment }
  var tiles = Map<tile.Key, Frozen<Packed>>()
  for at, each in @tiles {
    invariant every key: tile.Key {
      identical(
        tiles.get(key),
        if @positions.get(key) is some(position) and position < at {
          @tiles[position].cells_after(era)
        } else {
          none
        },
      )
    }

    if each.cells_after(era) is some(cells) { tiles[each.key] = cells }
  }

  grid.new(@settings.cell_size, @settings.scoring, tiles)
}

// Counts the checks that found the cell free when it was last found occupied, or the other way
// round. It's only found free if all within `clearance` of it are free. The latest map counts as
// one last check.
pub fn Mapper.changes_at(self, cell: Cell) -> Int {
  claim result == @findings(cell).changes

  position = @positions.get(tile.key_of(cell)) else return 0
  @changes[position].count_of(@floor(), @tiles[position].timeline.now(), cell)
}

// Lists the changes that `changes_at` counts, oldest first. Each has the date of the check that saw
// it. The last check is dated at the latest scan, so later scans can move or remove what it found.
pub fn Mapper.dated_changes(self, cell: Cell) -> List<Change> {
  claim journal.are_changes_of(result, @findings(cell).turns, @dates_so_far())
  claim result.size == @findings(cell).changes, journal.alternate(result)

  position = @positions.get(tile.key_of(cell)) else return []
  proof changes.findings_are_in_order(@changes[position], @floor(), cell)
  journal.changes_in(@changes[position].entries_of(@floor(), cell), @dates())
}

// Returns the groups of touching cells that each changed at least this often, largest first.
pub fn Mapper.changing_places(self, min_changes: Int) -> List<Place> {
  require min_changes >= 1
  claim every each in result {
    every cell in each.cells { @findings(cell).changes >= min_changes }
  }

  @places_of((each, key) => each.changing_cells(@floor(), key, min_changes))
}

// The same, but only the changes that are dated in the window count.
pub fn Mapper.changing_places_in(self, window: Window, min_changes: Int) -> List<Place> {
  require min_changes >= 1
  claim every each in result {
    every cell in each.cells {
      @findings(cell).changes_in(window, @dates_so_far()) >= min_changes
    }
  }

  if @tiles.is_empty() { return [] }
  dates = @dates()
  @places_of((each, key) => each.changing_cells_in(@floor(), key, window, dates, min_changes))
}

// Beams only hit a thing's faces, so even a large one occupies few of the cells under it.
const most_needed_by_default = 10

// Lists the times that some cells were blocked, oldest first. They're blocked while at least
// `min_occupied` of them were last found occupied. By default that's half of them, rounded up, but
// never more than 10. A cell that's given twice counts once.
pub fn Mapper.stays(self, cells: [Cell], min_occupied: Int? = none) -> List<Stay> {
  require if min_occupied is some(given) { given >= 1 }

  spec distinct = Set.of(cells).keys()
  claim stay.are_apart(result)
  claim every moment: Moment {
    spec count = distinct.count(cell => @is_occupied_at(cell, moment))
    spec by_default = count >= 10 or 2 * count >= distinct.size > 0
    result.any(each => each.covers(moment))
      == if min_occupied is some(given) { count >= given } else { by_default }
  }

  // By default, no amount of open floor around an obstacle of ten cells makes it pass for clear.
  claim every moment: Moment {
    if min_occupied is none and distinct.count(cell => @is_occupied_at(cell, moment)) >= 10 {
      result.any(each => each.covers(moment))
    }
  }

  chosen = Set.of(cells)
  if chosen.is_empty() { return [] }
  needed = min_occupied else min(chosen.size.ceil_div(2), most_needed_by_default)
  stay.stays_of(@occupancy_steps(chosen), needed)
}

// Returns how much of a window those stays cover. One with no end counts up to the latest scan.
pub fn Mapper.time_blocked(
  self,
  cells: [Cell],
  window: Window,
  min_occupied: Int? = none,
) -> Duration {
  require if min_occupied is some(given) { given >= 1 }
  claim 0s <= result <= window.end - window.start
  claim if @latest_time is some(last) {
    result.micros() == @stays(cells, min_occupied).sum(each => each.micros_in(window, last))
  } else {
    result == 0s
  }

  latest = @latest_time else return 0s
  stay.time_covered(@stays(cells, min_occupied), window, latest)
}

// Groups cells into places, given a function that lists one tile's with their numbers of changes.
inline fn Mapper.places_of(
  self,
  cells_in: pure fn(Changes, tile.Key) -> List<(Cell, Int)>,
) -> List<Place> {
  found = parallel.filled_by(@tiles.size, at => cells_in(@changes[at], @tiles[at].key))
  place.group(Map.of_pairs(found.flatten()))
}

// Lists the findings that changed how many of the chosen cells were occupied.
fn Mapper.occupancy_steps(self, chosen: Set<Cell>) -> List<Step> {
  claim every moment: Moment {
    stay.count_at(result, moment) == chosen.keys().count(cell => @is_occupied_at(cell, moment))
  }

  keys = Set.of(chosen.keys().map(tile.key_of)).keys()
  var steps = List<Step>()
  for at, key in keys {
    invariant every moment: Moment {
      stay.count_at(steps, moment) == @occupied_in(keys[..at], chosen.keys(), moment)
    }

    more = @occupancy_steps_in(key, chosen)
    prove every moment: Moment {
      stay.count_at(steps + more, moment) == @occupied_in(keys[..at + 1], chosen.keys(), moment)
    } by {
      one_more_tile(self, keys, at, chosen.keys(), moment)
    }

    steps.append(more)
  }

  prove every cell in chosen.keys() { keys.has(tile.key_of(cell)) }
  steps
}

fn Mapper.occupancy_steps_in(self, key: tile.Key, chosen: Set<Cell>) -> List<Step> {
  claim every moment: Moment {
    stay.count_at(result, moment)
      == chosen.keys().count(cell => tile.key_of(cell) == key and @is_occupied_at(cell, moment))
  }

  position = @positions.get(key) else return []
  @changes[position].steps(@floor(), key, chosen, @dates())
}

fn Mapper.dates(self) -> Dates {
  @times.dates(@latest_time else panic("nothing is found until a scan is merged"))
}

inline fn Mapper.floor(self) -> Floor {
  Floor { positions: @positions, tiles: @tiles, clearance: @settings.clearance }
}

spec fn Mapper.refuses(self, each: Scan) -> Bool {
  each.problem(@settings.cell_size) is not none
    or (@latest_time is some(latest) and each.time < latest)
}

fn Mapper.refuse_bad_scans(self, batch: [Scan]) fails BadScan {
  claim fails == batch.any(each => @refuses(each))

  for index, each in batch {
    if each.problem(@settings.cell_size) is some(problem) { fail BadScan { index, problem } }
    if @latest_time is some(latest) and each.time < latest {
      fail BadScan { index, problem: :too_early }
    }
  }
}

fn Mapper.merge(edit self, batch: [Scan], stretch_size: Int, run_size: Int = history.longest_run) {
  claim @goes_on_from(old self, batch.any(each => each.has_echo()))
  claim every each in batch { @latest_time is some(latest) and each.time <= latest }
  claim (batch.is_empty() and @latest_time == old @latest_time)
    or batch.any(each => @latest_time == each.time)

  stretches = stretch.cut(batch, @times, @settings.cell_size, stretch_size)
  rotation_table = bins.rotation_table_of(batch)
  for round in stretch.rounds(stretches) { @merge_round(batch, rotation_table, round, run_size) }

  @latest_time = batch.max_by(each => each.time)?.time else @latest_time
}

fn Mapper.merge_round(
  edit self,
  batch: [Scan],
  rotation_table: RotationTable,
  stretches: [Stretch],
  run_size: Int,
) {
  proved require stretch.is_in_order(stretches)
  claim @goes_on_from(old self, batch.any(each => each.has_echo())),
    @latest_time == old @latest_time

  sorted = parallel.map(stretches, each => {
    binned = Bins.of(each, batch, rotation_table, @settings.cell_size, @settings.longest_gap)
    new_keys = binned.first_reached(key => not @positions.has(key))
    (binned, new_keys)
  })

  prove every i in 0..sorted.size {
    sorted[i].0.span == stretches[i].span
      and (batch.any(each => each.has_echo()) or not sorted[i].0.has_echo())
  }

  for (binned, new_keys) in sorted {
    for key in new_keys { @add_tile(key, binned.span) }
  }

  visits = parallel.map(sorted, ((binned, _)) => binned.visits(@positions))
  prove every i in 0..visits.size {
    every (position, visit) in visits[i] { sorted[i].0.gives(@positions, position, visit) }
  }

  spec before = self
  @merge_visits(visits, run_size)
  proof merged_goes_on(before, self, visits, batch.any(each => each.has_echo()))
}

fn Mapper.merge_visits(edit self, visits: [List<(Int, Visit)>], run_size: Int) {
  proved require dispatch.are_ready(@tiles, visits)
  claim identical(self, Mapper { ..old self, tiles: @tiles, changes: @changes })
  claim @tiles.size == (old @tiles).size
  claim every position in 0..@tiles.size {
    @tiles[position].is_merged((old @tiles)[position], visits_to(visits, position))
  }

  claim @has_counted(old self, visits)

  spec before = self
  spec course = Course { floor: before.floor(), visits }
  dispatch.merge_tiles(edit @tiles, visits, run_size)
  reached = dispatch.tiles_visited(visits, @tiles.size)
  floor = Floor { positions: @positions, tiles: @tiles, clearance: @settings.clearance }
  proof shows_its_course(before, floor, visits, reached)
  changes.count(edit @changes, floor, reached, proof_only(course))

  spec (merged, checked) = (@tiles, floor)
  for at, position in reached {
    invariant @tiles.size == merged.size
    invariant every k in 0..merged.size {
      @tiles[k].is_same_but_for_past(merged[k])
        and (reached[at..].has(k) or @tiles[k].timeline.past.is_empty())
    }

    @tiles[position].forget_past()
  }

  prove every k in 0..merged.size { @tiles[k].is_merged(before.tiles[k], visits_to(visits, k)) }

  proof counts_its_course(before, checked, self, visits)
}

inline fn Mapper.add_tile(edit self, key: tile.Key, span: Span) {
  claim every cell: Cell { @cell(cell) == (old self).cell(cell) }
  claim identical(@settings, old @settings), @times == old @times, @latest_time == old @latest_time

  if @positions.get_or_insert(key, @tiles.size) == @tiles.size {
    @tiles.push(History.new(@settings.scoring, key, span.era))
    @changes.push(Changes.new(span.period))
  }
}
