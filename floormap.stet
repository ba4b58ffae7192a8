// Merges laser scans from robot runs into a floor map, on all cores. It also finds the places that
// kept changing, the dates of their changes, and the stays during which some cells were blocked.
//
//     var mapper = Mapper.new(Settings { longest_gap: 4 }, moments: [noon])
//     mapper.add(scans)
//     (at_noon, at_end) = (mapper.map_at(noon), mapper.latest_map())
//     places = mapper.changing_places(min_changes: 4)
//     changes = mapper.dated_changes(cell)
//     stays = mapper.stays(lane)
//     blocked = mapper.time_blocked(lane, Window { start: noon, end: noon + 1h })
//
// Every answer is exactly as if the beams had been applied one by one in time order.
//
// This file has all that a caller imports, and README.md explains its terms. The mapper's insides
// are in core/mapper/, where terms.stet defines the spec functions that the claims here use.

pub module

import parallel
import ./core/bins { Bins, RotationTable, Visit, visits_to }
import ./core/changes { Changes, Course, Floor }
import ./core/clearance
import ./core/dispatch
import ./core/gap
import ./core/grid
import ./core/history { History }
import ./core/journal
import ./core/packed { Packed }
import ./core/place
import ./core/scan
import ./core/schedule { Dates, Schedule, Span }
import ./core/score
import ./core/stay { Step }
import ./core/stretch { Stretch }
import ./core/tally { Findings }
import ./core/tile
import ./core/touch

part core/mapper/merging, core/mapper/answers, core/mapper/terms, core/proofs/floormap

pub type Scan = scan.Scan
pub type Pose = scan.Pose
pub type Laser = scan.Laser
pub type Problem = scan.Problem
pub type CellSize = scan.CellSize
pub type Clearance = clearance.Clearance
pub type LongestGap = gap.LongestGap
pub type Scoring = score.Scoring
pub type State = score.State
pub type FloorMap = grid.FloorMap
pub type Cell = tile.Cell
pub type Bounds = tile.Bounds
pub type Place = place.Place
pub type Change = journal.Change
pub type Finding = journal.Finding
pub type Window = schedule.Window
pub type Stay = stay.Stay

pub data Settings {
  // The side of a cell, in meters.
  cell_size: CellSize = 0.05,
  scoring: Scoring = Scoring {},
  // How often cells are checked for changes. Checks fall on the multiples of this since 1970.
  check_every: Duration where it > 0s = 1m,
  // A check only finds a cell free if all within this many cells of it along both axes are free.
  // That keeps the flickering faces of walls from counting. Noisier poses need more of it.
  clearance: Clearance = 2,
  // A run of up to this many readings with no echo is taken for lost echoes. Its beams stop at the
  // range of the nearer echo right beside it, and still mark no obstacle.
  longest_gap: LongestGap = 0,
}

// The scan at this position in its batch couldn't be merged.
pub data BadScan { index: Int, problem: Problem }

BadScan is Shown {
  fn text(self) -> Text { "can't merge scan {@index}: {@problem.explanation}" }
}

// A map was asked for at a moment that wasn't given to `Mapper.new`.
pub data NotChosen { moment: Moment }

NotChosen is Shown {
  fn text(self) -> Text {
    "no map was kept for {@moment}, since it wasn't a chosen moment"
  }
}

// Merges batches of scans, and answers questions about all those so far.
pub type Mapper {
  settings: Settings,
  times: Schedule,
  tiles: List<History> = [],
  // Each of those tiles' changes.
  changes: List<Changes> = [],
  // Where each tile is in those two lists.
  positions: Map<tile.Key, Int> = Map(),
  latest_time: Moment? = none,
}
  claim @changes.size == @tiles.size, @tiles.all(each => each.timeline.past.is_empty())
  claim every key, at in @positions { @tiles.get(at) is some(each) and each.key == key }
  claim every at, each in @tiles {
    @positions.get(each.key) == at and each.scoring == @settings.scoring
  }

// The scans themselves aren't kept, so the moments for `map_at` have to be chosen here. They may be
// in any order. Each costs a copy of the tiles that beams reached since the one before it.
pub fn Mapper.new(settings: Settings = Settings {}, moments: [Moment] = []) -> Mapper {
  claim every cell: Cell { result.cell(cell) == score.unknown }
  claim identical(result.settings, settings), result.latest_time is none
  claim result.times.follows(moments, settings.check_every)

  Mapper { settings, times: Schedule.new(moments, settings.check_every) }
}

// Merges a batch of scans, which may be in any order. Scans from the same moment are applied in the
// order given. No scan may be from before one in an earlier batch. If it fails, nothing is merged.
pub fn Mapper.add(edit self, batch: [Scan]) fails BadScan {
  claim fails == batch.any(each => (old self).refuses(each))
  claim if fails { identical(self, old self) }

  // A known cell stays known, and a batch with no echo raises no score.
  claim @goes_on_from(old self, batch.any(each => each.has_echo()))

  // No scan from before one of these can be merged afterward.
  claim if succeeds {
    every each in batch { @latest_time is some(latest) and each.time <= latest }
  }

  claim if old @latest_time is some(before) { @latest_time is some(latest) and before <= latest }

  // Nothing but a merged scan makes another too early.
  claim @latest_time == old @latest_time or batch.any(each => @latest_time == each.time)

  @refuse_bad_scans(batch)
  weight = batch.sum(each => stretch.weight_of(each, @settings.cell_size))
  @merge(batch, (weight / stretch.in_a_round).clamp(stretch.lightest, stretch.heaviest))
}

// Returns the map of all the scans so far.
pub fn Mapper.latest_map(self) -> FloorMap {
  claim every cell: Cell { result.cell(cell) == @cell(cell) }
  claim @is_in_bounds(result)

  grid.new(@settings.cell_size, @settings.scoring, Map.of(@tiles, each => (each.key, each.cells)))
}

// Returns the map of the scans so far that were taken at or before a chosen moment.
pub fn Mapper.map_at(self, moment: Moment) -> FloorMap fails NotChosen {
  claim succeeds == @times.is_chosen(moment)
  claim if succeeds { @is_in_bounds(result) }
  claim if succeeds and @times.era_ending_at(moment) is some(era) {
    every cell: Cell { result.cell(cell) == @cell_after(era, cell) }
  }

  era = @times.era_ending_at(moment) else fail NotChosen { moment }
  var tiles = Map<tile.Key, Frozen<Packed>>()
  for at, each in @tiles {
    invariant every key: tile.Key {
      identical(
        tiles.get(key),
        if @positions.get(key) is some(position) and position < at {
          @tiles[position].cells_after(era)
        } else {
          none
        },
      )
    }

    if each.cells_after(era) is some(cells) { tiles[each.key] = cells }
  }

  grid.new(@settings.cell_size, @settings.scoring, tiles)
}

// Counts the checks that found the cell free when it was last found occupied, or the other way
// round. It's only found free if all within `clearance` of it are free. The latest map counts as
// one last check.
pub fn Mapper.changes_at(self, cell: Cell) -> Int {
  claim result == @findings(cell).changes

  position = @positions.get(tile.key_of(cell)) else return 0
  @changes[position].count_of(@floor(), @tiles[position].timeline.now(), cell)
}

// Lists the changes that `changes_at` counts, oldest first. Each has the date of the check that saw
// it. The last check is dated at the latest scan, so later scans can move or remove what it found.
pub fn Mapper.dated_changes(self, cell: Cell) -> List<Change> {
  claim journal.are_changes_of(result, @findings(cell).turns, @dates_so_far())
  claim result.size == @findings(cell).changes, journal.alternate(result)

  position = @positions.get(tile.key_of(cell)) else return []
  proof changes.findings_are_in_order(@changes[position], @floor(), cell)
  journal.changes_in(@changes[position].entries_of(@floor(), cell), @dates())
}

// Returns the groups of touching cells that each changed at least this often, largest first.
pub fn Mapper.changing_places(self, min_changes: Int) -> List<Place> {
  require min_changes >= 1
  claim every each in result {
    every cell in each.cells { @findings(cell).changes >= min_changes }
  }

  @places_of((each, key) => each.changing_cells(@floor(), key, min_changes))
}

// The same, but only the changes that are dated in the window count.
pub fn Mapper.changing_places_in(self, window: Window, min_changes: Int) -> List<Place> {
  require min_changes >= 1
  claim every each in result {
    every cell in each.cells {
      @findings(cell).changes_in(window, @dates_so_far()) >= min_changes
    }
  }

  if @tiles.is_empty() { return [] }
  dates = @dates()
  @places_of((each, key) => each.changing_cells_in(@floor(), key, window, dates, min_changes))
}

// Beams only hit a thing's faces, so even a large one occupies few of the cells under it.
const most_needed_by_default = 10

// Lists the times that some cells were blocked, oldest first. They're blocked while at least
// `min_occupied` of them were last found occupied. By default that's half of them, rounded up, but
// never more than 10. A cell that's given twice counts once.
pub fn Mapper.stays(self, cells: [Cell], min_occupied: Int? = none) -> List<Stay> {
  require if min_occupied is some(given) { given >= 1 }

  spec distinct = Set.of(cells).keys()
  claim stay.are_apart(result)
  claim every moment: Moment {
    spec count = distinct.count(cell => @is_occupied_at(cell, moment))
    spec by_default = count >= 10 or 2 * count >= distinct.size > 0
    result.any(each => each.covers(moment))
      == if min_occupied is some(given) { count >= given } else { by_default }
  }

  chosen = Set.of(cells)
  if chosen.is_empty() { return [] }
  needed = min_occupied else min(chosen.size.ceil_div(2), most_needed_by_default)
  stay.stays_of(@occupancy_steps(chosen), needed)
}

// Returns how much of a window those stays cover. One with no end counts up to the latest scan.
pub fn Mapper.time_blocked(
  self,
  cells: [Cell],
  window: Window,
  min_occupied: Int? = none,
) -> Duration {
  require if min_occupied is some(given) { given >= 1 }
  claim 0s <= result <= window.end - window.start
  claim if @latest_time is some(last) {
    result.micros() == @stays(cells, min_occupied).sum(each => each.micros_in(window, last))
  } else {
    result == 0s
  }

  latest = @latest_time else return 0s
  stay.time_covered(@stays(cells, min_occupied), window, latest)
}
