// Merges laser scans from robot runs into a floor map, on all cores.
//
//     var mapper = floormap.Mapper.new(moments: [noon])
//     mapper.add(scans)
//     (at_noon, at_end) = (mapper.map_at(noon), mapper.latest_map())
//     places = mapper.changing_places(min_changes: 4)
//
// Every cell ends up exactly as if the beams had been applied one by one in time order. Threads
// summarize stretches of time separately, and each tile then applies those summaries in order.

pub module

import parallel
import ./core/bins { Bins, Steps, Visit }
import ./core/grid
import ./core/history { History }
import ./core/packed { Packed }
import ./core/place
import ./core/scan
import ./core/schedule { Schedule }
import ./core/score
import ./core/stretch { Stretch }
import ./core/tile

pub type Scan = scan.Scan
pub type Pose = scan.Pose
pub type Laser = scan.Laser
pub type Problem = scan.Problem
pub type Scoring = score.Scoring
pub type State = score.State
pub type FloorMap = grid.FloorMap
pub type Cell = tile.Cell
pub type Bounds = tile.Bounds
pub type Place = place.Place

pub data Settings {
  // The side of a cell, in meters.
  cell_size: F64 where it > 0.0 and it.is_finite() = 0.05,
  scoring: Scoring = Scoring {},
  // How often cells are checked for changes. Checks fall on the multiples of this since 1970.
  check_every: Duration where it > 0s = 1m,
}

// The scan at this position in its batch couldn't be merged.
pub data BadScan { index: Int, problem: Problem }

BadScan is Shown {
  fn text(self) -> Text { "can't merge scan {@index}: {@problem.explanation}" }
}

// A map was asked for at a moment that wasn't given to `Mapper.new`.
pub data NotChosen { moment: Moment }

NotChosen is Shown {
  fn text(self) -> Text {
    "no map was kept for {@moment}, since it wasn't a chosen moment"
  }
}

pub type Mapper {
  settings: Settings,
  times: Schedule,
  tiles: List<History> = [],
  positions: Map<tile.Key, Int> = Map(),
  latest_time: Moment? = none,
}

// The scans themselves aren't kept, so the moments for `map_at` have to be chosen here. They may be
// in any order. Each costs a copy of the tiles that beams reached since the one before it.
pub fn Mapper.new(settings: Settings = Settings {}, moments: [Moment] = []) -> Mapper {
  Mapper { settings, times: Schedule.new(moments, settings.check_every) }
}

// Merges a batch of scans, which may be in any order. Scans from the same moment are applied in the
// order given. No scan may be from before one in an earlier batch. If it fails, nothing is merged.
pub fn Mapper.add(edit self, batch: [Scan]) fails BadScan {
  claim fails == batch.any(each => (old self).refuses(each))
  claim if fails { identical(self, old self) }

  // No scan from before one of these can be merged afterward.
  claim if succeeds {
    every each in batch { @latest_time is some(latest) and each.time <= latest }
  }

  claim if old @latest_time is some(before) { @latest_time is some(latest) and before <= latest }

  @check(batch)
  weight = batch.sum(each => stretch.weight_of(each, @settings.cell_size))
  @merge(batch, (weight / stretch.in_a_round).clamp(stretch.lightest, stretch.heaviest))
}

// Returns the map of all the scans so far.
pub fn Mapper.latest_map(self) -> FloorMap {
  grid.new(@settings.cell_size, @settings.scoring, Map.of(@tiles, each => (each.key, each.cells)))
}

// Returns the map of the scans so far that were taken at or before a chosen moment.
pub fn Mapper.map_at(self, moment: Moment) -> FloorMap fails NotChosen {
  era = @times.era_ending_at(moment) else fail NotChosen { moment }
  var tiles = Map<tile.Key, Frozen<Packed>>()
  for each in @tiles {
    if each.cells_after(era) is some(cells) { tiles[each.key] = cells }
  }

  grid.new(@settings.cell_size, @settings.scoring, tiles)
}

// Counts the checks that found the cell free when it was last found occupied, or the other way
// round. The latest map counts as one last check.
pub fn Mapper.changes_at(self, cell: Cell) -> Int {
  position = @positions.get(tile.key_of(cell)) else return 0
  @tiles[position].changes_at(tile.slot_of(cell))
}

// Returns the groups of touching cells that each changed at least this often, largest first.
//
// The face of a wall changes too, as beams that graze it clear what others hit. But nothing ever
// sees behind it, so a cell is left out unless each of its neighbors has been found free.
pub fn Mapper.changing_places(self, min_changes: Int) -> List<Place> {
  require min_changes >= 1

  found = parallel.map(@tiles, each => each.changing_cells(min_changes))
  in_the_open = parallel.filter(found.flatten(), ((cell, _)) => {
    tile.neighbors(cell).all(neighbor => @was_free(neighbor))
  })

  place.group(Map.of_pairs(in_the_open))
}

fn Mapper.was_free(self, cell: Cell) -> Bool {
  position = @positions.get(tile.key_of(cell)) else return false
  @tiles[position].was_free(tile.slot_of(cell))
}

spec fn Mapper.refuses(self, each: Scan) -> Bool {
  each.problem(@settings.cell_size) is not none
    or (@latest_time is some(latest) and each.time < latest)
}

fn Mapper.check(self, batch: [Scan]) fails BadScan {
  claim fails == batch.any(each => @refuses(each))

  for index, each in batch {
    if each.problem(@settings.cell_size) is some(problem) { fail BadScan { index, problem } }
    if @latest_time is some(latest) and each.time < latest {
      fail BadScan { index, problem: :too_early }
    }
  }
}

fn Mapper.merge(edit self, batch: [Scan], stretch_size: Int, run_size: Int = history.longest_run) {
  claim every each in batch { @latest_time is some(latest) and each.time <= latest }
  claim (batch.is_empty() and @latest_time == old @latest_time)
    or batch.any(each => @latest_time == each.time)

  stretches = stretch.cut(batch, @times, @settings.cell_size, stretch_size)
  steps = bins.steps_of(batch)
  for round in stretch.rounds(stretches) { @merge_round(batch, steps, round, run_size) }
  @latest_time = batch.max_by(each => each.time)?.time else @latest_time
}

fn Mapper.merge_round(edit self, batch: [Scan], steps: Steps, stretches: [Stretch], run_size: Int) {
  Settings { cell_size, scoring, .. } = @settings
  sorted = parallel.map(stretches, each => {
    binned = Bins.of(each, batch, steps, cell_size)
    new_keys = binned.first_reached(key => not @positions.has(key))
    (binned, new_keys)
  })

  for (binned, new_keys) in sorted {
    for key in new_keys {
      if @positions.get_or_insert(key, @tiles.size) == @tiles.size {
        @tiles.push(History.new(scoring, key, binned.span))
      }
    }
  }

  // The other cores wait for whatever isn't in a parallel loop, so that's kept to a counting sort.
  visits = parallel.map(sorted, ((binned, _)) => binned.visits(key => @positions.get(key)))
  (starts, order) = order_by_tile(visits, @tiles.size)
  @tiles.parallel_each((position, edit each) => {
    own = order[starts[position]..starts[position + 1]].map(((i, j)) => visits[i][j].1)
    each.merge(own, run_size)
  })
}

// Returns where each tile's visits start in a list, and the list, which has each one's positions in
// `visits`. A tile's stay in time order.
fn order_by_tile(visits: [List<(Int, Visit)>], tiles: Size) -> (List<Int>, List<(u32, u32)>) {
  var starts = List.filled(tiles + 1, 0)
  for in_stretch in visits {
    for (position, _) in in_stretch { starts[position] += 1 }
  }

  for position in 0..tiles { starts[position + 1] += starts[position] }

  var order = List.filled(starts[tiles], (u32(0), u32(0)))
  for i, in_stretch in reverse visits {
    for j, (position, _) in in_stretch {
      starts[position] -= 1
      order[starts[position]] = (u32(i), u32(j))
    }
  }

  (starts, order)
}
