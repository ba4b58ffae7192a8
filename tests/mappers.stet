// Builds mappers for tests, and reads their answers into the form that the plain version has.
import floormap { Cell, FloorMap, Mapper, Place, Scan, Settings }
import ./samples { ping, row }

// Merges the scans as one batch.
pub fn merged(scans: [Scan], settings: Settings, moments: [Moment] = []) -> Mapper {
  var mapper = Mapper.new(settings, moments)
  mapper.add(scans)
  mapper
}

// Merges the scans `size` at a time, so they have to be in time order.
pub fn merged_in_batches(
  scans: [Scan],
  size: Int,
  settings: Settings,
  moments: [Moment] = [],
) -> Mapper {
  var mapper = Mapper.new(settings, moments)
  for batch in scans.chunks(size) { mapper.add(batch) }
  mapper
}

pub fn scores_of(map: FloorMap) -> Map<(Int, Int), Int> {
  var scores = Map<(Int, Int), Int>()
  map.each_known((cell, score) => { scores[(cell.x, cell.y)] = score })
  scores
}

pub fn pairs_of(cells: [Cell]) -> List<(Int, Int)> { cells.map(cell => (cell.x, cell.y)) }

pub fn cells_of(places: [Place]) -> List<Cell> { places.flat_map(place => place.cells) }

// Whether a gap of four among 5,000 readings is filled in with a longest gap of 4, and left whole
// with one of 3. Only then do its beams clear the cells behind the echoes.
pub fn finds_gap_at(start: Int) -> Bool {
  var scan = Scan { ..ping(0, 3.0), ranges: List.filled(5000, 3.0) }
  scan.ranges[start..start + 4].fill(F32.infinity())
  scans = [scan]
  filled = merged(scans, Settings { cell_size: 1.0, longest_gap: 4 }).latest_map()
  whole = merged(scans, Settings { cell_size: 1.0, longest_gap: 3 }).latest_map()
  row(4, 7).all(behind => filled.score(behind) is none and whole.score(behind) == -16)
}
