// Counting changes, and finding the places that kept changing.
import floormap { Bounds, Cell, Clearance, Mapper, Place, Pose, Scan, Scoring, Settings }
import sim
import tasks
import ./helpers { merged_whole_and_singly, window_of }
import ./mappers { cells_of, merged, merged_in_batches, pairs_of }
import ./plain
import ./samples {
  at, clear, clear_all, clear_square, comings_and_goings, decisive, hit, hit_all, meter_cells,
  no_clearance, origin, ping, random_scans,
}

// Enough beams to leave the cell at x = 2 occupied, or to leave it free.
fn blocked(seconds: Int) -> List<Scan> { List.filled(20, ping(seconds, 2.0)) }
fn cleared(seconds: Int) -> List<Scan> { List.filled(20, ping(seconds, 3.0)) }

fn changes_after(scans: [Scan]) -> Int {
  merged(scans, meter_cells).changes_at(Cell { x: 2, y: 0 })
}

test "a cell changes each time that a check finds it on the other side" {
  expect changes_after([]) == 0
  expect changes_after(blocked(10) + blocked(70)) == 0
  expect changes_after(blocked(10) + cleared(70)) == 1
  expect changes_after(cleared(-70) + blocked(-10) + cleared(400_000_000_000)) == 2
}

test "a check includes a scan from its own moment, and misses what came and went before it" {
  expect changes_after(cleared(0) + blocked(60) + cleared(61)) == 2
  expect changes_after(cleared(0) + blocked(59) + cleared(60)) == 0
}

test "a score that wavers around one threshold isn't changing" {
  wavering = List.filled_by(30, i => List.filled(5, ping(60 * (i + 1), F32(3 - i % 2)))).flatten()
  expect changes_after(blocked(0) + wavering) == 0
  expect changes_after(blocked(0) + wavering + cleared(9000)) == 1
}

test "asking for changes between batches doesn't add a check" {
  var mapper = merged(cleared(0) + blocked(10), meter_cells)
  expect mapper.changes_at(Cell { x: 2, y: 0 }) == 1
  mapper.add(cleared(20))
  expect mapper.changes_at(Cell { x: 2, y: 0 }) == 0
}

test "counts of changes match the plain version" (seed: u32, any_scoring: Scoring, size: u8) {
  scoring = each(any_scoring, Scoring {
    hit: 9,
    miss: 2,
    lowest: -5,
    highest: 5,
    free_at: -2,
    occupied_at: 3,
  })

  scans = random_scans(seed, 100, 5.0, 30)
  settings = Settings { cell_size: 1.0, scoring, check_every: 4s, clearance: each(0, 1) }
  in_order = scans.sorted_by(each => each.time)
  mapper = merged_in_batches(in_order, Int(size) + 1, settings, [at(-7), at(8)])
  findings = plain.checked(scans, 1.0, scoring, 4s, settings.clearance)
  for (x, y), found in findings {
    expect mapper.changes_at(Cell { x, y }) == plain.changes(found)
  }

  reported = pairs_of(cells_of(mapper.changing_places(2)))
  expect reported.sorted() == plain.changing_cells(findings, 2)
}

// Enough beams to leave the first ten cells of a row free.
fn swept(y: Int) -> List<Scan> {
  List.filled(20, Scan { ..ping(0, 10.0), pose: Pose { x: 0.5, y: F64(y) + 0.5, heading: 0.0 } })
}

fn flickering() -> List<Scan> { blocked(10) + cleared(70) + blocked(130) + cleared(190) }

test "a place is reported once it has changed often enough" {
  mapper = merged(swept(-1) + swept(0) + swept(1) + flickering(), meter_cells)
  door = Cell { x: 2, y: 0 }
  expect mapper.changing_places(4)
    == [Place { cells: [door], bounds: Bounds { low: door, high: door }, changes: 4 }]
  expect mapper.changing_places(5).is_empty()
}

test "a place can be in several tiles, with or without a window" {
  pairs = [(63, 63), (64, 64), (65, 63), (-1, 5), (0, 5), (10, -1), (10, 0)]
  cells = pairs.map(((x, y)) => Cell { x, y })
  scans = clear_all(60, cells) + hit_all(120, cells) + clear_all(180, cells) + [hit(240, 64, 64)]
  mapper = merged_whole_and_singly(scans, no_clearance)
  places = mapper.changing_places(2)
  expect places.map(place => (pairs_of(place.cells), place.changes))
    == [([(63, 63), (65, 63), (64, 64)], 3), ([(10, -1), (10, 0)], 2), ([(-1, 5), (0, 5)], 2)]
  expect places[0].bounds == Bounds { low: Cell { x: 63, y: 63 }, high: Cell { x: 65, y: 64 } }

  in_window = mapper.changing_places_in(window_of(120, 240), 2)
  expect in_window.map(place => (pairs_of(place.cells), place.changes)) == [([(64, 64)], 2)]
}

test "a minimum below 1 change panics" {
  sim.allow_panics(1)
  min_changes = each(0, -1)
  expect tasks.isolated(() => Mapper.new().changing_places(min_changes)) fails tasks.StopReport {
    ..,
  }
}

// The rest is about the clearance: a check only finds a cell free if those around it are free too.

test "the face of a wall isn't a changing place" {
  scans = swept(each(-1, 1)) + swept(0) + flickering()
  expect changes_after(scans) == 4
  mapper = merged(scans, Settings { ..meter_cells, clearance: 1 })
  expect mapper.changes_at(Cell { x: 2, y: 0 }) == 0
  expect mapper.changing_places(1).is_empty()
}

fn with_clearance(clearance: Int) -> Settings { Settings { ..decisive, clearance } }

const changed_twice = Place {
  cells: [origin],
  bounds: Bounds { low: origin, high: origin },
  changes: 2,
}

fn comes_and_goes() -> List<Scan> { [hit(120, 0, 0), clear(180, 0, 0)] }

test "something that comes and goes in the open is a changing place" {
  mapper = merged_whole_and_singly(clear_square(60, 0, 0) + comes_and_goes(), decisive)
  expect mapper.changes_at(origin) == 2
  expect mapper.changing_places(2) == [changed_twice]
}

test "the face of a wall isn't a changing place, even if the cells behind it were once cleared" {
  wall = [hit(120, 0, 0), hit(120, 1, 0)]
  flickers = [clear(180, 0, 0), hit(240, 0, 0), clear(300, 0, 0), hit(360, 0, 0)]
  mapper = merged_whole_and_singly(clear_square(60, 0, 0) + wall + flickers, decisive)
  expect mapper.changing_places(2).is_empty()
  expect mapper.changes_at(origin) == 1
}

test "one unknown cell in the square keeps a cell from being found free" {
  scans = clear_square(60, 0, 0).filter(scan => scan != clear(60, -2, 2)) + comes_and_goes()
  (clearance, count) = each((2, 0), (1, 2))
  expect merged_whole_and_singly(scans, with_clearance(clearance)).changes_at(origin) == count
}

test "an obstacle just outside the square makes no difference" {
  scans = clear_square(60, 0, 0) + [hit(60, 3, 0)] + comes_and_goes()
  expect merged_whole_and_singly(scans, decisive).changes_at(origin) == 2
}

test "a cell is found free when the last obstacle near it goes, even from another tile" {
  (cell, other) = (Cell { x: 63, y: 63 }, Cell { x: 65, y: 65 })
  start = clear_square(60, 63, 63) + [hit(60, 63, 63), hit(60, 65, 65), clear(120, 63, 63)]
  later = [clear(180, 65, 65), hit(240, 65, 65)]
  (steps, count) = each((0, 0), (1, 1), (2, 1))
  mapper = merged_whole_and_singly(start + later[..steps], decisive)
  expect mapper.changes_at(cell) == count
  expect mapper.changes_at(other) == 0
}

test "the whole square has to be free at one check" {
  start = clear_square(60, 0, 0) + [hit(60, 0, 0), hit(60, 2, 0)]
  scans = start + [clear(120, 0, 0), hit(180, -2, 0), clear(180, 2, 0)]
  mapper = merged_whole_and_singly(scans, decisive)
  mapper.latest_map().each_known((cell, _) => { expect mapper.changes_at(cell) == 0 })
}

test "the latest map counts as a check, but leaves no trace" {
  scans = clear_square(60, 0, 0) + [hit(60, 0, 0), clear(80, 0, 0)]
  var mapper = merged_whole_and_singly(scans, decisive)
  expect mapper.changes_at(origin) == 1
  expect cells_of(mapper.changing_places(1)) == [origin]
  mapper.add([hit(100, 1, 0)])
  expect mapper.changes_at(origin) == 0
  expect mapper.changing_places(1).is_empty()
}

test "only a clearance of 0 counts a cell with nothing known around it" {
  scans = [hit(60, 0, 0), clear(120, 0, 0), hit(180, 0, 0)]
  (clearance, count) = each((0, 2), (1, 0), (2, 0))
  mapper = merged_whole_and_singly(scans, with_clearance(clearance))
  expect mapper.changes_at(origin) == count
  expect mapper.changing_places(2) == List.filled(count / 2, changed_twice)
}

test "a clearance is from 0 to 8, and is 2 by default" {
  sim.allow_panics(1)
  expect Settings {}.clearance == 2 and with_clearance(8).clearance == 8
  clearance = each(-1, 9)
  expect tasks.isolated(() => with_clearance(clearance)) fails tasks.StopReport { .. }
}

// The corners where four tiles meet, on each side of the origin and far from it.
const corners = [(0, 0), (64, -64), (-128, 192), (4_000_000_000, -4_000_000_000)]

type Corner = Int where 0 <= it < 4

test "counts and places match the plain version where tiles meet, in any batches" (
  seed: u32,
  corner: Corner,
  size: u8,
  clearance: Clearance,
) {
  set_time_limit(120s)
  scans = comings_and_goings(seed, corners[corner].0, corners[corner].1, clearance + 1, 40)
  mapper = merged_in_batches(scans, Int(size) + 1, with_clearance(clearance))
  findings = plain.checked(scans, 1.0, decisive.scoring, 1m, clearance)
  for (x, y), found in findings {
    expect mapper.changes_at(Cell { x, y }) == plain.changes(found)
  }

  expect pairs_of(cells_of(mapper.changing_places(2))).sorted() == plain.changing_cells(findings, 2)
}

type Near = Int where -2 <= it <= 2

test "nothing is reported beside something that never moved, however it flickers" (
  seed: u32,
  x: Near,
  y: Near,
) {
  // A post is hit after every scan, so every check finds it there.
  scans = comings_and_goings(seed, 0, 0, 3, 40)
    .flat_map(scan => [scan, Scan { ..hit(0, x, y), time: scan.time }])
  mapper = merged(scans, decisive)
  for cell in cells_of(mapper.changing_places(1)) {
    expect max((cell.x - x).abs(), (cell.y - y).abs()) > 2
  }
}

test "a reported cell went between free and occupied that often in the maps themselves" (
  seed: u32,
) {
  scans = comings_and_goings(seed, 0, 0, 3, 40)
  checks = List.filled_by(scans[scans.size - 1].time.seconds() / 60 + 3, i => at(60 * (i - 1)))
  mapper = merged(scans, decisive, checks)
  maps = checks.map(moment => mapper.map_at(moment))
  for cell in cells_of(mapper.changing_places(1)) {
    var sides = maps.map(map => map.state(cell)).filter(state => state is :free | :occupied)
    sides.dedup()
    expect 1 <= mapper.changes_at(cell) < sides.size
  }
}

test "an obstacle in any neighboring tile hides a change until it goes" {
  clearance = each(1, 8)
  (dx, dy) = (each(-1, 0, 1), each(-1, 0, 1))
  cell = Cell { x: if dx > 0 { 63 } else { 0 }, y: if dy > 0 { 63 } else { 0 } }
  (x, y) = (cell.x + dx * clearance, cell.y + dy * clearance)

  // Only the obstacle's tile is reached after the first check, and the last map has it back.
  start = clear_square(60, cell.x, cell.y, clearance) + [hit(0, cell.x, cell.y), hit(60, x, y)]
  var mapper = merged(start, with_clearance(clearance))
  expect mapper.changes_at(cell) == 0
  mapper.add([clear(120, x, y), hit(180, x, y)])
  expect mapper.changes_at(cell) == if dx == 0 and dy == 0 { 2 } else { 1 }
}

test "the clearance changes no map" (seed: u32, clearance: Clearance) {
  scans = comings_and_goings(seed, 0, 0, 3, 40) + random_scans(seed, 20, 70.0, 300)
  mapper = merged(scans, with_clearance(clearance), [at(100)])
  without = merged(scans, with_clearance(0), [at(100)])
  expect mapper.latest_map() == without.latest_map()
  expect mapper.map_at(at(100)) == without.map_at(at(100))
}
