// When cells changed, and how long they were blocked.
import floormap { BadScan, Cell, Change, Mapper, Pose, Scan, Settings, Stay, Window }
import random
import sim
import tasks
import ./helpers { merged_whole_and_singly }
import ./mappers { cells_of, merged, merged_in_batches, pairs_of }
import ./plain
import ./samples {
  at, clear, clear_all, clear_square, comings_and_goings, decisive, empty, hit, hit_all,
  no_clearance, origin, random_scans, row, square,
}

// The last whole second that a Moment can hold.
const end_of_time = 576_460_752_303
const all_time = window_of(-end_of_time, end_of_time)
const first_hour = window_of(0, 3600)

fn occupied_at(seconds: Int) -> Change { Change { date: at(seconds), became: :occupied } }
fn free_at(seconds: Int) -> Change { Change { date: at(seconds), became: :free } }

fn stay(start: Int, end: Int? = none) -> Stay { Stay { start: at(start), end: end.map(at) } }
fn window_of(start: Int, end: Int) -> Window { Window { start: at(start), end: at(end) } }

fn blocked_twice() -> List<Scan> {
  [clear(30, 0, 0), hit(70, 0, 0), clear(240, 0, 0), hit(380, 0, 0)]
}

test "a change is dated at the check that saw it, and the last check at the latest scan" {
  mapper = merged_whole_and_singly(blocked_twice(), no_clearance)
  expect mapper.dated_changes(origin) == [occupied_at(120), free_at(240), occupied_at(380)]
  expect mapper.stays([origin]) == [stay(120, 240), stay(380)]
  expect mapper.time_blocked([origin], window_of(0, 3600)) == 2m
}

test "an empty scan moves the last check as far as the next regular one, unless it's refused" {
  var mapper = merged_whole_and_singly(blocked_twice(), no_clearance)
  lost = Scan { ..empty(570), pose: Pose { x: F64.nan(), y: 0.0, heading: 0.0 } }
  expect mapper.add([empty(570), lost]) fails BadScan { index: 1, problem: :bad_position }
  expect mapper.dated_changes(origin)[2] == occupied_at(380)
  mapper.add([empty(410)])
  expect mapper.dated_changes(origin)[2] == occupied_at(410)
  mapper.add([empty(570)])
  expect mapper.dated_changes(origin)[2] == occupied_at(420)
  expect mapper.time_blocked([origin], window_of(0, 3600)) == 270s
  expect mapper.time_blocked([origin], window_of(195, 480)) == 105s
  expect mapper.time_blocked([origin], window_of(240, 420)) == 0s
}

test "a scan that's dated far ahead stretches a stay with no end, even if it's empty" {
  var mapper = merged_whole_and_singly([hit(60, 0, 0)], no_clearance)
  expect mapper.time_blocked([origin], first_hour) == 0s
  mapper.add([empty(60 + 10_000 * 86_400)])
  expect mapper.time_blocked([origin], first_hour) == 59m
}

test "the last check leaves no trace, even if it falls on a regular one" {
  var mapper = merged_whole_and_singly([clear(60, 0, 0), hit(80, 0, 0)], no_clearance)
  expect_only_blocked_from(mapper, [80])
  mapper.add([clear(100, 0, 0)])
  expect_only_blocked_from(mapper, [])
  mapper.add([hit(120, 0, 0)])
  expect_only_blocked_from(mapper, [120])
  mapper.add([clear(120, 0, 0)])
  expect_only_blocked_from(mapper, [])
}

fn expect_only_blocked_from(mapper: Mapper, seconds: [Int]) {
  expect mapper.dated_changes(origin) == seconds.map(occupied_at)
  expect mapper.stays([origin]) == seconds.map(start => stay(start))
}

// Each place's columns, and its number of changes.
fn places_in(mapper: Mapper, start: Int, end: Int) -> List<(List<Int>, Int)> {
  places = mapper.changing_places_in(window_of(start, end), min_changes: 2)
  places.map(place => (place.cells.map(cell => cell.x), place.changes))
}

test "only the changes in a window count toward its places" {
  together = [0, 1, 2].flat_map(x => [clear(60, x, 0), hit(120, x, 0), clear(180, x, 0)])
  apart = [hit(240, 0, 0), hit(240, 2, 0), clear(300, 2, 0)]
  mapper = merged_whole_and_singly(together.sorted_by(scan => scan.time) + apart, no_clearance)
  expect places_in(mapper, 60, 300) == [([0, 1, 2], 4)]
  expect places_in(mapper, 120, 300) == [([0], 2), ([2], 3)]
  expect places_in(mapper, 120, 299) == [([0], 2), ([2], 2)]
  expect places_in(mapper, 180, 180).is_empty()
}

test "a window that ends before it starts is refused, as is a minimum of 0 changes" {
  sim.allow_panics(1)
  (start, min_changes) = each((180, 2), (60, 0))
  expect tasks.isolated(
    () => Mapper.new().changing_places_in(window_of(start, 120), min_changes)
  ) fails tasks.StopReport { .. }
}

// These two are in different tiles.
const left = Cell { x: 63, y: 0 }
const right = Cell { x: 64, y: 0 }

fn across_a_border() -> List<Scan> {
  handover = [hit(60, 63, 0), clear(120, 63, 0), hit(120, 64, 0)]
  handover + [hit(180, 63, 0), clear(240, 63, 0), clear(240, 64, 0)]
}

test "a first finding isn't a change" {
  mapper = merged_whole_and_singly(across_a_border(), no_clearance)
  expect mapper.dated_changes(right) == [free_at(240)]
}

test "a stay lasts while enough cells are occupied after each whole check" {
  mapper = merged_whole_and_singly(across_a_border(), no_clearance)
  expect mapper.stays([left, right], 1) == [stay(60, 240)]
  expect mapper.stays([left, right], 2) == [stay(180, 240)]
  expect mapper.stays([left, right], Int.max_value()).is_empty()
}

test "half of a few cells are needed by default, rounded up, and one given twice counts once" {
  mapper = merged_whole_and_singly(across_a_border(), no_clearance)
  expect mapper.stays([left, right, Cell { x: 500, y: 500 }]) == [stay(180, 240)]
  expect mapper.stays([left, right, left]) == [stay(60, 240)]
  expect mapper.stays([left, left], 2).is_empty()
  expect mapper.stays([]).is_empty() and mapper.stays([], 1).is_empty()
}

// The 12 cells on the edge of a square of 4 by 4.
fn outline(corner: Int) -> List<Cell> {
  inside = square(corner + 1, 2)
  square(corner, 4).filter(cell => not inside.has(cell))
}

test "ten cells block a long lane by default, and a number that's given is used as it is" {
  lane = row(0, 100)
  arrives = hit_all(120, row(55, 9)) + [hit(180, 64, 0)]
  scans = clear_all(60, lane) + arrives + [clear(300, 55, 0), empty(600)]
  mapper = merged_whole_and_singly(scans, no_clearance)
  expect mapper.stays(lane) == [stay(180, 300)]
  expect mapper.time_blocked(lane, first_hour) == 2m
  expect mapper.stays(lane, 9) == [stay(120)]
  expect mapper.time_blocked(lane, first_hour, 9) == 8m
  expect mapper.stays(lane, 11).is_empty()
  expect mapper.time_blocked(lane, first_hour, 11) == 0s
}

test "the default stops growing at ten cells" {
  mapper = merged_whole_and_singly(hit_all(60, row(0, 9)) + [hit(120, 9, 0)], no_clearance)
  expect mapper.stays(row(0, 18)) == [stay(60)]
  expect mapper.stays(row(0, 18) + row(0, 18)) == [stay(60)]
  expect mapper.stays(row(0, each(19, 20, 21, 1000))) == [stay(120)]
}

test "a pallet that's put back a little off blocks its place each time" {
  var scans = clear_all(60, square(0, 10))
  for (corner, comes, goes) in [(2, 120, 180), (3, 240, 360), (4, 420, 600)] {
    scans += hit_all(comes, outline(corner)) + clear_all(goes, outline(corner))
  }

  mapper = merged_whole_and_singly(scans, no_clearance)
  places = mapper.changing_places(2)
  expect places.map(place => place.cells.size) == [30]
  cells = each(places[0].cells, square(0, 10))
  expect mapper.stays(cells) == [stay(120, 180), stay(240, 360), stay(420, 600)]
  expect mapper.time_blocked(cells, first_hour) == 6m
}

test "a number of cells below 1 is refused, even with no cells" {
  sim.allow_panics(2)
  mapper = merged_whole_and_singly(across_a_border(), no_clearance)
  (cells, needed) = (List.filled(each(0, 1), left), each(0, -1))
  expect tasks.isolated(() => mapper.stays(cells, needed)) fails tasks.StopReport { .. }
  expect tasks.isolated(
    () => Mapper.new().time_blocked(cells, window_of(0, 60), needed)
  ) fails tasks.StopReport { .. }
}

test "a cell is dated free when the last obstacle near it goes, even from another tile" {
  (cell, other) = (Cell { x: 63, y: 63 }, Cell { x: 65, y: 65 })
  start = clear_square(60, 63, 63) + [hit(60, 63, 63), hit(60, 65, 65)]
  scans = start + [clear(120, 63, 63), clear(330, 65, 65), empty(1200)]
  mapper = merged_whole_and_singly(scans, decisive)
  expect mapper.dated_changes(cell) == [free_at(360)]
  expect mapper.dated_changes(other).is_empty()
  expect mapper.stays([cell]) == [stay(60, 360)]
  expect mapper.stays([other]) == [stay(60)]
}

test "checks with no scan since the one before cost nothing, before 1970 or long after" {
  (check_every, first) = each((1m, -60), (1us, -90))
  last = 20_000 * 86_400
  scans = [clear(-150, 0, 0), hit(-90, 0, 0), clear(last, 0, 0)]
  mapper = merged_whole_and_singly(scans, Settings { ..no_clearance, check_every })
  expect mapper.dated_changes(origin) == [occupied_at(first), free_at(last)]
  expect mapper.stays([origin]) == [stay(first, last)]
  expect mapper.time_blocked([origin], all_time) == 24h * 20_000 - 1s * first
}

test "dates are exact at both ends of time, even if the next check would be past its end" {
  (check_every, first) = each((1us, 1 - end_of_time), (Duration.from_seconds(Int.max_value()), 0))
  scans = [clear(-end_of_time, 0, 0), hit(1 - end_of_time, 0, 0), clear(end_of_time, 0, 0)]
  mapper = merged_whole_and_singly(scans, Settings { ..no_clearance, check_every })
  seen = List.filled(Int(check_every == 1us), occupied_at(first))
  expect mapper.dated_changes(origin) == seen + [free_at(end_of_time)]
  expect mapper.time_blocked([origin], all_time).seconds() == end_of_time - first
}

test "nothing is dated where no beam has been" {
  var mapper = Mapper.new(no_clearance)
  mapper.add(([empty(0)] + blocked_twice())[..each(0, 1, 5)])
  cell = each(left, Cell { x: Int.max_value(), y: Int.min_value() })
  expect mapper.dated_changes(cell).is_empty()
  expect mapper.changing_places_in(window_of(0, 60), 1).is_empty()
  expect mapper.stays([cell]).is_empty()
  expect mapper.time_blocked([cell], all_time) == 0s
}

// Things come and go where four tiles meet, some beams cross them, and some scans are empty.
fn busy_corner(seed: Int) -> List<Scan> {
  scans = comings_and_goings(seed, 0, 0, seed % 3 + 1, 30) + random_scans(seed, 4, 3.0, 600)
  (scans + [empty(seed % 1000), empty(seed % 2000)]).sorted_by(scan => scan.time)
}

fn settings_for(seed: Int) -> Settings { Settings { ..decisive, clearance: seed % 3 } }

// Merges some of those scans in batches, and has the plain version check the same ones.
fn both_versions(seed: Int, size: u8, left_out: u8) -> (Mapper, plain.Findings) {
  (all, settings) = (busy_corner(seed), settings_for(seed))
  scans = all[..all.size - left_out % 16]
  mapper = merged_in_batches(scans, Int(size) + 1, settings, [at(100)])
  (mapper, plain.checked(scans, 1.0, settings.scoring, 1m, settings.clearance))
}

test "dated changes match the plain version, in any batches" (seed: u32, size: u8, left_out: u8) {
  set_time_limit(120s)
  (mapper, findings) = both_versions(seed, size, left_out)
  for (x, y), found in findings {
    listed = mapper.dated_changes(Cell { x, y })
    expect listed == plain.dated_changes(found)
    expect listed.size == mapper.changes_at(Cell { x, y })
    for i in 1..listed.size {
      expect listed[i - 1].date < listed[i].date and listed[i - 1].became != listed[i].became
    }
  }
}

// Half of these start at a regular check, and half end at one.
fn some_window(ends: [u8; 2]) -> Window {
  seconds = ends.map(end => (Int(end) % 60 - 6) * 30).sorted()
  window_of(seconds[0], seconds[1])
}

test "places in a window match the plain version, in any batches" (
  seed: u32,
  size: u8,
  left_out: u8,
  ends: [u8; 2],
) {
  set_time_limit(120s)
  (mapper, findings) = both_versions(seed, size, left_out)
  window = some_window(ends)
  for min_changes in 1..=3 {
    expected = plain.changing_cells_in(findings, window.start, window.end, min_changes)
    places = mapper.changing_places_in(window, min_changes)
    expect pairs_of(cells_of(places)).sorted() == expected.keys().sorted()
    for place in places {
      expect place.cells.map(cell => expected[(cell.x, cell.y)]).max() == place.changes
    }

    expect mapper.changing_places_in(all_time, min_changes) == mapper.changing_places(min_changes)
  }
}

// A few cells that a scan is taken from, so most of them change. Some may be given twice.
fn some_cells(seed: Int) -> List<Cell> {
  var rng = random.new(seed)
  (scans, map) = (busy_corner(seed), Mapper.new(decisive).latest_map())
  List
    .filled_by(rng.between(1, 6), _ => scans[rng.below(scans.size)].pose)
    .filter_map(pose => map.cell_at(pose.x, pose.y))
}

const numbers_needed: List<Int?> = [none, 1, 2, 3]

test "stays match the plain version, in any batches" (seed: u32, size: u8, left_out: u8) {
  set_time_limit(120s)
  (mapper, findings) = both_versions(seed, size, left_out)
  cells = some_cells(seed)
  pairs = pairs_of(cells)
  for needed in numbers_needed {
    expect mapper.stays(cells, needed) == plain.stays(findings, pairs, needed)
  }
}

test "short and long lanes have the plain version's stays and time blocked" (seed: u32, size: u8) {
  set_time_limit(120s)

  // The lane crosses a tile's border. Each minute, some of it is hit, and the rest is cleared.
  var rng = random.new(seed), scans = List<Scan>()
  lane = row(-8, size % 48)
  for minute in 1..=5 {
    (seconds, count) = (60 * minute, rng.between(0, min(lane.size, 14)))
    scans += hit_all(seconds, lane[..count]) + clear_all(seconds, lane[count..])
  }

  scans.push(empty(360))
  mapper = merged(scans, no_clearance)
  findings = plain.checked(scans, 1.0, decisive.scoring, 1m, 0)

  // Some cells are given twice, and there may be many that no beam reached.
  cells = lane + lane.first_items(rng.below(8)) + row(100, [0, 0, 1, 200][rng.below(4)])
  pairs = pairs_of(cells)
  for needed in [none, some(rng.between(1, 15))] {
    expect mapper.stays(cells, needed) == plain.stays(findings, pairs, needed)
    minutes = [1, 2, 3, 4, 5].count(m => plain.is_blocked(findings, pairs, needed, at(60 * m)))
    expect mapper.time_blocked(cells, first_hour, needed) == 1m * minutes
  }
}

// The cells' changes and stays, without whatever is dated after a check.
fn past_of(mapper: Mapper, cells: [Cell], check: Moment) -> (List<List<Change>>, List<Stay>) {
  changes = cells.map(cell => mapper.dated_changes(cell).filter(change => change.date <= check))
  stays = mapper.stays(cells, 1).filter(each => each.start <= check).map(each => {
    if each.end is some(end) and end > check { Stay { ..each, end: none } } else { each }
  })

  (changes, stays)
}

test "no batch alters what's dated by a check that the scans have passed" (seed: u32, size: u8) {
  set_time_limit(120s)
  cells = some_cells(seed)
  var mapper = Mapper.new(settings_for(seed)), passed = at(-end_of_time)
  for batch in busy_corner(seed).chunks(size % 8 + 1) {
    before = past_of(mapper, cells, passed)
    mapper.add(batch)
    expect past_of(mapper, cells, passed) == before
    passed = (batch[batch.size - 1].time - 1us).round_down(1m)
  }
}

test "the time blocked is the seconds in which the plain version has the cells blocked" (
  seed: u32,
  size: u8,
  ends: [u8; 2],
) {
  set_time_limit(120s)
  (mapper, findings) = both_versions(seed, size, 0)
  (cells, needed, window) = (some_cells(seed), numbers_needed[seed % 4], some_window(ends))
  (pairs, scans) = (pairs_of(cells), busy_corner(seed))
  var expected = 0s
  for second in window.start.seconds()..min(window.end, scans[scans.size - 1].time).seconds() {
    if plain.is_blocked(findings, pairs, needed, at(second)) { expected = expected + 1s }
  }

  expect mapper.time_blocked(cells, window, needed) == expected
}
