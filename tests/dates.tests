// The dates that checks give to changes and stays alike, and the changes in a window.
import floormap { BadScan, Cell, Change, Mapper, Pose, Scan, Settings, Stay }
import sim
import tasks
import ./helpers {
  across_a_border, all_time, both_versions, busy_corner, end_of_time, free_at, left,
  merged_whole_and_singly, occupied_at, right, settings_for, some_cells, some_window, stay,
  window_of,
}
import ./mappers { cells_of, pairs_of }
import ./plain
import ./samples { at, clear, clear_square, decisive, empty, hit, no_clearance, origin }

fn blocked_twice() -> List<Scan> {
  [clear(30, 0, 0), hit(70, 0, 0), clear(240, 0, 0), hit(380, 0, 0)]
}

test "a change is dated at the check that saw it, and the last check at the latest scan" {
  mapper = merged_whole_and_singly(blocked_twice(), no_clearance)
  expect mapper.dated_changes(origin) == [occupied_at(120), free_at(240), occupied_at(380)]
  expect mapper.stays([origin]) == [stay(120, 240), stay(380)]
  expect mapper.time_blocked([origin], window_of(0, 3600)) == 2m
}

test "an empty scan moves the last check as far as the next regular one, unless it's refused" {
  var mapper = merged_whole_and_singly(blocked_twice(), no_clearance)
  lost = Scan { ..empty(570), pose: Pose { x: F64.nan(), y: 0.0, heading: 0.0 } }
  expect mapper.add([empty(570), lost]) fails BadScan { index: 1, problem: :bad_position }
  expect mapper.dated_changes(origin)[2] == occupied_at(380)
  mapper.add([empty(410)])
  expect mapper.dated_changes(origin)[2] == occupied_at(410)
  mapper.add([empty(570)])
  expect mapper.dated_changes(origin)[2] == occupied_at(420)
  expect mapper.time_blocked([origin], window_of(0, 3600)) == 270s
  expect mapper.time_blocked([origin], window_of(195, 480)) == 105s
  expect mapper.time_blocked([origin], window_of(240, 420)) == 0s
}

test "the last check leaves no trace, even if it falls on a regular one" {
  var mapper = merged_whole_and_singly([clear(60, 0, 0), hit(80, 0, 0)], no_clearance)
  expect_only_blocked_from(mapper, [80])
  mapper.add([clear(100, 0, 0)])
  expect_only_blocked_from(mapper, [])
  mapper.add([hit(120, 0, 0)])
  expect_only_blocked_from(mapper, [120])
  mapper.add([clear(120, 0, 0)])
  expect_only_blocked_from(mapper, [])
}

fn expect_only_blocked_from(mapper: Mapper, seconds: [Int]) {
  expect mapper.dated_changes(origin) == seconds.map(occupied_at)
  expect mapper.stays([origin]) == seconds.map(start => stay(start))
}

// Each place's columns, and its number of changes.
fn places_in(mapper: Mapper, start: Int, end: Int) -> List<(List<Int>, Int)> {
  places = mapper.changing_places_in(window_of(start, end), min_changes: 2)
  places.map(place => (place.cells.map(cell => cell.x), place.changes))
}

test "only the changes in a window count toward its places" {
  together = [0, 1, 2].flat_map(x => [clear(60, x, 0), hit(120, x, 0), clear(180, x, 0)])
  apart = [hit(240, 0, 0), hit(240, 2, 0), clear(300, 2, 0)]
  mapper = merged_whole_and_singly(together.sorted_by(scan => scan.time) + apart, no_clearance)
  expect places_in(mapper, 60, 300) == [([0, 1, 2], 4)]
  expect places_in(mapper, 120, 300) == [([0], 2), ([2], 3)]
  expect places_in(mapper, 120, 299) == [([0], 2), ([2], 2)]
  expect places_in(mapper, 180, 180).is_empty()
}

test "a window that ends before it starts is refused, as is a minimum of 0 changes" {
  sim.allow_panics(1)
  (start, min_changes) = each((180, 2), (60, 0))
  expect tasks.isolated(
    () => Mapper.new().changing_places_in(window_of(start, 120), min_changes)
  ) fails tasks.StopReport { .. }
}

test "a first finding isn't a change" {
  mapper = merged_whole_and_singly(across_a_border(), no_clearance)
  expect mapper.dated_changes(right) == [free_at(240)]
}

test "a cell is dated free when the last obstacle near it goes, even from another tile" {
  (cell, other) = (Cell { x: 63, y: 63 }, Cell { x: 65, y: 65 })
  start = clear_square(60, 63, 63) + [hit(60, 63, 63), hit(60, 65, 65)]
  scans = start + [clear(120, 63, 63), clear(330, 65, 65), empty(1200)]
  mapper = merged_whole_and_singly(scans, decisive)
  expect mapper.dated_changes(cell) == [free_at(360)]
  expect mapper.dated_changes(other).is_empty()
  expect mapper.stays([cell]) == [stay(60, 360)]
  expect mapper.stays([other]) == [stay(60)]
}

test "checks with no scan since the one before cost nothing, before 1970 or long after" {
  (check_every, first) = each((1m, -60), (1us, -90))
  last = 20_000 * 86_400
  scans = [clear(-150, 0, 0), hit(-90, 0, 0), clear(last, 0, 0)]
  mapper = merged_whole_and_singly(scans, Settings { ..no_clearance, check_every })
  expect mapper.dated_changes(origin) == [occupied_at(first), free_at(last)]
  expect mapper.stays([origin]) == [stay(first, last)]
  expect mapper.time_blocked([origin], all_time) == 24h * 20_000 - 1s * first
}

test "dates are exact at both ends of time, even if the next check would be past its end" {
  (check_every, first) = each((1us, 1 - end_of_time), (Duration.from_seconds(Int.max_value()), 0))
  scans = [clear(-end_of_time, 0, 0), hit(1 - end_of_time, 0, 0), clear(end_of_time, 0, 0)]
  mapper = merged_whole_and_singly(scans, Settings { ..no_clearance, check_every })
  seen = List.filled(Int(check_every == 1us), occupied_at(first))
  expect mapper.dated_changes(origin) == seen + [free_at(end_of_time)]
  expect mapper.time_blocked([origin], all_time).seconds() == end_of_time - first
}

test "nothing is dated where no beam has been" {
  var mapper = Mapper.new(no_clearance)
  mapper.add(([empty(0)] + blocked_twice())[..each(0, 1, 5)])
  cell = each(left, Cell { x: Int.max_value(), y: Int.min_value() })
  expect mapper.dated_changes(cell).is_empty()
  expect mapper.changing_places_in(window_of(0, 60), 1).is_empty()
  expect mapper.stays([cell]).is_empty()
  expect mapper.time_blocked([cell], all_time) == 0s
}

test "dated changes match the plain version, in any batches" (seed: u32, size: u8, left_out: u8) {
  set_time_limit(120s)
  (mapper, findings) = both_versions(seed, size, left_out)
  for (x, y), found in findings {
    listed = mapper.dated_changes(Cell { x, y })
    expect listed == plain.dated_changes(found)
    expect listed.size == mapper.changes_at(Cell { x, y })
    for i in 1..listed.size {
      expect listed[i - 1].date < listed[i].date and listed[i - 1].became != listed[i].became
    }
  }
}

test "places in a window match the plain version, in any batches" (
  seed: u32,
  size: u8,
  left_out: u8,
  ends: [u8; 2],
) {
  set_time_limit(120s)
  (mapper, findings) = both_versions(seed, size, left_out)
  window = some_window(ends)
  for min_changes in 1..=3 {
    expected = plain.changing_cells_in(findings, window.start, window.end, min_changes)
    places = mapper.changing_places_in(window, min_changes)
    expect pairs_of(cells_of(places)).sorted() == expected.keys().sorted()
    for place in places {
      expect place.cells.map(cell => expected[(cell.x, cell.y)]).max() == place.changes
    }

    expect mapper.changing_places_in(all_time, min_changes) == mapper.changing_places(min_changes)
  }
}

// The cells' changes and stays, without whatever is dated after a check.
fn past_of(mapper: Mapper, cells: [Cell], check: Moment) -> (List<List<Change>>, List<Stay>) {
  changes = cells.map(cell => mapper.dated_changes(cell).filter(change => change.date <= check))
  stays = mapper.stays(cells, 1).filter(each => each.start <= check).map(each => {
    if each.end is some(end) and end > check { Stay { ..each, end: none } } else { each }
  })

  (changes, stays)
}

test "no batch alters what's dated by a check that the scans have passed" (seed: u32, size: u8) {
  set_time_limit(120s)
  cells = some_cells(seed)
  var mapper = Mapper.new(settings_for(seed)), passed = at(-end_of_time)
  for batch in busy_corner(seed).chunks(size % 8 + 1) {
    before = past_of(mapper, cells, passed)
    mapper.add(batch)
    expect past_of(mapper, cells, passed) == before
    passed = (batch[batch.size - 1].time - 1us).round_down(1m)
  }
}
