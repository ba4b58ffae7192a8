// When some cells were blocked, and for how long.
import floormap { Cell, Mapper, Scan }
import random
import sim
import tasks
import ./helpers {
  across_a_border, both_versions, busy_corner, first_hour, left, merged_whole_and_singly, right,
  some_cells, some_window, stay, window_of,
}
import ./mappers { merged, pairs_of }
import ./plain
import ./samples {
  at, clear, clear_all, decisive, empty, hit, hit_all, no_clearance, origin, row, square,
}

test "a stay lasts while enough cells are occupied after each whole check" {
  mapper = merged_whole_and_singly(across_a_border(), no_clearance)
  expect mapper.stays([left, right], 1) == [stay(60, 240)]
  expect mapper.stays([left, right], 2) == [stay(180, 240)]
  expect mapper.stays([left, right], Int.max_value()).is_empty()
}

test "half of a few cells are needed by default, rounded up, and one given twice counts once" {
  mapper = merged_whole_and_singly(across_a_border(), no_clearance)
  expect mapper.stays([left, right, Cell { x: 500, y: 500 }]) == [stay(180, 240)]
  expect mapper.stays([left, right, left]) == [stay(60, 240)]
  expect mapper.stays([left, left], 2).is_empty()
  expect mapper.stays([]).is_empty() and mapper.stays([], 1).is_empty()
}

// The 12 cells on the edge of a square of 4 by 4.
fn outline(corner: Int) -> List<Cell> {
  inside = square(corner + 1, 2)
  square(corner, 4).filter(cell => not inside.has(cell))
}

test "ten cells block a long lane by default, and a number that's given is used as it is" {
  lane = row(0, 100)
  arrives = hit_all(120, row(55, 9)) + [hit(180, 64, 0)]
  scans = clear_all(60, lane) + arrives + [clear(300, 55, 0), empty(600)]
  mapper = merged_whole_and_singly(scans, no_clearance)
  expect mapper.stays(lane) == [stay(180, 300)]
  expect mapper.time_blocked(lane, first_hour) == 2m
  expect mapper.stays(lane, 9) == [stay(120)]
  expect mapper.time_blocked(lane, first_hour, 9) == 8m
  expect mapper.stays(lane, 11).is_empty()
  expect mapper.time_blocked(lane, first_hour, 11) == 0s
}

test "the default stops growing at ten cells" {
  mapper = merged_whole_and_singly(hit_all(60, row(0, 9)) + [hit(120, 9, 0)], no_clearance)
  expect mapper.stays(row(0, 18)) == [stay(60)]
  expect mapper.stays(row(0, 18) + row(0, 18)) == [stay(60)]
  expect mapper.stays(row(0, each(19, 20, 21, 1000))) == [stay(120)]
}

test "a pallet that's put back a little off blocks its place each time" {
  var scans = clear_all(60, square(0, 10))
  for (corner, comes, goes) in [(2, 120, 180), (3, 240, 360), (4, 420, 600)] {
    scans += hit_all(comes, outline(corner)) + clear_all(goes, outline(corner))
  }

  mapper = merged_whole_and_singly(scans, no_clearance)
  places = mapper.changing_places(2)
  expect places.map(place => place.cells.size) == [30]
  cells = each(places[0].cells, square(0, 10))
  expect mapper.stays(cells) == [stay(120, 180), stay(240, 360), stay(420, 600)]
  expect mapper.time_blocked(cells, first_hour) == 6m
}

test "a number of cells below 1 is refused, even with no cells" {
  sim.allow_panics(2)
  mapper = merged_whole_and_singly(across_a_border(), no_clearance)
  (cells, needed) = (List.filled(each(0, 1), left), each(0, -1))
  expect tasks.isolated(() => mapper.stays(cells, needed)) fails tasks.StopReport { .. }
  expect tasks.isolated(
    () => Mapper.new().time_blocked(cells, window_of(0, 60), needed)
  ) fails tasks.StopReport { .. }
}

test "a scan that's dated far ahead stretches a stay with no end, even if it's empty" {
  var mapper = merged_whole_and_singly([hit(60, 0, 0)], no_clearance)
  expect mapper.time_blocked([origin], first_hour) == 0s
  mapper.add([empty(60 + 10_000 * 86_400)])
  expect mapper.time_blocked([origin], first_hour) == 59m
}

const numbers_needed: List<Int?> = [none, 1, 2, 3]

test "stays match the plain version, in any batches" (seed: u32, size: u8, left_out: u8) {
  set_time_limit(120s)
  (mapper, findings) = both_versions(seed, size, left_out)
  cells = some_cells(seed)
  pairs = pairs_of(cells)
  for needed in numbers_needed {
    expect mapper.stays(cells, needed) == plain.stays(findings, pairs, needed)
  }
}

test "short and long lanes have the plain version's stays and time blocked" (seed: u32, size: u8) {
  set_time_limit(120s)

  // The lane crosses a tile's border. Each minute, some of it is hit, and the rest is cleared.
  var rng = random.new(seed), scans = List<Scan>()
  lane = row(-8, size % 48)
  for minute in 1..=5 {
    (seconds, count) = (60 * minute, rng.between(0, min(lane.size, 14)))
    scans += hit_all(seconds, lane[..count]) + clear_all(seconds, lane[count..])
  }

  scans.push(empty(360))
  mapper = merged(scans, no_clearance)
  findings = plain.checked(scans, 1.0, decisive.scoring, 1m, 0)

  // Some cells are given twice, and there may be many that no beam reached.
  cells = lane + lane.first_items(rng.below(8)) + row(100, [0, 0, 1, 200][rng.below(4)])
  pairs = pairs_of(cells)
  for needed in [none, some(rng.between(1, 15))] {
    expect mapper.stays(cells, needed) == plain.stays(findings, pairs, needed)
    minutes = [1, 2, 3, 4, 5].count(m => plain.is_blocked(findings, pairs, needed, at(60 * m)))
    expect mapper.time_blocked(cells, first_hour, needed) == 1m * minutes
  }
}

test "the time blocked is the seconds in which the plain version has the cells blocked" (
  seed: u32,
  size: u8,
  ends: [u8; 2],
) {
  set_time_limit(120s)
  (mapper, findings) = both_versions(seed, size, 0)
  (cells, needed, window) = (some_cells(seed), numbers_needed[seed % 4], some_window(ends))
  (pairs, scans) = (pairs_of(cells), busy_corner(seed))
  var expected = 0s
  for second in window.start.seconds()..min(window.end, scans[scans.size - 1].time).seconds() {
    if plain.is_blocked(findings, pairs, needed, at(second)) { expected = expected + 1s }
  }

  expect mapper.time_blocked(cells, window, needed) == expected
}
