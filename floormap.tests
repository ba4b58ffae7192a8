import sim
import tasks
import ./tests/mappers { merged, merged_in_batches, pairs_of, scores_of }
import ./tests/plain
import ./tests/samples {
  at, clear, dense_scans, empty, hit, meter_cells, no_clearance, origin, ping, random_scans,
}

// The scores of the first cells along x.
fn first_cells(map: FloorMap) -> List<Int?> { List.filled_by(4, x => map.score(Cell { x, y: 0 })) }

test "a beam lowers the cells that it crosses, raises the one that it hits, and leaves the rest" {
  expect scores_of(merged([ping(0, 2.0)], meter_cells).latest_map())
    == Map.of_pairs([((0, 0), -8), ((1, 0), -8), ((2, 0), 17)])
}

test "a beam with no echo clears cells up to the laser's range" {
  map = merged([ping(0, each(10.0, 11.0, F32.infinity()))], meter_cells).latest_map()
  expect scores_of(map) == Map.of_pairs(List.filled_by(11, x => ((x, 0), -8)))
}

test "an invalid reading reaches no cell" {
  expect merged([ping(0, each(0.0, -1.0, F32.nan()))], meter_cells).latest_map().bounds() is none
}

fn first_cells_after(scans: [Scan]) -> List<Int?> {
  first_cells(merged(scans, meter_cells).latest_map())
}

test "scans are applied in time order, and those from one moment in the order given" {
  misses = List.filled(20, ping(5, 3.0))
  expect first_cells_after(misses + [ping(4, 2.0)]) == [-40, -40, -40, 70]
  expect first_cells_after([ping(6, 2.0)] + misses) == [-40, -40, -23, 70]
  expect first_cells_after([ping(5, 2.0)] + misses) == [-40, -40, -40, 70]
  expect first_cells_after(misses + [ping(5, 2.0)]) == [-40, -40, -23, 70]
}

test "a batch with a bad scan changes nothing" {
  var mapper = merged([ping(5, 2.0), ping(3, 2.0)], meter_cells)
  mapper.add([])
  before = mapper.latest_map()
  lost = Scan { ..ping(9, 1.0), pose: Pose { x: F64.nan(), y: 0.0, heading: 0.0 } }
  expect mapper.add([ping(9, 1.0), lost]) fails BadScan { index: 1, problem: :bad_position }
  expect mapper.add([ping(9, 1.0), ping(4, 1.0)]) fails BadScan { index: 1, problem: :too_early }
  expect mapper.latest_map() == before
  expect mapper.add([ping(5, 1.0)]) succeeds
}

test "a refusal says what's wrong" {
  expect "{BadScan { index: 3, problem: :too_early }}"
    == "can't merge scan 3: it's from before a scan that's already merged"
}

// Adds a batch, and returns the words of its refusal if there is one.
fn refusal_of(edit mapper: Mapper, batch: [Scan]) -> Text? {
  mapper.add(batch) catch refusal { return "{refusal}" }
  none
}

test "a refusal names the first bad scan in the order given, and not in time" {
  var mapper = merged([clear(300, 0, 0)], no_clearance)
  var batch = [clear(360, 0, 0), clear(240, 0, 0), clear(180, 0, 0)]
  batch[1].pose.heading = F64.infinity()
  batch[2].pose.x = F64.nan()
  expect refusal_of(edit mapper, batch) == "can't merge scan 1: one of its angles isn't finite"
  batch[1].pose.heading = 0.0
  expect refusal_of(edit mapper, batch)
    == "can't merge scan 1: it's from before a scan that's already merged"
  expect refusal_of(edit mapper, [batch[0], batch[2]])
    == "can't merge scan 1: its position isn't a number, or is over 2^32 cells from the origin"
}

test "a scan is refused for its position, then its angles, then its limits, then its reach" {
  var mapper = Mapper.new(no_clearance), bad = empty(0)
  bad.pose = Pose { ..bad.pose, x: F64.nan(), heading: F64.infinity() }
  bad.laser = Laser { ..bad.laser, min_range: 40_000.0, max_range: 30_000.0 }
  expect refusal_of(edit mapper, [bad])
    == "can't merge scan 0: its position isn't a number, or is over 2^32 cells from the origin"
  bad.pose.x = 0.0
  expect refusal_of(edit mapper, [bad]) == "can't merge scan 0: one of its angles isn't finite"
  bad.pose.heading = 0.0
  expect refusal_of(edit mapper, [bad])
    == "can't merge scan 0: its laser's min_range and max_range leave no range to measure"
  bad.laser.min_range = 0.0
  expect refusal_of(edit mapper, [bad])
    == "can't merge scan 0: its laser's max_range is over 20,000 cells"
  bad.laser.max_range = 20_000.0
  expect mapper.add([bad]) succeeds
}

test "a map and a copy of the mapper are left alone by the original's later scans" {
  var original = merged([hit(60, 0, 0)], no_clearance)
  taken = original.latest_map()
  var copied = copy original
  original.add([clear(120, 0, 0)])
  expect taken.score(origin) == 1 and original.latest_map().score(origin) == -1
  expect original.changes_at(origin) == 1 and copied.changes_at(origin) == 0

  expect original.add([clear(90, 0, 0)]) fails BadScan { index: 0, problem: :too_early }
  copied.add([clear(90, 0, 0)])
  expect original.dated_changes(origin) == [Change { date: at(120), became: :free }]
  expect copied.dated_changes(origin) == [Change { date: at(90), became: :free }]
}

test "a cell size or an interval of 0 panics" {
  sim.allow_panics(1)
  (cell_size, check_every) = each((0.0, 1m), (1.0, 0s))
  expect tasks.isolated(() => Settings { cell_size, check_every }) fails tasks.StopReport { .. }
}

fn bounded_by(lowest: i8, highest: i8) -> Scoring { Scoring { lowest, highest } }

test "a score's bounds may be at its thresholds, but one that's short of them panics" {
  sim.allow_panics(1)
  expect tasks.isolated(() => bounded_by(-20, 40)) succeeds
  (lowest, highest) = each((i8(-19), Scoring {}.highest), (Scoring {}.lowest, i8(39)))
  expect tasks.isolated(() => bounded_by(lowest, highest)) fails tasks.StopReport { .. }
}

test "sites that are far apart take only the tiles that they reach" {
  far = Scan { ..ping(0, 2.0), pose: Pose { x: -4e9, y: 4e9, heading: 0.0 } }
  mapper = merged([ping(0, 2.0), far], meter_cells)
  expect mapper.tiles.size == 2
  expect mapper.latest_map().score(Cell { x: -3_999_999_998, y: 4_000_000_000 }) == 17
}

fn expect_tile_order(scans: [Scan]) {
  var keys = List<tile.Key>()
  merged(scans, meter_cells).latest_map().each_known((cell, _) => keys.push(tile.key_of(cell)))
  keys.dedup()
  reached = plain.merged(scans, 1.0, meter_cells.scoring).scores.keys()
  expect keys == Set.of(reached.map(((x, y)) => tile.key_of(Cell { x, y }))).keys()
}

test "cells are visited a tile at a time, in the order that beams first reached the tiles" (
  seed: u32,
) {
  expect_tile_order(each(random_scans(seed, 30, 150.0, 40), dense_scans(seed, 5, 200.0)))
}

test "a tile isn't visited sooner because a wedge overlapped it" {
  // The wedge around the first two beams overlaps the tile at (192, 64), but only the last beam
  // reaches it. The one in between is the first to reach the tile at (64, 64).
  var ranges = List.filled(12, F32.nan())
  (ranges[0], ranges[1], ranges[9], ranges[11]) = (202.0, 202.0, 150.0, 240.0)
  laser = Laser { first_angle: 0.31, angle_step: 0.02, max_range: 300.0 }
  expect_tile_order([Scan { ..ping(0, 1.0), laser, ranges }])
}

data StoppedAt { cell: Cell }

test "a tile's cells are visited row by row, until a visit fails" {
  scans = [clear(60, 64, 0), clear(60, 0, 1), clear(60, 1, 0), clear(60, 0, 0)]
  map = merged(scans, no_clearance).latest_map()
  var visited = List<Cell>()
  map.each_known((cell, _) => visited.push(cell))
  expect pairs_of(visited) == [(64, 0), (0, 0), (1, 0), (0, 1)]

  visited.clear()
  expect map.each_known((cell, _) => {
    visited.push(cell)
    if cell == origin { fail StoppedAt { cell } }
  }) fails StoppedAt { cell: Cell { x: 0, y: 0 } }

  expect pairs_of(visited) == [(64, 0), (0, 0)]
}

test "stretches of any size match the plain version" (seed: u32, scoring: Scoring, size: u8) {
  scans = random_scans(seed, 150, each(3.0, 70.0), 40)
  var mapper = Mapper.new(Settings { cell_size: 1.0, scoring })
  mapper.merge(scans, size, each(1, 100, history.longest_run))
  expect scores_of(mapper.latest_map()) == plain.merged(scans, 1.0, scoring).scores
}

test "scans with many beams to a cell match the plain version" (seed: u32, any_scoring: Scoring) {
  set_time_limit(120s)
  scoring = each(any_scoring, Scoring {})
  scans = dense_scans(seed, 40, each(8.0, 60.0)).sorted_by(each => each.time)
  var mapper = Mapper.new(Settings { cell_size: 1.0, scoring })
  mapper.merge(scans[..20], 100, 10)
  mapper.add(scans[20..])
  expect scores_of(mapper.latest_map()) == plain.merged(scans, 1.0, scoring).scores
}

test "batches of any size give the same map" (seed: u32, size: u8) {
  scans = random_scans(seed, 100, 0.3, 20)
  in_order = scans.sorted_by(each => each.time)
  mapper = merged_in_batches(in_order, Int(size) + 1, Settings {})
  expect mapper.latest_map() == merged(scans, Settings {}).latest_map()
}

test "beams with no echo never raise a score or mark an obstacle" (seed: u32, scoring: Scoring) {
  var mapper = merged(random_scans(seed, 50, 4.0, 0), Settings { cell_size: 1.0, scoring })
  before = mapper.latest_map()
  mapper.add(random_scans(Int(seed) + 1, 50, 6.0, 0)
    .map(each => Scan { ..each, ranges: List.filled(9, each.laser.max_range) }))

  mapper.latest_map().each_known((cell, after) => { expect after <= (before.score(cell) else -1) })
}

test "the map for a moment has the scans up to and including that moment" {
  var mapper = Mapper.new(meter_cells, [at(99), at(20), at(0), at(20), at(19)])
  mapper.add([ping(10, 1.0), ping(20, 2.0), Scan { ..ping(20, 3.0), time: at(20) + 1us }])
  expect mapper.map_at(at(0)).bounds() is none
  expect first_cells(mapper.map_at(at(19))) == [-8, 17, none, none]
  expect first_cells(mapper.map_at(at(20))) == [-16, 9, 17, none]
  expect mapper.map_at(at(99)) == mapper.latest_map()
}

test "there's no map for a moment that wasn't chosen" {
  mapper = Mapper.new(moments: [at(20)])
  expect mapper.map_at(at(each(19, 21))) fails NotChosen { .. }
  expect "{NotChosen { moment: at(0) }}"
    == "no map was kept for 1970-01-01T00:00:00.000Z, since it wasn't a chosen moment"
}

test "maps for chosen moments match the plain version" (seed: u32, seconds: [i8; 4], size: u8) {
  scans = random_scans(seed, 60, each(3.0, 70.0), 30)
  moments = seconds.map(second => at(second % 35))
  in_order = scans.sorted_by(each => each.time)
  mapper = merged_in_batches(in_order, Int(size) + 1, meter_cells, moments)
  for moment in moments {
    expected = plain.merged(scans.filter(each => each.time <= moment), 1.0, meter_cells.scoring)
    expect scores_of(mapper.map_at(moment)) == expected.scores
  }
}

test "a moment's map is the same whether or not later scans were in its batch" {
  // Neither beam reaches the tile at (64, 64), but the wedge around them does.
  passing = Scan {
    time: at(0),
    pose: Pose { x: 0.5, y: 0.5, heading: 0.775 },
    laser: Laser { first_angle: 0.0, angle_step: 0.02, max_range: 200.0 },
    ranges: [89.0, 89.0],
  }

  inside = Scan { ..ping(100, 1.0), pose: Pose { x: 70.5, y: 70.5, heading: 0.0 } }
  mapper = merged([passing, inside], meter_cells, [at(1)])
  expect mapper.map_at(at(1)) == merged([passing], meter_cells).latest_map()
}

test "dense scans give the plain version's maps and changes, in any batches and runs" (
  seed: u32,
  size: u8,
) {
  set_time_limit(120s)
  scoring = Scoring { hit: 9, miss: 2, lowest: -5, highest: 5, free_at: -2, occupied_at: 3 }
  scans = dense_scans(seed, 24, 30.0).sorted_by(each => each.time)
  settings = Settings { cell_size: 1.0, scoring, check_every: 1s, clearance: seed % 3 }
  var mapper = Mapper.new(settings, [at(0), at(2)])
  run_size = each(1, 20)
  for batch in scans.chunks(Int(size) + 1) { mapper.merge(batch, 50, run_size) }
  for moment in [at(0), at(2)] {
    so_far = scans.filter(each => each.time <= moment)
    expect scores_of(mapper.map_at(moment)) == plain.merged(so_far, 1.0, scoring).scores
    expect mapper.map_at(moment) == merged(so_far, settings).latest_map()
  }

  for (x, y), found in plain.checked(scans, 1.0, scoring, 1s, settings.clearance) {
    expect mapper.changes_at(Cell { x, y }) == plain.changes(found)
  }
}

test "a batch of many scans, or of several rounds, matches the plain version" {
  far_sighted = Laser { ..ping(0, 1.0).laser, max_range: each(10.0, 20_000.0) }
  count = if far_sighted.max_range > 10.0 { 14_000 } else { 66_000 }
  scans = List.filled_by(count, i => Scan { ..ping(0, F32(1 + i * i % 3)), laser: far_sighted })
  var mapper = Mapper.new(meter_cells)
  mapper.merge(scans, stretch.heaviest)
  expect scores_of(mapper.latest_map()) == plain.merged(scans, 1.0, meter_cells.scoring).scores
}

test "a round ends after a few periods, however light they are" {
  scans = List.filled_by(70, i => ping(60 * (i / 2), 2.0))
  stretches = stretch.cut(scans, Schedule.new([], 1m), 1.0, 1)
  expect stretch.rounds(stretches).map(round => round.size) == [32, 32, 6]
}
