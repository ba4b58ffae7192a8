// Filling in lost echoes.
import floormap { Cell, Change, FloorMap, Laser, LongestGap, Mapper, Pose, Scan, Settings, Stay }
import math { pi }
import sim
import tasks
import ./mappers { finds_gap_at, merged, merged_in_batches, scores_of }
import ./plain
import ./samples { at, decisive, gappy_scans }

const lost = F32.infinity()
const laser = Laser { first_angle: 0.0, angle_step: pi / 2.0, min_range: 0.5, max_range: 10.0 }

fn filling(longest_gap: Int) -> Settings { Settings { cell_size: 1.0, clearance: 0, longest_gap } }

// Each reading is a quarter turn on from the last.
fn turning(ranges: [F32]) -> Scan {
  Scan { time: at(0), pose: Pose { x: 0.5, y: 0.5, heading: 0.0 }, laser, ranges }
}

fn along_x(ranges: [F32], seconds: Int = 0) -> Scan {
  Scan { ..turning(ranges), time: at(seconds), laser: Laser { ..laser, angle_step: 0.0 } }
}

fn map_of(ranges: [F32], longest_gap: Int) -> FloorMap {
  merged([turning(ranges)], filling(longest_gap)).latest_map()
}

fn scores_at(map: FloorMap, cells: [(Int, Int)]) -> List<Int?> {
  cells.map(((x, y)) => map.score(Cell { x, y }))
}

test "a lost echo's beam stops at the nearer echo beside it" {
  (filled, whole) = (map_of([6.0, lost, 3.0], 1), map_of([6.0, lost, 3.0], 0))
  expect scores_at(filled, [(6, 0), (-3, 0), (0, 1), (0, 2)]) == [20, 20, -4, -4]
  for y in 4..=10 { expect filled.score(Cell { x: 0, y }) is none }
  for y in 1..=10 { expect whole.score(Cell { x: 0, y }) == -4 }
}

test "a beam that's filled in lowers its last cell, and marks no obstacle" {
  map = merged(List.filled(20, turning([6.0, lost, 3.0])), filling(1)).latest_map()
  expect scores_at(map, [(0, 3), (-3, 0)]) == [-40, 100]
}

test "a chosen moment's map has a beam that's filled in, and not a later one that's left whole" {
  filled = Scan { ..turning([6.0, lost, 3.0]), time: at(60) }
  alone = Scan { ..turning([lost]), time: at(120), laser: Laser { ..laser, first_angle: pi / 2.0 } }
  mapper = merged([filled, alone], filling(1), [at(60)])
  along_y = [(0, 3), (0, 4), (0, 10)]
  expect scores_at(mapper.map_at(at(60)), along_y) == [-4, none, none]
  expect scores_at(mapper.latest_map(), along_y) == [-8, -4, -4]
}

test "a gap that's too long is left whole" {
  ranges: List<F32> = [3.0, lost, 10.0, 6.0]
  expect scores_at(map_of(ranges, 2), [(0, 2), (-2, 0), (0, 4), (-4, 0)]) == [-4, -4, none, none]
  expect scores_at(map_of(ranges, 1), [(0, 10), (-10, 0)]) == [-4, -4]
}

test "a gap doesn't wrap around, or go on into another scan" {
  map = map_of([lost, 3.0, 6.0, lost], 1)
  expect scores_at(map, [(2, 0), (0, -5), (4, 0), (0, -7)]) == [-4, -4, none, none]
  apart = merged([turning([3.0]), turning([lost]), turning([3.0])], filling(1))
  expect apart.latest_map().score(Cell { x: 10, y: 0 }) == -4
}

test "an ignored reading ends a gap, and stays ignored" {
  one = map_of([3.0, F32.nan(), lost, 6.0], 1)
  expect scores_at(one, [(-5, 0), (-7, 0), (0, 1)]) == [-4, none, none]
  other = map_of([lost, 0.25, lost, 3.0], 1)
  expect scores_at(other, [(10, 0), (-2, 0), (-4, 0), (0, 1)]) == [-4, -4, none, none]
}

// A long scan is cut into parts of 2,048 readings, and those into blocks of 16.
test "a gap is found across the ends of a scan's blocks and parts" {
  expect finds_gap_at(each(0, 2038, 4086, 4977) + each(0..20))
}

test "lost echoes no longer clear what's behind a wall" {
  scans = List.filled(5, along_x([5.0], 60)) + List.filled(40, along_x([3.0, lost, 3.0], 120))
  (filled, whole) = (merged(scans, filling(1)), merged(scans, filling(0)))
  behind = Cell { x: 5, y: 0 }
  expect filled.latest_map().score(behind) == 100
  expect filled.changes_at(behind) == 0
  expect filled.stays([behind]) == [Stay { start: at(60), end: none }]
  expect whole.latest_map().score(behind) == -40
  expect whole.dated_changes(behind) == [Change { date: at(120), became: :free }]
}

test "a patch that keeps losing its echo becomes a hole in its wall, even if it's filled in" {
  dark = Scan {
    ..turning([3.0, lost, 3.0]),
    time: at(120),
    laser: Laser { ..laser, first_angle: -pi / 2.0 },
  }

  mapper = merged(List.filled(5, along_x([3.0], 60)) + List.filled(40, dark), filling(4))
  expect scores_at(mapper.latest_map(), [(3, 0), (4, 0)]) == [-40, none]
  expect mapper.dated_changes(Cell { x: 3, y: 0 }) == [Change { date: at(120), became: :free }]
}

test "maps and changes match the plain version, in any batches" (
  seed: u32,
  longest_gap: LongestGap,
  size: u8,
) {
  scans = gappy_scans(seed, 16, each(6.0, 70.0))
  settings = Settings { ..decisive, check_every: 2s, clearance: 0, longest_gap }
  mapper = merged_in_batches(scans, Int(size) + 1, settings)
  expected = plain.merged(scans, 1.0, settings.scoring, longest_gap)
  expect scores_of(mapper.latest_map()) == expected.scores
  for (x, y), found in plain.checked(scans, 1.0, settings.scoring, 2s, 0, longest_gap) {
    expect mapper.dated_changes(Cell { x, y }) == plain.dated_changes(found)
  }
}

test "the longest gap is from 0 to 16, and is 0 by default" {
  sim.allow_panics(1)
  expect Settings {}.longest_gap == 0 and filling(16).longest_gap == 16
  longest_gap = each(-1, 17)
  expect tasks.isolated(() => filling(longest_gap)) fails tasks.StopReport { .. }
}
