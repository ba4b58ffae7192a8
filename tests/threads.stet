// Other tests run parallel loops in order, a lane at a time. This program uses real threads and
// vector instructions, and compares several thread counts with the plain version. test/threads.sh
// builds and runs it.
import cores
import floormap { Cell, Mapper, Scan, Scoring, Settings, Window }
import random
import ../demo/warehouse
import ./mappers { cells_of, finds_gap_at, merged, merged_in_batches, pairs_of, scores_of }
import ./plain
import ./samples { comings_and_goings, decisive, dense_scans, gappy_scans, random_scans }

data Mismatch { what: Text }

const settings = Settings { cell_size: 0.1, check_every: 90s }

fn main() {
  // Every seventh scan of 35 minutes, last first, in which the door and the pallet both move.
  all = List.filled_by(35, minute => warehouse.scans_in(minute)).flatten()
  scans = List.filled_by(all.size / 7, i => all[i * 7]).reversed()
  moment = warehouse.start + 400s
  expected = Expected {
    early: plain.merged(scans.filter(scan => scan.time <= moment), 0.1, settings.scoring).scores,
    last: plain.merged(scans, 0.1, settings.scoring).scores,
    findings: plain.checked(scans, 0.1, settings.scoring, settings.check_every, settings.clearance),
  }

  lossy = with_lost_echoes(scans)
  filled = plain.merged(lossy, 0.1, settings.scoring, longest_gap: 4).scores

  for start in 0..=4996 {
    if not finds_gap_at(start) { fail Mismatch { what: "the gap at {start}" } }
  }

  for seed in 0..340 { compare_gaps(seed) }
  for seed in 0..300 { compare_generated(seed) }
  for seed in 0..54 { compare_counts(seed) }

  whole_trial = merged(all, Settings {}, [moment])
  compare_places(whole_trial)

  // The limit can only be lowered.
  for threads in [16, 7, 4, 3, 2, 1] {
    cores.at_most(threads)
    compare(merged(scans, settings, [moment]), moment, expected, threads)
    filling = merged(lossy, Settings { ..settings, longest_gap: 4 }, [moment])
    if scores_of(filling.latest_map()) != filled {
      fail Mismatch { what: "the map with gaps filled in, on {threads} threads" }
    }

    if merged(all, Settings {}, [moment]).latest_map() != whole_trial.latest_map() {
      fail Mismatch { what: "the whole trial, on {threads} threads" }
    }
  }
}

data Expected { early: Map<(Int, Int), Int>, last: Map<(Int, Int), Int>, findings: plain.Findings }

// Loses one echo in five, which makes some gaps of more than four.
fn with_lost_echoes(scans: [Scan]) -> List<Scan> {
  var rng = random.new(1)
  scans.map(scan => Scan {
    ..scan,
    ranges: scan.ranges.map(range => if rng.chance(0.2) { F32.infinity() } else { range }),
  })
}

fn compare(mapper: Mapper, moment: Moment, expected: Expected, threads: Int) {
  results = [
    ("the early map", scores_of(mapper.map_at(moment)) == expected.early),
    ("the last map", scores_of(mapper.latest_map()) == expected.last),
    ("the counts and places", has_counts(mapper, expected.findings)),
    ("the dated answers", has_dates(mapper, expected.findings, moment)),
  ]

  for (what, is_right) in results {
    if not is_right { fail Mismatch { what: "{what}, on {threads} threads" } }
  }
}

// Generated scans have the odd angles, ties and scorings that the warehouse lacks.
fn compare_generated(seed: Int) {
  reach = [6.0, 50.0, 300.0][seed % 3]
  scoring = [Scoring {}, Scoring { hit: 3, miss: 1, lowest: -127, highest: 127 }][seed % 2]
  scans =
    (dense_scans(seed, 60, reach) + random_scans(seed, 20, reach, 5)).sorted_by(scan => scan.time)
  mapper = merged_in_batches(scans, 30, Settings { cell_size: 1.0, scoring, check_every: 2s })
  if scores_of(mapper.latest_map()) != plain.merged(scans, 1.0, scoring).scores {
    fail Mismatch { what: "the generated scans of seed {seed}" }
  }
}

fn compare_gaps(seed: Int) {
  (scans, longest_gap) = (gappy_scans(seed, 60, [6.0, 50.0, 300.0][seed % 3]), seed % 17)
  mapper = merged_in_batches(scans, 25, Settings { cell_size: 1.0, longest_gap })
  if scores_of(mapper.latest_map()) != plain.merged(scans, 1.0, Scoring {}, longest_gap).scores {
    fail Mismatch { what: "the gaps of seed {seed}" }
  }
}

// Things come and go around a dozen corners of tiles at once, and beams cross between them.
fn compare_counts(seed: Int) {
  clearance = seed % 9
  patches = List.filled_by(12, i => {
    comings_and_goings(seed * 12 + i, (i % 4 - 2) * 64, (i / 4 - 1) * 64, clearance + 1, 30)
  })

  scans = (patches.flatten() + random_scans(seed, 10, 100.0, 900)).sorted_by(scan => scan.time)
  mapper =
    merged_in_batches(scans, [1, 40, scans.size][seed / 9 % 3], Settings { ..decisive, clearance })
  findings = plain.checked(scans, 1.0, decisive.scoring, 1m, clearance)
  if not has_counts(mapper, findings) { fail Mismatch { what: "the counts of seed {seed}" } }
  if not has_dates(mapper, findings, Moment.epoch()) {
    fail Mismatch { what: "the dated answers of seed {seed}" }
  }
}

fn has_counts(mapper: Mapper, findings: plain.Findings) -> Bool {
  changing = pairs_of(cells_of(mapper.changing_places(2)))
  changing.sorted() == plain.changing_cells(findings, 2)
    and findings.all(((x, y), found) => mapper.changes_at(Cell { x, y }) == plain.changes(found))
}

// Compares every cell's changes, the places of the 20 minutes after `start`, and their stays.
fn has_dates(mapper: Mapper, findings: plain.Findings, start: Moment) -> Bool {
  window = Window { start, end: start + 20m }
  places = mapper.changing_places_in(window, 1)
  expected = plain.changing_cells_in(findings, window.start, window.end, 1)
  findings.all(((x, y), found) => mapper.dated_changes(Cell { x, y }) == plain.dated_changes(found))
    and pairs_of(cells_of(places)).sorted() == expected.keys().sorted()
    and places.all(place => {
      mapper.stays(place.cells) == plain.stays(findings, pairs_of(place.cells), none)
    })
}

// The door and the pallet are found, and none of the walls and racks.
fn compare_places(mapper: Mapper) {
  places = mapper.changing_places(3)
  (door, pallet) = (Cell { x: 800, y: 190 }, Cell { x: 250, y: 372 })
  if places.size != 2
      or not [door, pallet].all(cell => places.any(place => place.cells.has(cell))) {
    fail Mismatch { what: "the places, which are {places.map(place => place.bounds)}" }
  }
}
