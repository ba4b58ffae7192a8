// Shared by the tests of this folder. What threads.stet needs too is in samples.stet and
// mappers.stet, since a program can't import a .tests file.
import floormap { Cell, Change, Mapper, Scan, Settings, Stay, Window }
import random
import ./mappers { merged_in_batches }
import ./plain
import ./samples { at, clear, comings_and_goings, decisive, empty, hit, random_scans }

// Has the test run twice: with the scans merged as one batch, and with them merged one at a time.
pub fn merged_whole_and_singly(scans: [Scan], settings: Settings) -> Mapper {
  merged_in_batches(scans, each(scans.size, 1), settings)
}

// The last whole second that a Moment can hold.
pub const end_of_time = 576_460_752_303
pub const all_time = window_of(-end_of_time, end_of_time)
pub const first_hour = window_of(0, 3600)

pub fn occupied_at(seconds: Int) -> Change { Change { date: at(seconds), became: :occupied } }
pub fn free_at(seconds: Int) -> Change { Change { date: at(seconds), became: :free } }

pub fn stay(start: Int, end: Int? = none) -> Stay { Stay { start: at(start), end: end.map(at) } }
pub fn window_of(start: Int, end: Int) -> Window { Window { start: at(start), end: at(end) } }

// Half of these start at a regular check, and half end at one.
pub fn some_window(ends: [u8; 2]) -> Window {
  seconds = ends.map(end => (Int(end) % 60 - 6) * 30).sorted()
  window_of(seconds[0], seconds[1])
}

// These two are in different tiles.
pub const left = Cell { x: 63, y: 0 }
pub const right = Cell { x: 64, y: 0 }

pub fn across_a_border() -> List<Scan> {
  handover = [hit(60, 63, 0), clear(120, 63, 0), hit(120, 64, 0)]
  handover + [hit(180, 63, 0), clear(240, 63, 0), clear(240, 64, 0)]
}

// Things come and go where four tiles meet, some beams cross them, and some scans are empty.
pub fn busy_corner(seed: Int) -> List<Scan> {
  scans = comings_and_goings(seed, 0, 0, seed % 3 + 1, 30) + random_scans(seed, 4, 3.0, 600)
  (scans + [empty(seed % 1000), empty(seed % 2000)]).sorted_by(scan => scan.time)
}

pub fn settings_for(seed: Int) -> Settings { Settings { ..decisive, clearance: seed % 3 } }

// Merges some of those scans in batches, and has the plain version check the same ones.
pub fn both_versions(seed: Int, size: u8, left_out: u8) -> (Mapper, plain.Findings) {
  (all, settings) = (busy_corner(seed), settings_for(seed))
  scans = all[..all.size - left_out % 16]
  mapper = merged_in_batches(scans, Int(size) + 1, settings, [at(100)])
  (mapper, plain.checked(scans, 1.0, settings.scoring, 1m, settings.clearance))
}

// A few cells that a scan is taken from, so most of them change. Some may be given twice.
pub fn some_cells(seed: Int) -> List<Cell> {
  var rng = random.new(seed)
  (scans, map) = (busy_corner(seed), Mapper.new(decisive).latest_map())
  List
    .filled_by(rng.between(1, 6), _ => scans[rng.below(scans.size)].pose)
    .filter_map(pose => map.cell_at(pose.x, pose.y))
}
