// A check only finds a cell free if the cells around it are free too.
import floormap { Cell, Mapper, Scan, Settings }
import ./plain
import ./samples { at, clear, clear_square, comings_and_goings, decisive, hit }

// Merges the scans as one batch, and in another run a scan at a time.
fn mapper_of(scans: [Scan], settings: Settings = decisive) -> Mapper {
  var mapper = Mapper.new(settings)
  for batch in scans.chunks(each(scans.size, 1)) { mapper.add(batch) }
  mapper
}

const origin = Cell { x: 0, y: 0 }

test "the face of a wall isn't a changing place, even if the cells behind it were once cleared" {
  wall = [hit(120, 0, 0), hit(120, 1, 0)]
  flickers = [clear(180, 0, 0), hit(240, 0, 0), clear(300, 0, 0), hit(360, 0, 0)]
  mapper = mapper_of(clear_square(60, 0, 0) + wall + flickers)
  expect mapper.changing_places(2).is_empty()
  expect mapper.changes_at(origin) == 1
}

// The corners where four tiles meet, on each side of the origin and far from it.
const corners = [(0, 0), (64, -64), (-128, 192), (4_000_000_000, -4_000_000_000)]

type Corner = Int where 0 <= it < 4

fn cells_of(mapper: Mapper, min_changes: Int) -> List<Cell> {
  mapper.changing_places(min_changes).flat_map(place => place.cells)
}

test "counts and places match the plain version where tiles meet, in any batches" (
  seed: u32,
  corner: Corner,
  size: u8,
) {
  set_time_limit(120s)
  scans = comings_and_goings(seed, corners[corner].0, corners[corner].1, 3, 40)
  var mapper = Mapper.new(decisive)
  for batch in scans.chunks(Int(size) + 1) { mapper.add(batch) }
  findings = plain.checked(scans, 1.0, decisive.scoring, 1m, 2)
  for (x, y), found in findings {
    expect mapper.changes_at(Cell { x, y }) == plain.changes(found)
  }

  expect cells_of(mapper, 2).map(cell => (cell.x, cell.y)).sorted()
    == plain.changing_cells(findings, 2)
}

type Near = Int where -2 <= it <= 2

test "nothing is reported beside something that never moved, however it flickers" (
  seed: u32,
  x: Near,
  y: Near,
) {
  // A post is hit after every scan, so every check finds it there.
  scans = comings_and_goings(seed, 0, 0, 3, 40)
    .flat_map(scan => [scan, Scan { ..hit(0, x, y), time: scan.time }])
  var mapper = Mapper.new(decisive)
  mapper.add(scans)
  for cell in cells_of(mapper, 1) { expect max((cell.x - x).abs(), (cell.y - y).abs()) > 2 }
}

test "a reported cell went between free and occupied that often in the maps themselves" (
  seed: u32,
) {
  scans = comings_and_goings(seed, 0, 0, 3, 40)
  checks = List.filled_by(scans[scans.size - 1].time.seconds() / 60 + 3, i => at(60 * (i - 1)))
  var mapper = Mapper.new(decisive, checks)
  mapper.add(scans)
  maps = checks.map(moment => mapper.map_at(moment))
  for cell in cells_of(mapper, 1) {
    var sides = maps.map(map => map.state(cell)).filter(state => state is :free | :occupied)
    sides.dedup()
    expect 1 <= mapper.changes_at(cell) < sides.size
  }
}
