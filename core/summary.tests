import ../tests/plain
import ./beam { Beam, Point }
import ./bins
import ./directory
import ./helpers { bins_of }
import ./history { History }
import ./scan { Laser, Pose, Scan }

// A scan of just this beam, if cells are a meter wide.
fn scan_of(ray: Beam) -> Scan {
  (dx, dy) = (F64(ray.to.x - ray.from.x) / 256.0, F64(ray.to.y - ray.from.y) / 256.0)
  range = F32(max(dx.hypot(dy), 1e-9))
  Scan {
    time: Moment.epoch(),
    pose: Pose { x: F64(ray.from.x) / 256.0, y: F64(ray.from.y) / 256.0, heading: dy.atan2(dx) },
    laser: Laser {
      first_angle: 0.0,
      angle_step: 0.0,
      max_range: range * if ray.has_echo { 2.0 } else { 1.0 },
    },
    ranges: [range],
  }
}

// Summarizes the beams in stretches of the given size, and applies those in order.
fn by_stretches(scoring: Scoring, beams: [Beam], size: Int) -> Map<(Int, Int), Int> {
  scans = beams.map(scan_of)
  rotation_table = bins.rotation_table_of(scans)
  binned = scans.chunks(size).map(stretch => bins_of(stretch, rotation_table, 1.0))
  var visits = Map<Key, List<Visit>>()
  for each in binned {
    for i, key in each.keys { visits.get_or_insert(key, []).push(each.visit(i)) }
  }

  var tiles = Map<Key, [i8; area]>()
  for key, its_visits in visits {
    var past = History.new(scoring, key, binned[0].span.era)
    past.merge(its_visits, 1)
    past.cells.value.unpack(edit tiles.get_or_insert(key, [0; area]))
  }

  var scores = Map<(Int, Int), Int>()
  for key, cells in tiles {
    for slot, cell in cells {
      if cell != score.unknown { scores[(key.cell(slot).x, key.cell(slot).y)] = cell }
    }
  }

  scores
}

fn one_by_one(scoring: Scoring, beams: [Beam]) -> Map<(Int, Int), Int> {
  var grid = plain.Grid { scoring }
  for ray in beams {
    grid.add_beam((ray.from.x, ray.from.y), (ray.to.x, ray.to.y), ray.has_echo)
  }

  grid.scores
}

fn along_x(cells: Int, has_echo: Bool) -> Beam {
  Beam { from: Point { x: 0, y: 0 }, to: Point { x: cells * beam.subcells, y: 0 }, has_echo }
}

// These ends are in the 16 cells around the corner of four tiles, so beams often overlap.
type Near = Int where -512 <= it < 512
data ShortBeam { from: (Near, Near), to: (Near, Near), has_echo: Bool }

test "stretches of any size match applying beams one by one" (
  scoring: Scoring,
  short: List<ShortBeam>,
  size: u8,
) {
  beams = short.map(ray => Beam {
    from: Point { x: ray.from.0, y: ray.from.1 },
    to: Point { x: ray.to.0, y: ray.to.1 },
    has_echo: ray.has_echo,
  })

  expect by_stretches(scoring, beams, Int(size) + 1) == one_by_one(scoring, beams)
}

test "long runs of hits and misses match applying them one by one" {
  scoring =
    each(Scoring { hit: 1, miss: 1, lowest: -127, highest: 127 }, Scoring { hit: 127, miss: 127 })
  beams = List.filled(300, along_x(1, true))
    + List.filled(each(253, 256, 600), along_x(2, true))
    + List.filled(each(0, 3), along_x(1, true))
  expect by_stretches(scoring, beams, each(200, 1000)) == one_by_one(scoring, beams)
}

test "tiles that share a place among the recent ones are kept apart" {
  far = directory.recent_side * tile.side
  beams = [along_x(far + 5, true), along_x(5, true), along_x(far + 9, false)]
  expect by_stretches(Scoring {}, beams, 3) == one_by_one(Scoring {}, beams)
}

test "only the tiles that were reached are summarized, and only cells that were hit may rise" {
  scans = List.filled_by(1000, i => scan_of(along_x(70 + i % 2, true)))
  rotation_table = bins.rotation_table_of(scans)
  binned = bins_of(scans, rotation_table, 1.0)
  expect binned.keys.map(key => key.x).sorted() == [0, 1]
  for bin, key in binned.keys {
    rows = binned.visit(bin).hits else []
    expect rows.first() == if key.x == 1 { 0b1100_0000 } else { none }
    expect rows.count(row => row != 0) == key.x
  }
}
