import ../tests/plain
import ./beam { Point }

// Summarizes the beams in stretches of the given size, and applies those in order.
fn by_stretches(scoring: Scoring, beams: [Beam], size: Int) -> Map<(Int, Int), Int> {
  var tiles = Map<Key, [i8; tile.area]>()
  for stretch in beams.chunks(size) {
    var summary = Summary.new(scoring)
    for ray in stretch { summary.add(ray) }
    for patch in summary.finish() {
      patch.apply(scoring, edit tiles.get_or_insert(patch.key, [score.unknown; tile.area]))
    }
  }

  var scores = Map<(Int, Int), Int>()
  for key, cells in tiles {
    for slot, cell in cells {
      if cell != score.unknown { scores[(key.cell(slot).x, key.cell(slot).y)] = cell }
    }
  }

  scores
}

fn one_by_one(scoring: Scoring, beams: [Beam]) -> Map<(Int, Int), Int> {
  var grid = plain.Grid { scoring }
  for ray in beams {
    grid.add_beam((ray.from.x, ray.from.y), (ray.to.x, ray.to.y), ray.has_echo)
  }

  grid.scores
}

fn along_x(cells: Int, has_echo: Bool) -> Beam {
  Beam { from: Point { x: 0, y: 0 }, to: Point { x: cells * beam.subcells, y: 0 }, has_echo }
}

// These ends are in the 16 cells around the corner of four tiles, so beams often overlap.
type Near = Int where -512 <= it < 512
data ShortBeam { from: (Near, Near), to: (Near, Near), has_echo: Bool }

test "stretches of any size match applying beams one by one" (
  scoring: Scoring,
  short: List<ShortBeam>,
  size: u8,
) {
  beams = short.map(ray => Beam {
    from: Point { x: ray.from.0, y: ray.from.1 },
    to: Point { x: ray.to.0, y: ray.to.1 },
    has_echo: ray.has_echo,
  })

  expect by_stretches(scoring, beams, Int(size) + 1) == one_by_one(scoring, beams)
}

test "long runs of hits and misses match applying them one by one" {
  scoring =
    each(Scoring { hit: 1, miss: 1, lowest: -127, highest: 127 }, Scoring { hit: 127, miss: 127 })
  beams = List.filled(300, along_x(1, true))
    + List.filled(each(253, 256, 600), along_x(2, true))
    + List.filled(each(0, 3), along_x(1, true))
  expect by_stretches(scoring, beams, each(200, 1000)) == one_by_one(scoring, beams)
}

test "tiles that share a place among the recent ones are kept apart" {
  far = recent_side * tile.side
  beams = [along_x(far + 5, true), along_x(5, true), along_x(far + 9, false)]
  expect by_stretches(Scoring {}, beams, 3) == one_by_one(Scoring {}, beams)
}

test "a summary has one update for each cell that was hit, and only the tiles that were reached" {
  var summary = Summary.new(Scoring {})
  for i in 0..1000 { summary.add(along_x(70 + i % 2, true)) }
  expect summary.finish().map(patch => (patch.key.x, patch.hits.size)) == [(0, 0), (1, 2)]
}
