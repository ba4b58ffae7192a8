import random
import ../tests/plain
import ./beam { Point }
import ./helpers { cells_in }
import ./tile { Bitmap, Cell }

const max_span = beam.max_length * beam.subcells + 1
const everywhere = tile.Bitmap.of(_ => true)

fn crossed(from: (Int, Int), to: (Int, Int), wanted: tile.Bitmap = everywhere) -> List<(Int, Int)> {
  (start, end) = (Point { x: from.0, y: from.1 }, Point { x: to.0, y: to.1 })
  wedge = Wedge.of_beam(Beam { from: start, to: end, has_echo: false })
  cells_in(wedge, start.cell(), wanted).map(cell => (cell.x, cell.y)).sorted()
}

fn matches_plain(from: (Int, Int), to: (Int, Int)) -> Bool {
  crossed(from, to) == plain.cells_on_line(from, to).sorted()
}

test "a beam crosses each cell that its line passes through" {
  expect crossed((128, 128), (900, 400)) == [(0, 0), (1, 0), (1, 1), (2, 1), (3, 1)]
  expect crossed((128, 128), (128, -300)) == [(0, -2), (0, -1), (0, 0)]
  expect crossed((128, 128), (128, 128)) == [(0, 0)]
}

test "a beam through a corner steps along x first" {
  expect crossed((191, 62), (320, 449)) == [(0, 0), (1, 0), (1, 1)]
  expect crossed((128, 128), (384, 384)) == [(0, 0), (1, 0), (1, 1)]
  expect crossed((128, 128), (-128, -128)) == [(-1, -1), (-1, 0), (0, 0)]
}

test "beams that start and end at the edges of cells and tiles match the plain version" {
  edges = [-16_385, -16_384, -257, -1, 0, 255, 256, 16_383, 16_384]
  from = (each(edges), each(edges))
  for x in edges {
    for y in edges { expect matches_plain(from, (x, y)) }
  }
}

test "any beam matches the plain version" (x: i32, y: i32, dx: i16, dy: i16) {
  expect matches_plain((x, y), (Int(x) + dx, Int(y) + dy))
}

test "the longest beams match the plain version" {
  spans = [-max_span, -max_span + 1, -1, 0, max_span / 3, max_span - 2, max_span]
  expect matches_plain((255, 0), (255 + each(spans), each(spans)))
}

test "long beams in any direction match the plain version" (seed: u32) {
  var rng = random.new(seed)
  from = (rng.below(256), rng.below(256))
  to = (from.0 + rng.between(-max_span, max_span), from.1 + rng.between(-max_span, max_span))
  expect matches_plain(from, to)
}

// A search found this one, which needs 37 bits of a cell to take the right side of a corner.
test "a long beam that only just misses a corner matches the plain version" {
  expect matches_plain((0, 0), (5_114_056, 5_112_355))
}

test "only the wanted cells are found" (dx: i16, dy: i16, step: u8) {
  is_wanted = List.filled_by(tile.area, slot => slot % (Int(step) * 7 + 1) == 0)
  expect crossed((0, 0), (dx, dy), tile.Bitmap.of(slot => is_wanted[slot]))
    == crossed((0, 0), (dx, dy)).filter(((x, y)) => is_wanted[tile.slot_of(Cell { x, y })])
}
