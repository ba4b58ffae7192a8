import random
import ../tests/mappers { pairs_of }
import ../tests/plain
import ./beam { Point, max_span }
import ./helpers { cells_in, everywhere }
import ./tile { Bitmap, Cell }

fn crossed(from: (Int, Int), to: (Int, Int), wanted: Bitmap = everywhere) -> List<(Int, Int)> {
  (start, end) = (Point { x: from.0, y: from.1 }, Point { x: to.0, y: to.1 })
  wedge = Wedge.of_beam(Beam { from: start, to: end, has_echo: false })
  pairs_of(cells_in(wedge, start.cell(), wanted)).sorted()
}

fn matches_plain(from: (Int, Int), to: (Int, Int)) -> Bool {
  crossed(from, to) == plain.cells_on_line(from, to).sorted()
}

test "a beam crosses each cell that its line passes through" {
  expect crossed((128, 128), (900, 400)) == [(0, 0), (1, 0), (1, 1), (2, 1), (3, 1)]
  expect crossed((128, 128), (128, -300)) == [(0, -2), (0, -1), (0, 0)]
  expect crossed((128, 128), (128, 128)) == [(0, 0)]
}

test "a beam through a corner steps along x first" {
  expect crossed((191, 62), (320, 449)) == [(0, 0), (1, 0), (1, 1)]
  expect crossed((128, 128), (384, 384)) == [(0, 0), (1, 0), (1, 1)]
  expect crossed((128, 128), (-128, -128)) == [(-1, -1), (-1, 0), (0, 0)]
}

test "beams that start and end at the edges of cells and tiles match the plain version" {
  edges = [-16_385, -16_384, -257, -1, 0, 255, 256, 16_383, 16_384]
  from = (each(edges), each(edges))
  for x in edges {
    for y in edges { expect matches_plain(from, (x, y)) }
  }
}

test "any beam matches the plain version" (x: i32, y: i32, dx: i16, dy: i16) {
  expect matches_plain((x, y), (Int(x) + dx, Int(y) + dy))
}

test "the longest beams match the plain version" {
  spans = [-max_span, -max_span + 1, -1, 0, max_span / 3, max_span - 2, max_span]
  expect matches_plain((255, 0), (255 + each(spans), each(spans)))
}

test "long beams in any direction match the plain version" (seed: u32) {
  var rng = random.new(seed)
  from = (rng.below(256), rng.below(256))
  to = (from.0 + rng.between(-max_span, max_span), from.1 + rng.between(-max_span, max_span))
  expect matches_plain(from, to)
}

// A search found this one, which needs 37 bits of a cell to take the right side of a corner.
test "a long beam that only just misses a corner matches the plain version" {
  expect matches_plain((0, 0), (5_114_056, 5_112_355))
}

test "only the wanted cells are found" (dx: i16, dy: i16, step: u8) {
  is_wanted = List.filled_by(tile.area, slot => slot % (Int(step) * 7 + 1) == 0)
  expect crossed((0, 0), (dx, dy), Bitmap.of(slot => is_wanted[slot]))
    == crossed((0, 0), (dx, dy)).filter(((x, y)) => is_wanted[tile.slot_of(Cell { x, y })])
}

// The proofs about wedges rest on this, as `beam.is_span`.
test "an F32 holds every run and rise exactly" {
  set_time_limit(120s)
  var wrong = 0
  for n in -max_span..=max_span { wrong += Int(F64(F32(n).abs()) != F64(n.abs())) }
  expect wrong == 0
}

// A fan's own beams are its edges, so one that passes exactly through corners leaves no room for a
// slope to be rounded the wrong way.
test "a fan's wedge has the cells of a beam that passes through corners" (seed: u32) {
  var rng = random.new(seed)
  (run, rise) = (2 * rng.below(64) + 1, 2 * rng.below(64) + 1)
  (right, up) = (1 - 2 * rng.below(2), 1 - 2 * rng.below(2))
  from = Point { x: -(right * run + 1) / 2, y: -(up * rise + 1) / 2 }
  to = Point { x: from.x + right * run * 300, y: from.y + up * rise * 300 }
  slope = slope_of(i32(to.x - from.x), i32(to.y - from.y))
  (columns, rows) = (to.cell().x - from.cell().x, to.cell().y - from.cell().y)
  ray = Beam { from, to, has_echo: false }
  wedge = Wedge.around(ray, (slope, slope), i16(columns.abs()), i16(rows.abs()))
  expect Set.of(pairs_of(cells_in(wedge, from.cell())))
    .has_all(Set.of(plain.cells_on_line((from.x, from.y), (to.x, to.y))))
}
