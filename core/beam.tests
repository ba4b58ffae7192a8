import random
import ../tests/plain

fn crossed(from: (Int, Int), to: (Int, Int), has_echo: Bool = false) -> List<(Int, Int)> {
  var cells = List<(Int, Int)>()
  beam = Beam { from: Point { x: from.0, y: from.1 }, to: Point { x: to.0, y: to.1 }, has_echo }
  var walk = Walk.new(beam)
  while not walk.is_done {
    (corner, is_steep, is_backward) = (walk.key.cell(0), walk.is_steep, walk.is_backward)
    walk.cross_tile((line, first, end) => {
      for k in first..end {
        at = if is_backward { side - 1 - k } else { k }
        (x, y) = if is_steep { (Int(line), at) } else { (at, Int(line)) }
        cells.push((corner.x + x, corner.y + y))
      }
    })
  }

  cells
}

test "a beam crosses each cell that its line passes through" {
  expect crossed((128, 128), (900, 400)) == [(0, 0), (1, 0), (1, 1), (2, 1), (3, 1)]
  expect crossed((128, 128), (128, -300)) == [(0, 0), (0, -1), (0, -2)]
}

test "the cell that echoed isn't crossed" {
  expect crossed((128, 128), (600, 128), has_echo: true) == [(0, 0), (1, 0)]
  expect crossed((128, 128), (128, 128), has_echo: true).is_empty()
  expect crossed((128, 128), (128, 128)) == [(0, 0)]
}

test "a beam through a corner steps along x first" {
  expect crossed((191, 62), (320, 449)) == [(0, 0), (1, 0), (1, 1)]
  expect crossed((128, 128), (384, 384)) == [(0, 0), (1, 0), (1, 1)]
  expect crossed((128, 128), (-128, -128)) == [(0, 0), (-1, 0), (-1, -1)]
}

test "beams that start and end at the edges of cells and tiles match the plain version" {
  edges = [-16_385, -16_384, -257, -1, 0, 255, 256, 16_383, 16_384]
  from = (each(edges), each(edges))
  for x in edges {
    for y in edges {
      expect crossed(from, (x, y)) == plain.cells_on_line(from, (x, y))
    }
  }
}

test "any beam matches the plain version" (x: i32, y: i32, dx: i16, dy: i16) {
  from = (Int(x), Int(y))
  to = (from.0 + dx, from.1 + dy)
  expect crossed(from, to) == plain.cells_on_line(from, to)
}

test "the longest beams match the plain version" {
  spans = [-max_span, -max_span + 1, -1, 0, max_span / 3, max_span - 2, max_span]
  to = (255 + each(spans), each(spans))
  expect crossed((255, 0), to) == plain.cells_on_line((255, 0), to)
}

test "long beams in any direction match the plain version" (seed: u32) {
  var rng = random.new(seed)
  from = (rng.below(256), rng.below(256))
  to = (from.0 + rng.between(-max_span, max_span), from.1 + rng.between(-max_span, max_span))
  expect crossed(from, to) == plain.cells_on_line(from, to)
}

// A search found this one. With one bit less in the fractions, it takes the wrong side of a corner.
test "a long beam that only just misses a corner matches the plain version" {
  to = (5_114_056, 5_112_355)
  expect crossed((0, 0), to) == plain.cells_on_line((0, 0), to)
}
