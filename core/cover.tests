import random
import ../tests/plain
import ./beam { Beam, Point }
import ./wedge { Wedge }

test "each beam is listed once in each tile that it crosses, and in no other" (seed: u32) {
  var rng = random.new(seed), wedges = Wedges<lanes>.new(), expected = Set<(Int, Int, Int)>()
  from = Point { x: rng.below(side * 256), y: rng.below(side * 256) }
  (count, reach) = (1 + rng.below(lanes), each(100, 1500) * 256)
  for lane in 0..count {
    to = Point { x: rng.between(-reach, reach), y: rng.between(-reach, reach) }
    wedges.put(lane, Wedge.of_beam(Beam { from, to, has_echo: false }))
    for (x, y) in plain.cells_on_line((from.x, from.y), (to.x, to.y)) {
      expected.add((lane, x.floor_div(side), y.floor_div(side)))
    }
  }

  var found = List<(Int, Int, Int)>()
  each_tile(wedges, count, (key, members) => {
    tile.each_bit(members, lane => found.push((lane, key.x, key.y)))
  })

  expect found.sorted() == expected.keys().sorted()
}

test "a beam through the corner of a tile, or all but, is listed where it really passes" (
  seed: u32,
) {
  var rng = random.new(seed), wedges = Wedges<lanes>.new()
  (run, rise) = (2 * rng.between(-500, 500) + 1, 2 * rng.between(-500, 500) + 1)

  // The line from here meets the origin after half a step, which is exact unless it's turned.
  from = Point { x: -(run + 1) / 2, y: -(rise + 1) / 2 }
  to = Point { x: from.x + run * 200 + each(-1, 0, 1), y: from.y + rise * 200 }
  wedges.put(0, Wedge.of_beam(Beam { from, to, has_echo: false }))

  var found = Set<(Int, Int)>()
  home = tile.key_of(from.cell())
  each_tile(wedges, 1, (key, members) => {
    if members != 0 { found.add((home.x + key.x, home.y + key.y)) }
  })

  cells = plain.cells_on_line((from.x, from.y), (to.x, to.y))
  expect found == Set.of(cells.map(((x, y)) => (x.floor_div(side), y.floor_div(side))))
}
