import random
import ../tests/plain
import ./beam { Beam, Point }
import ./wedge { Wedge }

test "each beam is listed once in each tile that it crosses, and in no other" (seed: u32) {
  var rng = random.new(seed), wedges = Wedges<lanes>.new(), expected = Set<(Int, Int, Int)>()
  from = Point { x: rng.below(side * 256), y: rng.below(side * 256) }
  (count, reach) = (1 + rng.below(lanes), each(100, 1500) * 256)
  for lane in 0..count {
    to = Point { x: rng.between(-reach, reach), y: rng.between(-reach, reach) }
    wedges.put(lane, Wedge.of_beam(Beam { from, to, has_echo: false }))
    for (x, y) in plain.cells_on_line((from.x, from.y), (to.x, to.y)) {
      expected.add((lane, x.floor_div(side), y.floor_div(side)))
    }
  }

  var found = List<(Int, Int, Int)>()
  each_tile(wedges, count, (key, members) => {
    tile.each_bit(members, lane => found.push((lane, key.x, key.y)))
  })

  expect found.sorted() == expected.keys().sorted()
}
