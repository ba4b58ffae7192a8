import ./beam { Beam, Point }

fn add_beam(edit misses: Misses, from: (Int, Int), to: (Int, Int)) {
  var walk = Walk.new(Beam {
    from: Point { x: from.0 * beam.subcells, y: from.1 * beam.subcells },
    to: Point { x: to.0 * beam.subcells, y: to.1 * beam.subcells },
    has_echo: false,
  })

  misses.add(edit walk)
}

test "a cell's count has both its shallow and its steep beams, up to 255" {
  count = each(1, 127, 128, 300)
  var misses = Misses.new()
  for _ in 0..count {
    add_beam(edit misses, (9, 2), (0, 2))
    add_beam(edit misses, (5, 0), (5, 9))
  }

  crossing = 2 * side + 5
  expect misses.totals()[crossing] == min(2 * count, 255)
  expect misses.reset(crossing) == min(2 * count, 255)
  expect misses.totals()[crossing] == 0
  expect misses.totals().count(total => total == min(count, 255)) == 18
}
