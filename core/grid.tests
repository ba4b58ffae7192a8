test "a map reads its cells' scores and states, on either side of the origin" {
  var cells = [score.unknown; tile.area]
  for i, value in [i8(-20), -19, 39, 40] { cells[tile.side + i] = value }
  map = new(0.5, Scoring {}, Map.of_pairs([
    (Key { x: -1, y: 0 }, Frozen.of(Packed.of(cells, -40))),
  ]))
  row = List.filled_by(6, i => Cell { x: i - 65, y: 1 })
  expect row.map(cell => map.score(cell)) == [none, -20, -19, 39, 40, none]
  expect row.map(cell => map.state(cell))
    == [:unknown, :free, :uncertain, :uncertain, :occupied, :unknown]
  expect map.bounds() == Bounds { low: Cell { x: -64, y: 1 }, high: Cell { x: -61, y: 1 } }
}

test "an empty map is unknown everywhere" (cell: Cell) {
  map = new(0.05, Scoring {}, Map())
  expect map.state(cell) == :unknown and map.bounds() is none
}

test "a position on a border is in the cell that starts there" {
  map = new(0.05, Scoring {}, Map())
  expect map.cell_at(0.15, -0.15) == Cell { x: 3, y: -3 }
  expect map.cell_at(0.149, -0.001) == Cell { x: 2, y: -1 }
  expect map.cell_at(F64.nan(), 0.0) is none
}
