test "a cell is free or occupied from its threshold on, and an unknown one is neither" {
  var cells = [score.unknown; area]
  for x, cell in [-40, -20, -19, 0, 39, 40, 100] { cells[side + x] = i8(cell) }
  found = States.of(Scoring {}, cells)
  expect found.free[..3] == [0, 0b0000011, 0]
  expect found.occupied[..3] == [0, 0b1100000, 0]
}
