import ./score { Scoring }

// A column or a row from the corner of the middle tile, out to just beyond the widest clearance.
type Near = Int where -widest - 1 <= it <= side + widest

test "a cell is clear exactly when no obstacle is within the clearance, in any of the tiles" (
  obstacles: List<(Near, Near)>,
  clearance: Clearance,
) {
  var cells = [[i8(-40); area]; 9]
  for (x, y) in obstacles {
    cells[(y + side) / side * 3 + (x + side) / side][(y + side) % side * side + (x + side) % side] =
      0
  }

  tiles = cells.map(each => States.of(Scoring {}, each))
  var around: Around = [states.none_known; 9]
  for i in 0..9 { around[i] = tiles[i] }
  clear = clear_cells(around, clearance)
  for slot in 0..area {
    expect has(clear, slot) == obstacles.all(
      ((x, y)) => max((x - slot % side).abs(), (y - slot / side).abs()) > clearance
    )
  }
}
