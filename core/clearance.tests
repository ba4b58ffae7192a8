import arrays
import ./score { Scoring }

// A column or a row from the corner of the middle tile, out to just beyond the widest clearance.
type Near = Int where -widest - 1 <= it <= side + widest

test "a cell is clear exactly when no obstacle is within the clearance, in any of the tiles" (
  obstacles: List<(Near, Near)>,
  clearance: Clearance,
) {
  var cells = [[i8(-40); area]; 9]
  for (x, y) in obstacles {
    cells[(y + side) / side * 3 + (x + side) / side][(y + side) % side * side + (x + side) % side] =
      0
  }

  tiles = arrays.map(cells, each => States.of(Scoring {}, each))
  clear = clear_cells(arrays.map([0, 1, 2, 3, 4, 5, 6, 7, 8], i => tiles[i]), clearance)
  for slot in 0..area {
    expect has(clear, slot) == obstacles.all(
      ((x, y)) => max((x - slot % side).abs(), (y - slot / side).abs()) > clearance
    )
  }
}
