// The slow and obvious version of the package, written from SPEC.md and README.md. Tests compare
// the real one with it, so it must never call any of that one's code.
import ../core/score { Scoring }

// Lists the cells that a line passes through, given its ends in 256ths of a cell. It always
// crosses whichever border comes next, and a vertical one if both come at once.
pub fn cells_on_line(from: (Int, Int), to: (Int, Int)) -> List<(Int, Int)> {
  (dx, dy) = (to.0 - from.0, to.1 - from.1)
  var x = from.0.floor_div(256), y = from.1.floor_div(256)
  var cells: List<(Int, Int)> = [(x, y)]
  while (x, y) != (to.0.floor_div(256), to.1.floor_div(256)) {
    x_border = if dx < 0 { x } else { x + 1 }
    y_border = if dy < 0 { y } else { y + 1 }

    // The line starts at the center of a 256th, so these distances are in 512ths.
    x_distance = (x_border * 512 - (from.0 * 2 + 1)).abs()
    y_distance = (y_border * 512 - (from.1 * 2 + 1)).abs()
    if x_distance * dy.abs() <= y_distance * dx.abs() { x += dx.sign() } else { y += dy.sign() }
    cells.push((x, y))
  }

  cells
}

// The score of each cell that a beam has reached.
pub data Grid { scoring: Scoring, scores: Map<(Int, Int), Int> = Map() }

pub fn Grid.add_beam(edit self, from: (Int, Int), to: (Int, Int), has_echo: Bool) {
  cells = cells_on_line(from, to)
  for i, cell in cells {
    step = if has_echo and i == cells.size - 1 { Int(@scoring.hit) } else { -Int(@scoring.miss) }
    edit score = @scores.get_or_insert(cell, 0)
    score = (score + step).clamp(@scoring.lowest, @scoring.highest)
  }
}
