// Finds the cells that a beam crosses, in integers, so that every machine finds the same ones.
//
// A beam crosses every cell that its line passes through. Each step goes to a cell that shares a
// side with the last, so no beam slips through a diagonal wall. At an exact corner, it steps along
// x first.
import ./tile { Cell }

pub const subcell_bits = 8

// Positions are measured in subcells, of which a cell has this many along each side.
pub const subcells = 1 << subcell_bits

// The longest beam, in cells. The arithmetic on beams is only known to be exact up to this.
pub const max_length = 20_000

// The center of a subcell, which is never on the border between two cells.
pub data Point { x: Int, y: Int }

pub inline fn Point.cell(self) -> Cell { Cell { x: @x >> subcell_bits, y: @y >> subcell_bits } }

// If there's an echo, it came from the cell that `to` is in.
pub data Beam { from: Point, to: Point, has_echo: Bool }

// A test for the cells on a beam's line, if it went on forever. The cell that's x columns and y
// rows from the beam's first is on it if `0 <= offset + per_row * y - per_column * x < width`.
pub data Line { offset: Int, per_row: Int, per_column: Int, width: Int }

// The line is in a cell if it passes between two opposite corners, which a cross product tells.
pub inline fn Beam.line(self) -> Line {
  (dx, dy) = (@to.x - @from.x, @to.y - @from.y)
  per_row = if dy < 0 { -dx.abs() } else { dx.abs() }
  per_column = if dx < 0 { -dy.abs() } else { dy.abs() }
  width = max(dx.abs() + dy.abs(), 1)
  middle = per_row * to_middle(@from.y) - per_column * to_middle(@from.x)
  Line { offset: (subcells * width + middle) >> (subcell_bits + 1), per_row, per_column, width }
}

// The half subcells from the center of a subcell to that of its cell.
pub inline fn to_middle(at: Int) -> Int { subcells - 1 - 2 * (at & (subcells - 1)) }
