// Finds the cells that a beam crosses, in integers, so that every machine finds the same ones.
//
// A beam crosses every cell that its line passes through. Each step goes to a cell that shares a
// side with the last, so no beam slips through a diagonal wall. At an exact corner, it steps along
// x first.
import ./tile { Cell, Key, side }

const subcell_bits = 8

// Positions are measured in subcells, of which a cell has this many along each side.
pub const subcells = 1 << subcell_bits

// The longest beam, in cells. Beyond this, the fractions below would no longer be exact.
pub const max_length = 20_000

// The same in subcells, with one to spare for rounding the beam's ends.
const max_span = max_length * subcells + 1

// A fraction of a cell is a multiple of `1 / whole`. Fractions are rounded up, by so little that
// the error over a whole beam never reaches the next cell.
const fraction_bits = 37
const whole = 1 << fraction_bits

// The center of a subcell, which is never on the border between two cells.
pub data Point { x: Int, y: Int }

pub inline fn Point.cell(self) -> Cell { Cell { x: @x >> subcell_bits, y: @y >> subcell_bits } }

// If there's an echo, it came from the cell that `to` is in.
pub data Beam { from: Point, to: Point, has_echo: Bool }

// A test for the cells on a beam's line, if it went on forever. The cell that's x columns and y
// rows from the beam's first is on it if `0 <= offset + per_row * y - per_column * x < width`.
pub data Line { offset: Int, per_row: Int, per_column: Int, width: Int }

// The line is in a cell if it passes between two opposite corners, which a cross product tells.
pub inline fn Beam.line(self) -> Line {
  (dx, dy) = (@to.x - @from.x, @to.y - @from.y)
  per_row = if dy < 0 { -dx.abs() } else { dx.abs() }
  per_column = if dx < 0 { -dy.abs() } else { dy.abs() }
  width = max(dx.abs() + dy.abs(), 1)
  middle = per_row * to_middle(@from.y) - per_column * to_middle(@from.x)
  Line { offset: (subcells * width + middle) >> (subcell_bits + 1), per_row, per_column, width }
}

// The half subcells from the center of a subcell to that of its cell.
pub inline fn to_middle(at: Int) -> Int { subcells - 1 - 2 * (at & (subcells - 1)) }

// A position in a tile along one axis.
pub type Offset = Int where 0 <= it < side

// A beam's way through the tiles. The cell that echoed isn't part of it.
//
// It's taken a line of cells at a time. The lines are rows, or columns if the beam is steep, so
// that there are as few as possible. Lines, and the cells in them, are counted in the direction
// that the beam moves, which makes every direction alike.
pub type Walk {
  pub readonly is_steep: Bool,
  // Whether it moves along its lines toward lower columns, or rows if it's steep.
  pub readonly is_backward: Bool,
  pub readonly is_done: Bool = false,
  // The tile that it's in, and the steps to the next tile along the lines and across them.
  pub readonly key: Key,
  along: Key,
  across: Key,
  // Its line and cell in that tile. `line ^ flip` is the line's row or column.
  line: Offset,
  flip: Offset,
  cell: Offset,
  // Where it leaves this line, and how much further along it leaves each later one, as fractions.
  exit: Int where it >= 0,
  stride: Int where 0 <= it < 1 << 61,
  // Its last line, and the cell after its last one. They may be far outside the tile.
  last_line: Int,
  end: Int,
}

pub inline fn Walk.new(beam: Beam) -> Walk {
  (x, y) = (Travel.new(beam.from.x, beam.to.x), Travel.new(beam.from.y, beam.to.y))
  is_steep = y.distance > x.distance
  along = if is_steep { y } else { x }
  across = if is_steep { x } else { y }

  // It leaves its kth line after `(head_start + k * along.distance) / across.distance` steps along
  // the lines. Subtracting 1 for a steep beam is what sends it along x at a corner.
  lead = across.gap * along.distance + (2 * subcells - along.gap) * across.distance
  head_start = (lead - Int(is_steep)) / (2 * subcells)
  divisor = max(across.distance, 1)  // A beam along an axis never leaves its first line.
  Walk {
    is_steep,
    is_backward: along.sign < 0,
    key: tile.key_of(beam.from.cell()),
    along: if is_steep { Key { x: 0, y: y.sign } } else { Key { x: x.sign, y: 0 } },
    across: if is_steep { Key { x: x.sign, y: 0 } } else { Key { x: 0, y: y.sign } },
    line: across.first,
    flip: if across.sign < 0 { side - 1 } else { 0 },
    cell: along.first,
    exit: along.first * whole + (head_start * whole + divisor - 1) / divisor,
    stride: (along.distance * whole + divisor - 1) / divisor,
    last_line: across.last,
    end: along.last + Int(not beam.has_echo),
  }
}

// Visits the cells that the beam crosses in this tile, and moves on to the next. Each call of
// `visit` gets a row or column, and the cells `from..to` in it.
pub inline fn Walk.cross_tile(edit self, visit: fn(Offset, Offset, Int)) {
  var line = Int(@line), cell: Offset = @cell, exit = Int(@exit)
  limit = min(@last_line, side)
  while line < limit and exit < side * whole {
    last = exit >> fraction_bits
    visit(line ^ @flip, cell, last + 1)
    (line, cell, exit) = (line + 1, last, exit + @stride)
  }

  if line == side {
    @key = Key { x: @key.x + @across.x, y: @key.y + @across.y }
    (@line, @cell, @exit, @last_line) = (0, cell, exit, @last_line - side)
    return
  }

  @is_done = line == @last_line and @end <= side
  visit(line ^ @flip, cell, if @is_done { @end } else { side })
  @key = Key { x: @key.x + @along.x, y: @key.y + @along.y }

  // On its last line `exit` isn't used, and may be anywhere.
  (@line, @cell, @exit, @end) = (line, 0, max(exit - side * whole, 0), @end - side)
}

// A beam's movement along one axis, mirrored if need be so that it goes forward.
data Travel {
  sign: Int,
  distance: Int where 0 <= it <= max_span,
  // The half subcells from its start to the first border between cells.
  gap: Int where 0 < it < 2 * subcells,
  // Its first and last cells, counted from the start of the first one's tile.
  first: Offset,
  last: Int,
}

inline fn Travel.new(from: Int, to: Int) -> Travel {
  mirror = if to < from { -1 } else { 0 }
  distance = (to ^ mirror) - (from ^ mirror)
  start = (from ^ mirror) & (side * subcells - 1)
  Travel {
    sign: mirror | 1,
    distance,
    gap: 2 * (subcells - start % subcells) - 1,
    first: start / subcells,
    last: (start + distance) / subcells,
  }
}
