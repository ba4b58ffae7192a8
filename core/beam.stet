// Finds the cells that a beam crosses, in integers, so that every machine finds the same ones.
//
// A beam crosses every cell that its line passes through. Each step goes to a cell that shares a
// side with the last, so no beam slips through a diagonal wall. At an exact corner, it steps along
// x first.
import ./tile { Cell, Key, Slot }

const subcell_bits = 8

// Positions are measured in subcells, of which a cell has this many along each side.
pub const subcells = 1 << subcell_bits

// The longest beam, in cells. Beyond this, the fractions below would no longer be exact.
pub const max_length = 20_000

// The same in subcells, with one to spare for rounding the beam's ends.
const max_span = max_length * subcells + 1

// A fraction of a row is a multiple of `1 / whole`. Fractions are rounded up, by so little that
// the error over a whole beam never reaches the next row.
const fraction_bits = 39
const whole = 1 << fraction_bits

// The center of a subcell, which is never on the border between two cells.
pub data Point { x: Int, y: Int }

pub inline fn Point.cell(self) -> Cell { Cell { x: @x >> subcell_bits, y: @y >> subcell_bits } }

// If there's an echo, it came from the cell that `to` is in.
pub data Beam { from: Point, to: Point, has_echo: Bool }

// Some consecutive cells of a beam, all in one tile. Of its first k steps,
// `(fraction + k * slope) / whole` are along y, and the rest are along x.
pub type Run { first: Slot, size: Int, x_step: Int, y_step: Int, fraction: Int, slope: Int }

// This is the hot loop. No pass waits for the one before it, and none has a branch.
pub inline fn Run.each_slot(self, visit: fn(Slot)) {
  turn = @y_step - @x_step
  var straight = Int(@first), rise = @fraction
  for _ in 0..@size {
    // A run stays in its tile, so the mask and the wrapping only spare the loop its guards.
    visit((straight +% (rise >> fraction_bits) *% turn) & (tile.area - 1))
    straight = straight +% @x_step
    rise = rise +% @slope
  }
}

// Visits the cells that the beam crosses, in order, a tile at a time. The cell that echoed isn't
// one of them.
pub inline fn Beam.each_run(self, visit: fn(Key, Run)) {
  require (@to.x - @from.x).abs() <= max_span, (@to.y - @from.y).abs() <= max_span

  (start, end) = (@from.cell(), @to.cell())
  (width, height) = (Int((@to.x - @from.x).abs()), Int((@to.y - @from.y).abs()))
  x_sign = if @to.x < @from.x { -1 } else { 1 }
  y_sign = if @to.y < @from.y { -1 } else { 1 }

  // Of the first k steps, exactly `(head_start + k * height) / length` are along y.
  length = max(width + height, 1)
  x_gap = 2 * room(@from.x, x_sign, subcells) - 1  // These are in half subcells.
  y_gap = 2 * room(@from.y, y_sign, subcells) - 1
  head_start = (x_gap * height + (2 * subcells - y_gap) * width - 1) / (2 * subcells)
  slope = (height * whole + length - 1) / length

  var fraction = (head_start * whole + length - 1) / length, cell = start
  var left = (end.x - start.x) * x_sign + (end.y - start.y) * y_sign + Int(not @has_echo)
  while left > 0 {
    decreases left

    // Count the steps until it leaves the tile by each side. For a beam along an axis, `max`
    // may end a run early, which does no harm.
    columns = room(cell.x, x_sign, tile.side)
    rows = room(cell.y, y_sign, tile.side)
    until_x = ((columns - 1) * whole + fraction) / max(whole - slope, 1) + 1
    until_y = (rows * whole - fraction - 1) / max(slope, 1) + 1
    size = min(left, min(until_x, until_y))
    visit(tile.key_of(cell), Run {
      first: tile.slot_of(cell),
      size,
      x_step: x_sign,
      y_step: y_sign * tile.side,
      fraction,
      slope,
    })

    rise = fraction + size * slope
    y_steps = rise >> fraction_bits
    cell = Cell { x: cell.x + (size - y_steps) * x_sign, y: cell.y + y_steps * y_sign }
    fraction = rise & (whole - 1)
    left -= size
  }
}

// Counts the positions from `at` to the end of its block, going in the direction of `sign`.
inline fn room(at: Int, sign: Int, block: Int) -> Int {
  offset = at & (block - 1)
  if sign > 0 { block - offset } else { offset + 1 }
}
