// The floor is a grid of cells, which is stored in square tiles so that only the parts that beams
// reach take any memory.

// A cell's column and row. Cell (0, 0) has its lower left corner at the origin.
pub data Cell { x: Int, y: Int }

// The cells that touch this one by a side or a corner.
pub fn neighbors(cell: Cell) -> List<Cell> {
  offsets = [(-1, -1), (0, -1), (1, -1), (-1, 0), (1, 0), (-1, 1), (0, 1), (1, 1)]
  offsets.map(((dx, dy)) => Cell { x: cell.x + dx, y: cell.y + dy })
}

// A rectangle of cells, which includes both of these corners.
pub data Bounds { low: Cell, high: Cell }

// Returns the smallest rectangle that has the cell and all of `bounds`.
pub fn including(bounds: Bounds?, cell: Cell) -> Bounds {
  Bounds { low, high } = bounds else return Bounds { low: cell, high: cell }
  Bounds {
    low: Cell { x: min(low.x, cell.x), y: min(low.y, cell.y) },
    high: Cell { x: max(high.x, cell.x), y: max(high.y, cell.y) },
  }
}

const side_bits = 6

pub const side = 1 << side_bits
pub const area = side * side

// A tile's column and row.
pub data Key { x: Int, y: Int }

// A cell's position in its tile, counted row by row.
pub type Slot = Int where 0 <= it < area

pub inline fn key_of(cell: Cell) -> Key { Key { x: cell.x >> side_bits, y: cell.y >> side_bits } }

pub inline fn slot_of(cell: Cell) -> Slot { (cell.y & (side - 1)) * side + (cell.x & (side - 1)) }

pub fn Key.cell(self, slot: Slot) -> Cell {
  Cell { x: @x * side + slot % side, y: @y * side + slot / side }
}
