// The floor is a grid of cells, which is stored in square tiles so that only the parts that beams
// reach take any memory.
import masks

// A cell's column and row. Cell (0, 0) has its lower left corner at the origin.
pub data Cell { x: Int, y: Int }

// The cells that touch this one by a side or a corner.
pub fn neighbors(cell: Cell) -> List<Cell> {
  offsets = [(-1, -1), (0, -1), (1, -1), (-1, 0), (1, 0), (-1, 1), (0, 1), (1, 1)]
  offsets.map(((dx, dy)) => Cell { x: cell.x + dx, y: cell.y + dy })
}

// A rectangle of cells, which includes both of these corners.
pub data Bounds { low: Cell, high: Cell }

// Returns the smallest rectangle that has the cell and all of `bounds`.
pub fn including(bounds: Bounds?, cell: Cell) -> Bounds {
  Bounds { low, high } = bounds else return Bounds { low: cell, high: cell }
  Bounds {
    low: Cell { x: min(low.x, cell.x), y: min(low.y, cell.y) },
    high: Cell { x: max(high.x, cell.x), y: max(high.y, cell.y) },
  }
}

pub const side_bits = 6
pub const side = 1 << side_bits
pub const area = side * side

// A tile's column and row.
pub data Key { x: Int, y: Int }

// A cell's position in its tile, counted row by row.
pub type Slot = Int where 0 <= it < area

pub inline fn key_of(cell: Cell) -> Key { Key { x: cell.x >> side_bits, y: cell.y >> side_bits } }

pub inline fn slot_of(cell: Cell) -> Slot { (cell.y & (side - 1)) * side + (cell.x & (side - 1)) }

pub inline fn Key.cell(self, slot: Slot) -> Cell {
  claim key_of(result) == self, slot_of(result) == slot

  Cell { x: @x * side + slot % side, y: @y * side + slot / side }
}

// A bit for each cell of a tile, with a number for each row.
pub type Bits = [u64; side]

pub inline fn has(bits: Bits, slot: Slot) -> Bool {
  claim result == has_bit(bits[slot / side], slot % side)

  (bits[slot / side] >> (slot % side)) & 1 != 0
}

// A set of a tile's cells, which also has a bit for each row that has any.
pub type Bitmap { pub readonly rows: Bits, pub readonly used_rows: u64 }
  claim every y in 0..side { has_bit(@used_rows, y) == (@rows[y] != 0) }

pub inline fn Bitmap.of(is_in: fn(Slot) -> Bool) -> Bitmap {
  claim every slot in 0..area { has(result.rows, slot) == is_in(slot) }

  var bitmap = Bitmap { rows: [0; side], used_rows: 0 }
  bitmap.update(u64.max_value(), is_in)
  bitmap
}

// Works out the given rows again.
pub inline fn Bitmap.update(edit self, rows: u64, is_in: fn(Slot) -> Bool) {
  claim every slot in 0..area {
    has(@rows, slot) == if has_bit(rows, slot / side) { is_in(slot) } else { has(old @rows, slot) }
  }

  var used = @used_rows & ~rows
  each_bit(rows, y => {
    invariant every k in 0..side {
      has_bit(used, k) == (@rows[k] != 0 and (k < y or not has_bit(rows, k)))
    }

    invariant every slot in 0..area {
      has(@rows, slot)
        == if has_bit(rows, slot / side) and slot / side < y {
          is_in(slot)
        } else {
          has(old @rows, slot)
        }
    }

    row = masks.bitmask_x64(x => is_in(y * side + x))
    @rows[y] = row
    used |= u64(row != 0) << y
  })

  @used_rows = used
}

// Visits the position of each bit that's set, lowest first. That's a plain Int, so that an
// invariant in `visit` can name it. There it's the next position, or 64 after the last.
pub inline fn each_bit(bits: u64, visit: fn(Int)) {
  var left = bits
  while left != 0 {
    invariant every k in 0..64 {
      has_bit(left, k) == (has_bit(bits, k) and k >= masks.first_set_bit(left))
    }

    visit(masks.first_set_bit(left))
    left = masks.clear_first_set_bit(left)
  }
}
