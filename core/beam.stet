// A beam's ends are integers, so that every machine finds the same cells between them.
//
// A beam crosses every cell that its line passes through. Each step goes to a cell that shares a
// side with the last, so no beam slips through a diagonal wall. At an exact corner, it steps along
// x first.
import ./tile { Cell, Key, Slot, side }
import ./touch { Touch }

pub const subcell_bits = 8

// Positions are measured in subcells, of which a cell has this many along each side.
pub const subcells = 1 << subcell_bits

// The longest beam, in cells. The arithmetic on beams is only known to be exact up to this.
pub const max_length = 20_000

// The center of a subcell, which is never on the border between two cells.
pub data Point { x: Int, y: Int }

pub inline fn Point.cell(self) -> Cell { Cell { x: @x >> subcell_bits, y: @y >> subcell_bits } }

// If there's an echo, it came from the cell that `to` is in.
pub data Beam { from: Point, to: Point, has_echo: Bool }

// The furthest that a beam goes along an axis, in subcells, with room for rounding.
pub const max_span = (max_length + 1) * subcells

// A beam in a mirror that sends it up and to the right, from a subcell of the cell (0, 0).
pub spec data Line { x: Int, y: Int, run: Int, rise: Int }

pub spec fn Beam.line(self) -> Line {
  (x, y) = (@from.x & (subcells - 1), @from.y & (subcells - 1))
  Line {
    x: if @to.x < @from.x { subcells - 1 - x } else { x },
    y: if @to.y < @from.y { subcells - 1 - y } else { y },
    run: (@to.x - @from.x).abs(),
    rise: (@to.y - @from.y).abs(),
  }
}

// How far a cell's lower left corner is above the line, by a cross product in half subcells.
pub spec fn Line.under(self, column: Int, row: Int) -> Int {
  @run * (2 * subcells * row - 2 * @y - 1) - @rise * (2 * subcells * column - 2 * @x - 1)
}

// The line passes above a cell's lower right corner, and not above its upper left one. That's what
// sends it along x first at an exact corner.
pub spec fn Line.crosses(self, column: Int, row: Int) -> Bool {
  0 <= column <= (@x + @run) >> subcell_bits
    and 0 <= row <= (@y + @rise) >> subcell_bits
    and (@run + @rise == 0 or (@under(column + 1, row) < 0 and @under(column, row + 1) >= 0))
}

// Whether a beam crosses or ends in a cell, which is counted from the laser's.
pub spec fn Beam.crosses(self, column: Int, row: Int) -> Bool {
  @line().crosses(
    if @to.x < @from.x { -column } else { column },
    if @to.y < @from.y { -row } else { row },
  )
}

// The same for a cell of a tile.
pub spec fn Beam.crosses_in(self, key: Key, slot: Slot) -> Bool {
  @crosses(key.x * side + slot % side - @from.cell().x, key.y * side + slot / side - @from.cell().y)
}

// What a beam does to a cell of a tile. It only hits the one that it ends in, and only if it
// echoed.
pub spec fn Beam.touches(self, key: Key, slot: Slot) -> [Touch] {
  if not @crosses_in(key, slot) { return [] }
  is_end = tile.key_of(@to.cell()) == key and tile.slot_of(@to.cell()) == slot
  [if is_end and @has_echo { Touch.hit } else { Touch.miss }]
}

// Whether a beam is no longer than a scan's can be.
pub spec fn Beam.is_in_range(self) -> Bool { is_span(@to.x - @from.x) and is_span(@to.y - @from.y) }

// An F32 holds any such number exactly. The prover doesn't know that, so wedge.tests tries them
// all.
pub spec fn is_span(n: Int) -> Bool {
  -max_span <= n <= max_span and F64(F32(n).abs()) == F64(n.abs())
}
