// A beam's ends are integers, so that every machine finds the same cells between them.
//
// A beam crosses every cell that its line passes through. Each step goes to a cell that shares a
// side with the last, so no beam slips through a diagonal wall. At an exact corner, it steps along
// x first.
import ./tile { Cell }

pub const subcell_bits = 8

// Positions are measured in subcells, of which a cell has this many along each side.
pub const subcells = 1 << subcell_bits

// The longest beam, in cells. The arithmetic on beams is only known to be exact up to this.
pub const max_length = 20_000

// The center of a subcell, which is never on the border between two cells.
pub data Point { x: Int, y: Int }

pub inline fn Point.cell(self) -> Cell { Cell { x: @x >> subcell_bits, y: @y >> subcell_bits } }

// If there's an echo, it came from the cell that `to` is in.
pub data Beam { from: Point, to: Point, has_echo: Bool }
