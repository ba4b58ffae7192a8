// Counts the beams that cross each cell of a tile, a whole line of cells at a time.
import ./beam { Walk }
import ./tile { Slot, area, side }

// A cell's count is the sum of two: shallow beams are counted row by row, and steep ones column by
// column. Counts stop at 255, since that many misses take any score to the lowest.
pub type Misses { planes: [[u8; area]; 2] }

const by_row = 0
const by_column = 1

pub inline fn Misses.new() -> Misses { Misses { planes: [[0; area]; 2] } }

// Counts the beam's cells in this tile, and moves it on to its next one.
pub inline fn Misses.add(edit self, edit walk: Walk) {
  edit counts = @planes[if walk.is_steep { by_column } else { by_row }]
  ones = leading_ones[Int(walk.is_backward)]

  // This is the hot loop. A line of any length takes the same few vector instructions.
  walk.cross_tile((line, from, to) => {
    for k in 0..side {
      counts[line * side + k] = counts[line * side + k].saturating_add(ones[to][k] ^ ones[from][k])
    }
  })
}

// Returns a cell's count, and starts it again from 0.
pub inline fn Misses.reset(edit self, slot: Slot) -> u8 {
  in_column = replace(edit @planes[by_column][slot % side * side + slot / side], 0)
  replace(edit @planes[by_row][slot], 0).saturating_add(in_column)
}

// Returns every cell's count, row by row.
pub simd fn Misses.totals(self) -> [u8; area] {
  // Each interleaving rotates the 12 bits of a count's index by one, so six swap row and column.
  var counts = [u8(0); area], halfway = [u8(0); area]
  interleave_halves(@planes[by_column], edit halfway)
  interleave_halves(halfway, edit counts)
  for _ in 0..2 {
    interleave_halves(counts, edit halfway)
    interleave_halves(halfway, edit counts)
  }

  for slot in 0..area {
    counts[slot] = counts[slot].saturating_add(@planes[by_row][slot])
  }

  counts
}

inline fn interleave_halves(from: [u8; area], edit to: [u8; area]) {
  for i in 0..area / 2 {
    to[2 * i] = from[i]
    to[2 * i + 1] = from[area / 2 + i]
  }
}

// For a beam that goes forward and one that goes backward, the lines whose first n cells are 1.
const leading_ones = [lines_of_ones(false), lines_of_ones(true)]

fn lines_of_ones(is_backward: Bool) -> [[u8; side]; side + 1] {
  var lines = [[u8(0); side]; side + 1]
  for count in 0..=side {
    for k in 0..count {
      lines[count][if is_backward { side - 1 - k } else { k }] = 1
    }
  }

  lines
}
