// Keeps a tile's cells in as little as a twentieth of the memory.
//
// Most of a floor is at the lowest score, and the rest is often a multiple of a miss above it. So
// each row is kept as the binary digits of its cells' heights above the lowest, and a digit that's
// 0 all along the row is left out.
import masks
import cpu/simd512
import ./tile { Slot, area, side }

const digits = 8

// `kept` has a bit for each of a row's digits that's in `words`, where they begin at its `starts`.
pub type Packed { lowest: i8, kept: [u8; side], starts: [u16; side], words: List<u64> }

Packed is Equal

pub simd fn Packed.of(cells: [i8; area], lowest: i8) -> Packed {
  simd512.enable()
  var kept = [u8(0); side]
  var starts = [u16(0); side]
  var words = [u64(0); side * digits]
  var count: Size = 0
  for y in 0..side {
    starts[y] = u16(count)
    var heights = [u8(0); side]
    for x in 0..side { heights[x] = u8.wrap(cells[y * side + x] -% lowest) }
    if masks.bitmask_x64(x => heights[x] != 0) == 0 { continue }

    var found: u8 = 0
    for digit in 0..digits {
      word = masks.bitmask_x64(x => heights[x] & (1 << digit) != 0)
      words[count] = word
      (count, found) = (count + Int(word != 0), found | (u8(word != 0) << digit))
    }

    kept[y] = found
  }

  Packed { lowest, kept, starts, words: copy words[..count] }
}

pub simd fn Packed.unpack(self, edit cells: [i8; area]) {
  simd512.enable()
  for y in 0..side {
    var row = [@lowest; side], at = Int(@starts[y])
    tile.each_bit(@kept[y], digit => {
      (word, step) = (@words[at], i8.wrap(u64(1) << digit))
      for x in 0..side {
        row[x] = if (word >> x) & 1 != 0 { row[x] +% step } else { row[x] }
      }

      at += 1
    })

    for x in 0..side { cells[y * side + x] = row[x] }
  }
}

pub fn Packed.at(self, slot: Slot) -> i8 {
  var cell = @lowest, at = Int(@starts[slot / side])
  tile.each_bit(@kept[slot / side], digit => {
    cell = cell +% i8.wrap(((@words[at] >> (slot % side)) & 1) <<% digit)
    at += 1
  })

  cell
}

pub fn Packed.is_all_lowest(self) -> Bool { @words.is_empty() }
