// Keeps a tile's cells in as little as a twentieth of the memory.
//
// Most of a floor is at the lowest score, and the rest is often a multiple of a miss above it. So
// each row is kept as the binary digits of its cells' heights above the lowest, and a digit that's
// 0 all along the row is left out.
import masks
import cpu/simd512
import ./score { Scoring }
import ./tile { Slot, area, side }
import ./touch

part proofs/packed

const digits = 8

// `kept` has a bit for each of a row's digits that's in `words`, where they begin at its `starts`.
pub type Packed { pub readonly lowest: i8, kept: [u8; side], starts: [u16; side], words: List<u64> }

Packed is Equal

// The cell that's kept in a slot.
pub spec fn Packed.cell(self, slot: Slot) -> i8 {
  opaque
  i8.wrap(@lowest + @height(slot / side, slot % side, digits))
}

// Whether each cell is unknown or within its bounds.
pub spec fn Packed.is_valid(self, scoring: Scoring) -> Bool {
  @lowest == scoring.lowest and every slot in 0..area { touch.is_valid_cell(scoring, @cell(slot)) }
}

// The value of a cell's first few digits.
spec fn Packed.height(self, y: masks.Lane64, x: Int, count: Int) -> Int {
  if count <= 0 or count > digits { return 0 }
  digit = count - 1
  word = word_of(@kept[y], @starts[y], @words, digit)
  @height(y, x, digit) + if has_bit(word, x) { 1 << digit } else { 0 }
}

spec fn word_of(kept: u8, start: Int, words: [u64], digit: Int) -> u64 {
  if has_bit(kept, digit) { words.get(start + kept_below(kept, digit)) else 0 } else { 0 }
}

spec fn kept_below(kept: u8, digit: Int) -> Int {
  claim 0 <= result <= max(digit, 0)

  if digit <= 0 { 0 } else { kept_below(kept, digit - 1) + Int(has_bit(kept, digit - 1)) }
}

pub simd fn Packed.of(cells: [i8; area], lowest: i8) -> Packed {
  claim result.lowest == lowest
  claim every slot in 0..area { result.cell(slot) == cells[slot] }

  simd512.enable()
  var kept = [u8(0); side]
  var starts = [u16(0); side]
  var words = [u64(0); side * digits]
  var count: Size = 0
  for y in 0..side {
    invariant every row in 0..y {
      every digit in 0..digits {
        (if has_bit(kept[row], digit) { starts[row] + kept_below(kept[row], digit) < count })
          and every x in 0..side {
            has_bit(word_of(kept[row], starts[row], words, digit), x)
              == has_digit(cells[row * side + x], lowest, digit)
          }
      }
    }

    starts[y] = u16(count)
    var heights = [u8(0); side]
    for x in 0..side { heights[x] = u8.wrap(cells[y * side + x] -% lowest) }
    if masks.bitmask_x64(x => heights[x] != 0) == 0 { continue }

    spec before = words
    var found: u8 = 0
    for digit in 0..digits {
      invariant found < 1 << digit, count == starts[y] + kept_below(found, digit)
      invariant every i in 0..Int(starts[y]) { words[i] == before[i] }
      invariant every done in 0..digit {
        (if has_bit(found, done) { starts[y] + kept_below(found, done) < count })
          and every x in 0..side {
            has_bit(word_of(found, starts[y], words, done), x) == has_bit(heights[x], done)
          }
      }

      word = masks.bitmask_x64(x => heights[x] & (1 << digit) != 0)
      prove every x in 0..side { has_bit(word, x) == has_bit(heights[x], digit) }
      words[count] = word
      spec was = found
      (count, found) = (count + Int(word != 0), found | (u8(word != 0) << digit))
      prove every k in 0..digits {
        has_bit(found, k) == (has_bit(was, k) or (k == digit and word != 0))
      }

      prove every k in 0..digit + 1 { kept_below(found, k) == kept_below(was, k) }
    }

    kept[y] = found
  }

  packed = Packed { lowest, kept, starts, words: copy words[..count] }
  prove every slot in 0..area { packed.cell(slot) == cells[slot] } by {
    digits_add_up(packed, slot, cells[slot])
  }

  packed
}

pub simd fn Packed.unpack(self, edit cells: [i8; area]) {
  claim every slot in 0..area { cells[slot] == @cell(slot) }

  simd512.enable()
  for y in 0..side {
    var row = [@lowest; side], at = Int(@starts[y])
    spec var done = 0
    tile.each_bit(@kept[y], digit => {
      invariant 0 <= done <= min(digit, digits), every k in done..digit { not has_bit(@kept[y], k) }
      invariant at == @starts[y] + kept_below(@kept[y], done)
      invariant every x in 0..side { row[x] == i8.wrap(@lowest + @height(y, x, done)) }

      proof skips_left_out(self, y, done, digit)
      (word, step) = (@words[at], i8.wrap(u64(1) << digit))
      for x in 0..side {
        row[x] = if (word >> x) & 1 != 0 { row[x] +% step } else { row[x] }
      }

      at += 1
      spec done = digit + 1
    })

    proof skips_left_out(self, y, done, digits)
    for x in 0..side { cells[y * side + x] = row[x] }
  }
}

pub fn Packed.at(self, slot: Slot) -> i8 {
  claim result == @cell(slot)

  var cell = @lowest, at = Int(@starts[slot / side])
  spec y = slot / side
  spec var done = 0
  tile.each_bit(@kept[slot / side], digit => {
    invariant 0 <= done <= min(digit, digits), every k in done..digit { not has_bit(@kept[y], k) }
    invariant at == @starts[y] + kept_below(@kept[y], done)
    invariant cell == i8.wrap(@lowest + @height(y, slot % side, done))

    proof skips_left_out(self, y, done, digit)
    cell = cell +% i8.wrap(((@words[at] >> (slot % side)) & 1) <<% digit)
    at += 1
    spec done = digit + 1
  })

  proof skips_left_out(self, y, done, digits)
  cell
}

pub fn Packed.is_all_lowest(self) -> Bool {
  claim if result {
    every slot in 0..area { @cell(slot) == @lowest }
  }

  @words.is_empty()
}
