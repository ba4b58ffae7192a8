// Lemmas for packed.stet, and the terms that only its proofs use.
part of packed

spec fn has_digit(cell: i8, lowest: i8, digit: Int) -> Bool {
  has_bit(u8.wrap(cell -% lowest), digit)
}

proof fn digits_add_up(packed: Packed, slot: Slot, cell: i8) {
  spec y = slot / side

  require every digit in 0..digits {
    has_bit(word_of(packed.kept[y], packed.starts[y], packed.words, digit), slot % side)
      == has_digit(cell, packed.lowest, digit)
  }

  claim packed.cell(slot) == cell

  prove every n in 0..digits + 1 {
    packed.height(y, slot % side, n) == u8.wrap(cell -% packed.lowest) % (1 << n)
  }
}

proof fn skips_left_out(packed: Packed, y: masks.Lane64, digit: Int, next: Int) {
  require 0 <= digit <= next <= digits, every k in digit..next { not has_bit(packed.kept[y], k) }
  decreases next - digit
  claim kept_below(packed.kept[y], next) == kept_below(packed.kept[y], digit)
  claim every x in 0..side { packed.height(y, x, next) == packed.height(y, x, digit) }
}
