test "any cells can be read back, one at a time or all at once" (
  lowest: i8,
  others: List<(u16, i8)>,
) {
  var cells = [each(lowest, i8.min_value()); area], unpacked = [i8(0); area]
  for (slot, cell) in others { cells[slot % area] = cell }
  packed = Packed.of(cells, lowest)
  packed.unpack(edit unpacked)
  expect unpacked == cells
  expect others.all(((slot, _)) => packed.at(slot % area) == cells[slot % area])
  expect packed.is_all_lowest() == cells.all(cell => cell == lowest)
}

test "a tile that needs every digit is kept whole" {
  var cells = [i8(0); area]
  for slot in 0..area { cells[slot] = i8.wrap(slot * 37) }
  packed = Packed.of(cells, -40)
  expect packed.words.size == side * digits
  for slot, cell in cells { expect packed.at(slot) == cell }
}
