// Reads a picture whose digits are counts of changes. Its first line is row 0.
fn changes_in(rows: [Str]) -> Map<Cell, Int> {
  var changes = Map<Cell, Int>()
  for y, row in reverse rows {
    for x, byte in row.bytes {
      if byte.to_digit(10) is some(count) { changes[Cell { x, y }] = Int(count) }
    }
  }

  changes
}

test "cells that touch are one place, and the largest is first" {
  places = group(changes_in(["9..3.3", "...353", "7.4..."]))
  expect places.map(place => (place.cells.size, place.changes)) == [(6, 5), (1, 9), (1, 7)]
  expect places[0].bounds == Bounds { low: Cell { x: 2, y: 0 }, high: Cell { x: 5, y: 2 } }
  expect places[0].cells.map(row_order) == [(0, 3), (0, 5), (1, 3), (1, 4), (1, 5), (2, 2)]
}

type Near = Int where -3 <= it <= 3

test "each cell is in one place, and no two places touch" (spots: List<(Near, Near)>) {
  changes = Map.of(spots, ((x, y)) => (Cell { x, y }, 1))
  places = group(changes)
  expect places.flat_map(place => place.cells).sorted_by(row_order)
    == changes.keys().sorted_by(row_order)
  for i, place in places {
    for other in places[..i].flat_map(earlier => earlier.cells) {
      expect place.cells.all(cell => (cell.x - other.x).abs() > 1 or (cell.y - other.y).abs() > 1)
    }
  }
}
