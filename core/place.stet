// Groups the cells that kept changing into places, such as a door or a pallet bay.
import ./tile { Bounds, Cell }

// Cells that touch by a side or a corner, listed row by row. `changes` is the most that any one of
// them had.
pub data Place { cells: List<Cell>, bounds: Bounds, changes: Int }

// Groups cells, given the changes of each. The largest place is first, since noise along a wall
// makes small ones. Places of one size are in the order of their first cells.
pub fn group(take changes: Map<Cell, Int>) -> List<Place> {
  // No cell is made up.
  claim every place in result {
    every cell in place.cells { changes.has(cell) }
  }

  spec all = changes
  var places = List<Place>()
  for first in changes.keys().sorted_by(row_order) {
    invariant every cell, _ in changes { all.has(cell) }

    if changes.has(first) { places.push(remove_place(edit changes, first)) }
  }

  places.sort_by_int(place => -place.cells.size)
  places
}

// Removes a cell and all that are joined to it.
fn remove_place(edit changes: Map<Cell, Int>, first: Cell) -> Place {
  claim every cell in result.cells { (old changes).has(cell) }
  claim every cell, _ in changes { (old changes).has(cell) }

  var place = Place { cells: [], bounds: Bounds { low: first, high: first }, changes: 0 }
  var waiting: List<Cell> = [first]
  while waiting.pop() is some(cell) {
    invariant every each in place.cells { (old changes).has(each) }
    invariant every each, _ in changes { (old changes).has(each) }
    decreases 10 * changes.size + waiting.size

    count = changes.swap_remove(cell) else continue
    place.cells.push(cell)
    place.bounds = tile.including(place.bounds, cell)
    place.changes = max(place.changes, count)
    waiting.extend(tile.neighbors(cell))
  }

  place.cells.sort_by(row_order)
  place
}

fn row_order(cell: Cell) -> (Int, Int) { (cell.y, cell.x) }
