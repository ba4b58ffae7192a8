// The map that callers read.
import ./packed { Packed }
import ./scan { CellSize }
import ./score { Scoring, State }
import ./tile { Bounds, Cell, Key, side }

// The floor at one moment. It doesn't change when more scans are merged.
pub type FloorMap {
  pub readonly cell_size: CellSize,
  scoring: Scoring,
  tiles: Map<Key, Frozen<Packed>>,
}

FloorMap is Equal

// A cell's score, or `unknown`.
pub spec fn FloorMap.cell(self, cell: Cell) -> i8 { cell_in(@tiles, cell) }

pub spec fn cell_in(tiles: Map<Key, Frozen<Packed>>, cell: Cell) -> i8 {
  cells = tiles.get(tile.key_of(cell)) else return score.unknown
  cells.value.cell(tile.slot_of(cell))
}

pub fn new(
  cell_size: CellSize,
  scoring: Scoring,
  take tiles: Map<Key, Frozen<Packed>>,
) -> FloorMap {
  claim every cell: Cell { result.cell(cell) == cell_in(tiles, cell) }

  FloorMap { cell_size, scoring, tiles }
}

// Returns the cell's score, or none if no beam reached it.
pub fn FloorMap.score(self, cell: Cell) -> Int? {
  claim if result is some(value) { value == @cell(cell) }
  claim (result is none) == (@cell(cell) == score.unknown)

  value = @value(cell)
  if value == score.unknown { none } else { value }
}

pub fn FloorMap.state(self, cell: Cell) -> State {
  claim (result is :unknown) == (@cell(cell) == score.unknown)
  claim if result is :occupied { @cell(cell) > 0 }

  @scoring.state_of(@value(cell))
}

// Returns the cell at a position in meters, or none if no laser could be there.
pub fn FloorMap.cell_at(self, x: F64, y: F64) -> Cell? { scan.cell_at(x, y, @cell_size) }

// Visits each cell that a beam reached, with its score, a tile at a time.
pub fn FloorMap.each_known<E>(self, visit: fn(Cell, Int) fails E) fails E {
  var cells = [i8(0); tile.area]
  for key, packed in @tiles {
    packed.value.unpack(edit cells)
    corner = key.cell(0)
    for y in 0..side {
      (row, first) = (cells[y * side..y * side + side], Cell { x: corner.x, y: corner.y + y })

      // Most rows are all known, and a loop with no test in it can be vectorized.
      var unknown: u8 = 0
      for value in row { unknown |= u8(value == score.unknown) }
      if unknown == 0 {
        for x, value in row { visit(Cell { ..first, x: first.x + x }, value) }
      } else {
        for x, value in row {
          if value != score.unknown { visit(Cell { ..first, x: first.x + x }, value) }
        }
      }
    }
  }
}

// Returns the smallest rectangle around the cells that beams reached, or none if there are none.
pub fn FloorMap.bounds(self) -> Bounds? {
  var bounds: Bounds? = none
  @each_known((cell, _) => { bounds = tile.including(bounds, cell) })
  bounds
}

fn FloorMap.value(self, cell: Cell) -> i8 {
  cells = @tiles.get(tile.key_of(cell)) else return score.unknown
  cells.value.at(tile.slot_of(cell))
}
