// Notes which cells a stretch's beams hit. No other cell's score can rise during it.
import masks
import cpu/simd512
import ./beam { Point }
import ./block { Block, lanes }
import ./tile { Key, area, side, side_bits }

// A bit for each cell, in just the tiles that have any. A tile is known by its bin, and `places`
// has its position in `tiles` plus 1, or 0 if it has none.
pub type Hits { places: List<u32>, tiles: List<[u64; side]> }

// Returns a tile's rows, or none if nothing in it was hit.
pub fn Hits.of(self, bin: Int) -> [u64]? {
  place = @places.get(bin) else 0
  if place == 0 { none } else { @tiles[place - 1][..] }
}

// The same while it's being made, with a byte for each cell. Neighboring beams hit the same rows,
// so setting a bit would wait for the last one to be stored. A spare byte takes the unused lanes.
pub data Marks { places: List<u32> = [], tiles: List<Box<[u8; area + 1]>> = [] }

// Marks the cells that a block's beams hit, a tile at a time.
pub inline fn Marks.add(edit self, from: Point, beams: Block, bin_of: fn(Key) -> u32) {
  (home, start) = (tile.key_of(from.cell()), tile.slot_of(from.cell()))
  var tiles_x = [i32(0); lanes], tiles_y = [i32(0); lanes], slots = [u32(0); lanes]
  for k in 0..lanes {
    x = block.cell_of(beams.x[k], from.x) + i32(start % side)
    y = block.cell_of(beams.y[k], from.y) + i32(start / side)
    (tiles_x[k], tiles_y[k]) = (x >> side_bits, y >> side_bits)
    slots[k] = u32((y & (side - 1)) * side + (x & (side - 1)))
  }

  var waiting = beams.echoes
  while waiting != 0 {
    lane = waiting.trailing_zeros() & (lanes - 1)
    (x, y) = (tiles_x[lane], tiles_y[lane])
    here = waiting & masks.bitmask_x16(k => (tiles_x[k] == x) & (tiles_y[k] == y))
    waiting &= ~here

    var chosen: [Spot; lanes] = [0; lanes]
    for k in 0..lanes {
      chosen[k] = if (u32(here) >> k) & 1 != 0 { slots[k] } else { area }
    }

    place = @place_of(bin_of(Key { x: home.x + x, y: home.y + y }))
    edit cells = @tiles[place].value
    for k in 0..lanes { cells[chosen[k]] = 1 }
  }
}

type Spot = u32 where it <= area

inline fn Marks.place_of(edit self, bin: u32) -> Int {
  if bin >= @places.size or @places[bin] == 0 { @add_tile(bin) }
  Int(@places[bin]) - 1
}

fn Marks.add_tile(edit self, bin: u32) {
  @places.grow_to(Int(bin) + 1, 0)
  @tiles.push(Box.of([0; area + 1]))
  @places[bin] = u32(@tiles.size)
}

pub simd fn Marks.finish(take self) -> Hits {
  simd512.enable()
  var tiles = List.filled(@tiles.size, [u64(0); side])
  for i, cells in @tiles {
    for y in 0..side {
      tiles[i][y] = masks.bitmask_x64(x => cells.value[y * side + x] != 0)
    }
  }

  Hits { places: @places, tiles }
}
