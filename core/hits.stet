// Notes which cells a stretch's beams hit. No other cell's score can rise during it.
import masks
import cpu/simd512
import ./beam { Point }
import ./block { Block, lanes }
import ./directory { Directory }
import ./tile { Key, Slot, area, side, side_bits }

// A bit for each cell, in just the tiles that have any. A tile is known by its bin, and `places`
// has its position in `tiles` plus 1, or 0 if it has none.
pub type Hits { places: List<u32>, tiles: List<[u64; side]> }

pub spec fn Hits.has(self, bin: Int, slot: Slot) -> Bool {
  @tiles.get((@places.get(bin) else 0) - 1) is some(rows) and tile.has(rows, slot)
}

// Returns a tile's rows, or none if nothing in it was hit.
pub fn Hits.of(self, bin: Int) -> [u64]? {
  claim every slot in 0..area {
    @has(bin, slot) == (result is some(rows) and has_bit(rows.get(slot / side) else 0, slot % side))
  }

  place = @places.get(bin) else 0
  if place == 0 { none } else { @tiles[place - 1][..] }
}

// The same while it's being made, with a byte for each cell. Neighboring beams hit the same rows,
// so setting a bit would wait for the last one to be stored. A spare byte takes the unused lanes.
pub type Marks { places: List<u32> = [], tiles: List<Box<[u8; area + 1]>> = [] }

pub fn Marks.new() -> Marks { Marks {} }

pub spec fn Marks.has(self, bin: Int, slot: Slot) -> Bool {
  @tiles.get((@places.get(bin) else 0) - 1) is some(cells) and cells.value[slot] != 0
}

pub spec fn Marks.keeps(self, before: Marks) -> Bool {
  every bin: u32 {
    every slot in 0..area {
      if before.has(bin, slot) { @has(bin, slot) }
    }
  }
}

// Whether the cell that a beam ends in is marked.
pub spec fn Marks.has_end(
  self,
  tiles: Directory,
  from: Point,
  beams: Block,
  lane: block.Lane,
) -> Bool {
  end = beams.end(from, lane)
  tiles.bin(tile.key_of(end)) is some(bin) and @has(bin, tile.slot_of(end))
}

pub spec fn Marks.has_echoes(self, tiles: Directory, from: Point, beams: Block) -> Bool {
  every k in 0..lanes {
    if has_bit(beams.echoes, k) { @has_end(tiles, from, beams, k) }
  }
}

// Marks the cells that a block's beams hit, a tile at a time.
pub inline fn Marks.add(edit self, from: Point, beams: Block, edit tiles: Directory) {
  claim @has_echoes(tiles, from, beams), @keeps(old self), tiles.only_adds_bins(old tiles)

  (home, start) = (tile.key_of(from.cell()), tile.slot_of(from.cell()))
  var tiles_x = [i32(0); lanes], tiles_y = [i32(0); lanes], slots = [u32(0); lanes]
  for k in 0..lanes {
    x = block.cell_of(beams.x[k], from.x) + i32(start % side)
    y = block.cell_of(beams.y[k], from.y) + i32(start / side)
    (tiles_x[k], tiles_y[k]) = (x >> side_bits, y >> side_bits)
    slots[k] = u32((y & (side - 1)) * side + (x & (side - 1)))
  }

  var waiting = beams.echoes
  prove every k in 0..lanes {
    spec end = beams.end(from, k)
    tile.key_of(end).x == home.x + tiles_x[k]
      and tile.key_of(end).y == home.y + tiles_y[k]
      and tile.slot_of(end) == slots[k]
  }

  while waiting != 0 {
    invariant @keeps(old self), tiles.only_adds_bins(old tiles)
    invariant every k in 0..lanes {
      if has_bit(beams.echoes, k) and not has_bit(waiting, k) { @has_end(tiles, from, beams, k) }
    }

    spec (was, known, left) = (self, tiles, waiting)
    lane = waiting.trailing_zeros() & (lanes - 1)
    (x, y) = (tiles_x[lane], tiles_y[lane])
    here = waiting & masks.bitmask_x16(k => (tiles_x[k] == x) & (tiles_y[k] == y))
    waiting &= ~here

    var chosen: [Spot; lanes] = [0; lanes]
    for k in 0..lanes {
      chosen[k] = if (u32(here) >> k) & 1 != 0 { slots[k] } else { area }
    }

    prove every k in 0..lanes {
      has_bit(waiting, k) == (has_bit(left, k) and not has_bit(here, k))
    }

    prove every k in 0..lanes {
      if has_bit(here, k) {
        chosen[k] == slots[k] and tiles_x[k] == x and tiles_y[k] == y
      }
    }

    @mark(tiles.bin_of(Key { x: home.x + x, y: home.y + y }), chosen)
    prove every k in 0..lanes {
      if was.has_end(known, from, beams, k) { @has_end(tiles, from, beams, k) }
    }

    prove every k in 0..lanes {
      if has_bit(here, k) { @has_end(tiles, from, beams, k) }
    }
  }
}

inline fn Marks.mark(edit self, bin: u32, spots: [Spot; lanes]) {
  claim @keeps(old self), every k in 0..lanes { spots[k] == area or @has(bin, spots[k]) }

  if bin >= @places.size or @places[bin] == 0 { @add_tile(bin) }
  mark_all(edit @tiles[Int(@places[bin]) - 1].value, spots)
}

inline fn mark_all(edit cells: [u8; area + 1], spots: [Spot; lanes]) {
  claim every k in 0..lanes { cells[spots[k]] != 0 }
  claim every slot in 0..area { (old cells)[slot] == 0 or cells[slot] != 0 }

  for k in 0..lanes { cells[spots[k]] = 1 }
}

type Spot = u32 where it <= area

fn Marks.add_tile(edit self, bin: u32) {
  proved require (@places.get(bin) else 0) == 0
  claim @keeps(old self)

  @places.grow_to(Int(bin) + 1, 0)
  @tiles.push(Box.of([0; area + 1]))
  @places[bin] = u32(@tiles.size)
}

pub simd fn Marks.finish(take self) -> Hits {
  claim every bin: u32 {
    every slot in 0..area { result.has(bin, slot) == @has(bin, slot) }
  }

  simd512.enable()
  var tiles = List.filled(@tiles.size, [u64(0); side])
  for i, cells in @tiles { tiles[i] = as_bits(cells.value) }

  Hits { places: @places, tiles }
}

inline fn as_bits(cells: [u8; area + 1]) -> tile.Bits {
  claim every slot in 0..area { tile.has(result, slot) == (cells[slot] != 0) }

  var rows = [u64(0); side]
  for y in 0..side { rows[y] = masks.bitmask_x64(x => cells[y * side + x] != 0) }
  rows
}
