// Summarizes a stretch of time in one tile, as an add-and-clamp function for each cell. That needs
// nothing from the summaries before it, so many can be made at once.
//
// A beam misses about a hundred cells for each one that it hits, and hardly any of that matters:
// - A cell that's at the lowest score stays there until it's hit, so its function starts settled.
// - Beams are taken last first, and most other cells are settled by their last few dozen.
// Only the cells that are still open are looked for along a beam.
import masks
import cpu/simd512
import ./bins { Visit }
import ./block { lanes }
import ./fan { Lines }
import ./score { Scoring, Tail }
import ./tile { Bitmap, Cell, Key, Slot, area, side }

// For each cell, a score that it doesn't go above during a stretch.
pub type Ceilings = [i8; area]

// Returns the ceilings for a stretch that starts with these cells. Only a hit raises a score.
pub simd fn ceilings(scoring: Scoring, key: Key, cells: [i8; area], visits: [Visit]) -> Ceilings {
  simd512.enable()
  var marks = [i8.min_value(); area + 1]
  for visit in visits {
    for position in visit.positions {
      each = visit.bins.fans[position]
      source = visit.bins.sources[each.source]
      (x, y) = corner_from(key, source.origin.point.cell())
      if not each.echoes.overlaps_tile_at(x, y) { continue }

      ends = source.ends(each.block, each.first)
      columns = fan.cells_of(ends.x, source.origin.point.x)
      rows = fan.cells_of(ends.y, source.origin.point.y)
      var slots = [u32(0); lanes]
      for k in 0..lanes {
        (column, row) = (u32.wrap(columns[k] -% x), u32.wrap(rows[k] -% y))
        is_hit = ((u32(ends.echoes & each.members) >> k) & 1 != 0) & (column | row < side)
        slots[k] = if is_hit { row *% side +% column } else { area }
      }

      for k in 0..lanes { marks[slots[k]] = scoring.highest }
    }
  }

  var found = [i8(0); area]
  for slot in 0..area {
    found[slot] = max(marks[slot], if cells[slot] == score.unknown { 0 } else { cells[slot] })
  }

  found
}

// Allows for what an earlier stretch may have done.
pub simd fn raise(edit later: Ceilings, earlier: Ceilings) {
  for slot in 0..area { later[slot] = max(later[slot], earlier[slot]) }
}

// Each cell's Tail, with a plane for each field so that whole rows can be worked on at once.
pub type Summary { ceilings: Ceilings, rooms: [u8; area], lows: [i8; area], highs: [i8; area] }

// The open cells are listed again after this many rows have been worked on. Until then the list may
// have settled cells too, which does no harm.
const rows_between_listings = 256

pub simd fn Summary.of(scoring: Scoring, key: Key, ceilings: Ceilings, visits: [Visit]) -> Summary {
  simd512.enable()  // Where there's AVX-512, a row of a tile is one vector.
  var summary = Summary {
    ceilings,
    rooms: [0; area],
    lows: [scoring.lowest; area],
    highs: [scoring.highest; area],
  }

  for slot in 0..area {
    summary.rooms[slot] = Tail.empty(scoring, ceilings[slot]).room
  }

  var open = summary.open_cells(), found = [u64(0); side], rows_done = 0
  for visit in reverse visits {
    for position in reverse visit.positions {
      if open.used_rows == 0 { return summary }

      outline = visit.bins.wedges[position]
      rows = outline.find(key, open, edit found)
      if rows == 0 { continue }

      each = visit.bins.fans[position]
      (corner_x, corner_y) = corner_from(key, outline.origin)
      if each.is_single() {
        if each.echoes.overlaps_tile_at(corner_x, corner_y) {
          (x, y) = (Int(each.echoes.left) - corner_x, Int(each.echoes.bottom) - corner_y)
          summary.set(y * side + x, summary.tail(y * side + x).with_earlier_hit(scoring))
          found[y] &= ~(u64(1) << x)
        }

        tile.each_bit(rows, y => summary.miss_row(scoring, y, found[y]))
      } else {
        source = visit.bins.sources[each.source]
        ends = source.ends(each.block, each.first)
        lines = Lines.of(source.origin.point, ends)
        tile.each_bit(rows, y => {
          tile.each_bit(found[y], x => {
            (reach, end_here) = lines.reaching(corner_x +% i32(x), corner_y +% i32(y))
            summary.touch(
              scoring,
              y * side + x,
              reach & each.members,
              end_here & ends.echoes & each.members,
            )
          })
        })
      }

      rows_done += rows.count_ones()
      if rows_done >= rows_between_listings { (open, rows_done) = (summary.open_cells(), 0) }
    }
  }

  summary
}

pub simd fn Summary.apply(self, scoring: Scoring, edit cells: [i8; area]) {
  simd512.enable()
  for slot in 0..area {
    cells[slot] = @tail(slot).update(scoring, @ceilings[slot]).apply(cells[slot])
  }
}

inline fn Summary.open_cells(self) -> Bitmap { Bitmap.of(slot => @rooms[slot] != 0) }

inline fn Summary.tail(self, slot: Slot) -> Tail {
  Tail { room: @rooms[slot], low: @lows[slot], high: @highs[slot] }
}

inline fn Summary.set(edit self, slot: Slot, tail: Tail) {
  (@rooms[slot], @lows[slot], @highs[slot]) = (tail.room, tail.low, tail.high)
}

// Adds one earlier miss to each of the given cells of a row.
inline fn Summary.miss_row(edit self, scoring: Scoring, y: masks.Lane64, columns: u64) {
  for x in 0..side {
    miss = if (columns >> x) & 1 != 0 { u8(scoring.miss) } else { 0 }
    @rooms[y * side + x] = @rooms[y * side + x].saturating_sub(miss)
  }
}

// Adds a fan's beams that reached a cell, of which some hit it. Higher bits are later beams.
inline fn Summary.touch(edit self, scoring: Scoring, slot: Slot, beams: u16, hits: u16) {
  if hits == 0 {
    @rooms[slot] = @tail(slot).with_earlier_misses(scoring, u8(beams.count_ones())).room
    return
  }

  var tail = @tail(slot), hits_left = u32(hits), misses = u32(beams & ~hits)
  while hits_left != 0 {
    hit = (31 - hits_left.leading_zeros()) & 31
    tail =
      tail.with_earlier_misses(scoring, u8((misses >> hit).count_ones())).with_earlier_hit(scoring)
    earlier = (u32(1) << hit) -% 1
    (hits_left, misses) = (hits_left & earlier, misses & earlier)
  }

  @set(slot, tail.with_earlier_misses(scoring, u8(misses.count_ones())))
}

// A tile's first cell, counted from a laser's cell.
inline fn corner_from(key: Key, origin: Cell) -> (i32, i32) {
  (i32(key.x * side - origin.x), i32(key.y * side - origin.y))
}
