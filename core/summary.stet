// Summarizes a stretch of time in one tile, as an add-and-clamp function for each cell. That needs
// nothing from the summaries before it, so many can be made at once.
//
// A beam misses about a hundred cells for each one that it hits, and hardly any of that matters:
// - A cell that's at the lowest score stays there until it's hit, so its function starts settled.
// - Beams are taken last first, and most other cells are settled by their last few dozen.
// Only the cells that are still open are looked for along a beam.
import masks
import cpu/simd512
import ./bins { Visit }
import ./fan { Lines }
import ./score { Scoring, Tail }
import ./tile { Bitmap, Key, Slot, area, side }

// Each cell's Tail, with a plane for each field so that whole rows can be worked on at once.
// A cell's score doesn't go above its ceiling during the stretch.
pub type Summary { ceilings: [i8; area], rooms: [u8; area], lows: [i8; area], highs: [i8; area] }

// The open cells are listed again after this many rows have been worked on. Until then the list may
// have settled cells too, which does no harm.
const rows_between_listings = 256

// Summarizes a stretch, given the tile's cells at some earlier time, and a bit for each cell that's
// hit between then and the end of the stretch. No other cell's score can have risen.
pub simd fn Summary.of(
  scoring: Scoring,
  key: Key,
  cells: [i8; area],
  hits: [u64; side],
  visits: [Visit],
) -> Summary {
  simd512.enable()  // Where there's AVX-512, a row of a tile is one vector.
  var summary = Summary {
    ceilings: [0; area],
    rooms: [0; area],
    lows: [scoring.lowest; area],
    highs: [scoring.highest; area],
  }

  for y in 0..side {
    for x in 0..side {
      before = if cells[y * side + x] == score.unknown { 0 } else { cells[y * side + x] }
      ceiling = if (hits[y] >> x) & 1 != 0 { scoring.highest } else { before }
      summary.ceilings[y * side + x] = ceiling
      summary.rooms[y * side + x] = Tail.empty(scoring, ceiling).room
    }
  }

  var open = summary.open_cells(), found = [u64(0); side], rows_done = 0
  for visit in reverse visits {
    for i, position in reverse visit.positions {
      if open.used_rows == 0 { return summary }

      visit.bins.fans.prefetch(visit.positions[max(i - 12, 0)])
      each = visit.bins.fans[position]
      rows = each.wedge.find(key, open, edit found)
      if rows == 0 { continue }

      if each.is_single() {
        if each.echoes != 0 and each.wedge.end_in(key) is some(slot) {
          summary.set(slot, summary.tail(slot).with_earlier_hit(scoring))
          found[slot / side] &= ~(u64(1) << (slot % side))
        }

        tile.each_bit(rows, y => summary.miss_row(scoring, y, found[y]))
      } else {
        (corner_x, corner_y) = each.wedge.corner_of(key)
        lines = Lines.of(visit.bins.sources[each.source].origin.point, visit.bins.block_of(each))
        tile.each_bit(rows, y => {
          tile.each_bit(found[y], x => {
            (reach, end_here) = lines.reaching(i32(corner_x) + i32(x), i32(corner_y) + i32(y))
            summary.touch(scoring, y * side + x, reach & each.members, end_here & each.echoes)
          })
        })
      }

      rows_done += rows.count_ones()
      if rows_done >= rows_between_listings { (open, rows_done) = (summary.open_cells(), 0) }
    }
  }

  summary
}

pub simd fn Summary.apply(self, scoring: Scoring, edit cells: [i8; area]) {
  simd512.enable()
  for slot in 0..area {
    cells[slot] = @tail(slot).update(scoring, @ceilings[slot]).apply(cells[slot])
  }
}

inline fn Summary.open_cells(self) -> Bitmap { Bitmap.of(slot => @rooms[slot] != 0) }

inline fn Summary.tail(self, slot: Slot) -> Tail {
  Tail { room: @rooms[slot], low: @lows[slot], high: @highs[slot] }
}

inline fn Summary.set(edit self, slot: Slot, tail: Tail) {
  (@rooms[slot], @lows[slot], @highs[slot]) = (tail.room, tail.low, tail.high)
}

// Adds one earlier miss to each of the given cells of a row.
inline fn Summary.miss_row(edit self, scoring: Scoring, y: masks.Lane64, columns: u64) {
  for x in 0..side {
    miss = if (columns >> x) & 1 != 0 { u8(scoring.miss) } else { 0 }
    @rooms[y * side + x] = @rooms[y * side + x].saturating_sub(miss)
  }
}

// Adds a fan's beams that reached a cell, of which some hit it. Higher bits are later beams.
inline fn Summary.touch(edit self, scoring: Scoring, slot: Slot, beams: u16, hits: u16) {
  if hits == 0 {
    @rooms[slot] = @tail(slot).with_earlier_misses(scoring, u8(beams.count_ones())).room
    return
  }

  var tail = @tail(slot), hits_left = u32(hits), misses = u32(beams & ~hits)
  while hits_left != 0 {
    hit = (31 - hits_left.leading_zeros()) & 31
    tail =
      tail.with_earlier_misses(scoring, u8((misses >> hit).count_ones())).with_earlier_hit(scoring)
    earlier = (u32(1) << hit) -% 1
    (hits_left, misses) = (hits_left & earlier, misses & earlier)
  }

  @set(slot, tail.with_earlier_misses(scoring, u8(misses.count_ones())))
}
