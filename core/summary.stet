// Summarizes a stretch of time in one tile, as an add-and-clamp function for each cell. That needs
// nothing from the summaries before it, so many can be made at once.
//
// A beam misses about a hundred cells for each one that it hits, and hardly any of that matters:
// - A cell that's at the lowest score stays there until it's hit, so its function starts settled.
// - Beams are taken last first, and most other cells are settled by their last few dozen.
// Only the cells that are still open are looked for along a beam.
import masks
import cpu/simd512
import ./beam { Beam }
import ./bins { Visit }
import ./score { Scoring, Tail }
import ./tile { Bitmap, Key, Slot, area, side }
import ./wedge { Wedge }

// For each cell, a score that it doesn't go above during a stretch.
pub type Ceilings = [i8; area]

// Returns the ceilings for a stretch that starts with these cells. Only a hit raises a score.
pub simd fn ceilings(scoring: Scoring, key: Key, cells: [i8; area], visits: [Visit]) -> Ceilings {
  simd512.enable()
  var found = [i8(0); area]
  for slot in 0..area {
    found[slot] = if cells[slot] == score.unknown { 0 } else { cells[slot] }
  }

  for visit in visits {
    for position in visit.positions {
      if echo_in(key, visit.bins.beams[position]) is some(slot) { found[slot] = scoring.highest }
    }
  }

  found
}

// Allows for what an earlier stretch may have done.
pub simd fn raise(edit later: Ceilings, earlier: Ceilings) {
  for slot in 0..area { later[slot] = max(later[slot], earlier[slot]) }
}

// Each cell's Tail, with a plane for each field so that whole rows can be worked on at once.
pub type Summary { ceilings: Ceilings, rooms: [u8; area], lows: [i8; area], highs: [i8; area] }

// The open cells are listed again after this many rows have been worked on. Until then the list may
// have settled cells too, which does no harm.
const rows_between_listings = 256

pub simd fn Summary.of(scoring: Scoring, key: Key, ceilings: Ceilings, visits: [Visit]) -> Summary {
  simd512.enable()  // Where there's AVX-512, a row of a tile is one vector.
  var summary = Summary {
    ceilings,
    rooms: [0; area],
    lows: [scoring.lowest; area],
    highs: [scoring.highest; area],
  }

  for slot in 0..area {
    summary.rooms[slot] = Tail.empty(scoring, ceilings[slot]).room
  }

  var open = summary.open_cells(), found = [u64(0); side], rows_done = 0
  for visit in reverse visits {
    for position in reverse visit.positions {
      if open.used_rows == 0 { return summary }

      ray = visit.bins.beams[position]
      rows = Wedge.of_beam(ray).find(key, open, edit found)
      if rows == 0 { continue }

      if echo_in(key, ray) is some(slot) {
        summary.set(slot, summary.tail(slot).with_earlier_hit(scoring))
        found[slot / side] &= ~(u64(1) << (slot % side))
      }

      tile.each_bit(rows, y => summary.miss_row(scoring, y, found[y]))
      rows_done += rows.count_ones()
      if rows_done >= rows_between_listings { (open, rows_done) = (summary.open_cells(), 0) }
    }
  }

  summary
}

pub simd fn Summary.apply(self, scoring: Scoring, edit cells: [i8; area]) {
  simd512.enable()
  for slot in 0..area {
    cells[slot] = @tail(slot).update(scoring, @ceilings[slot]).apply(cells[slot])
  }
}

inline fn Summary.open_cells(self) -> Bitmap { Bitmap.of(slot => @rooms[slot] != 0) }

inline fn Summary.tail(self, slot: Slot) -> Tail {
  Tail { room: @rooms[slot], low: @lows[slot], high: @highs[slot] }
}

inline fn Summary.set(edit self, slot: Slot, tail: Tail) {
  (@rooms[slot], @lows[slot], @highs[slot]) = (tail.room, tail.low, tail.high)
}

// Adds one earlier miss to each of the given cells of a row.
inline fn Summary.miss_row(edit self, scoring: Scoring, y: masks.Lane64, columns: u64) {
  for x in 0..side {
    miss = if (columns >> x) & 1 != 0 { u8(scoring.miss) } else { 0 }
    @rooms[y * side + x] = @rooms[y * side + x].saturating_sub(miss)
  }
}

inline fn echo_in(key: Key, ray: Beam) -> Slot? {
  if ray.has_echo and tile.key_of(ray.to.cell()) == key {
    tile.slot_of(ray.to.cell())
  } else {
    none
  }
}
