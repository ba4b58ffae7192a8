// Summarizes a stretch of time in one tile, as an add-and-clamp function for each cell. That needs
// nothing from the summaries before it, so many can be made at once.
//
// A beam misses about a hundred cells for each one that it hits, and hardly any of that matters:
// - A cell that's at the lowest score stays there until it's hit, so its function starts settled.
// - Beams are taken last first, and most other cells are settled by their last few dozen.
// Only the cells that are still open are looked for along a beam.
import masks
import cpu/simd512
import ./bins { Bins, Visit }
import ./fan { Fan, Lines }
import ./score { Scoring, Tail }
import ./search { Place, Search, wedges_at_once }
import ./tile { Bitmap, Key, Slot, area, side }

// Each cell's Tail, with a plane for each field so that whole rows can be worked on at once.
// A cell's score doesn't go above its ceiling during the stretch.
pub type Summary { ceilings: [i8; area], rooms: [u8; area], lows: [i8; area], highs: [i8; area] }

// Summarizes a stretch, given the tile's cells at some earlier time, and a bit for each cell that's
// hit between then and the end of the stretch. No other cell's score can have risen.
pub simd fn Summary.of(
  scoring: Scoring,
  key: Key,
  cells: [i8; area],
  hits: [u64; side],
  visits: [Visit],
) -> Summary {
  simd512.enable()  // Where there's AVX-512, a row of a tile is one vector.
  var summary = Summary {
    ceilings: [0; area],
    rooms: [0; area],
    lows: [scoring.lowest; area],
    highs: [scoring.highest; area],
  }

  for y in 0..side {
    for x in 0..side {
      before = if cells[y * side + x] == score.unknown { 0 } else { cells[y * side + x] }
      ceiling = if (hits[y] >> x) & 1 != 0 { scoring.highest } else { before }
      summary.ceilings[y * side + x] = ceiling
      summary.rooms[y * side + x] = Tail.empty(scoring, ceiling).room
    }
  }

  var open = summary.open_cells()
  if open.used_rows == 0 { return summary }

  // Other cores wrote the fans, so waiting for one costs more than working on it. Each step is done
  // for many fans before the next, which lets their loads overlap and keeps branches predictable.
  queue = bins.last_first(visits)
  var found = Search.new(), rows_done = 0
  for entry in queue.first_items(wedges_at_once) {
    visits[entry.visit()].fans.prefetch(entry.position())
  }

  for first in 0..queue.size by wedges_at_once {
    entries = queue[first..min(first + wedges_at_once, queue.size)]
    var wide: u32 = 0
    for i, entry in entries {
      each = visits[entry.visit()].fans[entry.position()]
      found.put(i, each.wedge)
      wide |= u32(not each.is_single()) <<% i

      later = queue[min(first + i + wedges_at_once, queue.size - 1)]
      visits[later.visit()].fans.prefetch(later.position())
    }

    finders = found.run(entries.size, key, open)
    tile.each_bit(finders & wide, i => {
      visit = visits[entries[i].visit()]
      visit.bins.prefetch_block(visit.fans[entries[i].position()])
    })

    tile.each_bit(finders, i => {
      visit = visits[entries[i].visit()]
      each = visit.fans[entries[i].position()]
      if (wide >> i) & 1 == 0 {
        summary.add_beam(scoring, key, each, found, i)
      } else {
        summary.add_fan(scoring, key, visit.bins, each, found, i)
      }

      rows_done += found.rows[i].count_ones()
    })

    if rows_done >= rows_between_listings {
      (open, rows_done) = (summary.open_cells(), 0)
      if open.used_rows == 0 { break }
    }
  }

  summary
}

// The open cells are listed again after this many rows have been worked on. Until then the list may
// have settled cells too, which does no harm.
const rows_between_listings = 128

// Adds an earlier beam. What was found is exactly its cells.
inline fn Summary.add_beam(
  edit self,
  scoring: Scoring,
  key: Key,
  single: Fan,
  found: Search,
  at: Place,
) {
  var rows = found.rows[at]
  if single.has_echo
      and single.wedge.end_in(key) is some(slot)
      and (rows >> (slot / side)) & 1 != 0 {
    @set(slot, @tail(slot).with_earlier_hit(scoring))
    @miss_row(scoring, slot / side, found.cells[slot / side][at] & ~(u64(1) << (slot % side)))
    rows &= ~(u64(1) << (slot / side))
  }

  tile.each_bit(rows, y => @miss_row(scoring, y, found.cells[y][at]))
}

// Adds an earlier fan, by testing each cell that was found against all of its beams.
inline fn Summary.add_fan(
  edit self,
  scoring: Scoring,
  key: Key,
  binned: Bins,
  each: Fan,
  found: Search,
  at: Place,
) {
  (corner_x, corner_y) = each.wedge.corner_of(key)
  lines = Lines.of(each, binned.block_of(each))
  tile.each_bit(found.rows[at], y => {
    tile.each_bit(found.cells[y][at], x => {
      (reach, hits) = lines.reaching(corner_x + i32(x), corner_y + i32(y))
      @touch(scoring, y * side + x, reach, hits)
    })
  })
}

pub simd fn Summary.apply(self, scoring: Scoring, edit cells: [i8; area]) {
  simd512.enable()
  for slot in 0..area {
    cells[slot] = @tail(slot).update(scoring, @ceilings[slot]).apply(cells[slot])
  }
}

inline fn Summary.open_cells(self) -> Bitmap { Bitmap.of(slot => @rooms[slot] != 0) }

inline fn Summary.tail(self, slot: Slot) -> Tail {
  Tail { room: @rooms[slot], low: @lows[slot], high: @highs[slot] }
}

inline fn Summary.set(edit self, slot: Slot, tail: Tail) {
  (@rooms[slot], @lows[slot], @highs[slot]) = (tail.room, tail.low, tail.high)
}

// Adds one earlier miss to each of the given cells of a row.
inline fn Summary.miss_row(edit self, scoring: Scoring, y: masks.Lane64, columns: u64) {
  for x in 0..side {
    miss = if (columns >> x) & 1 != 0 { u8(scoring.miss) } else { 0 }
    @rooms[y * side + x] = @rooms[y * side + x].saturating_sub(miss)
  }
}

// Adds a fan's beams that reached a cell, of which some hit it. Higher bits are later beams.
inline fn Summary.touch(edit self, scoring: Scoring, slot: Slot, beams: u16, hits: u16) {
  if hits == 0 {
    @rooms[slot] = @tail(slot).with_earlier_misses(scoring, u8(beams.count_ones())).room
    return
  }

  var tail = @tail(slot), hits_left = u32(hits), misses = u32(beams & ~hits)
  while hits_left != 0 {
    hit = (31 - hits_left.leading_zeros()) & 31
    tail =
      tail.with_earlier_misses(scoring, u8((misses >> hit).count_ones())).with_earlier_hit(scoring)
    earlier = (u32(1) << hit) -% 1
    (hits_left, misses) = (hits_left & earlier, misses & earlier)
  }

  @set(slot, tail.with_earlier_misses(scoring, u8(misses.count_ones())))
}
