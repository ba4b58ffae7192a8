// Summarizes a stretch of time in one tile, as an add-and-clamp function for each cell. That needs
// nothing from the summaries before it, so many can be made at once.
//
// A beam misses about a hundred cells for each one that it hits, and hardly any of that matters:
// - A cell that's at the lowest score stays there until it's hit, so its function starts settled.
// - Beams are taken last first, and most other cells are settled by their last few dozen.
// Only the cells that are still open are looked for along a beam.
import masks
import cpu/simd512
import ./bins { Bins, Visit }
import ./block { lanes }
import ./fan { Fan, Lines }
import ./score { Scoring, Tail }
import ./search { Place, Search, wedges_at_once }
import ./tile { Bitmap, Key, Slot, area, side }

// Each cell's Tail, with a plane for each field so that whole rows can be worked on at once.
// A cell's score doesn't go above its ceiling during the stretch.
pub type Summary { ceilings: [i8; area], rooms: [u8; area], lows: [i8; area], highs: [i8; area] }

// Summarizes a stretch, given the tile's cells at some earlier time, and a bit for each cell that's
// hit between then and the end of the stretch. No other cell's score can have risen.
pub simd fn Summary.of(
  scoring: Scoring,
  key: Key,
  cells: [i8; area],
  hits: [u64; side],
  visits: [Visit],
) -> Summary {
  simd512.enable()  // Where there's AVX-512, a row of a tile is one vector.
  var summary = Summary {
    ceilings: [0; area],
    rooms: [0; area],
    lows: [scoring.lowest; area],
    highs: [scoring.highest; area],
  }

  for y in 0..side {
    for x in 0..side {
      before = if cells[y * side + x] == score.unknown { 0 } else { cells[y * side + x] }
      ceiling = if (hits[y] >> x) & 1 != 0 { scoring.highest } else { before }
      summary.ceilings[y * side + x] = ceiling
      summary.rooms[y * side + x] = Tail.empty(scoring, ceiling).room
    }
  }

  var open = Bitmap.of(slot => summary.rooms[slot] != 0)
  if open.used_rows == 0 { return summary }

  // Other cores wrote the fans, so waiting for one costs more than working on it. Each step is done
  // for many fans before the next, which lets their loads overlap and keeps branches predictable.
  queue = bins.last_first(visits)
  var found = Search.new()
  for entry in queue.first_items(wedges_at_once) {
    visits[entry.visit()].fans.prefetch(entry.position())
  }

  for first in 0..queue.size by wedges_at_once {
    entries = queue[first..min(first + wedges_at_once, queue.size)]
    var wide: u32 = 0
    for i, entry in entries {
      each = visits[entry.visit()].fans[entry.position()]
      found.put(i, each.wedge)
      wide |= u32(not each.is_single()) << i

      later = queue[min(first + i + wedges_at_once, queue.size - 1)]
      visits[later.visit()].fans.prefetch(later.position())
    }

    finders = found.run(entries.size, key, open)
    tile.each_bit(finders & wide, i => {
      visit = visits[entries[i].visit()]
      visit.bins.prefetch_block(visit.fans[entries[i].position()])
    })

    var touched: u64 = 0
    tile.each_bit(finders, i => {
      visit = visits[entries[i].visit()]
      each = visit.fans[entries[i].position()]
      if (wide >> i) & 1 == 0 {
        summary.add_beam(scoring, key, each, found, i)
      } else {
        summary.add_fan(scoring, key, visit.bins, each, found, i)
      }

      touched |= found.rows[i]
    })

    open.update(touched, slot => summary.rooms[slot] != 0)
    if open.used_rows == 0 { break }
  }

  summary
}

// Adds an earlier beam. What was found is exactly its cells.
inline fn Summary.add_beam(
  edit self,
  scoring: Scoring,
  key: Key,
  single: Fan,
  found: Search,
  at: Place,
) {
  var rows = found.rows[at]
  if single.has_echo
      and single.wedge.end_in(key) is some(slot)
      and (rows >> (slot / side)) & 1 != 0 {
    @set(slot, @tail(slot).with_earlier_hit(scoring))
    @miss_row(scoring, slot / side, found.cells[slot / side][at] & ~(u64(1) << (slot % side)))
    rows &= ~(u64(1) << (slot / side))
  }

  tile.each_bit(rows, y => @miss_row(scoring, y, found.cells[y][at]))
}

// Adds an earlier fan, by testing each cell that was found against all of its beams.
inline fn Summary.add_fan(
  edit self,
  scoring: Scoring,
  key: Key,
  binned: Bins,
  each: Fan,
  found: Search,
  at: Place,
) {
  (corner_x, corner_y) = each.wedge.corner_of(key)
  lines = Lines.of(each, binned.block_of(each))

  // Whether a cell is hit is hard to predict, so those that are get finished afterward.
  var struck = [Struck { slot: 0, beams: 0, hits: 0 }; lanes + 1], count: Size = 0
  tile.each_bit(found.rows[at], y => {
    tile.each_bit(found.cells[y][at], x => {
      slot = y * side + x
      (beams, hits) = lines.reaching(i16(corner_x + x), i16(corner_y + y))
      later = u32(beams) >> u32(hits).bit_width()
      @rooms[slot] = @tail(slot).with_earlier_misses(scoring, u8(later.count_ones())).room
      struck[count] = Struck { slot, beams, hits }
      count += Int(hits != 0)
    })
  })

  for cell in struck[..count] { @add_hits(scoring, cell) }
}

// A cell, with a bit for each beam of a fan that reached it, and for each of those that hit it.
data Struck { slot: Slot, beams: u16, hits: u16 }

// Adds the last beam that hit a cell, and all that reached it before.
inline fn Summary.add_hits(edit self, scoring: Scoring, cell: Struck) {
  var tail = @tail(cell.slot), hits = u32(cell.hits), misses = u32(cell.beams & ~cell.hits)
  while hits != 0 and tail.room != 0 {
    earlier = (u32(1) << (hits.bit_width() - 1)) - 1
    (hits, misses) = (hits & earlier, misses & earlier)
    count = (misses >> hits.bit_width()).count_ones()
    tail = tail.with_earlier_hit(scoring).with_earlier_misses(scoring, u8(count))
  }

  @set(cell.slot, tail)
}

pub simd fn Summary.apply(self, scoring: Scoring, edit cells: [i8; area]) {
  simd512.enable()
  for slot in 0..area {
    cells[slot] = @tail(slot).update(scoring, @ceilings[slot]).apply(cells[slot])
  }
}

inline fn Summary.tail(self, slot: Slot) -> Tail {
  Tail { room: @rooms[slot], low: @lows[slot], high: @highs[slot] }
}

inline fn Summary.set(edit self, slot: Slot, tail: Tail) {
  (@rooms[slot], @lows[slot], @highs[slot]) = (tail.room, tail.low, tail.high)
}

// Adds one earlier miss to each of the given cells of a row.
inline fn Summary.miss_row(edit self, scoring: Scoring, y: masks.Lane64, columns: u64) {
  for x in 0..side {
    miss = if (columns >> x) & 1 != 0 { u8(scoring.miss) } else { 0 }
    @rooms[y * side + x] = @rooms[y * side + x].saturating_sub(miss)
  }
}
