// Summarizes a stretch of time in one tile, as an add-and-clamp function for each cell. That needs
// nothing from the summaries before it, so many can be made at once.
//
// A beam misses about a hundred cells for each one that it hits, and hardly any of that matters:
// - A cell that's at the lowest score stays there until it's hit, so its function starts settled.
// - Beams are taken last first, and most other cells are settled by their last few dozen.
// Only the cells that are still open are looked for along a beam.
import masks
import cpu/simd512
import ./bins { FanId, Visit }
import ./block { lanes }
import ./fan { Fan, Lines }
import ./score { Scoring, Tail }
import ./search { WedgeIndex, Search, wedges_at_once }
import ./tile { Bitmap, Key, Slot, area, has, side }
import ./touch { Touch, with_earlier }

part proofs/summary

// Each cell's Tail, with a plane for each field so that whole rows can be worked on at once.
// A cell's score doesn't go above its ceiling during the stretch.
pub type Summary { ceilings: [i8; area], rooms: [u8; area], lows: [i8; area], highs: [i8; area] }

// The most that a cell's score can be, given what it was earlier and whether it's been hit since.
pub inline fn ceiling_of(scoring: Scoring, cell: i8, is_hit: Bool) -> i8 {
  before = if cell == score.unknown { 0 } else { cell }
  if is_hit { scoring.highest } else { before }
}

// Whether a cell's function is the one for these touches.
pub spec fn Summary.stands_for(
  self,
  scoring: Scoring,
  slot: Slot,
  ceiling: i8,
  touches: [Touch],
) -> Bool {
  @ceilings[slot] == ceiling
    and @tail(slot) == with_earlier(scoring, Tail.empty(scoring, ceiling), touches)
}

// Summarizes a stretch, given the tile's cells at some earlier time, and a bit for each cell that's
// hit between then and the end of the stretch. No other cell's score can have risen.
pub simd fn Summary.of(
  scoring: Scoring,
  key: Key,
  cells: [i8; area],
  hits: [u64; side],
  visits: [Visit],
) -> Summary {
  claim every slot in 0..area {
    result.stands_for(
      scoring,
      slot,
      ceiling_of(scoring, cells[slot], has(hits, slot)),
      bins.touches(visits, key, slot),
    )
  }

  simd512.enable()  // Where there's AVX-512, a row of a tile is one vector.
  var summary = Summary {
    ceilings: [0; area],
    rooms: [0; area],
    lows: [scoring.lowest; area],
    highs: [scoring.highest; area],
  }

  for y in 0..side {
    for x in 0..side {
      ceiling = ceiling_of(scoring, cells[y * side + x], (hits[y] >> x) & 1 != 0)
      summary.ceilings[y * side + x] = ceiling
      summary.rooms[y * side + x] = Tail.empty(scoring, ceiling).room
    }
  }

  prove every slot in 0..area {
    summary.ceilings[slot] == ceiling_of(scoring, cells[slot], has(hits, slot))
      and summary.tail(slot) == Tail.empty(scoring, summary.ceilings[slot])
  }

  summary.add_visits(scoring, key, visits)
  summary
}

// Adds the beams of some earlier visits.
inline fn Summary.add_visits(edit self, scoring: Scoring, key: Key, visits: [Visit]) {
  claim @ceilings == old @ceilings
  claim every slot in 0..area {
    @tail(slot) == with_earlier(scoring, (old self).tail(slot), bins.touches(visits, key, slot))
  }

  var open = Bitmap.of(slot => @rooms[slot] != 0)
  if open.used_rows == 0 { return }

  // Other cores wrote the fans, so waiting for one costs more than working on it. Each step is done
  // for many fans before the next, which lets their loads overlap and keeps branches predictable.
  queue = bins.last_first(visits)
  var found = Search.new()
  for id in queue.first_items(wedges_at_once) { visits[id.visit()].fans.prefetch(id.position()) }

  spec fans = bins.pairs(queue)
  var first: Size = 0
  while first < queue.size and open.used_rows != 0 {
    invariant every slot in 0..area {
      if @rooms[slot] != 0 { has(open.rows, slot) }
    }

    invariant @adds(old self, scoring, key, visits, fans[..first])

    ids = queue[first..min(first + wedges_at_once, queue.size)]
    var wide: u32 = 0
    for i, id in ids {
      invariant every k in 0..i {
        fan_of(visits, ids[k]) is some(each)
          and identical(found.wedges.get(k), each.wedge)
          and has_bit(wide, k) == not each.is_single()
      }

      invariant every k in i..wedges_at_once { not has_bit(wide, k) }

      each = visits[id.visit()].fans[id.position()]
      found.put(i, each.wedge)
      wide |= u32(not each.is_single()) << i

      later = queue[min(first + i + wedges_at_once, queue.size - 1)]
      visits[later.visit()].fans.prefetch(later.position())
    }

    finders = found.run(ids.size, key, open)
    tile.each_bit(finders & wide, i => {
      visit = visits[ids[i].visit()]
      visit.bins.prefetch_block(visit.fans[ids[i].position()])
    })

    spec before = self
    touched = @add_found(scoring, key, visits, ids, found, finders, wide, proof_only(open))
    proof adds_in_turn(old self, before, self, scoring, key, visits, fans[..first], bins.pairs(ids))
    open.update(touched, slot => @rooms[slot] != 0)
    first += ids.size
  }

  prove fans == fans[..first] + fans[first..]
  prove @adds(self, scoring, key, visits, fans[first..])
  proof adds_in_turn(old self, self, self, scoring, key, visits, fans[..first], fans[first..])
  prove every slot in 0..area {
    bins.touches_in(visits, fans, key, slot) == bins.touches(visits, key, slot)
  } by {
    bins.all_are_listed(visits, 0, key, slot)
  }
}

// Adds the fans in which a search found open cells, and returns a bit for each row that has those.
inline fn Summary.add_found(
  edit self,
  scoring: Scoring,
  key: Key,
  visits: [Visit],
  ids: [FanId],
  found: Search,
  finders: u32,
  wide: u32,
  open: ProofOnly<Bitmap>,
) -> u64 {
  proved require ids.size <= wedges_at_once
  proved require every slot in 0..area {
    if @rooms[slot] != 0 { has(open.rows, slot) }
  }

  proved require every at in 0..wedges_at_once {
    has_bit(finders, at) == (at < ids.size and found.rows[at] != 0)
  }

  proved require every at in 0..ids.size {
    fan_of(visits, ids[at]) is some(each)
      and is_searched(found, at, key, each, open)
      and has_bit(wide, at) == not each.is_single()
  }

  claim @ceilings == old @ceilings, @adds(old self, scoring, key, visits, bins.pairs(ids))

  var touched: u64 = 0
  spec var done = 0
  tile.each_bit(finders, i => {
    invariant 0 <= done <= min(i, ids.size), every k in done..i { not has_bit(finders, k) }
    invariant @ceilings == old @ceilings,
      @adds(old self, scoring, key, visits, bins.pairs(ids[..done]))

    spec before = self
    proof skips(self, scoring, key, visits, ids[done..i], open)
    prove bins.pairs(ids[..i]) == bins.pairs(ids[..done]) + bins.pairs(ids[done..i])
    proof adds_in_turn(
      old self,
      self,
      self,
      scoring,
      key,
      visits,
      bins.pairs(ids[..done]),
      bins.pairs(ids[done..i]),
    )
    visit = visits[ids[i].visit()]
    each = visit.fans[ids[i].position()]
    if (wide >> i) & 1 == 0 {
      @add_beam(scoring, key, each, found, i)
    } else {
      lines = visit.bins.lines_of(each) else panic("the fan is from this stretch")
      prove every slot in 0..area {
        visit.bins.reaching(each, key, slot) == lines.reaching_in(each.wedge.corner_of(key), slot)
      }

      @add_fan(scoring, lines, each.wedge.corner_of(key), found, i)
    }

    prove every slot in 0..area {
      @tail(slot)
        == with_earlier(scoring, before.tail(slot), visit.touches_of(ids[i].position(), key, slot))
    }

    prove @adds(before, scoring, key, visits, bins.pairs([ids[i]]))
    prove bins.pairs(ids[..i + 1]) == bins.pairs(ids[..i]) + bins.pairs([ids[i]])
    proof adds_in_turn(
      old self,
      before,
      self,
      scoring,
      key,
      visits,
      bins.pairs(ids[..i]),
      bins.pairs([ids[i]]),
    )
    touched |= found.rows[i]
    spec done = i + 1
  })

  proof skips(self, scoring, key, visits, ids[done..], open)
  prove bins.pairs(ids) == bins.pairs(ids[..done]) + bins.pairs(ids[done..])
  proof adds_in_turn(
    old self,
    self,
    self,
    scoring,
    key,
    visits,
    bins.pairs(ids[..done]),
    bins.pairs(ids[done..]),
  )
  touched
}

// Adds an earlier beam. What was found is exactly its cells.
inline fn Summary.add_beam(
  edit self,
  scoring: Scoring,
  key: Key,
  single: Fan,
  found: Search,
  at: WedgeIndex,
) {
  claim @ceilings == old @ceilings
  claim every slot in 0..area {
    @tail(slot) == with_earlier(
      scoring,
      (old self).tail(slot),
      if found.has(at, slot) { [single.single_touch(key, slot)] } else { [] },
    )
  }

  var rows = found.rows[at]
  if single.has_echo and single.wedge.end_in(key) is some(slot) and found.has(at, slot) {
    if @rooms[slot] != 0 { @set(slot, @tail(slot).with_earlier_hit(scoring)) }
    @miss_row(scoring, slot / side, found.cells[slot / side][at] & ~(u64(1) << (slot % side)))
    rows &= ~(u64(1) << (slot / side))
  }

  spec struck = self
  prove every slot in 0..area {
    if has_bit(rows, slot / side) {
      has_bit(found.rows[at], slot / side)
        and @tail(slot) == (old self).tail(slot)
        and (not found.has(at, slot) or single.single_touch(key, slot) is :miss)
    } else {
      @tail(slot)
        == if found.has(at, slot) and (old @rooms)[slot] != 0 {
          touch.with_one_earlier(scoring, (old self).tail(slot), single.single_touch(key, slot))
        } else {
          (old self).tail(slot)
        }
    }
  }

  tile.each_bit(rows, y => {
    invariant @ceilings == old @ceilings
    invariant every slot in 0..area {
      @tail(slot)
        == if slot / side < y and has_bit(rows, slot / side) and found.has(at, slot) {
          struck.tail(slot).with_earlier_misses(scoring, 1)
        } else {
          struck.tail(slot)
        }
    }

    @miss_row(scoring, y, found.cells[y][at])
  })
}

// Adds an earlier fan, by testing each cell that was found against all of its beams.
inline fn Summary.add_fan(
  edit self,
  scoring: Scoring,
  lines: Lines,
  corner: (i32, i32),
  found: Search,
  at: WedgeIndex,
) {
  claim @ceilings == old @ceilings
  claim every slot in 0..area {
    spec (beams, hits) = lines.reaching_in(corner, slot)
    @tail(slot)
      == if found.has(at, slot) {
        with_earlier(scoring, (old self).tail(slot), touch.of_lanes(beams, hits, lanes))
      } else {
        (old self).tail(slot)
      }
  }

  // Whether a cell is hit is hard to predict, so those that are get finished afterward.
  var struck = [Struck { slot: 0, beams: 0, hits: 0 }; lanes + 1], count: Size = 0
  spec reach = range_list(0, area).map(slot => if found.has(at, slot) {
    lines.reaching_in(corner, slot)
  } else {
    (u16(0), u16(0))
  })

  tile.each_bit(found.rows[at], y => {
    invariant count <= lanes + 1,
      @ceilings == old @ceilings,
      @is_begun(old self, scoring, reach, struck[..count], y * side)

    tile.each_bit(found.cells[y][at], x => {
      invariant count <= lanes + 1,
        @ceilings == old @ceilings,
        @is_begun(old self, scoring, reach, struck[..count], y * side + x)

      slot = y * side + x
      (beams, hits) = lines.reaching(i16(corner.0 + x), i16(corner.1 + y))
      prove reach[slot] == (beams, hits)
      @rooms[slot] = with_last_misses(scoring, @tail(slot), beams, hits).room
      struck[count] = Struck { slot, beams, hits }
      count += Int(hits != 0)
    })
  })

  spec begun = self
  for i, cell in struck[..count] {
    invariant @ceilings == old @ceilings
    invariant every slot in 0..area {
      @tail(slot)
        == if reach[slot].1 != 0 and i < count and slot >= struck[i].slot {
          begun.tail(slot)
        } else {
          with_earlier(
            scoring,
            (old self).tail(slot),
            touch.of_lanes(reach[slot].0, reach[slot].1, lanes),
          )
        }
    }

    @set(cell.slot, with_hits(scoring, @tail(cell.slot), cell.beams, cell.hits))
  }
}

// A cell, with a bit for each beam of a fan that reached it, and for each of those that hit it.
data Struck { slot: Slot, beams: u16, hits: u16 }

// Adds the beams that came after the last one to hit a cell.
inline fn with_last_misses(scoring: Scoring, tail: Tail, beams: u16, hits: u16) -> Tail {
  claim result == Tail { ..tail, room: result.room }
  claim if beams == 0 { result == tail }
  claim with_earlier(scoring, result, touch.of_lanes(beams, hits, u32(hits).bit_width()))
    == with_earlier(scoring, tail, touch.of_lanes(beams, hits, lanes))

  proof touch.misses_at_once(scoring, tail, beams, hits, u32(hits).bit_width(), lanes)
  later = u32(beams) >> u32(hits).bit_width()
  tail.with_earlier_misses(scoring, u8(later.count_ones()))
}

// Adds the last beam that hit a cell, and all that reached it before.
inline fn with_hits(scoring: Scoring, later: Tail, beams: u16, all_hits: u16) -> Tail {
  proved require all_hits & ~beams == 0
  claim result
    == with_earlier(scoring, later, touch.of_lanes(beams, all_hits, u32(all_hits).bit_width()))

  var tail = later, hits = u32(all_hits), misses = u32(beams & ~all_hits)
  spec var end = lanes
  while hits != 0 and tail.room != 0 {
    invariant 0 <= end <= lanes,
      hits == touch.lanes_before(all_hits, end),
      misses == touch.lanes_before(beams & ~all_hits, end)
    invariant with_earlier(scoring, tail, touch.of_lanes(beams, all_hits, hits.bit_width()))
      == with_earlier(scoring, later, touch.of_lanes(beams, all_hits, u32(all_hits).bit_width()))

    spec end = hits.bit_width() - 1
    prove 0 <= end < lanes, has_bit(all_hits, end), has_bit(beams, end)
    prove with_earlier(scoring, tail, touch.of_lanes(beams, all_hits, end + 1))
      == with_earlier(scoring, tail.with_earlier_hit(scoring), touch.of_lanes(beams, all_hits, end))
    earlier = (u32(1) << (hits.bit_width() - 1)) - 1
    (hits, misses) = (hits & earlier, misses & earlier)
    prove hits == touch.lanes_before(all_hits, end),
      misses == touch.lanes_before(beams & ~all_hits, end)
    count = (misses >> hits.bit_width()).count_ones()
    prove misses >> hits.bit_width() == touch.lanes_before(beams, end) >> hits.bit_width()
    proof touch.misses_at_once(
      scoring,
      tail.with_earlier_hit(scoring),
      beams,
      all_hits,
      hits.bit_width(),
      end,
    )
    tail = tail.with_earlier_hit(scoring).with_earlier_misses(scoring, u8(count))
  }

  tail
}

// What a cell's function gives.
pub spec fn Summary.after(self, scoring: Scoring, slot: Slot, cell: i8) -> i8 {
  opaque
  @tail(slot).update(scoring, @ceilings[slot]).apply(cell)
}

pub simd fn Summary.apply(self, scoring: Scoring, edit cells: [i8; area]) {
  claim every slot in 0..area { cells[slot] == @after(scoring, slot, (old cells)[slot]) }

  simd512.enable()
  for slot in 0..area {
    cells[slot] = @tail(slot).update(scoring, @ceilings[slot]).apply(cells[slot])
  }
}

inline fn Summary.tail(self, slot: Slot) -> Tail {
  Tail { room: @rooms[slot], low: @lows[slot], high: @highs[slot] }
}

inline fn Summary.set(edit self, slot: Slot, tail: Tail) {
  (@rooms[slot], @lows[slot], @highs[slot]) = (tail.room, tail.low, tail.high)
}

// Adds one earlier miss to each of the given cells of a row.
inline fn Summary.miss_row(edit self, scoring: Scoring, y: masks.Lane64, columns: u64) {
  claim @ceilings == old @ceilings
  claim every slot in 0..area {
    @tail(slot)
      == if slot / side == y and has_bit(columns, slot % side) {
        (old self).tail(slot).with_earlier_misses(scoring, 1)
      } else {
        (old self).tail(slot)
      }
  }

  for x in 0..side {
    miss = if (columns >> x) & 1 != 0 { u8(scoring.miss) } else { 0 }
    @rooms[y * side + x] = @rooms[y * side + x].saturating_sub(miss)
  }
}
