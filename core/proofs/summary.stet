// Lemmas for summary.stet, and the terms that only its proofs use.
part of summary

spec fn fan_of(visits: [Visit], id: FanId) -> Fan? {
  visit = try visits.get(id.visit())
  try visit.fans.get(id.position())
}

// Whether this is another summary with some earlier fans added, which are listed last first.
spec fn Summary.adds(
  self,
  other: Summary,
  scoring: Scoring,
  key: Key,
  visits: [Visit],
  fans: [(Int, Int)],
) -> Bool {
  every slot in 0..area {
    @tail(slot) == with_earlier(scoring, other.tail(slot), bins.touches_in(visits, fans, key, slot))
  }
}

proof fn adds_in_turn(
  a: Summary,
  b: Summary,
  c: Summary,
  scoring: Scoring,
  key: Key,
  visits: [Visit],
  later: [(Int, Int)],
  earlier: [(Int, Int)],
) {
  require b.adds(a, scoring, key, visits, later), c.adds(b, scoring, key, visits, earlier)
  claim c.adds(a, scoring, key, visits, later + earlier)

  prove every slot in 0..area {
    c.tail(slot)
      == with_earlier(scoring, a.tail(slot), bins.touches_in(visits, later + earlier, key, slot))
  } by {
    bins.touches_in_joins(visits, later, earlier, key, slot)
    touch.backward_in_turn(
      scoring,
      a.tail(slot),
      bins.touches_in(visits, earlier, key, slot),
      bins.touches_in(visits, later, key, slot),
    )
  }
}

// Whether a search found the open cells of a fan's wedge.
spec fn is_searched(found: Search, at: WedgeIndex, key: Key, each: Fan, open: Bitmap) -> Bool {
  every slot in 0..area {
    found.has(at, slot) == (has(open.rows, slot) and each.wedge.covers(key, slot))
  }
}

// A fan that has no open cell changes nothing.
proof fn skips(
  summary: Summary,
  scoring: Scoring,
  key: Key,
  visits: [Visit],
  ids: [FanId],
  open: Bitmap,
) {
  require every slot in 0..area {
    if summary.rooms[slot] != 0 { has(open.rows, slot) }
  }

  require every id in ids {
    fan_of(visits, id) is some(each)
      and every slot in 0..area { not (has(open.rows, slot) and each.wedge.covers(key, slot)) }
  }

  decreases ids.size
  claim summary.adds(summary, scoring, key, visits, bins.pairs(ids))

  if ids.last() is some(last) {
    rest = ids[..ids.size - 1]
    skips(summary, scoring, key, visits, rest, open)
  }
}

// Whether the cells before `end` have the misses after their last hits, and those that have a hit
// are listed in order.
spec fn Summary.is_begun(
  self,
  other: Summary,
  scoring: Scoring,
  reach: [(u16, u16)],
  struck: [Struck],
  end: Int,
) -> Bool {
  reach.size == area
    and (every slot in 0..area {
      @tail(slot)
        == if slot < end {
          with_last_misses(scoring, other.tail(slot), reach[slot].0, reach[slot].1)
        } else {
          other.tail(slot)
        }
    })
    and (every cell in struck {
      cell.slot < end and cell.hits != 0 and reach[cell.slot] == (cell.beams, cell.hits)
    })
    and (every j in 0..struck.size {
      every i in 0..j { struck[i].slot < struck[j].slot }
    })
    and (every slot in 0..area {
      if slot < end and reach[slot].1 != 0 {
        any cell in struck { cell.slot == slot }
      }
    })
}

// A summary gives the score that its touches do one by one, if the cell's ceiling was right.
pub proof fn gives_one_by_one(
  summary: Summary,
  scoring: Scoring,
  slot: Slot,
  ceiling: i8,
  cell: i8,
  touches: [Touch],
) {
  require summary.stands_for(scoring, slot, ceiling, touches),
    touch.is_within(scoring, cell, ceiling)
  require ceiling == scoring.highest or not touches.has(:hit)
  claim summary.after(scoring, slot, cell) == touch.one_by_one(scoring, cell, touches)

  touch.backward_is_one_by_one(scoring, Tail.empty(scoring, ceiling), ceiling, cell, touches)
}
