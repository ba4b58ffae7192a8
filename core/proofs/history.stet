// Lemmas for history.stet, and the terms that only its proofs use.
part of history

// A merge that began with `start` is about to apply `visits[from..to]`.
spec data Progress { start: History, visits: [Visit], from: Int, to: Int }

spec fn is_run(visits: [Visit], from: Int, to: Int) -> Bool {
  0 <= from < to <= visits.size
    and every i in from..to { visits[i].bins.span == visits[from].bins.span }
}

spec fn are_cuts(visits: [Visit], cuts: [Size]) -> Bool {
  (every k in 0..cuts.size { cuts[0] <= cuts[k] <= visits.size })
    and every k in 1..cuts.size { is_run(visits, cuts[k - 1], cuts[k]) }
}

spec fn has_marks(hits: tile.Bits, visits: [Visit], from: Int, to: Int) -> Bool {
  every i in max(from, 0)..min(to, visits.size) {
    every slot in 0..area {
      if visits[i].is_marked(slot) { tile.has(hits, slot) }
    }
  }
}

// Whether this, its unpacked cells and its next timeline are what `start` should be after the first
// few visits.
spec fn History.follows(
  self,
  start: History,
  cells: [i8; area],
  line: Timeline,
  visits: [Visit],
  done: Int,
) -> Bool {
  0 <= done <= visits.size
    and start.can_merge(visits)
    and @scoring == start.scoring
    and @key == start.key
    and @era >= start.era
    and (every i in 0..done { visits[i].bins.span.era <= @era })
    and (every slot in 0..area { is_reached(start, cells[slot], visits, done, slot) })
    and (every slot in 0..area { @has_eras(start, visits, slot) })
    and has_periods(start, line, visits, done)
}

spec fn has_periods(start: History, line: Timeline, visits: [Visit], done: Int) -> Bool {
  0 <= done <= visits.size
    and line.past.all(past => any i in 0..done { visits[i].bins.span.period == past.period })
    and every slot in 0..area { is_noted(start, line, visits, done, slot) }
}

spec fn is_noted(start: History, line: Timeline, visits: [Visit], done: Int, slot: Slot) -> Bool {
  0 <= done <= visits.size
    and line.now().state(slot)
      == states.state_of(start.scoring, start.cell_with(visits[..done], slot))
    and every period: Int {
      line.state_before(period, slot) == start.state_before(period, visits[..done], slot)
    }
}

spec fn is_reached(start: History, cell: i8, visits: [Visit], done: Int, slot: Slot) -> Bool {
  0 <= done <= visits.size and cell == start.cell_with(visits[..done], slot)
}

spec fn History.has_eras(self, start: History, visits: [Visit], slot: Slot) -> Bool {
  every era: Int {
    if era < @era {
      kept_for(@versions, era, slot) == start.cell_after(era, visits, slot)
    }
  }
}

spec fn is_right(
  start: History,
  next: Summary,
  cells: [i8; area],
  visits: [Visit],
  done: Int,
) -> Bool {
  every slot in 0..area {
    is_reached(start, next.after(start.scoring, slot, cells[slot]), visits, done, slot)
  }
}

proof fn ends_era(visits: [Visit], done: Int, era: Int) {
  require 0 <= done <= visits.size,
    every i in 0..visits.size { (visits[i].bins.span.era <= era) == (i < done) }
  claim identical(visits.filter(visit => visit.bins.span.era <= era), visits[..done])
}

// A run comes before the start of every later period, and of no other.
proof fn run_is_before(visits: [Visit], from: Int, to: Int, period: Int) {
  require is_run(visits, from, to),
    every i in 0..from { visits[i].bins.span.period <= visits[from].bins.span.period }
  claim identical(
    visits[..to].filter(visit => visit.bins.span.period < period),
    if period > visits[from].bins.span.period {
      visits[..to]
    } else {
      visits[..from].filter(visit => visit.bins.span.period < period)
    },
  )
}

proof fn notes_the_run(
  start: History,
  earlier: Timeline,
  line: Timeline,
  visits: [Visit],
  from: Int,
  to: Int,
  slot: Slot,
) {
  require start.can_merge(visits),
    is_run(visits, from, to),
    is_noted(start, earlier, visits, from, slot)
  require line.now().state(slot)
    == states.state_of(start.scoring, start.cell_with(visits[..to], slot))
  require every period: Int {
    line.state_before(period, slot)
      == if period > visits[from].bins.span.period {
        line.now().state(slot)
      } else {
        earlier.state_before(period, slot)
      }
  }

  claim is_noted(start, line, visits, to, slot)

  prove every period: Int {
    line.state_before(period, slot) == start.state_before(period, visits[..to], slot)
  } by {
    run_is_before(visits, from, to, period)
  }
}

proof fn later_are_passed(versions: [Version], count: Int, era: Int, slot: Slot) {
  require 0 <= count <= versions.size, every i in count..versions.size { versions[i].era > era }
  decreases versions.size
  claim kept_for(versions, era, slot) == kept_for(versions[..count], era, slot)

  if count < versions.size {
    later_are_passed(versions[..versions.size - 1], count, era, slot)
  }
}

proof fn touches_join(visits: [Visit], from: Int, middle: Int, to: Int, key: Key, slot: Slot) {
  require 0 <= from <= middle <= to <= visits.size
  claim touches(visits[from..to], key, slot)
    == touches(visits[from..middle], key, slot) + touches(visits[middle..to], key, slot)
}

proof fn unmarked_is_not_hit(visits: [Visit], from: Int, to: Int, key: Key, slot: Slot) {
  require 0 <= from <= to <= visits.size,
    hits_are_marked(visits, key, slot),
    every i in from..to { not visits[i].is_marked(slot) }
  decreases to
  claim not touches(visits[from..to], key, slot).has(:hit)

  if from < to {
    unmarked_is_not_hit(visits, from, to - 1, key, slot)
    touches_join(visits, from, to - 1, to, key, slot)
  }
}

proof fn cell_goes_on(start: History, visits: [Visit], from: Int, to: Int, slot: Slot) {
  require 0 <= from <= to <= visits.size
  claim start.cell_with(visits[..to], slot) == one_by_one(
    start.scoring,
    start.cell_with(visits[..from], slot),
    touches(visits[from..to], start.key, slot),
  )

  touch.in_turn(
    start.scoring,
    start.cell(slot),
    touches(visits[..from], start.key, slot),
    touches(visits[from..to], start.key, slot),
  )
}

// A run is summarized from the cells as they were at `base`, which is before it's applied. That's
// enough, since no cell can have risen unless it's marked.
proof fn summary_is_right(
  start: History,
  next: Summary,
  first: [i8; area],
  cells: [i8; area],
  hits: tile.Bits,
  visits: [Visit],
  base: Int,
  from: Int,
  to: Int,
) {
  require start.can_merge(visits),
    0 <= base <= from <= to <= visits.size,
    has_marks(hits, visits, base, to)
  require every slot in 0..area { is_reached(start, first[slot], visits, base, slot) }
  require every slot in 0..area { is_reached(start, cells[slot], visits, from, slot) }
  require every slot in 0..area {
    next.stands_for(
      start.scoring,
      slot,
      summary.ceiling_of(start.scoring, first[slot], tile.has(hits, slot)),
      touches(visits[from..to], start.key, slot),
    )
  }

  claim is_right(start, next, cells, visits, to)

  prove every slot in 0..area {
    is_reached(start, next.after(start.scoring, slot, cells[slot]), visits, to, slot)
  } by {
    ceiling = summary.ceiling_of(start.scoring, first[slot], tile.has(hits, slot))
    cell_goes_on(start, visits, from, to, slot)
    if not tile.has(hits, slot) {
      cell_goes_on(start, visits, base, from, slot)
      unmarked_is_not_hit(visits, base, from, start.key, slot)
      unmarked_is_not_hit(visits, from, to, start.key, slot)
    }

    summary.gives_one_by_one(
      next,
      start.scoring,
      slot,
      ceiling,
      cells[slot],
      touches(visits[from..to], start.key, slot),
    )
  }
}

// Whether a cell is the same after all of the visits, and after those up to any time.
spec fn History.is_unmoved(self, visits: [Visit], slot: Slot) -> Bool {
  @cell_with(visits, slot) == @cell(slot) and every era: Int {
    @cell_with(visits.filter(visit => visit.bins.span.era <= era), slot) == @cell(slot)
  }
}

proof fn stays_lowest(start: History, visits: [Visit], slot: Slot) {
  require hits_are_marked(visits, start.key, slot)
  require visits.is_empty()
    or (start.cell(slot) == start.scoring.lowest and every visit in visits { visit.hits is none })
  claim start.is_unmoved(visits, slot)

  unmarked_is_not_hit(visits, 0, visits.size, start.key, slot)
  prove every era: Int {
    not touches(visits.filter(visit => visit.bins.span.era <= era), start.key, slot).has(:hit)
  }
}

proof fn stays_in_its_state(start: History, visits: [Visit], period: Int, slot: Slot) {
  require hits_are_marked(visits, start.key, slot)
  require visits.is_empty()
    or (start.cell(slot) == start.scoring.lowest and every visit in visits { visit.hits is none })
  claim start.state_before(period, visits, slot) == start.timeline.now().state(slot)

  unmarked_is_not_hit(visits, 0, visits.size, start.key, slot)
  prove not touches(visits.filter(visit => visit.bins.span.period < period), start.key, slot)
    .has(:hit)
}

proof fn can_pass_over(start: History, visits: [Visit]) {
  require start.can_merge(visits), start.timeline.past.is_empty()
  require visits.is_empty()
    or ((every slot in 0..area { start.cell(slot) == start.scoring.lowest })
      and visits.all(visit => visit.hits is none))
  claim start.is_merged(start, visits), start.went_through(start, visits)

  prove every slot in 0..area { start.is_unmoved(visits, slot) } by {
    stays_lowest(start, visits, slot)
  }

  prove every slot in 0..area {
    every period: Int {
      start.state_before(period, visits, slot) == start.timeline.now().state(slot)
    }
  } by {
    stays_in_its_state(start, visits, period, slot)
  }
}

proof fn ends_merged(
  start: History,
  unpacked: History,
  end: History,
  cells: [i8; area],
  line: Timeline,
  visits: [Visit],
) {
  require unpacked.follows(start, cells, line, visits, visits.size),
    every slot in 0..area { end.cell(slot) == cells[slot] }
  require identical(end.versions, unpacked.versions), identical(end.timeline, line)
  require end.scoring == unpacked.scoring, end.key == unpacked.key, end.era == unpacked.era
  claim end.is_merged(start, visits), end.went_through(start, visits)
}

pub proof fn misses_hit_nothing(visits: [Visit], key: Key, slot: Slot) {
  require every visit in visits { visit.only_misses() }
  decreases visits.size
  claim not touches(visits, key, slot).has(:hit)

  if visits.last() is some(last) {
    misses_hit_nothing(visits[..visits.size - 1], key, slot)
    unfold last.hits_cell(key, slot)
  }
}
