// Lemmas for changes.stet, and the terms that only its proofs use.
part of changes

spec fn is_beside(key: Key, near: Key) -> Bool {
  (near.x - key.x).abs() <= 1 and (near.y - key.y).abs() <= 1
}

spec fn is_within(reach: Int, cell: Cell, other: Cell) -> Bool {
  (other.x - cell.x).abs() <= reach and (other.y - cell.y).abs() <= reach
}

// Where a tile is among the nine around another.
spec fn place_of(key: Key, near: Key) -> Int {
  clearance.middle + 3 * (near.y - key.y) + near.x - key.x
}

spec fn Floor.are_around(self, key: Key, timelines: [read Timeline; 9]) -> Bool {
  key.x.abs() <= farthest and key.y.abs() <= farthest and every near: Key {
    if is_beside(key, near) {
      identical(timelines[place_of(key, near)], @timeline_of(near))
    }
  }
}

// Whether no tile around this one changed from the start of one period to the start of another.
spec fn Floor.is_quiet(self, key: Key, from: Int, to: Int) -> Bool {
  every near: Key {
    if is_beside(key, near) { @timeline_of(near).is_quiet(from, to) }
  }
}

// Whether these are the states at the start of a period, in the tiles around one.
spec fn Course.has_around(self, period: Int, key: Key, around: Around) -> Bool {
  key.x.abs() <= farthest and key.y.abs() <= farthest and every cell: Cell {
    if is_beside(key, tile.key_of(cell)) {
      around[place_of(key, tile.key_of(cell))].state(tile.slot_of(cell))
        == @state_before(period, cell)
    }
  }
}

// Whether a tile has had a course's checks up to its period, which is one in which something
// changed.
spec fn Changes.has_followed(self, start: Changes, floor: Floor, course: Course, key: Key) -> Bool {
  start.period <= @period
    and (@period == start.period
      or any near: Key { not floor.timeline_of(near).is_by(@period - 1) })
    and every cell: Cell {
      if tile.key_of(cell) == key {
        @tally.findings(tile.slot_of(cell)) == start.findings_before(course, @period, cell)
      }
    }
}

// Whether a tile is due, unless it's been checked since the last change in a timeline.
spec fn Floor.is_marked(
  self,
  changes: [Changes],
  is_due: [Bool],
  line: Timeline,
  key: Key,
) -> Bool {
  near = @positions.get(key) else return true
  each = changes.get(near) else return true
  line.is_by(each.period) or is_due.get(near) == true
}

proof fn is_free_near(course: Course, period: Int, around: Around, cell: Cell, other: Cell) {
  require course.has_around(period, tile.key_of(cell), around),
    is_within(course.floor.clearance, cell, other)

  spec (x, y) =
    (tile.slot_of(cell) % side + other.x - cell.x, tile.slot_of(cell) / side + other.y - cell.y)
  claim clearance.is_free_at(around, x, y) == (course.state_before(period, other) is :free)
}

proof fn clear_is_the_rule(course: Course, period: Int, around: Around, cell: Cell) {
  require course.has_around(period, tile.key_of(cell), around)

  spec (reach, slot) = (course.floor.clearance, tile.slot_of(cell))
  claim clearance.is_clear(around, reach, slot) == course.is_clear_before(period, cell)

  (x, y) = (slot % side, slot / side)
  if clearance.is_clear(around, reach, slot) {
    prove every other: Cell {
      if is_within(reach, cell, other) { course.state_before(period, other) is :free }
    }
  } else if course.is_clear_before(period, cell) {
    prove every column in x - reach..x + reach + 1 {
      clearance.is_free_along_y(around, reach, column, y)
    } by {
      prove every row in y - reach..y + reach + 1 { clearance.is_free_at(around, column, row) } by {
        other = Cell { x: cell.x + column - x, y: cell.y + row - y }
        is_free_near(course, period, around, cell, other)
      }
    }
  }
}

// A check only looks at the cells within the clearance.
proof fn finds_the_same(one: Course, period: Int, two: Course, later: Int, cell: Cell) {
  require one.floor.clearance == two.floor.clearance
  require every other: Cell {
    if is_within(one.floor.clearance, cell, other) {
      one.state_before(period, other) == two.state_before(later, other)
    }
  }

  claim one.found_before(period, cell) == two.found_before(later, cell)
}

// One check stands for those of all the periods in which nothing changed around the tile.
proof fn checks_again(
  start: Changes,
  floor: Floor,
  course: Course,
  cell: Cell,
  last: Int,
  next: Int,
) {
  require floor.shows(course), start.period <= last < next <= Int.max_value()
  require floor.is_quiet(tile.key_of(cell), last + 1, next)
  decreases next - last
  claim start.findings_before(course, next, cell)
    == start.findings_before(course, last, cell).after(course.found_before(next, cell), last)

  if last + 1 < next {
    checks_again(start, floor, course, cell, last, next - 1)
    prove every other: Cell {
      if is_within(floor.clearance, cell, other) {
        course.state_before(next - 1, other) == course.state_before(next, other)
      }
    } by {
      timeline.stays_while_quiet(
        floor.timeline_of(tile.key_of(other)),
        next - 1,
        next,
        tile.slot_of(other),
      )
    }

    finds_the_same(course, next - 1, course, next, cell)
  }
}

// With no visits, every period starts with the latest states.
proof fn has_latest(floor: Floor, period: Int, cell: Cell) {
  claim Course { floor, visits: [] }.state_before(period, cell)
    == floor.timeline_of(tile.key_of(cell)).now().state(tile.slot_of(cell))

  if floor.positions.get(tile.key_of(cell)) is some(position) {
    prove bins.visits_to([], position).is_empty()
  }
}

proof fn shows_itself(floor: Floor) {
  require floor.is_checked()
  claim floor.shows(Course { floor, visits: [] })

  prove every cell: Cell {
    every period: Int {
      floor.timeline_of(tile.key_of(cell)).state_before(period, tile.slot_of(cell))
        == Course { floor, visits: [] }.state_before(period, cell)
    }
  } by {
    has_latest(floor, period, cell)
  }
}

// Changes that have caught up stay right for later checks, when the pasts have been forgotten.
pub proof fn stays_caught_up(
  now: Changes,
  start: Changes,
  floor: Floor,
  course: Course,
  later: Floor,
  period: Int,
  cell: Cell,
) {
  require floor.shows(course), now.has_caught_up(start, floor, course, tile.key_of(cell))
  require later.clearance == floor.clearance, now.period <= period <= Int.max_value()
  require every key: Key { later.timeline_of(key).now() == floor.timeline_of(key).now() }
  decreases period - now.period
  claim now.findings_before(Course { floor: later, visits: [] }, period, cell)
    == start.findings_before(course, period, cell)

  if period > now.period {
    stays_caught_up(now, start, floor, course, later, period - 1, cell)
    latest = Course { floor: later, visits: [] }
    prove every other: Cell {
      if is_within(floor.clearance, cell, other) {
        course.state_before(period, other) == latest.state_before(period, other)
      }
    } by {
      has_latest(later, period, other)
      line = floor.timeline_of(tile.key_of(other))
      prove line.state_before(period, tile.slot_of(other)) == line.now().state(tile.slot_of(other))
    }

    finds_the_same(course, period, latest, period, cell)
  }
}

pub proof fn findings_are_in_order(each: Changes, floor: Floor, cell: Cell) {
  spec all = each.findings(floor, cell)
  claim all.changes == all.turns.filter(turn => turn.kind.is_change).size,
    journal.take_turns(all.turns)

  found = Course { floor, visits: [] }.found_before(each.period + 1, cell)
  tally.check_keeps_order(
    each.tally.findings(tile.slot_of(cell)),
    found,
    each.period,
    each.period + 1,
  )
}

proof fn later_beams_are_unseen(start: Changes, course: Course, period: Int, cell: Cell) {
  require every in_stretch in course.visits {
    every (_, visit) in in_stretch { period <= visit.bins.span.period }
  }

  decreases period - start.period

  spec without = Course { ..course, visits: [] }
  claim start.findings_before(course, period, cell) == start.findings_before(without, period, cell)

  if period > start.period {
    later_beams_are_unseen(start, course, period - 1, cell)
    prove every other: Cell {
      course.state_before(period, other) == without.state_before(period, other)
    } by {
      if course.floor.positions.get(tile.key_of(other)) is some(position) {
        prove bins.visits_to([], position).is_empty()
        filter_none(
          bins.visits_to(course.visits, position),
          visit => visit.bins.span.period < period,
        )
      }
    }

    finds_the_same(course, period, without, period, cell)
  }
}

proof fn total_is_the_count(
  each: Changes,
  floor: Floor,
  key: Key,
  entries: [Entry],
  cells: [Cell],
  dates: Dates,
  moment: Moment,
) {
  require cells.all_distinct(cell => cell)
  require every cell: Cell {
    if tile.key_of(cell) == key {
      journal.turns_in(entries, tile.slot_of(cell)) == each.findings(floor, cell).turns
    }
  }

  decreases cells.size
  claim journal.total_of(entries, key, cells, dates, moment)
    == each.count_occupied(floor, key, cells, dates, moment)

  if cells.last() is some(cell) {
    others = cells[..cells.size - 1]
    total_is_the_count(each, floor, key, entries, others, dates, moment)
    journal.one_more_cell(entries, key, others, cell, dates, moment)
    findings_are_in_order(each, floor, cell)
    journal.steps_add_up(each.findings(floor, cell).turns, dates, moment)
  }
}
