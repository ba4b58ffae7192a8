// Lemmas for floormap.stet, and the terms that only its proofs use.
part of floormap

// The places of a tile's visits, from visit j of stretch i on.
spec fn picks(visits: [List<(Int, Visit)>], position: Int, i: Int, j: Int) -> [(Int, Int)] {
  decreases (visits.size - i, if visits.get(i) is some(all) { all.size - j } else { 0 })
  claim every (a, b) in result {
    i <= a and visits.get(a) is some(all) and all.get(b) is some(each) and each.0 == position
  }

  claim every later in 0..result.size {
    every k in 0..later { result[k].0 <= result[later].0 }
  }

  in_stretch = visits.get(i) else return []
  each = in_stretch.get(j) else return picks(visits, position, i + 1, 0)
  (if each.0 == position { [(i, j)] } else { [] }) + picks(visits, position, i, j + 1)
}

spec fn widened(order: [(u32, u32)]) -> [(Int, Int)] { order.map(((i, j)) => (Int(i), Int(j))) }

spec fn are_own(visits: [List<(Int, Visit)>], position: Int, places: [(u32, u32)]) -> Bool {
  opaque
  widened(places) == picks(visits, position, 0, 0)
}

spec fn are_counted(visits: [List<(Int, Visit)>], counts: [Int], i: Int, j: Int) -> Bool {
  every p in 0..counts.size {
    counts[p] + picks(visits, p, i, j).size == picks(visits, p, 0, 0).size
  }
}

// Where the visits of the first few tiles end.
spec fn end_of(visits: [List<(Int, Visit)>], tiles: Int) -> Int {
  claim result >= 0

  if tiles <= 0 {
    0
  } else {
    end_of(visits, tiles - 1) + picks(visits, tiles - 1, 0, 0).size
  }
}

proof fn picks_shrink(visits: [List<(Int, Visit)>], position: Int, i: Int, j: Int) {
  require 0 <= i < visits.size, 0 <= j <= visits[i].size
  decreases (i, j)
  claim picks(visits, position, i, j).size <= picks(visits, position, 0, 0).size

  if j > 0 {
    picks_shrink(visits, position, i, j - 1)
  } else if i > 0 {
    picks_shrink(visits, position, i - 1, visits[i - 1].size)
  }
}

// Whether a tile's visits from some place on are in `order`, where they begin at `start`.
spec fn is_placed(
  visits: [List<(Int, Visit)>],
  position: Int,
  i: Int,
  j: Int,
  start: Int,
  order: [(u32, u32)],
) -> Bool {
  end = end_of(visits, position + 1)
  0 <= start <= end <= order.size and widened(order[start..end]) == picks(visits, position, i, j)
}

proof fn places_one(
  visits: [List<(Int, Visit)>],
  position: Int,
  i: u32,
  j: u32,
  start: Int,
  own_start: Int,
  before: [(u32, u32)],
  order: [(u32, u32)],
) {
  spec own = visits[i][j].0

  require i < visits.size, j < visits[i].size, 0 <= position, 0 <= own
  require is_placed(visits, position, i, j + 1, start, before),
    is_placed(visits, own, i, j + 1, own_start, before)
  require own_start > 0, order == before.with_item_at(own_start - 1, (i, j))

  claim is_placed(visits, position, i, j, start - Int(position == own), order)

  picks_shrink(visits, own, i, j)
}

// Whether some stretches' visits are in time order, and each has marked its hits in its tile.
spec fn are_ready(tiles: [History], visits: [List<(Int, Visit)>]) -> Bool {
  opaque
  (every in_stretch in visits {
    every (position, visit) in in_stretch {
      tiles.get(position) is some(each)
        and every slot in 0..tile.area { visit.marks_its_hits(each.key, slot) }
    }
  })
    and every j in 0..visits.size {
      every i in 0..j + 1 {
        every (_, one) in visits[i] {
          every (_, other) in visits[j] { one.bins.span.is_by(other.bins.span) }
        }
      }
    }
}

spec fn picked(visits: [List<(Int, Visit)>], position: Int, i: Int, j: Int) -> [Visit] {
  picks(visits, position, i, j).map(((a, b)) => visits[a][b].1)
}

proof fn picks_the_rest(visits: [List<(Int, Visit)>], position: Int, i: Int, j: Int) {
  require 0 <= i < visits.size, 0 <= j <= visits[i].size
  decreases (visits.size - i, visits[i].size - j)
  claim identical(
    picked(visits, position, i, j),
    visits[i][j..].filter(each => each.0 == position).map(each => each.1)
      + visits_to(visits[i + 1..], position),
  )

  if j < visits[i].size {
    picks_the_rest(visits, position, i, j + 1)
  } else if i + 1 < visits.size {
    picks_the_rest(visits, position, i + 1, 0)
  }
}

proof fn picks_are_visits(visits: [List<(Int, Visit)>], position: Int) {
  claim identical(picked(visits, position, 0, 0), visits_to(visits, position))

  if not visits.is_empty() { picks_the_rest(visits, position, 0, 0) }
}

proof fn own_are_visits(
  visits: [List<(Int, Visit)>],
  position: Int,
  places: [(u32, u32)],
  own: [Visit],
) {
  require are_own(visits, position, places), own.size == places.size
  require every k in 0..own.size {
    visits.get(places[k].0) is some(all)
      and all.get(places[k].1) is some(each)
      and identical(own[k], each.1)
  }

  claim identical(own, visits_to(visits, position))

  picks_are_visits(visits, position)
}

proof fn can_merge_own(tiles: [History], visits: [List<(Int, Visit)>], position: Int) {
  require are_ready(tiles, visits), 0 <= position < tiles.size
  claim tiles[position].can_merge(visits_to(visits, position))

  picks_are_visits(visits, position)
}

proof fn merged_goes_on(
  before: Mapper,
  after: Mapper,
  visits: [List<(Int, Visit)>],
  has_echo: Bool,
) {
  require identical(after.settings, before.settings),
    after.times == before.times,
    identical(after.positions, before.positions),
    after.tiles.size == before.tiles.size
  require every position in 0..after.tiles.size {
    after.tiles[position].is_merged(before.tiles[position], visits_to(visits, position))
  }

  require has_echo or every in_stretch in visits {
    every (_, visit) in in_stretch { visit.only_misses() }
  }

  claim after.goes_on_from(before, has_echo)

  prove every cell: Cell {
    (before.cell(cell) == score.unknown or after.cell(cell) != score.unknown)
      and (has_echo or touch.is_no_higher(after.cell(cell), before.cell(cell)))
  } by {
    if before.positions.get(tile.key_of(cell)) is some(position) {
      (own, slot) = (visits_to(visits, position), tile.slot_of(cell))

      // Without these, the proof needs a long search.
      prove before.tiles[position].key == tile.key_of(cell)
      prove touch.is_valid_cell(before.tiles[position].scoring, before.tiles[position].cell(slot))
      prove after.tiles[position].cell(slot) == before.tiles[position].cell_with(own, slot)
      if not has_echo { history.misses_hit_nothing(own, tile.key_of(cell), slot) }
    }
  }
}

// Whether a floor is a mapper's, with some visits merged into its tiles.
spec fn is_merged_floor(floor: Floor, before: Mapper, visits: [List<(Int, Visit)>]) -> Bool {
  identical(floor.positions, before.positions)
    and floor.clearance == before.settings.clearance
    and floor.tiles.size == before.tiles.size
    and every at in 0..floor.tiles.size {
      floor.tiles[at].key == before.tiles[at].key
        and floor.tiles[at].went_through(before.tiles[at], visits_to(visits, at))
    }
}

// Each period in a tile's past is that of one of its visits.
proof fn past_is_visited(floor: Floor, before: Mapper, visits: [List<(Int, Visit)>], at: Int) {
  require is_merged_floor(floor, before, visits), 0 <= at < floor.tiles.size
  claim every past in floor.tiles[at].timeline.past {
    any in_stretch in visits {
      any (position, visit) in in_stretch {
        position == at and visit.bins.span.period == past.period
      }
    }
  }

  picks_are_visits(visits, at)
}

proof fn shows_its_course(
  before: Mapper,
  floor: Floor,
  visits: [List<(Int, Visit)>],
  reached: [Int],
) {
  require is_merged_floor(floor, before, visits)
  require every in_stretch in visits {
    every (position, _) in in_stretch { reached.has(position) }
  }

  spec course = Course { floor: before.floor(), visits }
  claim floor.shows(course)
  claim every at, each in floor.tiles { reached.has(at) or each.timeline.past.is_empty() }

  prove every at in 0..floor.tiles.size {
    reached.has(at) or floor.tiles[at].timeline.past.is_empty()
  } by {
    past_is_visited(floor, before, visits, at)
    if floor.tiles[at].timeline.past.first() is not none { prove reached.has(at) }
  }

  prove every cell: Cell {
    every period: Int {
      floor.timeline_of(tile.key_of(cell)).state_before(period, tile.slot_of(cell))
        == course.state_before(period, cell)
    }
  } by {
    if floor.positions.get(tile.key_of(cell)) is some(at) {
      unfold floor.tiles[at].went_through(before.tiles[at], visits_to(visits, at))
    }
  }
}

proof fn counts_its_course(
  before: Mapper,
  floor: Floor,
  after: Mapper,
  visits: [List<(Int, Visit)>],
) {
  spec course = Course { floor: before.floor(), visits }

  require is_merged_floor(floor, before, visits), floor.shows(course)
  require identical(after.positions, before.positions),
    after.settings.clearance == floor.clearance,
    after.tiles.size == floor.tiles.size
  require every at in 0..floor.tiles.size {
    after.tiles[at].timeline.now() == floor.tiles[at].timeline.now()
      and after.changes[at].has_caught_up(before.changes[at], floor, course, floor.tiles[at].key)
  }

  claim after.has_counted(before, visits)

  prove every cell: Cell {
    every period: Int {
      if before.has_reached(period, visits, cell) {
        after.findings_before(period, [], cell) == before.findings_before(period, visits, cell)
      }
    }
  } by {
    if before.positions.get(tile.key_of(cell)) is some(at) {
      prove every near: tile.Key { floor.timeline_of(near).is_by(period) } by {
        if floor.positions.get(near) is some(other) {
          past_is_visited(floor, before, visits, other)
        }
      }

      prove after.changes[at].has_caught_up(before.changes[at], floor, course, tile.key_of(cell))
      changes.stays_caught_up(
        after.changes[at],
        before.changes[at],
        floor,
        course,
        after.floor(),
        period,
        cell,
      )
    }
  }
}

// How many of the given cells in some tiles were last found occupied, by a moment.
spec fn Mapper.occupied_in(self, keys: [tile.Key], cells: [Cell], moment: Moment) -> Int {
  cells.count(cell => keys.has(tile.key_of(cell)) and @is_occupied_at(cell, moment))
}

proof fn one_more_tile(mapper: Mapper, keys: [tile.Key], at: Int, cells: [Cell], moment: Moment) {
  require 0 <= at < keys.size, not keys[..at].has(keys[at])
  claim mapper.occupied_in(keys[..at + 1], cells, moment)
    == mapper.occupied_in(keys[..at], cells, moment)
      + cells.count(cell => tile.key_of(cell) == keys[at] and mapper.is_occupied_at(cell, moment))

  if not cells.is_empty() {
    one_more_tile(mapper, keys, at, cells[..cells.size - 1], moment)
  }
}
