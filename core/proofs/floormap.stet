// Lemmas for floormap.stet, and the terms that only its proofs use.
part of floormap

proof fn merged_goes_on(
  before: Mapper,
  after: Mapper,
  visits: [List<(Int, Visit)>],
  has_echo: Bool,
) {
  require identical(after.settings, before.settings),
    after.times == before.times,
    identical(after.positions, before.positions),
    after.tiles.size == before.tiles.size
  require every position in 0..after.tiles.size {
    after.tiles[position].is_merged(before.tiles[position], visits_to(visits, position))
  }

  require has_echo or every in_stretch in visits {
    every (_, visit) in in_stretch { visit.only_misses() }
  }

  claim after.goes_on_from(before, has_echo)

  prove every cell: Cell {
    (before.cell(cell) == score.unknown or after.cell(cell) != score.unknown)
      and (has_echo or touch.is_no_higher(after.cell(cell), before.cell(cell)))
  } by {
    if before.positions.get(tile.key_of(cell)) is some(position) {
      (own, slot) = (visits_to(visits, position), tile.slot_of(cell))

      // Without these, the proof needs a long search.
      prove before.tiles[position].key == tile.key_of(cell)
      prove touch.is_valid_cell(before.tiles[position].scoring, before.tiles[position].cell(slot))
      prove after.tiles[position].cell(slot) == before.tiles[position].cell_with(own, slot)
      if not has_echo { history.misses_hit_nothing(own, tile.key_of(cell), slot) }
    }
  }
}

// Whether a floor is a mapper's, with some visits merged into its tiles.
spec fn is_merged_floor(floor: Floor, before: Mapper, visits: [List<(Int, Visit)>]) -> Bool {
  identical(floor.positions, before.positions)
    and floor.clearance == before.settings.clearance
    and floor.tiles.size == before.tiles.size
    and every at in 0..floor.tiles.size {
      floor.tiles[at].key == before.tiles[at].key
        and floor.tiles[at].went_through(before.tiles[at], visits_to(visits, at))
    }
}

// Each period in a tile's past is that of one of its visits.
proof fn past_is_visited(floor: Floor, before: Mapper, visits: [List<(Int, Visit)>], at: Int) {
  require is_merged_floor(floor, before, visits), 0 <= at < floor.tiles.size
  claim every past in floor.tiles[at].timeline.past {
    any in_stretch in visits {
      any (position, visit) in in_stretch {
        position == at and visit.bins.span.period == past.period
      }
    }
  }

  dispatch.picks_are_visits(visits, at)
}

proof fn shows_its_course(
  before: Mapper,
  floor: Floor,
  visits: [List<(Int, Visit)>],
  reached: [Int],
) {
  require is_merged_floor(floor, before, visits)
  require every in_stretch in visits {
    every (position, _) in in_stretch { reached.has(position) }
  }

  spec course = Course { floor: before.floor(), visits }
  claim floor.shows(course)
  claim every at, each in floor.tiles { reached.has(at) or each.timeline.past.is_empty() }

  prove every at in 0..floor.tiles.size {
    reached.has(at) or floor.tiles[at].timeline.past.is_empty()
  } by {
    past_is_visited(floor, before, visits, at)
    if floor.tiles[at].timeline.past.first() is not none { prove reached.has(at) }
  }

  prove every cell: Cell {
    every period: Int {
      floor.timeline_of(tile.key_of(cell)).state_before(period, tile.slot_of(cell))
        == course.state_before(period, cell)
    }
  } by {
    if floor.positions.get(tile.key_of(cell)) is some(at) {
      unfold floor.tiles[at].went_through(before.tiles[at], visits_to(visits, at))
    }
  }
}

proof fn counts_its_course(
  before: Mapper,
  floor: Floor,
  after: Mapper,
  visits: [List<(Int, Visit)>],
) {
  spec course = Course { floor: before.floor(), visits }

  require is_merged_floor(floor, before, visits), floor.shows(course)
  require identical(after.positions, before.positions),
    after.settings.clearance == floor.clearance,
    after.tiles.size == floor.tiles.size
  require every at in 0..floor.tiles.size {
    after.tiles[at].timeline.now() == floor.tiles[at].timeline.now()
      and after.changes[at].has_caught_up(before.changes[at], floor, course, floor.tiles[at].key)
  }

  claim after.has_counted(before, visits)

  prove every cell: Cell {
    every period: Int {
      if before.has_reached(period, visits, cell) {
        after.findings_before(period, [], cell) == before.findings_before(period, visits, cell)
      }
    }
  } by {
    if before.positions.get(tile.key_of(cell)) is some(at) {
      prove every near: tile.Key { floor.timeline_of(near).is_by(period) } by {
        if floor.positions.get(near) is some(other) {
          past_is_visited(floor, before, visits, other)
        }
      }

      changes.stays_caught_up(
        after.changes[at],
        before.changes[at],
        floor,
        course,
        after.floor(),
        period,
        cell,
      )
    }
  }
}

// How many of the given cells in some tiles were last found occupied, by a moment.
spec fn Mapper.occupied_in(self, keys: [tile.Key], cells: [Cell], moment: Moment) -> Int {
  cells.count(cell => keys.has(tile.key_of(cell)) and @is_occupied_at(cell, moment))
}

proof fn one_more_tile(mapper: Mapper, keys: [tile.Key], at: Int, cells: [Cell], moment: Moment) {
  require 0 <= at < keys.size, not keys[..at].has(keys[at])
  claim mapper.occupied_in(keys[..at + 1], cells, moment)
    == mapper.occupied_in(keys[..at], cells, moment)
      + cells.count(cell => tile.key_of(cell) == keys[at] and mapper.is_occupied_at(cell, moment))

  if not cells.is_empty() {
    one_more_tile(mapper, keys, at, cells[..cells.size - 1], moment)
  }
}
