// Makes the regular checks, once all of a round's beams have been applied.
//
// A tile is only checked when the next beams reach it or a tile beside it. None of those has
// changed since the last ones, so that's as good as checking on time, and a tile that no robot is
// near costs nothing.
part of changes

// Whether the timelines have the states that a course goes through.
pub spec fn Floor.shows(self, course: Course) -> Bool {
  @clearance == course.floor.clearance and every cell: Cell {
    every period: Int {
      @timeline_of(tile.key_of(cell)).state_before(period, tile.slot_of(cell))
        == course.state_before(period, cell)
    }
  }
}

// Whether a tile has had a course's checks, up to the last period in which anything changed around
// it.
pub spec fn Changes.has_caught_up(
  self,
  start: Changes,
  floor: Floor,
  course: Course,
  key: Key,
) -> Bool {
  @has_followed(start, floor, course, key) and every near: Key {
    if is_beside(key, near) { floor.timeline_of(near).is_by(@period) }
  }
}

// Brings the changes up to date, given the positions of all the tiles that may have a past.
pub fn count(edit changes: [Changes], floor: Floor, reached: [Int], course: ProofOnly<Course>) {
  proved require floor.shows(course), changes.size == floor.tiles.size
  proved require every key, at in floor.positions {
    floor.tiles.get(at) is some(each) and each.key == key
  }

  proved require every at, each in floor.tiles {
    floor.positions.get(each.key) == at and (reached.has(at) or each.timeline.past.is_empty())
  }

  claim changes.size == floor.tiles.size
  claim every at, each in floor.tiles {
    changes[at].has_caught_up((old changes)[at], floor, course, each.key)
  }

  is_due = floor.find_due(changes, reached) else return

  changes.parallel_each((position, edit each) => {
    if is_due[position] { each.catch_up(floor, floor.tiles[position].key, course) }
  })
}

// Marks each tile that's behind one around it, or returns none if there aren't any.
fn Floor.find_due(self, changes: [Changes], reached: [Int]) -> List<Bool>? {
  proved require changes.size == @tiles.size
  claim if result is some(is_due) { is_due.size == changes.size }
  claim every position in reached {
    every key: Key {
      if @tiles.get(position) is some(each)
          and is_beside(each.key, key)
          and @positions.get(key) is some(near)
          and changes.get(near) is some(other) {
        each.timeline.is_by(other.period) or (result is some(is_due) and is_due[near])
      }
    }
  }

  var is_due = List.filled(changes.size, false), is_any_due = false
  for at, position in reached {
    invariant is_due.size == changes.size, is_any_due or is_due.all(due => not due)
    invariant every done in reached[..at] {
      every key: Key {
        if @tiles.get(done) is some(each) and is_beside(each.key, key) {
          @is_marked(changes, is_due, each.timeline, key)
        }
      }
    }

    each = @tiles[position]
    if each.timeline.past.is_empty() { continue }
    keys = keys_around(each.key)
    spec marked = is_due
    for i, key in keys {
      invariant every k in 0..is_due.size { is_due[k] or not marked[k] }
      invariant every k in 0..i { @is_marked(changes, is_due, each.timeline, keys[k]) }

      near = @positions.get(key) else continue
      if each.timeline.past.any(past => past.period > changes[near].period) {
        (is_due[near], is_any_due) = (true, true)
      }
    }
  }

  if is_any_due { is_due } else { none }
}

// Makes a check before each period in which the tile or one beside it changed, which stands for all
// since the last. Only the first of those can find anything new, so it has that one's date.
fn Changes.catch_up(edit self, floor: Floor, key: Key, course: ProofOnly<Course>) {
  proved require floor.shows(course)
  claim @has_caught_up(old self, floor, course, key)

  timelines = floor.timelines_around(key)
  while timeline.next_period(timelines, @period) is some(period) {
    invariant @has_followed(old self, floor, course, key)

    prove every cell: Cell {
      if tile.key_of(cell) == key {
        (old self).findings_before(course, period, cell)
          == (old self).findings_before(course, @period, cell)
            .after(course.found_before(period, cell), @period)
      }
    } by {
      checks_again(old self, floor, course, cell, @period, period)
    }

    prove every i in 0..9 {
      identical(timelines[i], floor.timeline_of(Key { x: key.x + i % 3 - 1, y: key.y + i / 3 - 1 }))
    }

    found = floor.found_before(timelines, period, course, proof_only(key))
    prove every slot in 0..tile.area {
      @tally.findings(slot).after(found.state(slot), @period).are_in_order(period)
    } by {
      tally.check_keeps_order(@tally.findings(slot), found.state(slot), @period, period)
    }

    @tally.check(found, @period)
    @period = period
  }
}

// What the check before a period finds in the middle one of these tiles.
fn Floor.found_before(
  self,
  timelines: [read Timeline; 9],
  period: Int,
  course: ProofOnly<Course>,
  key: ProofOnly<Key>,
) -> States {
  proved require @shows(course), @are_around(key, timelines)
  claim every cell: Cell {
    if tile.key_of(cell) == key {
      result.state(tile.slot_of(cell)) == course.found_before(period, cell)
    }
  }

  var around: Around = [states.none_known; 9]
  for i in 0..9 { around[i] = timelines[i].before(period) }
  clear = clearance.clear_cells(around, @clearance)
  prove every cell: Cell {
    if tile.key_of(cell) == key {
      tile.has(clear, tile.slot_of(cell)) == course.is_clear_before(period, cell)
        and around[clearance.middle].state(tile.slot_of(cell)) == course.state_before(period, cell)
    }
  } by {
    clear_is_the_rule(course, period, around, cell)
  }

  around[clearance.middle].only_free_in(clear)
}

// Lasers stay far short of this, so each cell around a tile has a column and a row that fit.
const farthest = 1 << 56

fn Floor.timelines_around(self, key: Key) -> [read Timeline; 9] {
  require key.x.abs() <= farthest, key.y.abs() <= farthest
  claim @are_around(key, result)

  keys = keys_around(key)
  var timelines: [read Timeline; 9] = [timeline.unreached; 9]
  for i in 0..9 { timelines[i] = @timeline(keys[i]) }
  timelines
}

inline fn Floor.timeline(self, key: Key) -> read Timeline {
  from self
  claim identical(result, @timeline_of(key))

  position = @positions.get(key) else return timeline.unreached
  @tiles[position].timeline
}

// A tile and its neighbors, row by row.
inline fn keys_around(key: Key) -> [Key; 9] {
  claim every near: Key {
    if is_beside(key, near) { result[place_of(key, near)] == near }
  }

  var keys = [key; 9]
  for i in 0..9 { keys[i] = Key { x: key.x + i % 3 - 1, y: key.y + i / 3 - 1 } }
  keys
}
