// The rule for checks, as if every cell were looked at after every period, and two laws that follow
// from it. Nothing here runs. The other parts claim to give its results, so keep it apart from
// them.
part of changes

// A floor, and some visits that are to be applied to it. The claims about counts are stated in
// this.
pub spec data Course { floor: Floor, visits: [List<(Int, Visit)>] }

// A cell's state at the start of a period, with the beams applied one by one.
pub spec fn Course.state_before(self, period: Int, cell: Cell) -> State {
  position = @floor.positions.get(tile.key_of(cell)) else return :uncertain
  each = @floor.tiles.get(position) else return :uncertain
  each.state_before(period, bins.visits_to(@visits, position), tile.slot_of(cell))
}

// What a check finds of the cell then. This is the rule as README.md gives it.
pub spec fn Course.found_before(self, period: Int, cell: Cell) -> State {
  if @state_before(period, cell) is :occupied { return :occupied }
  if @is_clear_before(period, cell) { :free } else { :uncertain }
}

spec fn Course.is_clear_before(self, period: Int, cell: Cell) -> Bool {
  every other: Cell {
    if (other.x - cell.x).abs() <= @floor.clearance
        and (other.y - cell.y).abs() <= @floor.clearance {
      @state_before(period, other) is :free
    }
  }
}

// What's been found of a cell before a period, with a check at the end of every earlier one.
pub spec fn Changes.findings_before(self, course: Course, period: Int, cell: Cell) -> Findings {
  decreases period - @period

  if period <= @period { return @tally.findings(tile.slot_of(cell)) }
  @findings_before(course, period - 1, cell).after(course.found_before(period, cell), period - 1)
}

// The same, if the latest map counts as one last check.
pub spec fn Changes.findings(self, floor: Floor, cell: Cell) -> Findings {
  @findings_before(Course { floor, visits: [] }, @period + 1, cell)
}

// What the checks would have found if they only looked at the cell itself.
pub spec fn Changes.own_findings_before(self, course: Course, period: Int, cell: Cell) -> Findings {
  decreases period - @period

  if period <= @period { return @tally.findings(tile.slot_of(cell)) }
  @own_findings_before(course, period - 1, cell)
    .after(course.state_before(period, cell), period - 1)
}

// The clearance can only leave changes out, so a cell really went between free and occupied as
// often as it's counted. A clearance of 0 leaves none out.
pub proof fn no_change_is_made_up(start: Changes, course: Course, period: Int, cell: Cell) {
  decreases period - start.period

  spec found = start.findings_before(course, period, cell)
  spec own = start.own_findings_before(course, period, cell)
  claim found.changes <= own.changes
  claim if found.last is :free | :occupied {
    (own.last is :free | :occupied) and (found.last == own.last or found.changes < own.changes)
  }

  claim if course.floor.clearance == 0 { found == own }

  if period > start.period { no_change_is_made_up(start, course, period - 1, cell) }
}

// The past is fixed. Beams from a period on can't alter what the checks before it find, and all
// that later checks add is from that period on.
pub proof fn past_is_fixed(start: Changes, course: Course, period: Int, later: Int, cell: Cell) {
  require start.period <= period <= later
  require every in_stretch in course.visits {
    every (_, visit) in in_stretch { period <= visit.bins.span.period }
  }

  decreases later - period

  spec past = start.findings_before(Course { ..course, visits: [] }, period, cell).turns
  spec all = start.findings_before(course, later, cell).turns
  claim past.is_prefix_of(all) and all[past.size..].all(turn => turn.period >= period)

  if later > period {
    past_is_fixed(start, course, period, later - 1, cell)
  } else {
    later_beams_are_unseen(start, course, period, cell)
  }
}
