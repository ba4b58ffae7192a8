// The terms in which the mapper's claims are stated. Nothing here runs.
part of floormap

// A cell's score, or `unknown`.
spec fn Mapper.cell(self, cell: Cell) -> i8 {
  position = @positions.get(tile.key_of(cell)) else return score.unknown
  @tiles[position].cell(tile.slot_of(cell))
}

// The same at the end of an era.
spec fn Mapper.cell_after(self, era: Int, cell: Cell) -> i8 {
  position = @positions.get(tile.key_of(cell)) else return score.unknown
  @tiles[position].cell_after(era, [], tile.slot_of(cell))
}

// What's been found of a cell before a period, after some more visits.
spec fn Mapper.findings_before(
  self,
  period: Int,
  visits: [List<(Int, Visit)>],
  cell: Cell,
) -> Findings {
  position = @positions.get(tile.key_of(cell)) else return Findings {}
  @changes[position].findings_before(Course { floor: @floor(), visits }, period, cell)
}

// What's been found of a cell, if the latest map counts as one last check.
spec fn Mapper.findings(self, cell: Cell) -> Findings {
  position = @positions.get(tile.key_of(cell)) else return Findings {}
  @changes[position].findings(@floor(), cell)
}

// Nothing is dated until a scan is merged, so until then any moment will do.
spec fn Mapper.dates_so_far(self) -> Dates { @times.dates(@latest_time else Moment.epoch()) }

// Whether a cell's last finding by a moment is occupied.
spec fn Mapper.is_occupied_at(self, cell: Cell, moment: Moment) -> Bool {
  journal.is_occupied_at(@findings(cell).turns, @dates_so_far(), moment)
}

// Whether the checks have found what they would if some visits' beams had been applied to `before`
// one by one, by any period from the last visit's on.
spec fn Mapper.has_counted(self, before: Mapper, visits: [List<(Int, Visit)>]) -> Bool {
  every cell: Cell {
    every period: Int {
      if before.has_reached(period, visits, cell) {
        @findings_before(period, [], cell) == before.findings_before(period, visits, cell)
      }
    }
  }
}

// Whether a cell's tile is in the map, and neither it nor any visit is from after a period.
spec fn Mapper.has_reached(self, period: Int, visits: [List<(Int, Visit)>], cell: Cell) -> Bool {
  position = @positions.get(tile.key_of(cell)) else return false
  @changes[position].period <= period and every in_stretch in visits {
    every (_, visit) in in_stretch { visit.bins.span.period <= period }
  }
}

spec fn Mapper.is_in_bounds(self, map: FloorMap) -> Bool {
  every cell: Cell { touch.is_valid_cell(@settings.scoring, map.cell(cell)) }
}

// Whether every cell that was known still is, and no score has risen unless there was an echo.
spec fn Mapper.goes_on_from(self, before: Mapper, has_echo: Bool) -> Bool {
  identical(@settings, before.settings) and @times == before.times and every cell: Cell {
    (before.cell(cell) == score.unknown or @cell(cell) != score.unknown)
      and (has_echo or touch.is_no_higher(@cell(cell), before.cell(cell)))
  }
}

// Whether `add` has to refuse a scan.
spec fn Mapper.refuses(self, each: Scan) -> Bool {
  each.problem(@settings.cell_size) is not none
    or (@latest_time is some(latest) and each.time < latest)
}
