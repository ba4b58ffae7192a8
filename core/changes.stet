// Makes the regular checks, once all of a round's beams have been applied.
//
// A tile is only checked when the next beams reach it. It hasn't changed since the last ones, so
// that's as good as checking on time, and a tile that no robot is near costs nothing.
import ./bins { Visit }
import ./history { History }
import ./score { State }
import ./tally { Findings, Tally }
import ./tile { Cell, Key }
import ./timeline { Timeline }

// One tile's changes, as counted by the checks before `period`.
pub type Changes { pub readonly period: Int, pub readonly tally: Tally = Tally.new() }

// Starts the counts of a tile that's first reached in the given period.
pub fn Changes.new(period: Int) -> Changes {
  claim result.period == period
  claim every slot in 0..tile.area { result.tally.findings(slot) == Findings {} }

  Changes { period }
}

// A map, and some visits that are to be applied to it. The claims about counts are stated in this.
pub spec data Course { positions: Map<Key, Int>, tiles: [History], visits: [List<(Int, Visit)>] }

// A cell's state at the start of a period, with the beams applied one by one.
pub spec fn Course.state_before(self, period: Int, cell: Cell) -> State {
  position = @positions.get(tile.key_of(cell)) else return :uncertain
  each = @tiles.get(position) else return :uncertain
  each.state_before(period, bins.visits_to(@visits, position), tile.slot_of(cell))
}

// What's been found of a cell before a period, with a check at the end of every earlier one.
pub spec fn Changes.findings_before(self, course: Course, period: Int, cell: Cell) -> Findings {
  decreases period - @period

  if period <= @period { return @tally.findings(tile.slot_of(cell)) }
  @findings_before(course, period - 1, cell).after(course.state_before(period, cell))
}

// Brings the changes up to date, given the positions of the tiles that have a past.
pub fn count(edit changes: [Changes], tiles: [History], reached: [Int]) {
  var is_due = List.filled(changes.size, false)
  for position in reached { is_due[position] = true }
  changes.parallel_each((position, edit each) => {
    if is_due[position] { each.catch_up(tiles[position].timeline()) }
  })
}

// Makes a check before each period in which the tile changed, which stands for all since the last.
fn Changes.catch_up(edit self, own: Timeline) {
  while timeline.next_period([own], @period) is some(period) {
    @tally.check(own.before(period))
    @period = period
  }
}
