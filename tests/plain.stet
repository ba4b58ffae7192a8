// The slow and obvious version of the package, written from SPEC.md and README.md. Tests compare
// the real one with it, so it must never call any of that one's code.
import ../core/journal { Change }
import ../core/scan { Laser, Scan }
import ../core/score { Scoring }
import ../core/stay { Stay }

// Lists the cells that a line passes through, given its ends in 256ths of a cell. It always
// crosses whichever border comes next, and a vertical one if both come at once.
pub fn cells_on_line(from: (Int, Int), to: (Int, Int)) -> List<(Int, Int)> {
  (dx, dy) = (to.0 - from.0, to.1 - from.1)
  var x = from.0.floor_div(256), y = from.1.floor_div(256)
  var cells: List<(Int, Int)> = [(x, y)]
  while (x, y) != (to.0.floor_div(256), to.1.floor_div(256)) {
    x_border = if dx < 0 { x } else { x + 1 }
    y_border = if dy < 0 { y } else { y + 1 }

    // The line starts at the center of a 256th, so these distances are in 512ths.
    x_distance = (x_border * 512 - (from.0 * 2 + 1)).abs()
    y_distance = (y_border * 512 - (from.1 * 2 + 1)).abs()
    if x_distance * dy.abs() <= y_distance * dx.abs() { x += dx.sign() } else { y += dy.sign() }
    cells.push((x, y))
  }

  cells
}

// The score of each cell that a beam has reached.
pub data Grid { scoring: Scoring, scores: Map<(Int, Int), Int> = Map() }

pub fn Grid.add_beam(edit self, from: (Int, Int), to: (Int, Int), has_echo: Bool) {
  cells = cells_on_line(from, to)
  for i, cell in cells {
    step = if has_echo and i == cells.size - 1 { Int(@scoring.hit) } else { -Int(@scoring.miss) }
    edit score = @scores.get_or_insert(cell, 0)
    score = (score + step).clamp(@scoring.lowest, @scoring.highest)
  }
}

// Lists how far each reading's beam goes once gaps are filled in, or none if it's ignored.
pub fn lengths_of(ranges: [F32], laser: Laser, longest_gap: Int) -> List<F32?> {
  var lengths = List<F32?>()
  while lengths.size < ranges.size {
    at = lengths.size
    if ranges[at].is_nan() or ranges[at] <= 0.0 or ranges[at] < laser.min_range {
      lengths.push(none)
    } else if ranges[at] < laser.max_range {
      lengths.push(ranges[at])
    } else {
      count = ranges[at..].find_where(range => not (range >= laser.max_range)) else ranges.size - at
      beside = [at - 1, at + count].filter_map(i => ranges.get(i))
      echoes = beside.filter(range => range > 0.0 and range >= laser.min_range)
      nearer = if count <= longest_gap { echoes.min_by(range => range) } else { none }
      lengths.grow_by(count, nearer else laser.max_range)
    }
  }

  lengths
}

pub fn Grid.add_scan(edit self, scan: Scan, cell_size: F64, longest_gap: Int = 0) {
  (pose, laser) = (scan.pose, scan.laser)
  from = in_256ths(pose.x, pose.y, cell_size)
  for i, found in lengths_of(scan.ranges, laser, longest_gap) {
    length = F64(found else continue)
    angle = pose.heading + laser.first_angle + F64(i) * laser.angle_step
    to = in_256ths(pose.x + length * angle.cos(), pose.y + length * angle.sin(), cell_size)
    @add_beam(from, to, scan.ranges[i] < laser.max_range)
  }
}

fn in_256ths(x: F64, y: F64, cell_size: F64) -> (Int, Int) {
  (nearest(x / cell_size * 256.0), nearest(y / cell_size * 256.0))
}

fn nearest(at: F64) -> Int { at.round().to_int() else panic("too far") }

// Lists the end of each valid reading's beam, and whether it echoed. Unlike `add_scan` it turns one
// direction into the next, so it says which way an end is rounded even if it's all but a tie.
pub fn ends_of(scan: Scan, cell_size: F64, longest_gap: Int = 0) -> List<(Int, Int, Bool)> {
  (pose, laser) = (scan.pose, scan.laser)
  (cos, sin) = (laser.angle_step.cos_full_range(), laser.angle_step.sin_full_range())
  angle = pose.heading + laser.first_angle
  var dx = angle.cos_full_range(), dy = angle.sin_full_range(), ends = List<(Int, Int, Bool)>()
  for i, found in lengths_of(scan.ranges, laser, longest_gap) {
    if found is some(meters) {
      length = F64(meters) / cell_size * 256.0
      x = nearest((pose.x / cell_size * 256.0 + length * dx + 0.5).floor())
      y = nearest((pose.y / cell_size * 256.0 + length * dy + 0.5).floor())
      ends.push((x, y, scan.ranges[i] < laser.max_range))
    }

    (dx, dy) = (dx * cos - dy * sin, dx * sin + dy * cos)
  }

  ends
}

pub fn merged(scans: [Scan], cell_size: F64, scoring: Scoring, longest_gap: Int = 0) -> Grid {
  var grid = Grid { scoring }
  for scan in scans.sorted_by(scan => scan.time) { grid.add_scan(scan, cell_size, longest_gap) }
  grid
}

// A check found a cell occupied, or else free.
pub data Found { date: Moment, is_occupied: Bool }

// For each known cell, what each check found.
pub type Findings = Map<(Int, Int), List<Found>>

// Looks at the whole map at every check.
pub fn checked(
  scans: [Scan],
  cell_size: F64,
  scoring: Scoring,
  interval: Duration,
  clearance: Int,
  longest_gap: Int = 0,
) -> Findings {
  in_order = scans.sorted_by(scan => scan.time)
  first = in_order.first() else return Map()
  var grid = Grid { scoring }, findings = Map<(Int, Int), List<Found>>()
  var check = first.time.round_down(interval), next = 0
  while next < in_order.size {
    while next < in_order.size and in_order[next].time <= check {
      grid.add_scan(in_order[next], cell_size, longest_gap)
      next += 1
    }

    date = if next == in_order.size { in_order[next - 1].time } else { check }
    for cell, score in grid.scores {
      edit found = findings.get_or_insert(cell, [])
      if score >= scoring.occupied_at { found.push(Found { date, is_occupied: true }) }
      if grid.is_clear(cell, clearance) { found.push(Found { date, is_occupied: false }) }
    }

    check = check + interval
  }

  findings
}

// Whether every cell within `clearance` of this one along both axes is free.
fn Grid.is_clear(self, cell: (Int, Int), clearance: Int) -> Bool {
  for y in cell.1 - clearance..=cell.1 + clearance {
    for x in cell.0 - clearance..=cell.0 + clearance {
      score = @scores.get((x, y)) else return false
      if score > @scoring.free_at { return false }
    }
  }

  true
}

pub fn dated_changes(found: [Found]) -> List<Change> {
  var all = List<Change>()
  for i in 1..found.size {
    if found[i].is_occupied == found[i - 1].is_occupied { continue }
    all.push(Change {
      date: found[i].date,
      became: if found[i].is_occupied { :occupied } else { :free },
    })
  }

  all
}

pub fn changes(found: [Found]) -> Int { dated_changes(found).size }

// Lists the cells that belong in a changing place, in order.
pub fn changing_cells(findings: Findings, min_changes: Int) -> List<(Int, Int)> {
  findings
    .filter_map((cell, found) => if changes(found) >= min_changes { cell } else { none })
    .sorted()
}

// The cells that belong in a changing place of a window, with their changes in it.
pub fn changing_cells_in(
  findings: Findings,
  start: Moment,
  end: Moment,
  min_changes: Int,
) -> Map<(Int, Int), Int> {
  var cells = Map<(Int, Int), Int>()
  for cell, found in findings {
    count = dated_changes(found).count(change => change.date > start and change.date <= end)
    if count >= min_changes { cells[cell] = count }
  }

  cells
}

// Whether enough of the cells were last found occupied, by the checks up to a moment.
pub fn is_blocked(findings: Findings, cells: [(Int, Int)], needed: Int?, moment: Moment) -> Bool {
  var distinct = cells.sorted()
  distinct.dedup()
  occupied = distinct.count(cell => {
    found = findings.get(cell) else return false
    found.last_where(each => each.date <= moment)?.is_occupied else false
  })

  if needed is some(least) { return occupied >= least }
  occupied >= 10 or 2 * occupied >= distinct.size > 0
}

pub fn stays(findings: Findings, cells: [(Int, Int)], needed: Int?) -> List<Stay> {
  var dates = Set<Moment>(), all = List<Stay>(), was_blocked = false
  for _, found in findings { dates.extend(found.map(each => each.date)) }
  for date in dates.keys().sorted() {
    is_now = is_blocked(findings, cells, needed, date)
    if is_now and not was_blocked { all.push(Stay { start: date, end: none }) }
    if was_blocked and not is_now { all[all.size - 1].end = date }
    was_blocked = is_now
  }

  all
}
