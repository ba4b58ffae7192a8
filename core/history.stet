// What's kept about one tile as stretches are applied to it.
//
// A tile is only looked at when the next stretch reaches it. It hasn't changed since the last one,
// so that's as good as looking on time, and a tile that no robot is near costs nothing.
import parallel
import ./bins { Visit }
import ./schedule { Span }
import ./score { Scoring }
import ./summary { Summary }
import ./tally { Tally }
import ./tile { Cell, Key, Slot }

pub type History {
  pub readonly key: Key,
  pub readonly cells: [i8; tile.area],
  // When a stretch last reached the tile.
  span: Span,
  // The cells at the end of each earlier era in which one did, in order.
  versions: List<Version> = [],
  // The changes up to the end of the last period before `span`.
  changes: Tally = Tally.new(),
}

data Version { era: Int, cells: Box<[i8; tile.area]> }

// Starts a tile that's first reached in the given span.
pub fn History.new(key: Key, span: Span) -> History {
  History { key, cells: [score.unknown; tile.area], span }
}

// Stretches that follow each other are summarized as one until they have this many groups in the
// tile. A longer one skips more of its beams, but a busy tile needs several to use every core.
pub const longest_run = 1 << 11

// This many summaries are made before any is applied, which limits the memory that they take.
const summaries_at_once = 16

// Summarizes the next stretches that reached this tile, in parallel, and applies them in order.
pub fn History.merge(edit self, scoring: Scoring, visits: [Visit], run_size: Int) {
  for visit in visits { visit.groups.prefetch(0) }
  for runs in runs_of(visits, run_size).chunks(summaries_at_once) {
    // A stretch can't know its cells' scores, but it can know which of them may have risen.
    var hits = [u64(0); tile.side], hits_by_then = List<[u64; tile.side]>()
    for run in runs {
      for visit in run {
        if visit.hits is some(more) {
          for y in 0..tile.side { hits[y] |= more[y] }
        }
      }

      hits_by_then.push(hits)
    }

    summaries = parallel.filled_by(
      runs.size,
      i => Summary.of(scoring, @key, @cells, hits_by_then[i], runs[i]),
    )
    for i, run in runs { @apply(scoring, run[0].bins.span, summaries[i]) }
  }
}

fn runs_of(visits: [Visit], size: Int) -> List<[Visit]> {
  var runs = List<[Visit]>(), first = 0, beams = 0
  for i, visit in visits {
    beams += visit.groups.size
    if beams >= size or i + 1 == visits.size or visits[i + 1].bins.span != visit.bins.span {
      runs.push(visits[first..i + 1])
      (first, beams) = (i + 1, 0)
    }
  }

  runs
}

fn History.apply(edit self, scoring: Scoring, span: Span, summary: Summary) {
  if span.era != @span.era {
    @versions.push(Version { era: @span.era, cells: Box.of(@cells) })
  }

  if span.period != @span.period { @changes.check(scoring, @cells) }
  @span = span
  summary.apply(scoring, edit @cells)
}

// Returns the cells at the end of an era, or none if no beam had reached the tile by then.
pub fn History.cells_after(self, era: Int) -> [i8; tile.area]? {
  if @span.era <= era { return @cells }
  count = @versions.partition_point(version => version.era <= era)
  if count == 0 { none } else { @versions[count - 1].cells.value }
}

// Counts a cell's changes, including one that the next check would find.
pub inline fn History.changes_at(self, scoring: Scoring, slot: Slot) -> Int {
  @changes.changes_with(scoring, slot, @cells[slot])
}

// Whether any check found the cell free, or the next one would.
pub fn History.was_free(self, scoring: Scoring, slot: Slot) -> Bool {
  @changes.was_free_with(scoring, slot, @cells[slot])
}

// Lists the cells that changed at least this often, with their counts.
pub fn History.changing_cells(self, scoring: Scoring, min_changes: Int) -> List<(Cell, Int)> {
  require min_changes >= 1

  var found = List<(Cell, Int)>()
  for y, row in @changes.changed_with(scoring, @cells) {
    tile.each_bit(row, x => {
      count = @changes_at(scoring, y * tile.side + x)
      if count >= min_changes { found.push((@key.cell(y * tile.side + x), count)) }
    })
  }

  found
}
