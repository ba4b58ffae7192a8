// What's kept about one tile as stretches are applied to it.
//
// A tile is only looked at when the next stretch reaches it. It hasn't changed since the last one,
// so that's as good as looking on time, and a tile that no robot is near costs nothing.
import parallel
import ./bins { Visit }
import ./packed { Packed }
import ./schedule { Span }
import ./score { Scoring }
import ./summary { Summary }
import ./tally { Tally }
import ./tile { Cell, Key, Slot }

pub type History {
  pub readonly key: Key,
  pub readonly cells: Frozen<Packed>,
  // When a stretch last reached the tile.
  span: Span,
  // The cells at the end of each earlier era in which one did, in order.
  versions: List<Version> = [],
  // The changes up to the end of the last period before `span`.
  changes: Tally = Tally.new(),
}

data Version { era: Int, cells: Frozen<Packed> }

// Starts a tile that's first reached in the given span.
pub fn History.new(scoring: Scoring, key: Key, span: Span) -> History {
  History { key, cells: Frozen.of(Packed.of([score.unknown; tile.area], scoring.lowest)), span }
}

// Stretches that follow each other are summarized as one until they have this many groups in the
// tile. A longer one skips more of its beams, but a busy tile needs several to use every core.
pub const longest_run = 1 << 11

// This many summaries are made before any is applied, which limits the memory that they take.
const summaries_at_once = 16

// Summarizes the next stretches that reached this tile, in parallel, and applies them in order.
pub fn History.merge(edit self, scoring: Scoring, visits: [Visit], run_size: Int) {
  if visits.is_empty() { return }

  // Misses change nothing in a tile that's all at the lowest score.
  if @cells.value.is_all_lowest() and visits.all(visit => visit.hits is none) { return }

  for visit in visits { visit.groups.prefetch(0) }
  var cells = [i8(0); tile.area]
  @cells.value.unpack(edit cells)
  runs = runs_of(visits, run_size)
  for i in 0..runs.size by summaries_at_once {
    next = runs[i..].first_items(summaries_at_once)

    // A stretch can't know its cells' scores, but it can know which of them may have risen.
    hits = hits_by_end_of(next)
    if next is [run] {  // This is the usual case, and it saves copying the summary.
      summary = Summary.of(scoring, @key, cells, hits[0], run)
      @apply(scoring, run[0].bins.span, summary, edit cells)
      continue
    }

    summaries =
      parallel.filled_by(next.size, k => Summary.of(scoring, @key, cells, hits[k], next[k]))
    for k, run in next { @apply(scoring, run[0].bins.span, summaries[k], edit cells) }
  }

  @cells = Frozen.of(Packed.of(cells, scoring.lowest))
}

// For each run, a bit for each cell that's hit in it or in an earlier one.
simd fn hits_by_end_of(runs: [[Visit]]) -> List<tile.Bits> {
  var hits = [u64(0); tile.side], found = List<tile.Bits>()
  for run in runs {
    for visit in run {
      if visit.hits is some(more) {
        for y, row in more[..tile.side] { hits[y] |= row }
      }
    }

    found.push(hits)
  }

  found
}

fn runs_of(visits: [Visit], size: Int) -> List<[Visit]> {
  var runs = List<[Visit]>(), first = 0, groups = 0
  for i, visit in visits {
    groups += visit.groups.size
    if groups >= size or i + 1 == visits.size or visits[i + 1].bins.span != visit.bins.span {
      runs.push(visits[first..i + 1])
      (first, groups) = (i + 1, 0)
    }
  }

  runs
}

// Applies the next stretch to the tile's cells, which are unpacked while it's being merged.
fn History.apply(
  edit self,
  scoring: Scoring,
  span: Span,
  summary: Summary,
  edit cells: [i8; tile.area],
) {
  // A wedge may overlap the tile before any beam reaches it, which mustn't turn its time back.
  if span.era > @span.era {
    @versions.push(Version { era: @span.era, cells: Frozen.of(Packed.of(cells, scoring.lowest)) })
  }

  if span.period > @span.period { @changes.check(scoring, cells) }
  @span = Span { era: max(@span.era, span.era), period: max(@span.period, span.period) }
  summary.apply(scoring, edit cells)
}

// Returns the cells at the end of an era, or none if no beam had reached the tile by then.
pub fn History.cells_after(self, era: Int) -> Frozen<Packed>? {
  if @span.era <= era { return @cells }
  count = @versions.partition_point(version => version.era <= era)
  if count == 0 { none } else { @versions[count - 1].cells }
}

// Counts a cell's changes, including one that the next check would find.
pub inline fn History.changes_at(self, scoring: Scoring, slot: Slot) -> Int {
  @changes.changes_with(scoring, slot, @cells.value.at(slot))
}

// Whether any check found the cell free, or the next one would.
pub fn History.was_free(self, scoring: Scoring, slot: Slot) -> Bool {
  @changes.was_free_with(scoring, slot, @cells.value.at(slot))
}

// Lists the cells that changed at least this often, with their counts.
pub fn History.changing_cells(self, scoring: Scoring, min_changes: Int) -> List<(Cell, Int)> {
  require min_changes >= 1

  var cells = [i8(0); tile.area], found = List<(Cell, Int)>()
  @cells.value.unpack(edit cells)
  for y, row in @changes.changed_with(scoring, cells) {
    tile.each_bit(row, x => {
      slot = y * tile.side + x
      count = @changes.changes_with(scoring, slot, cells[slot])
      if count >= min_changes { found.push((@key.cell(slot), count)) }
    })
  }

  found
}
