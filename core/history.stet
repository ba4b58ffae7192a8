// What's kept about one tile as stretches are applied to it.
import parallel
import ./bins { Visit, hits_are_marked, touches }
import ./packed { Packed }
import ./schedule { Span }
import ./score { Scoring, State }
import ./states { States }
import ./summary { Summary }
import ./tile { Key, Slot, area }
import ./timeline { Timeline }
import ./touch { is_valid_cell, one_by_one }

part proofs/history

pub type History {
  pub readonly scoring: Scoring,
  pub readonly key: Key,
  pub readonly cells: Frozen<Packed>,
  // Which of those are free or occupied, so that a check needn't unpack them.
  pub readonly timeline: Timeline = timeline.unreached,
  // When a stretch last reached the tile.
  pub readonly era: Int,
  // The cells at the end of each earlier era in which one did, in order.
  versions: List<Version> = [],
}
  claim @cells.value.is_valid(@scoring)
  claim every slot in 0..area {
    @timeline.now().state(slot) == states.state_of(@scoring, @cells.value.cell(slot))
  }
  claim every version in @versions {
    version.cells.value.is_valid(@scoring) and version.era < @era
  }
  claim every j in 0..@versions.size {
    every i in 0..j { @versions[i].era < @versions[j].era }
  }

data Version { era: Int, cells: Frozen<Packed> }

// Starts a tile that's first reached in the given era.
pub fn History.new(scoring: Scoring, key: Key, era: Int) -> History {
  claim result.scoring == scoring, result.key == key, result.timeline.past.is_empty()
  claim every slot in 0..area { result.cell(slot) == score.unknown }

  cells = Frozen.of(Packed.of([score.unknown; area], scoring.lowest))
  History { scoring, key, cells, era }
}

// A cell's score, or `unknown`.
pub spec fn History.cell(self, slot: Slot) -> i8 { @cells.value.cell(slot) }

// What a cell is after some more visits, with their beams applied one by one.
pub spec fn History.cell_with(self, visits: [Visit], slot: Slot) -> i8 {
  one_by_one(@scoring, @cell(slot), touches(visits, @key, slot))
}

// The same at the end of an era.
pub spec fn History.cell_after(self, era: Int, visits: [Visit], slot: Slot) -> i8 {
  if era < @era { return kept_for(@versions, era, slot) }
  @cell_with(visits.filter(visit => visit.bins.span.era <= era), slot)
}

spec fn kept_for(versions: [Version], era: Int, slot: Slot) -> i8 {
  last = versions.last() else return score.unknown
  if last.era <= era {
    last.cells.value.cell(slot)
  } else {
    kept_for(versions[..versions.size - 1], era, slot)
  }
}

// Its state at the start of a period.
pub spec fn History.state_before(self, period: Int, visits: [Visit], slot: Slot) -> State {
  cell = @cell_with(visits.filter(visit => visit.bins.span.period < period), slot)
  states.state_of(@scoring, cell)
}

// Whether some visits are in time order, and have marked every cell that they hit.
pub spec fn History.can_merge(self, visits: [Visit]) -> Bool {
  opaque
  (every j in 0..visits.size {
    every i in 0..j { visits[i].bins.span.is_by(visits[j].bins.span) }
  }) and every slot in 0..area { hits_are_marked(visits, @key, slot) }
}

// Whether each cell is as if some visits' beams had been applied to `before` one by one, both now
// and at the end of every era.
pub spec fn History.is_merged(self, before: History, visits: [Visit]) -> Bool {
  opaque
  @scoring == before.scoring and @key == before.key and every slot in 0..area {
    @cell(slot) == before.cell_with(visits, slot) and every era: Int {
      @cell_after(era, [], slot) == before.cell_after(era, visits, slot)
    }
  }
}

// Whether its timeline has the states at the start of every period in the same way.
pub spec fn History.went_through(self, before: History, visits: [Visit]) -> Bool {
  opaque
  @timeline.past.all(each => visits.any(visit => visit.bins.span.period == each.period))
    and every slot in 0..area {
      every period: Int {
        @timeline.state_before(period, slot) == before.state_before(period, visits, slot)
      }
    }
}

// Stretches that follow each other are summarized as one until they have this many groups in the
// tile. A longer one skips more of its beams, but a busy tile needs several to use every core.
pub const longest_run = 1 << 11

// This many summaries are made before any is applied, which limits the memory that they take.
const summaries_at_once = 16

// Summarizes the next stretches that reached this tile, in parallel, and applies them in order.
pub fn History.merge(edit self, visits: [Visit], run_size: Int) {
  proved require @can_merge(visits), @timeline.past.is_empty()
  claim @is_merged(old self, visits), @went_through(old self, visits)

  // Misses change nothing in a tile that's all at the lowest score.
  if visits.is_empty()
      or (@cells.value.is_all_lowest() and visits.all(visit => visit.hits is none)) {
    proof can_pass_over(self, visits)
    return
  }

  for visit in visits { visit.groups.prefetch(0) }
  var cells = [i8(0); area], line = @timeline
  @cells.value.unpack(edit cells)
  cuts = cuts_of(visits, run_size)
  var run: Size = 0
  while run + 1 < cuts.size {
    // The unpacked cells, the versions and the timeline are right for the visits before this run.
    invariant run < cuts.size, @follows(old self, cells, line, visits, cuts[run])

    next = cuts[run..].first_items(summaries_at_once + 1)
    @merge_runs(visits, next, edit cells, edit line, proof_only(old self))
    run += next.size - 1
  }

  spec (unpacked, recorded) = (self, line)
  @cells = Frozen.of(Packed.of(cells, @scoring.lowest))
  @timeline = line
  proof ends_merged(old self, unpacked, self, cells, recorded, visits)
}

// Summarizes the runs between some cuts, and applies them to the tile's cells, which are unpacked
// while it's being merged.
inline fn History.merge_runs(
  edit self,
  visits: [Visit],
  cuts: [Size],
  edit cells: [i8; area],
  edit line: Timeline,
  start: ProofOnly<History>,
) {
  proved require cuts.size >= 2,
    are_cuts(visits, cuts),
    @follows(start, cells, line, visits, cuts[0])
  claim @follows(start, cells, line, visits, cuts[cuts.size - 1])

  // A stretch can't know its cells' scores, but it can know which of them may have risen.
  hits = hits_by_end_of(visits, cuts)
  (scoring, key) = (@scoring, @key)
  spec first = cells
  if cuts is [from, to] {  // This is the usual case, and it saves copying the summary.
    only = Summary.of(scoring, key, cells, hits[0], visits[from..to])
    proof summary_is_right(start, only, first, cells, hits[0], visits, from, from, to)
    @apply(
      visits[from].bins.span,
      only,
      edit cells,
      edit line,
      proof_only(Progress { start, visits, from, to }),
    )
    return
  }

  summaries = parallel.filled_by(cuts.size - 1, k => {
    Summary.of(scoring, key, cells, hits[k], visits[cuts[k]..cuts[k + 1]])
  })

  for k, each in summaries {
    proof summary_is_right(
      start,
      each,
      first,
      cells,
      hits[k],
      visits,
      cuts[0],
      cuts[k],
      cuts[k + 1],
    )
    @apply(
      visits[cuts[k]].bins.span,
      each,
      edit cells,
      edit line,
      proof_only(Progress { start, visits, from: cuts[k], to: cuts[k + 1] }),
    )
  }
}

// For each run, a bit for each cell that's hit in it or in an earlier one.
simd fn hits_by_end_of(visits: [Visit], cuts: [Size]) -> List<tile.Bits> {
  proved require cuts.size >= 1, are_cuts(visits, cuts)
  claim result.size == cuts.size - 1
  claim every k in 0..result.size { has_marks(result[k], visits, cuts[0], cuts[k + 1]) }

  var hits = [u64(0); tile.side], found = List<tile.Bits>()
  for run in 0..cuts.size - 1 {
    invariant found.size == run, has_marks(hits, visits, cuts[0], cuts[run])

    for i in cuts[run]..cuts[run + 1] {
      if visits[i].hits is some(more) {
        spec before = hits
        for y, row in more[..tile.side] { hits[y] |= row }
        prove every y in 0..tile.side { hits[y] == before[y] | more[y] }
        prove every slot in 0..area {
          tile.has(hits, slot) == (tile.has(before, slot) or visits[i].is_marked(slot))
        }
      }
    }

    found.push(hits)
  }

  found
}

// Cuts the visits into runs. It returns where each starts, and then where the last one ends.
fn cuts_of(visits: [Visit], size: Int) -> List<Size> {
  claim result.first() == 0, result.last() == visits.size, are_cuts(visits, result)

  var cuts: List<Size> = [0], groups = 0
  for i, visit in visits {
    invariant cuts.size >= 1, cuts[0] == 0, are_cuts(visits, cuts), cuts[cuts.size - 1] <= i
    invariant if i < visits.size {
      every j in cuts[cuts.size - 1]..i { visits[j].bins.span == visits[i].bins.span }
    } else {
      cuts[cuts.size - 1] == i
    }

    groups += visit.groups.size
    if groups >= size or i + 1 == visits.size or visits[i + 1].bins.span != visit.bins.span {
      cuts.push(i + 1)
      groups = 0
    }
  }

  cuts
}

// Applies the next run.
fn History.apply(
  edit self,
  span: Span,
  summary: Summary,
  edit cells: [i8; area],
  edit line: Timeline,
  at: ProofOnly<Progress>,
) {
  proved require is_run(at.visits, at.from, at.to), span == at.visits[at.from].bins.span
  proved require @follows(at.start, cells, line, at.visits, at.from),
    is_right(at.start, summary, cells, at.visits, at.to)
  claim @follows(at.start, cells, line, at.visits, at.to)

  spec was = self

  // A wedge may overlap the tile before any beam reaches it, which mustn't turn its time back.
  if span.era > @era {
    @versions.push(Version { era: @era, cells: Frozen.of(Packed.of(cells, @scoring.lowest)) })
  }

  @era = max(@era, span.era)
  summary.apply(@scoring, edit cells)
  spec earlier = line
  line.record(span.period, States.of(@scoring, cells))
  prove every slot in 0..area { is_noted(at.start, line, at.visits, at.to, slot) } by {
    notes_the_run(at.start, earlier, line, at.visits, at.from, at.to, slot)
  }

  prove every slot in 0..area { @has_eras(at.start, at.visits, slot) } by {
    prove every era: Int {
      if era < @era {
        kept_for(@versions, era, slot) == at.start.cell_after(era, at.visits, slot)
      }
    } by {
      if era >= was.era { ends_era(at.visits, at.from, era) }
    }
  }
}

// Returns the cells at the end of an era, or none if no beam had reached the tile by then.
pub fn History.cells_after(self, era: Int) -> Frozen<Packed>? {
  claim if result is some(cells) { cells.value.is_valid(@scoring) }
  claim every slot in 0..area {
    @cell_after(era, [], slot)
      == if result is some(cells) { cells.value.cell(slot) } else { score.unknown }
  }

  if @era <= era { return @cells }
  count = @versions.partition_point(version => version.era <= era)
  prove every slot in 0..area {
    kept_for(@versions, era, slot) == kept_for(@versions[..count], era, slot)
  } by {
    later_are_passed(@versions, count, era, slot)
  }

  if count == 0 { none } else { @versions[count - 1].cells }
}

pub fn History.forget_past(edit self) {
  claim @timeline.past.is_empty(), @is_same_but_for_past(old self)

  @timeline.forget_past()
}

pub spec fn History.is_same_but_for_past(self, other: History) -> Bool {
  @scoring == other.scoring
    and @key == other.key
    and @era == other.era
    and identical(@cells, other.cells)
    and @timeline.now() == other.timeline.now()
    and identical(@versions, other.versions)
}
