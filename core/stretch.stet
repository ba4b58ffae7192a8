// Cuts a batch of scans into stretches of time, which threads summarize separately.
import cpu/simd512
import ./scan { Scan }
import ./score { Scoring }
import ./schedule { Schedule, Span }
import ./summary { Patch, Summary }

// The positions of some scans in their batch, in time order. All of them are in one span.
pub data Stretch { span: Span, scans: List<Int> }

// Puts the scans in time order, and starts a new stretch whenever one has `size` readings or
// the map has to be looked at. Scans from the same moment stay in the order given.
pub fn cut(batch: [Scan], times: Schedule, size: Int) -> List<Stretch> {
  var order = List.filled_by(batch.size, i => i)
  order.sort_by_int(i => batch[i].time.micros())

  var stretches = List<Stretch>(), readings = 0
  for i in order {
    span = times.span_of(batch[i].time)
    if readings >= size or stretches.last()?.span != span {
      stretches.push(Stretch { span, scans: [] })
      readings = 0
    }

    stretches[stretches.size - 1].scans.push(i)
    readings += batch[i].ranges.size
  }

  stretches
}

pub simd fn Stretch.summarize(
  self,
  batch: [Scan],
  cell_size: F64,
  scoring: Scoring,
) -> List<Patch> {
  simd512.enable()  // Where there's AVX-512, a line of a tile is one vector.
  var summary = Summary.new(scoring)
  for i in @scans { batch[i].each_beam(cell_size, beam => summary.add(beam)) }
  summary.finish()
}
