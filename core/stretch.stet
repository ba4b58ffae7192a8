// Cuts a batch of scans into stretches of time, which threads summarize separately.
import ./scan { Scan }
import ./score { Scoring }
import ./summary { Patch, Summary }

// The positions of some scans in their batch, in time order.
pub data Stretch { scans: List<Int> }

// Puts the scans in time order, and starts a new stretch whenever one has `size` readings. Scans
// from the same moment stay in the order given.
pub fn cut(batch: [Scan], size: Int) -> List<Stretch> {
  var order = List.filled_by(batch.size, i => i)
  order.sort_by_int(i => batch[i].time.micros())

  var stretches = List<Stretch>(), readings = 0
  for i in order {
    if stretches.is_empty() or readings >= size {
      stretches.push(Stretch { scans: [] })
      readings = 0
    }

    stretches[stretches.size - 1].scans.push(i)
    readings += batch[i].ranges.size
  }

  stretches
}

pub fn Stretch.summarize(self, batch: [Scan], cell_size: F64, scoring: Scoring) -> List<Patch> {
  var summary = Summary.new(scoring)
  for i in @scans { batch[i].each_beam(cell_size, beam => summary.add(beam)) }
  summary.finish()
}
