// Cuts a batch of scans into stretches of time, which threads work on separately.
import ./scan { Scan }
import ./schedule { Schedule, Span }

// The positions of some scans in their batch, in time order. All of them are in one span.
pub data Stretch { span: Span, scans: List<Int> }

// A fan names its scan by a u16.
const most_scans = 1 << 16

// Puts the scans in time order, and starts a new stretch whenever one has `size` readings or
// the map has to be looked at. Scans from the same moment stay in the order given.
pub fn cut(batch: [Scan], times: Schedule, size: Int) -> List<Stretch> {
  var order = List.filled_by(batch.size, i => i)
  order.sort_by_int(i => batch[i].time.micros())

  var stretches = List<Stretch>(), readings = 0
  for i in order {
    span = times.span_of(batch[i].time)
    if readings >= size
        or stretches.last()?.span != span
        or stretches.last()?.scans.size == most_scans {
      stretches.push(Stretch { span, scans: [] })
      readings = 0
    }

    stretches[stretches.size - 1].scans.push(i)
    readings += batch[i].ranges.size
  }

  stretches
}
