// Cuts a batch of scans into stretches of time, which threads work on separately.
import ./block
import ./scan { Scan }
import ./schedule { Schedule, Span }

// The positions of some scans in their batch, in time order. All of them are in one span.
pub data Stretch { span: Span, scans: List<Int> = [], weight: Int = 0 }

// The weight of a stretch. A lighter one spends much of its time on looking up tiles, and a heavier
// one no longer fits a core's cache.
pub const lightest = 1 << 12
pub const heaviest = 1 << 18

// A round is cut into about this many stretches, which is how many threads can sort it into tiles.
pub const in_a_round = 16

// Roughly the memory that a scan takes once it's sorted into tiles, in readings of a short laser.
pub fn weight_of(each: Scan, cell_size: F64) -> Int {
  reach = (F64(each.laser.max_range) / cell_size).to_int() else panic("the scan has no problem")
  (each.ranges.size + block.lanes) * (1 + reach / 1024)
}

pub spec fn scans_in(stretches: [Stretch]) -> [Int] { stretches.flat_map(each => each.scans) }

// Whether these are the positions of all of a batch's scans, by time and then as they were given.
pub spec fn is_time_order(batch: [Scan], order: [Int]) -> Bool {
  is_permutation(order, range_list(0, batch.size))
    and (every i in order { 0 <= i < batch.size })
    and every j in 0..order.size {
      every i in 0..j {
        (batch[order[i]].time.micros(), order[i]) < (batch[order[j]].time.micros(), order[j])
      }
    }
}

pub spec fn is_in_order(stretches: [Stretch]) -> Bool {
  every j in 0..stretches.size {
    every i in 0..j { stretches[i].span.is_by(stretches[j].span) }
  }
}

spec fn Stretch.is_in_its_span(self, batch: [Scan], times: Schedule) -> Bool {
  every i in @scans {
    batch.get(i) is some(each) and times.span_of(each.time) == @span
  }
}

// Puts the scans in time order, and starts a new stretch whenever one weighs `size` or the map has
// to be looked at. Scans from the same moment stay in the order given.
pub fn cut(batch: [Scan], times: Schedule, cell_size: F64, size: Int) -> List<Stretch> {
  claim is_time_order(batch, scans_in(result)), is_in_order(result)
  claim every each in result { each.is_in_its_span(batch, times) }

  var order = List.filled_by(batch.size, i => i)
  order.sort_by_int(i => batch[i].time.micros())

  var stretches = List<Stretch>()
  prove is_time_order(batch, order)
  for at, i in order {
    invariant scans_in(stretches) == order[..at], is_in_order(stretches)
    invariant every each in stretches { each.is_in_its_span(batch, times) }
    invariant if stretches.last() is some(last) {
      at > 0 and last.span == times.span_of(batch[order[at - 1]].time)
    }

    proof if at > 0 {
      schedule.spans_keep_order(times, batch[order[at - 1]].time, batch[i].time)
    }

    span = times.span_of(batch[i].time)
    is_open = stretches.last() is some(last) and last.weight < size and last.span == span
    if not is_open { stretches.push(Stretch { span }) }

    edit current = stretches[stretches.size - 1]
    current.scans.push(i)
    current.weight += weight_of(batch[i], cell_size)
  }

  stretches
}

// A tile keeps its states from each period of a round until the round ends, which takes up to 1 KB.
pub const periods_in_a_round = 16

// Groups stretches into rounds. All of a round is sorted into tiles before any of it is summarized,
// so its weight limits the memory that takes. A tile skips more beams in a heavier round.
pub fn rounds(stretches: [Stretch]) -> List<[Stretch]> {
  claim result.flat_map(round => round) == stretches
  claim if is_in_order(stretches) {
    every round in result { is_in_order(round) }
  }

  var found = List<[Stretch]>(), first = 0, weight = 0, periods = 0
  for i, each in stretches {
    invariant 0 <= first <= i,
      first == i or i < stretches.size,
      found.flat_map(round => round) == stretches[..first]

    weight += max(each.weight, lightest)
    periods += Int(stretches.get(i + 1)?.span.period != each.span.period)
    if weight >= in_a_round * heaviest or periods == periods_in_a_round or i + 1 == stretches.size {
      found.push(stretches[first..i + 1])
      (first, weight, periods) = (i + 1, 0, 0)
    }
  }

  found
}
