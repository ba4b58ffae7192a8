// Works out when some cells, such as a door's or a fire lane's, were blocked.
import ./journal { Entry }
import ./schedule { Dates, Window }

part proofs/stay

// From the check that found the cells blocked to the next that didn't, if there's been one.
pub data Stay { start: Moment, end: Moment? }

// A finding added this much to the count of occupied cells.
pub data Step { date: Moment, amount: Int }

pub spec fn Stay.covers(self, moment: Moment) -> Bool {
  @start <= moment and if @end is some(end) { moment < end } else { true }
}

pub spec fn Stay.micros_in(self, window: Window, latest: Moment) -> Int {
  max(min(@end else latest, window.end).micros() - max(@start, window.start).micros(), 0)
}

// Whether each ends after it starts, and before any later one does.
pub spec fn are_apart(stays: [Stay]) -> Bool {
  every j, stay in stays {
    stay.covers(stay.start) and every i in 0..j { stays[i].end is some(end) and end < stay.start }
  }
}

pub spec fn count_at(steps: [Step], moment: Moment) -> Int {
  steps.sum(step => if step.date <= moment { step.amount } else { 0 })
}

pub fn steps_of(entries: [Entry], dates: Dates) -> List<Step> {
  claim every moment: Moment {
    count_at(result, moment) == entries.sum(entry => entry.turn().step_by(dates, moment))
  }

  entries.map(entry => Step { date: dates.of(entry.period), amount: entry.kind.step })
}

// Lists the stays in which the count was at least `needed`, oldest first. The steps may be in any
// order.
pub fn stays_of(take steps: List<Step>, needed: Int) -> List<Stay> {
  require needed >= 1
  claim are_apart(result)
  claim every moment: Moment {
    result.any(stay => stay.covers(moment)) == (count_at(old steps, moment) >= needed)
  }

  steps.sort_by_int(step => step.date.micros())
  prove every moment: Moment { count_at(steps, moment) == count_at(old steps, moment) }
  var stays = List<Stay>(), count = 0, since: Moment? = none
  for at, step in steps {
    // The stays so far are right for every moment before this step.
    invariant count == steps[..at].sum(each => each.amount), are_apart(stays)
    invariant every stay in stays {
      stay.end is some(end)
        and is_before(end, steps, at)
        and if since is some(start) { end < start } else { true }
    }

    invariant if since is some(start) { is_before(start, steps, at) }
    invariant every moment: Moment {
      if is_before(moment, steps, at) {
        is_covered(stays, since, moment) == (count_at(steps, moment) >= needed)
      }
    }

    count += step.amount
    prove every moment: Moment {
      if step.date <= moment and is_before(moment, steps, at + 1) {
        count_at(steps, moment) == count
      }
    } by {
      counts_the_first(steps, at + 1, moment)
    }

    // Only a whole check counts, so one cell can take over from another.
    if steps.get(at + 1)?.date == step.date { continue }
    if count >= needed {
      since = since else step.date
    } else if since.take() is some(start) {
      stays.push(Stay { start, end: step.date })
    }
  }

  if since is some(start) { stays.push(Stay { start, end: none }) }
  stays
}

// Returns how much of a window the stays cover. One with no end counts up to `latest`.
pub fn time_covered(stays: [Stay], window: Window, latest: Moment) -> Duration {
  proved require are_apart(stays)
  claim result.micros() == stays.sum(stay => stay.micros_in(window, latest))
  claim 0s <= result <= window.end - window.start

  var total = 0s
  for at, stay in stays {
    invariant if stays.get(at) is some(next) { total <= max(next.start - window.start, 0s) }

    (from, to) = (max(stay.start, window.start), min(stay.end else latest, window.end))
    if from < to { total = total + (to - from) }
  }

  total
}
