// Works out when some cells, such as a door's or a fire lane's, were blocked.
import ./schedule { Window }

// From the check that found the cells blocked to the next that didn't, if there's been one.
pub data Stay { start: Moment, end: Moment? }

// A finding added this much to the count of occupied cells.
pub data Step { date: Moment, amount: Int }

// Lists the stays in which the count was at least `needed`, oldest first. The steps may be in any
// order.
pub fn stays_of(take steps: List<Step>, needed: Int) -> List<Stay> {
  require needed >= 1

  steps.sort_by_int(step => step.date.micros())
  var stays = List<Stay>(), count = 0, since: Moment? = none
  for at, step in steps {
    count += step.amount

    // Only a whole check counts, so one cell can take over from another.
    if steps.get(at + 1)?.date == step.date { continue }
    if count >= needed {
      since = since else step.date
    } else if since.take() is some(start) {
      stays.push(Stay { start, end: step.date })
    }
  }

  if since is some(start) { stays.push(Stay { start, end: none }) }
  stays
}

// Returns how much of a window the stays cover. One with no end counts up to `latest`.
pub fn time_covered(stays: [Stay], window: Window, latest: Moment) -> Duration {
  var total = 0s
  for stay in stays {
    (from, to) = (max(stay.start, window.start), min(stay.end else latest, window.end))
    if from < to { total = total + (to - from) }
  }

  total
}
