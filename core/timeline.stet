// How a tile's states went through the periods of one round, which is kept until they're checked.
import ./score { State }
import ./states { States }
import ./tile { Slot, area }

// A tile's states just before the first beams of a period were applied to it.
pub data Past { period: Int, states: Frozen<States> }

// `past` is in time order, and leaves out the periods in which the states stayed as they were.
pub data Timeline { past: [Past], now: read States }

// A cell's state at the start of a period, given its latest one.
pub spec fn state_before(past: [Past], now: State, period: Int, slot: Slot) -> State {
  last = past.last() else return now
  if last.period < period { return now }
  state_before(past[..past.size - 1], last.states.value.state(slot), period, slot)
}

pub spec fn Timeline.state_before(self, period: Int, slot: Slot) -> State {
  state_before(@past, @now.state(slot), period, slot)
}

// Returns the states at the start of a period.
pub fn Timeline.before(self, period: Int) -> read States {
  claim every slot in 0..area { result.state(slot) == @state_before(period, slot) }

  var at = @past.size
  while at > 0 and @past[at - 1].period >= period { at -= 1 }
  if at == @past.size { @now } else { @past[at].states.value }
}

// Returns the first period after this one in which any of the tiles may have changed.
pub fn next_period(timelines: [Timeline], after: Int) -> Int? {
  claim if result is some(next) {
    next > after and timelines.any(each => each.past.any(past => past.period == next))
  }

  claim every each in timelines {
    every past in each.past {
      past.period <= after or (result is some(next) and next <= past.period)
    }
  }

  var next: Int? = none
  for each in timelines {
    for past in each.past {
      if past.period > after { next = min(past.period, next else past.period) }
    }
  }

  next
}
