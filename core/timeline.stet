// A tile's latest states, and those that it went through in a round until they've been checked.
import ./score { State }
import ./states { States }
import ./tile { Slot, area }

part proofs/timeline

// On a large site most tiles are open floor, or have hardly been reached. Those take no memory
// here.
type Kept = none_known | all_free | mixed(Frozen<States>)

inline fn Kept.of(all: States) -> Kept {
  claim result.states() == all

  if all == states.all_free { :all_free } else { :mixed(Frozen.of(all)) }
}

inline fn Kept.states(self) -> read States {
  match self {
    :none_known => states.none_known
    :all_free => states.all_free
    :mixed(all) => all.value
  }
}

// A tile's states at the start of a period in which they changed.
pub type Past { pub readonly period: Int, kept: Kept }

// `past` is in time order.
pub type Timeline { pub readonly past: List<Past> = [], latest: Kept = :none_known }

// The timeline of a tile that no beam has reached.
pub const unreached = Timeline {}

pub inline fn Timeline.now(self) -> read States { @latest.states() }

// A cell's state at the start of a period, given its latest one.
spec fn state_before(past: [Past], now: State, period: Int, slot: Slot) -> State {
  last = past.last() else return now
  if last.period < period { return now }
  state_before(past[..past.size - 1], last.kept.states().state(slot), period, slot)
}

pub spec fn Timeline.state_before(self, period: Int, slot: Slot) -> State {
  state_before(@past, @now().state(slot), period, slot)
}

// Whether it hasn't changed after a period.
pub spec fn Timeline.is_by(self, period: Int) -> Bool {
  every past in @past { past.period <= period }
}

// Whether it didn't change from the start of one period to the start of another.
pub spec fn Timeline.is_quiet(self, from: Int, to: Int) -> Bool {
  every past in @past { past.period < from or to <= past.period }
}

// Notes the tile's states after some beams from the given period.
pub fn Timeline.record(edit self, period: Int, next: States) {
  proved require @is_by(period)
  claim @past.all(
    past => past.period == period or (old @past).any(each => each.period == past.period)
  )
  claim every slot in 0..area {
    @now().state(slot) == next.state(slot) and every other: Int {
      @state_before(other, slot)
        == if other > period { next.state(slot) } else { (old self).state_before(other, slot) }
    }
  }

  if next == @now() { return }
  if @past.last()?.period != period { @past.push(Past { period, kept: @latest }) }
  @latest = Kept.of(next)
}

pub fn Timeline.forget_past(edit self) {
  claim @past.is_empty(), @now() == (old self).now()

  @past = []
}

// Returns the states at the start of a period.
pub fn Timeline.before(self, period: Int) -> read States {
  claim every slot in 0..area { result.state(slot) == @state_before(period, slot) }

  var at = @past.size
  while at > 0 and @past[at - 1].period >= period {
    invariant every slot in 0..area {
      @state_before(period, slot) == state_before(
        @past[..at],
        if at == @past.size { @now().state(slot) } else { @past[at].kept.states().state(slot) },
        period,
        slot,
      )
    }

    at -= 1
  }

  if at == @past.size { @now() } else { @past[at].kept.states() }
}

// Returns the first period after this one in which any of the tiles may have changed.
pub fn next_period(timelines: [read Timeline], after: Int) -> Int? {
  claim if result is some(next) {
    next > after and timelines.any(each => each.past.any(past => past.period == next))
  }

  claim every each in timelines {
    every past in each.past {
      past.period <= after or (result is some(next) and next <= past.period)
    }
  }

  var next: Int? = none
  for each in timelines {
    for past in each.past {
      if past.period > after { next = min(past.period, next else past.period) }
    }
  }

  next
}
