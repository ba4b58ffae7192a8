// Lemmas for timeline.stet.
part of timeline

pub proof fn stays_while_quiet(line: Timeline, from: Int, to: Int, slot: Slot) {
  require from <= to, line.is_quiet(from, to)
  claim line.state_before(from, slot) == line.state_before(to, slot)

  past_stays(line.past, line.now().state(slot), from, to, slot)
}

proof fn past_stays(past: [Past], now: State, from: Int, to: Int, slot: Slot) {
  require from <= to, every each in past { each.period < from or to <= each.period }
  decreases past.size
  claim state_before(past, now, from, slot) == state_before(past, now, to, slot)

  if past.last() is some(last) {
    past_stays(past[..past.size - 1], last.kept.states().state(slot), from, to, slot)
  }
}
