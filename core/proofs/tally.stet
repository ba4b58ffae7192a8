// Lemmas for tally.stet, and the terms that only its proofs use.
part of tally

spec fn digit_of(digits: [Box<Bits>], slot: Slot, at: Int) -> Bool {
  digits.get(at) is some(digit) and has(digit.value, slot)
}

// Whether adding a bitmap of ones carries into a cell's digit.
spec fn carries(digits: [Box<Bits>], ones: Bits, slot: Slot, at: Int) -> Bool {
  if at <= 0 {
    has(ones, slot)
  } else {
    carries(digits, ones, slot, at - 1) and digit_of(digits, slot, at - 1)
  }
}

proof fn adds_up(was: [Box<Bits>], now: [Box<Bits>], ones: Bits, slot: Slot, first: Int) {
  require 0 <= first <= now.size, was.size <= now.size, not carries(was, ones, slot, now.size)
  require every at in 0..now.size {
    digit_of(now, slot, at) == (digit_of(was, slot, at) != carries(was, ones, slot, at))
  }

  decreases now.size - first
  claim count_in(now, slot, first)
    == count_in(was, slot, first) + Int(carries(was, ones, slot, first))

  if first < now.size { adds_up(was, now, ones, slot, first + 1) }
}

// Whether these are another check's entries for the slots before `end`.
spec fn Tally.has_entries_up_to(
  self,
  end: Int,
  entries: [Entry],
  found: States,
  period: Int,
) -> Bool {
  every slot in 0..area {
    turns_in(entries, slot)
      == if slot < end { @findings(slot).new_turns(found.state(slot), period) } else { [] }
  }
}

pub proof fn check_keeps_order(before: Findings, found: State, period: Int, next: Int) {
  require before.are_in_order(period), period < next
  claim before.after(found, period).are_in_order(next)
}
