// Lemmas for journal.stet.
part of journal

// Only the first turn can be a first finding.
proof fn changes_take_turns(turns: [Turn]) {
  require take_turns(turns)

  spec changes = turns.filter(turn => turn.kind.is_change)
  claim every i in 1..changes.size { changes[i].follows(changes[i - 1]) }

  if not turns.is_empty() {
    filter_all(turns[1..], turn => turn.kind.is_change)
    filter_join(turns[..1], turns[1..], turn => turn.kind.is_change)
    prove changes == turns or changes == turns[1..]
  }
}

pub proof fn window_keeps_turns(entries: [Entry], window: Window, dates: Dates, slot: Int) {
  claim turns_in(entries.filter(entry => entry.turn().is_change_in(window, dates)), slot).size
    == turns_in(entries, slot).count(turn => turn.is_change_in(window, dates))

  if not entries.is_empty() {
    window_keeps_turns(entries[..entries.size - 1], window, dates, slot)
  }
}
