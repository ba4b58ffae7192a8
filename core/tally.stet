// Counts how often each cell of a tile has gone between free and occupied, and notes when.
import cpu/simd512
import ./journal { Entry, Kind, Turn, turns_in }
import ./schedule { Dates, Window }
import ./score { State }
import ./states { States }
import ./tile { Bits, Slot, area, has, side }

part proofs/tally

// What the checks so far have found of one cell. `last` is the last that was free or occupied.
pub spec data Findings { last: State = :unknown, changes: Int = 0, turns: List<Turn> = [] }

// The rule as README.md gives it, for the check at the end of a period.
pub spec fn Findings.after(self, found: State, period: Int) -> Findings {
  Findings {
    last: if found is :free | :occupied { found } else { @last },
    changes: @changes_after(found),
    turns: @turns + @new_turns(found, period),
  }
}

pub spec fn Findings.changes_after(self, found: State) -> Int {
  @changes + Int(@is_changed_by(found))
}

spec fn Findings.is_changed_by(self, found: State) -> Bool {
  (@last, found) is (:occupied, :free) | (:free, :occupied)
}

pub spec fn Findings.new_turns(self, found: State, period: Int) -> [Turn] {
  match (@last, found) {
    (:occupied, :free) => [Turn { period, kind: :became_free }]
    (:free, :occupied) => [Turn { period, kind: :became_occupied }]
    (:unknown, :occupied) => [Turn { period, kind: :first_found_occupied }]
    else => []
  }
}

pub spec fn Findings.changes_in(self, window: Window, dates: Dates) -> Int {
  @turns.count(turn => turn.is_change_in(window, dates))
}

// Whether the turns agree with the count and the last finding, and go between free and occupied in
// rising periods before this one.
pub spec fn Findings.are_in_order(self, period: Int) -> Bool {
  opaque
  @changes == @turns.count(turn => turn.kind.is_change)
    and journal.take_turns(@turns)
    and @last is not :uncertain
    and if @turns.last() is some(turn) {
      turn.period < period and @last == if turn.kind is :became_free { :free } else { :occupied }
    } else {
      @last is not :occupied
    }
}

// The cells that a check last found free or occupied, and their changes so far.
//
// Those are kept in two shapes, for speed. Only the journal has their dates, but it grows with the
// trial, and counting one cell's changes means reading all of it. After an hour, that's already
// over 20 times slower than reading the digits. So an answer only uses the journal if it needs
// dates. Only `check` adds to either, and the claim on `Changes` says that they agree.
pub type Tally {
  free: Bits = [0; side],
  occupied: Bits = [0; side],
  // Each cell's count in binary, with a bitmap for each digit, lowest first. A tile where nothing
  // changes has none.
  digits: List<Box<Bits>> = [],
  // Each change, and each first finding of occupied, oldest first.
  pub readonly journal: List<Entry> = [],
}
  claim every y in 0..side { @free[y] & @occupied[y] == 0 }

pub spec fn Tally.findings(self, slot: Slot) -> Findings {
  Findings {
    last: if has(@free, slot) {
      :free
    } else if has(@occupied, slot) {
      :occupied
    } else {
      :unknown
    },
    changes: count_in(@digits, slot, 0),
    turns: turns_in(@journal, slot),
  }
}

spec fn count_in(digits: [Box<Bits>], slot: Slot, first: Int) -> Int {
  decreases digits.size - first
  claim result >= 0

  digit = digits.get(first) else return 0
  Int(has(digit.value, slot)) + 2 * count_in(digits, slot, first + 1)
}

pub fn Tally.new() -> Tally {
  claim every slot in 0..area { result.findings(slot) == Findings {} }

  Tally {}
}

// Checks every cell at the end of a period. One that's neither free nor occupied keeps its side, so
// a score that wavers around one threshold never counts as changing.
pub simd fn Tally.check(edit self, found: States, period: Int) {
  claim every slot in 0..area {
    @findings(slot) == (old self).findings(slot).after(found.state(slot), period)
  }

  simd512.enable()
  @journal.append(@entries_for(found, period))
  (free, occupied) = (found.free, found.occupied)
  var carry = [u64(0); side]
  for y in 0..side {
    invariant every row in 0..y {
      carry[row] == (old self).changing_in_row(found, row)
        and @free[row] == free[row] | ((old @free)[row] & ~occupied[row])
        and @occupied[row] == occupied[row] | ((old @occupied)[row] & ~free[row])
    }

    carry[y] = @changing_in_row(found, y)
    @free[y] = free[y] | (@free[y] & ~occupied[y])
    @occupied[y] = occupied[y] | (@occupied[y] & ~free[y])
  }

  prove every slot in 0..area {
    has(carry, slot) == (old self).findings(slot).is_changed_by(found.state(slot))
      and has(@free, slot)
        == (has(free, slot) or (has(old @free, slot) and not has(occupied, slot)))
      and has(@occupied, slot)
        == (has(occupied, slot) or (has(old @occupied, slot) and not has(free, slot)))
      and not (has(old @free, slot) and has(old @occupied, slot))
  }

  add_ones(edit @digits, carry)
}

// Returns the cells of a row that another check would change: those that it finds free after
// occupied, or the other way round.
inline fn Tally.changing_in_row(self, found: States, y: Int) -> u64 {
  require 0 <= y < side

  (found.free[y] & @occupied[y]) | (found.occupied[y] & @free[y])
}

// Returns what another check would add to the journal.
pub fn Tally.entries_for(self, found: States, period: Int) -> List<Entry> {
  claim every slot in 0..area {
    turns_in(result, slot) == @findings(slot).new_turns(found.state(slot), period)
  }

  var entries = List<Entry>()
  for y in 0..side {
    invariant @has_entries_up_to(y * side, entries, found, period)

    tile.each_bit((found.free[y] & @occupied[y]) | (found.occupied[y] & ~@occupied[y]), x => {
      invariant @has_entries_up_to(y * side + x, entries, found, period)

      slot = y * side + x
      entries.push(Entry { period, slot: u16(slot), kind: @next_kind(slot) })
    })
  }

  entries
}

// The kind of a cell's next entry.
inline fn Tally.next_kind(self, slot: Slot) -> Kind {
  if has(@occupied, slot) { return :became_free }
  if has(@free, slot) { :became_occupied } else { :first_found_occupied }
}

// Adds 1 to the count of each of the given cells.
inline fn add_ones(edit digits: List<Box<Bits>>, ones: Bits) {
  claim every slot in 0..area {
    count_in(digits, slot, 0) == count_in(old digits, slot, 0) + Int(has(ones, slot))
  }

  var carry = ones, at: Size = 0
  while not is_empty(carry) {
    invariant at <= digits.size, (old digits).size <= digits.size
    invariant every slot in 0..area {
      has(carry, slot) == carries(old digits, ones, slot, at) and every i in 0..digits.size {
        digit_of(digits, slot, i)
          == (digit_of(old digits, slot, i) != (i < at and carries(old digits, ones, slot, i)))
      }
    }

    if at == digits.size { digits.push(Box.of([0; side])) }
    add_to_digit(edit digits[at].value, edit carry)

    at += 1
  }

  prove every slot in 0..area {
    count_in(digits, slot, 0) == count_in(old digits, slot, 0) + Int(has(ones, slot))
  } by {
    prove every i in at..digits.size + 1 { not carries(old digits, ones, slot, i) }
    adds_up(old digits, digits, ones, slot, 0)
  }
}

inline fn add_to_digit(edit digit: Bits, edit carry: Bits) {
  claim every slot in 0..area {
    has(digit, slot) == (has(old digit, slot) != has(old carry, slot))
      and has(carry, slot) == (has(old digit, slot) and has(old carry, slot))
  }

  for y in 0..side {
    (digit[y], carry[y]) = (digit[y] ^ carry[y], digit[y] & carry[y])
  }

  prove every y in 0..side {
    digit[y] == (old digit)[y] ^ (old carry)[y] and carry[y] == (old digit)[y] & (old carry)[y]
  }
}

// Returns the count that one cell would have after another check.
pub inline fn Tally.count_after(self, found: States, slot: Slot) -> Int {
  claim result == @findings(slot).changes_after(found.state(slot))

  is_change = (@changing_in_row(found, slot / side) >> (slot % side)) & 1 != 0
  @changes(slot) + Int(is_change)
}

pub inline fn Tally.was_occupied(self, slot: Slot) -> Bool {
  claim result == (@findings(slot).last is :occupied)

  has(@occupied, slot)
}

// Returns the cells that would have changed at all after another check.
pub simd fn Tally.ever_changed_after(self, found: States) -> Bits {
  claim every slot in 0..area {
    has(result, slot) == (@findings(slot).changes_after(found.state(slot)) > 0)
  }

  var changed = [u64(0); side]
  for y in 0..side { changed[y] = @changing_in_row(found, y) }

  spec next = changed
  prove every slot in 0..area {
    has(next, slot) == @findings(slot).is_changed_by(found.state(slot))
  }

  for at, digit in reverse @digits {
    invariant every slot in 0..area {
      has(changed, slot) == (has(next, slot) or count_in(@digits, slot, at) > 0)
    }

    for y in 0..side { changed[y] |= digit.value[y] }
  }

  changed
}

fn Tally.changes(self, slot: Slot) -> Int {
  claim result == count_in(@digits, slot, 0)

  var count = 0
  for digit in reverse @digits { count = 2 * count + Int(has(digit.value, slot)) }

  count
}

inline fn is_empty(bits: Bits) -> Bool {
  claim result == every y in 0..side { bits[y] == 0 }

  var any: u64 = 0
  for row in bits { any |= row }
  any == 0
}
