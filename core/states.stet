// Which of a tile's cells are free and which are occupied. That's all that a check looks at.
import masks
import cpu/simd512
import ./score { Scoring, State }
import ./tile { Bits, Slot, area, has, side }

pub type States { pub readonly free: Bits, pub readonly occupied: Bits }
  claim every y in 0..side { @free[y] & @occupied[y] == 0 }

pub spec fn States.state(self, slot: Slot) -> State {
  if has(@free, slot) { :free } else if has(@occupied, slot) { :occupied } else { :uncertain }
}

// A check makes no difference between an unknown cell and an uncertain one.
pub spec fn state_of(scoring: Scoring, cell: i8) -> State {
  if scoring.state_of(cell) is :unknown { :uncertain } else { scoring.state_of(cell) }
}

pub const none_known = States { free: [0; side], occupied: [0; side] }
pub const all_free = States { free: [u64.max_value(); side], occupied: [0; side] }

pub simd fn States.of(scoring: Scoring, cells: [i8; area]) -> States {
  claim every slot in 0..area { result.state(slot) == state_of(scoring, cells[slot]) }

  simd512.enable()
  var free = [u64(0); side], occupied = [u64(0); side]
  for y in 0..side {
    free[y] = masks.bitmask_x64(x => is_free(scoring, cells[y * side + x]))
    occupied[y] = masks.bitmask_x64(x => is_occupied(scoring, cells[y * side + x]))
  }

  States { free, occupied }
}

// Returns these states, with each free cell that isn't one of the given ones as uncertain.
pub inline fn States.only_free_in(self, cells: Bits) -> States {
  claim every slot in 0..area {
    result.state(slot)
      == if @state(slot) is :free and not has(cells, slot) { :uncertain } else { @state(slot) }
  }

  var free = @free
  for y in 0..side { free[y] &= cells[y] }
  States { free, occupied: @occupied }
}

inline fn is_free(scoring: Scoring, cell: i8) -> Bool {
  claim result == (scoring.state_of(cell) is :free)

  (cell <= scoring.free_at) & (cell != score.unknown)
}

inline fn is_occupied(scoring: Scoring, cell: i8) -> Bool {
  claim result == (scoring.state_of(cell) is :occupied)

  cell >= scoring.occupied_at
}
