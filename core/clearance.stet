// Finds the cells of a tile that have only free cells around them.
//
// The face of a wall goes between free and occupied, as beams that graze it clear what others hit.
// But some of the wall is always near it, so it's never one of these.
import cpu/simd512
import ./states { States }
import ./tile { Bits, Slot, area, has, side }

part proofs/clearance

const widest = 8

// How many cells on each side of a cell have to be free, for a check to find that one free.
pub type Clearance = Int where 0 <= it <= widest

// The states of three rows of three tiles, with the one that's being checked in the middle.
pub type Around = [read States; 9]

pub const middle = 4

// Whether a cell is free, given its column and row from the corner of the middle tile.
pub spec fn is_free_at(around: Around, x: Int, y: Int) -> Bool {
  if not (-side <= x < 2 * side and -side <= y < 2 * side) { return false }
  free = around[middle + 3 * y.floor_div(side) + x.floor_div(side)].free
  has_bit(free[y.floor_mod(side)], x.floor_mod(side))
}

pub spec fn is_free_along_y(around: Around, clearance: Int, x: Int, y: Int) -> Bool {
  every row in y - clearance..y + clearance + 1 { is_free_at(around, x, row) }
}

pub spec fn is_clear(around: Around, clearance: Int, slot: Slot) -> Bool {
  (x, y) = (slot % side, slot / side)
  every column in x - clearance..x + clearance + 1 { is_free_along_y(around, clearance, column, y) }
}

// Returns the middle tile's cells whose whole square is free.
pub simd fn clear_cells(around: Around, clearance: Clearance) -> Bits {
  claim every slot in 0..area { has(result, slot) == is_clear(around, clearance, slot) }

  simd512.enable()
  left = clear_along_y(around[0].free, around[3].free, around[6].free, clearance)
  own = clear_along_y(around[1].free, around[4].free, around[7].free, clearance)
  right = clear_along_y(around[2].free, around[5].free, around[8].free, clearance)
  clear = clear_along_x(left, own, right, clearance)
  prove every slot in 0..area { has(clear, slot) == is_clear(around, clearance, slot) } by {
    square_is_free(around, clearance, slot)
  }

  clear
}

// Keeps the cells of `own` that have `clearance` more both below and above them.
inline fn clear_along_y(below: Bits, own: Bits, above: Bits, clearance: Clearance) -> Bits {
  claim every y in 0..side { result[y] == along_y(below, own, above, y, clearance) }

  var rows = [u64(0); side + 2 * widest]
  for y in 0..widest { rows[y] = below[side - widest + y] }
  for y in 0..side { rows[widest + y] = own[y] }
  for y in 0..widest { rows[widest + side + y] = above[y] }

  var clear = own
  for step in 1..clearance + 1 {
    invariant every y in 0..side { clear[y] == along_y(below, own, above, y, step - 1) }

    for y in 0..side {
      clear[y] &= rows[widest + y - step] & rows[widest + y + step]
    }
  }

  clear
}

// The same to their left and right.
inline fn clear_along_x(left: Bits, own: Bits, right: Bits, clearance: Clearance) -> Bits {
  claim every y in 0..side { result[y] == along_x(left[y], own[y], right[y], clearance) }

  var clear = own
  for step in 1..clearance + 1 {
    for y in 0..side { clear[y] &= on_both_sides(left[y], own[y], right[y], step) }
  }

  clear
}

// The cells of a row that have one `step` to their left, and one `step` to their right.
inline fn on_both_sides(left: u64, own: u64, right: u64, step: Int) -> u64 {
  require 0 < step < side

  ((own <<% step) | (left >> (side - step))) & ((own >> step) | (right <<% (side - step)))
}
