// Lemmas for bins.stet, and the terms that only its proofs use.
part of bins

// The same for some fans that are listed last first.
pub spec fn touches_in(visits: [Visit], fans: [(Int, Int)], key: Key, slot: Slot) -> [Touch] {
  (index, position) = fans.last() else return []
  first = if visits.get(index) is some(visit) { visit.touches_of(position, key, slot) } else { [] }
  first + touches_in(visits, fans[..fans.size - 1], key, slot)
}

pub proof fn touches_in_joins(
  visits: [Visit],
  a: [(Int, Int)],
  b: [(Int, Int)],
  key: Key,
  slot: Slot,
) {
  decreases b.size
  claim touches_in(visits, a + b, key, slot)
    == touches_in(visits, b, key, slot) + touches_in(visits, a, key, slot)

  if not b.is_empty() {
    prove (a + b)[..a.size + b.size - 1] == a + b[..b.size - 1]
    touches_in_joins(visits, a, b[..b.size - 1], key, slot)
  }
}

proof fn one_is_listed(visits: [Visit], index: Int, positions: [Int], key: Key, slot: Slot) {
  require 0 <= index < visits.size
  decreases positions.size
  claim touches_in(visits, backward(index, positions), key, slot)
    == positions.flat_map(at => visits[index].touches_of(at, key, slot))

  if not positions.is_empty() {
    prove positions == [positions[0]] + positions[1..]
    backward_joins(index, [positions[0]], positions[1..])
    prove backward(index, positions) == backward(index, positions[1..]) + [(index, positions[0])]
    one_is_listed(visits, index, positions[1..], key, slot)
  }
}

pub proof fn all_are_listed(visits: [Visit], start: Int, key: Key, slot: Slot) {
  require 0 <= start <= visits.size
  decreases visits.size - start
  claim touches_in(visits, listed(visits, start), key, slot) == touches(visits[start..], key, slot)

  if start < visits.size {
    prove identical(visits[start..], [visits[start]] + visits[start + 1..])
    all_are_listed(visits, start + 1, key, slot)
    one_is_listed(visits, start, visits[start].positions(), key, slot)
    touches_in_joins(
      visits,
      listed(visits, start + 1),
      backward(start, visits[start].positions()),
      key,
      slot,
    )
  }
}

// The positions of a group's fans in some of its lanes.
spec fn positions_in(group: Group, start: Int, end: Int) -> [Int] {
  range_list(start, end).filter(k => has_bit(group.members, k)).map(k => group.first + k)
}

proof fn positions_join(group: Group, start: Int, middle: Int, end: Int) {
  require start <= middle <= end
  claim positions_in(group, start, end)
    == positions_in(group, start, middle) + positions_in(group, middle, end)

  prove range_list(start, end) == range_list(start, middle) + range_list(middle, end)
}

proof fn backward_joins(visit: Int, first: [Int], second: [Int]) {
  claim backward(visit, first + second) == backward(visit, second) + backward(visit, first)
}

proof fn lists_bits(written: [Entry], visit: u16, group: Group, lane: Int, bit: Int) {
  spec byte = u8.wrap(group.members >> lane)

  require lane == 0 or lane == 8, 0 <= bit <= 8, written.size == 8
  require every k in 0..8 {
    written[k].bits == (Int(visit) << 32) + group.first + lane + set_bits[byte][k]
  }

  decreases 8 - bit

  claim (u32(byte) >> bit).count_ones() <= 8 - bit
  claim pairs(written[..(u32(byte) >> bit).count_ones()])
    == backward(visit, positions_in(group, lane + bit, lane + 8))

  if bit < 8 {
    lists_bits(written, visit, group, lane, bit + 1)
    positions_join(group, lane + bit, lane + bit + 1, lane + 8)
    prove range_list(lane + bit, lane + bit + 1) == [lane + bit]
    at = (u32(byte) >> (bit + 1)).count_ones()
    prove has_bit(byte, bit) == has_bit(group.members, lane + bit)
    prove (u32(byte) >> bit).count_ones() == at + Int(has_bit(byte, bit))
    if has_bit(byte, bit) {
      is_in_table(byte, bit)
      prove written[at].visit() == visit, written[at].position() == group.first + lane + bit
      prove written[..at + 1] == written[..at] + [written[at]]
      backward_joins(
        visit,
        [group.first + lane + bit],
        positions_in(group, lane + bit + 1, lane + 8),
      )
    }
  }
}

proof fn is_in_table(byte: u8, bit: Int) {
  require 0 <= bit < 8, has_bit(byte, bit)
  claim set_bits[byte][(u32(byte) >> (bit + 1)).count_ones()] == bit
}
