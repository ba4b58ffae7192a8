// Lemmas for bins.stet, and the terms that only its proofs use.
part of bins

// What some fans do to one cell of their tile, in time order, given a list of them last first.
pub spec fn touches_in(visits: [Visit], fans: [(Int, Int)], key: Key, slot: Slot) -> [Touch] {
  (index, position) = fans.last() else return []
  first = if visits.get(index) is some(visit) { visit.touches_of(position, key, slot) } else { [] }
  first + touches_in(visits, fans[..fans.size - 1], key, slot)
}

pub proof fn touches_in_joins(
  visits: [Visit],
  a: [(Int, Int)],
  b: [(Int, Int)],
  key: Key,
  slot: Slot,
) {
  decreases b.size
  claim touches_in(visits, a + b, key, slot)
    == touches_in(visits, b, key, slot) + touches_in(visits, a, key, slot)

  if not b.is_empty() { touches_in_joins(visits, a, b[..b.size - 1], key, slot) }
}

proof fn one_is_listed(visits: [Visit], index: Int, positions: [Int], key: Key, slot: Slot) {
  require 0 <= index < visits.size
  decreases positions.size
  claim touches_in(visits, backward(index, positions), key, slot)
    == positions.flat_map(at => visits[index].touches_of(at, key, slot))

  if not positions.is_empty() { one_is_listed(visits, index, positions[1..], key, slot) }
}

pub proof fn all_are_listed(visits: [Visit], start: Int, key: Key, slot: Slot) {
  require 0 <= start <= visits.size
  decreases visits.size - start
  claim touches_in(visits, listed(visits, start), key, slot) == touches(visits[start..], key, slot)

  if start < visits.size {
    all_are_listed(visits, start + 1, key, slot)
    one_is_listed(visits, start, visits[start].positions(), key, slot)
    touches_in_joins(
      visits,
      listed(visits, start + 1),
      backward(start, visits[start].positions()),
      key,
      slot,
    )
  }
}

// The positions of a group's fans in some of its lanes.
spec fn positions_in(group: Group, start: Int, end: Int) -> [Int] {
  range_list(start, end).filter(k => has_bit(group.members, k)).map(k => group.first + k)
}

proof fn positions_join(group: Group, start: Int, middle: Int, end: Int) {
  require start <= middle <= end
  claim positions_in(group, start, end)
    == positions_in(group, start, middle) + positions_in(group, middle, end)

  prove range_list(start, end) == range_list(start, middle) + range_list(middle, end)
}

proof fn backward_joins(visit: Int, first: [Int], second: [Int]) {
  claim backward(visit, first + second) == backward(visit, second) + backward(visit, first)
}

proof fn lists_bits(written: [FanId], visit: u16, group: Group, lane: Int, bit: Int) {
  spec byte = u8.wrap(group.members >> lane)

  require lane == 0 or lane == 8, 0 <= bit <= 8, written.size == 8
  require every k in 0..8 {
    written[k].bits == (Int(visit) << 32) + group.first + lane + set_bits[byte][k]
  }

  decreases 8 - bit

  claim (u32(byte) >> bit).count_ones() <= 8 - bit
  claim pairs(written[..(u32(byte) >> bit).count_ones()])
    == backward(visit, positions_in(group, lane + bit, lane + 8))

  if bit < 8 {
    lists_bits(written, visit, group, lane, bit + 1)
    positions_join(group, lane + bit, lane + bit + 1, lane + 8)
    prove range_list(lane + bit, lane + bit + 1) == [lane + bit]
    at = (u32(byte) >> (bit + 1)).count_ones()
    prove has_bit(byte, bit) == has_bit(group.members, lane + bit)
    prove (u32(byte) >> bit).count_ones() == at + Int(has_bit(byte, bit))
    if has_bit(byte, bit) {
      is_in_table(byte, bit)
      prove written[at].visit() == visit, written[at].position() == group.first + lane + bit
      prove written[..at + 1] == written[..at] + [written[at]]
      backward_joins(
        visit,
        [group.first + lane + bit],
        positions_in(group, lane + bit + 1, lane + 8),
      )
    }
  }
}

proof fn is_in_table(byte: u8, bit: Int) {
  require 0 <= bit < 8, has_bit(byte, bit)
  claim set_bits[byte][(u32(byte) >> (bit + 1)).count_ones()] == bit
}

// The tile of a fan's laser.
spec fn home_of(sources: [Source], each: Fan) -> Key {
  source = sources.get(each.source) else return Key { x: 0, y: 0 }
  tile.key_of(source.origin.point.cell())
}

spec fn homes_of(sources: [Source], fans: [Fan]) -> [Key] {
  fans.map(each => home_of(sources, each))
}

spec fn is_from(sources: [Source], each: Fan) -> Bool {
  sources.get(each.source) is some(source)
    and source.block(each.block) is some(beams)
    and each.is_from(source.origin.point, beams)
    and each.has_its_cells(source.origin.point, beams)
}

spec fn is_marked(sources: [Source], each: Fan, marks: Marks, tiles: Directory) -> Bool {
  opaque
  is_from(sources, each)
    and sources.get(each.source) is some(source)
    and source.block(each.block) is some(beams)
    and marks.has_echoes(tiles, source.origin.point, beams)
}

spec fn are_marked(sources: [Source], fans: [Fan], marks: Marks, tiles: Directory) -> Bool {
  every each in fans { is_marked(sources, each, marks, tiles) }
}

proof fn stay_marked(
  sources: [Source],
  fans: [Fan],
  was: Marks,
  before: Directory,
  marks: Marks,
  tiles: Directory,
) {
  require are_marked(sources, fans, was, before), marks.keeps(was), tiles.keeps_bins(before)
  claim are_marked(sources, fans, marks, tiles)

  directory.keeps_bin(before, tiles)
}

// Whether a beam of a fan's block echoed in a cell.
spec fn echoes_in(sources: [Source], each: Fan, key: Key, slot: Slot) -> Bool {
  opaque
  source = sources.get(each.source) else return false
  from = source.origin.point
  source.block(each.block) is some(beams)
    and beams.echoes_in(
      from,
      key.x * side + slot % side - from.cell().x,
      key.y * side + slot / side - from.cell().y,
    )
}

// Whether a fan that's listed for a tile is near it, and has its echoes there marked.
spec fn is_sound(sources: [Source], each: Fan, key: Key, bin: Int, hits: Hits) -> Bool {
  opaque
  is_from(sources, each)
    and directory.are_near(key, home_of(sources, each))
    and every slot in 0..area {
      if echoes_in(sources, each, key, slot) { hits.has(bin, slot) }
    }
}

spec fn are_sound(
  sources: [Source],
  fans: [Fan],
  keys: [Key],
  starts: [Int],
  groups: [Group],
  hits: Hits,
) -> Bool {
  opaque
  starts.size == keys.size + 1 and every bin in 0..keys.size {
    0 <= starts[bin] <= starts[bin + 1] <= groups.size
      and every group in groups[starts[bin]..starts[bin + 1]] {
        every k in 0..lanes {
          if has_bit(group.members, k) {
            fans.get(group.first + k) is some(each)
              and is_sound(sources, each, keys[bin], bin, hits)
          }
        }
      }
  }
}

proof fn marked_is_sound(
  sources: [Source],
  each: Fan,
  marks: Marks,
  tiles: Directory,
  key: Key,
  bin: Int,
  hits: Hits,
) {
  require is_marked(sources, each, marks, tiles), directory.are_near(key, home_of(sources, each))
  require tiles.bin(key) is some(same) and same == bin
  require every any_bin: u32 {
    every slot in 0..area { hits.has(any_bin, slot) == marks.has(any_bin, slot) }
  }

  claim is_sound(sources, each, key, bin, hits)
}

proof fn finish_soundly(
  sources: [Source],
  fans: [Fan],
  marks: Marks,
  tiles: Directory,
  keys: [Key],
  starts: [Int],
  groups: [Group],
  hits: Hits,
) {
  require are_marked(sources, fans, marks, tiles),
    tiles.is_near(homes_of(sources, fans)),
    starts.size == keys.size + 1
  require every bin in 0..keys.size {
    tiles.bin(keys[bin]) is some(same) and same == bin and -(1 << 31) <= keys[bin].x < 1 << 31
  }

  require every bin in 0..keys.size {
    0 <= starts[bin] <= starts[bin + 1] <= groups.size
      and groups[starts[bin]..starts[bin + 1]] == tiles.groups_of(bin)
  }

  require every bin: u32 {
    every slot in 0..area { hits.has(bin, slot) == marks.has(bin, slot) }
  }

  claim are_sound(sources, fans, keys, starts, groups, hits)

  prove every bin in 0..keys.size {
    every group in tiles.groups_of(bin) {
      every k in 0..lanes {
        if has_bit(group.members, k) {
          fans.get(group.first + k) is some(each) and is_sound(sources, each, keys[bin], bin, hits)
        }
      }
    }
  } by {
    directory.groups_are_near(tiles, homes_of(sources, fans), keys[bin], bin)
    marked_is_sound(sources, fans[group.first + k], marks, tiles, keys[bin], bin, hits)
  }
}

// A fan only hits a cell in which one of its block's beams echoed.
proof fn hit_is_echo(visit: Visit, at: Int, key: Key, slot: Slot) {
  spec sources = visit.bins.sources

  require 0 <= at < visit.fans.size,
    is_from(sources, visit.fans[at]),
    visit.touches_of(at, key, slot).has(:hit)

  claim visit.bins.has_echo()
  claim if directory.are_near(key, home_of(sources, visit.fans[at])) {
    echoes_in(sources, visit.fans[at], key, slot)
  }

  each = visit.fans[at]
  source = sources[each.source]
  from = source.origin.point
  (corner_x, corner_y) = each.wedge.corner_of(key)
  if source.block(each.block) is some(beams) {
    if not each.is_single() {
      if visit.bins.lines_of(each) is some(lines) {
        fan.hits_are_echoes(lines, beams, from, (corner_x, corner_y), slot)
      }
    }

    if directory.are_near(key, home_of(sources, each)) {
      wedge.corner_is_exact(each.wedge, from, key)
    }
  }
}

proof fn visit_is_sound(binned: Bins, bin: Int, visit: Visit) {
  require 0 <= bin < binned.starts.size - 1,
    identical(visit.bins, binned),
    identical(visit.fans, binned.fans)
  require 0 <= binned.starts[bin] <= binned.starts[bin + 1] <= binned.groups.size,
    visit.groups == binned.groups[binned.starts[bin]..binned.starts[bin + 1]]
  require every slot in 0..area { visit.is_marked(slot) == binned.hits.has(bin, slot) }
  claim bin < binned.keys.size
    and every slot in 0..area { visit.marks_its_hits(binned.keys[bin], slot) }
  claim bin < binned.keys.size and every at in visit.positions() {
    visit.fans.get(at) is some(each)
      and is_sound(binned.sources, each, binned.keys[bin], bin, binned.hits)
  }

  claim if not binned.has_echo() { visit.only_misses() }

  unfold are_sound(
    binned.sources, binned.fans, binned.keys, binned.starts, binned.groups, binned.hits,
  )
  own = binned.keys[bin]
  prove every at in visit.positions() {
    0 <= at < visit.fans.size and is_sound(binned.sources, visit.fans[at], own, bin, binned.hits)
  }

  prove every key: Key {
    every slot in 0..area {
      if visit.hits_cell(key, slot) { binned.has_echo() and (key != own or visit.is_marked(slot)) }
    }
  } by {
    unfold visit.hits_cell(key, slot)
    if visit.positions().first_where(at => visit.touches_of(at, key, slot).has(:hit)) is some(at) {
      unfold is_sound(binned.sources, visit.fans[at], own, bin, binned.hits)
      hit_is_echo(visit, at, key, slot)
    }
  }
}
