// Lemmas for directory.stet, and the terms that only its proofs use.
part of directory

// Whether a tile is close enough to a laser's for the low bits of its point to place it.
pub spec fn are_near(key: Key, home: Key) -> Bool {
  (key.x - home.x).abs() <= cover.beyond_reach and (key.y - home.y).abs() <= cover.beyond_reach
}

spec fn is_near(code: Int, group: Group, homes: [Key]) -> Bool {
  every k in 0..lanes {
    if has_bit(group.members, k) {
      homes.get(group.first + k) is some(home)
        and (Int(i32.wrap(code)) - home.x).abs() <= cover.beyond_reach
        and (((code - i32.wrap(code)) >> 32) - home.y).abs() <= cover.beyond_reach
    }
  }
}

pub proof fn groups_are_near(tiles: Directory, homes: [Key], key: Key, bin: Int) {
  require tiles.is_near(homes),
    tiles.bin(key) is some(same) and same == bin,
    -(1 << 31) <= key.x < 1 << 31
  claim every group in tiles.groups_of(bin) {
    every k in 0..lanes {
      if has_bit(group.members, k) {
        homes.get(group.first + k) is some(home) and are_near(key, home)
      }
    }
  }
}

pub proof fn stays_near(before: Directory, tiles: Directory, earlier: [Key], homes: [Key]) {
  require before.is_near(earlier), tiles.only_adds_bins(before), earlier.is_prefix_of(homes)
  claim tiles.is_near(homes)
}

pub proof fn keeps_bin(before: Directory, tiles: Directory) {
  require tiles.keeps_bins(before)
  claim every key: Key { before.bin(key) is none or tiles.bin(key) == before.bin(key) }
}

proof fn offset_is_near(home: Key, offset: Key, code: Code, group: Group, homes: [Key]) {
  require home.x.abs() <= 1 << 30,
    are_near(offset, Key { x: 0, y: 0 }),
    code == exact_code(home) + exact_code(offset)
  require every k in 0..lanes {
    if has_bit(group.members, k) { homes.get(group.first + k) == home }
  }

  claim is_near(code, group, homes)
}

spec fn groups_in(entries: [Entry], bin: Int) -> [Group] {
  claim result.size == entries.count(entry => entry.bin == bin)

  entries.filter(entry => entry.bin == bin).map(entry => entry.group)
}

// Where the groups of the first few bins end.
spec fn end_of(entries: [Entry], bins: Int) -> Int {
  claim result >= 0

  if bins <= 0 {
    0
  } else {
    end_of(entries, bins - 1) + groups_in(entries, bins - 1).size
  }
}

proof fn ends_rise(entries: [Entry], bins: Int) {
  claim every j in 0..bins + 1 {
    every i in 0..j + 1 { end_of(entries, i) <= end_of(entries, j) }
  }
}

// Whether a bin's entries from `done` on are in their places, which begin at `start`.
spec fn is_placed(entries: [Entry], done: Int, bin: Int, start: Int, groups: [Group]) -> Bool {
  0 <= done <= entries.size
    and 0 <= start <= end_of(entries, bin + 1) <= groups.size
    and groups[start..end_of(entries, bin + 1)] == groups_in(entries[done..], bin)
}

proof fn places_one(
  entries: [Entry],
  at: Int,
  bin: Int,
  start: Int,
  own_start: Int,
  before: [Group],
  groups: [Group],
) {
  require 0 <= at < entries.size, 0 <= bin
  require is_placed(entries, at + 1, bin, start, before),
    is_placed(entries, at + 1, entries[at].bin, own_start, before)
  require own_start > 0, groups == before.with_item_at(own_start - 1, entries[at].group)
  claim is_placed(entries, at, bin, start - Int(bin == entries[at].bin), groups)

  own = Int(entries[at].bin)
  ends_rise(entries, max(bin, own) + 1)
}
