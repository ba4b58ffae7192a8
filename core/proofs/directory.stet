// Lemmas for directory.stet, and the terms that only its proofs use.
part of directory

// Whether a tile is close enough to a laser's for the low bits of its point to place it.
pub spec fn are_near(key: Key, home: Key) -> Bool {
  (key.x - home.x).abs() <= cover.beyond_reach and (key.y - home.y).abs() <= cover.beyond_reach
}

spec fn is_near(code: Int, group: Group, homes: [Key]) -> Bool {
  every k in 0..lanes {
    if has_bit(group.members, k) {
      homes.get(group.first + k) is some(home)
        and (Int(i32.wrap(code)) - home.x).abs() <= cover.beyond_reach
        and (((code - i32.wrap(code)) >> 32) - home.y).abs() <= cover.beyond_reach
    }
  }
}

pub proof fn groups_are_near(tiles: Directory, homes: [Key], key: Key, bin: Int) {
  require tiles.is_near(homes),
    tiles.bin(key) is some(same) and same == bin,
    -(1 << 31) <= key.x < 1 << 31
  claim every group in tiles.groups_of(bin) {
    every k in 0..lanes {
      if has_bit(group.members, k) {
        homes.get(group.first + k) is some(home) and are_near(key, home)
      }
    }
  }
}

pub proof fn keeps_bin(before: Directory, tiles: Directory) {
  require tiles.keeps_bins(before)
  claim every key: Key { before.bin(key) is none or tiles.bin(key) == before.bin(key) }
}

proof fn offset_is_near(home: Key, offset: Key, code: Code, group: Group, homes: [Key]) {
  require home.x.abs() <= 1 << 30,
    are_near(offset, Key { x: 0, y: 0 }),
    code == exact_code(home) + exact_code(offset)
  require every k in 0..lanes {
    if has_bit(group.members, k) { homes.get(group.first + k) == home }
  }

  claim is_near(code, group, homes)
}

spec fn groups_in(filings: [Filing], bin: Int) -> [Group] {
  claim result.size == filings.count(filing => filing.bin == bin)

  filings.filter(filing => filing.bin == bin).map(filing => filing.group)
}

// Where the groups of the first few bins end.
spec fn end_of(filings: [Filing], bins: Int) -> Int {
  claim result >= 0

  if bins <= 0 {
    0
  } else {
    end_of(filings, bins - 1) + groups_in(filings, bins - 1).size
  }
}

proof fn ends_rise(filings: [Filing], bins: Int) {
  claim every j in 0..bins + 1 {
    every i in 0..j + 1 { end_of(filings, i) <= end_of(filings, j) }
  }
}

// Whether a bin's filings from `done` on are in their places, which begin at `start`.
spec fn is_placed(filings: [Filing], done: Int, bin: Int, start: Int, groups: [Group]) -> Bool {
  0 <= done <= filings.size
    and 0 <= start <= end_of(filings, bin + 1) <= groups.size
    and groups[start..end_of(filings, bin + 1)] == groups_in(filings[done..], bin)
}

proof fn places_one(
  filings: [Filing],
  at: Int,
  bin: Int,
  start: Int,
  own_start: Int,
  before: [Group],
  groups: [Group],
) {
  require 0 <= at < filings.size, 0 <= bin
  require is_placed(filings, at + 1, bin, start, before),
    is_placed(filings, at + 1, filings[at].bin, own_start, before)
  require own_start > 0, groups == before.with_item_at(own_start - 1, filings[at].group)
  claim is_placed(filings, at, bin, start - Int(bin == filings[at].bin), groups)

  own = Int(filings[at].bin)
  ends_rise(filings, max(bin, own) + 1)
}
