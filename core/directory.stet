// Gives each tile that a stretch reaches a number, its bin, and lists the fans in each bin.
import cpu/simd512
import ./block { lanes }
import ./cover
import ./fan { Fan }
import ./tile { Key }
import ./wedge { Wedges }

part proofs/directory

// Tiles that are less than this far apart never share a place in `recent`.
pub const recent_side = 64

// A key as one number. No laser reaches a tile that's 2^31 from the origin.
type Code = Int

inline fn code_of(key: Key) -> Code { (key.y << 32) + key.x }

spec fn exact_code(key: Key) -> Int { (key.y << 32) + key.x }

fn key_from(key: Code) -> Key {
  claim exact_code(result) == key, result.x == i32.wrap(key)

  x = Int(i32.wrap(key))
  Key { x, y: (key - x) >> 32 }
}

data Bin { key: Code, count: Int }

// Some of 16 fans in a row, with a bit for each.
pub data Group { first: u32 where it < 1 << 31, members: u16 }

// The positions of its fans, in order.
pub spec fn Group.positions(self) -> [Int] {
  range_list(0, lanes).filter(k => has_bit(@members, k)).map(k => @first + k)
}

const no_group = Group { first: 0, members: 0 }

// A group that reaches a tile, before and after it's filed under that tile's bin.
data Found { key: Code, group: Group }
data Filing { bin: u32, group: Group }

pub type Directory {
  bins: List<Bin> = [],
  numbers: Map<Code, u32> = Map(),
  // A guess at each tile's bin, which saves nearly every lookup.
  recent: List<u32> = List.filled(recent_side * recent_side, 0),
  filings: List<Filing> = [],
  // Scratch space for `add`.
  found: List<Found> = [],
}
  claim every bin in 0..@bins.size { @numbers.get(@bins[bin].key) is some(same) and same == bin }
  claim every key, bin in @numbers { bin < @bins.size and @bins[bin].key == key }
  claim every filing in @filings { filing.bin < @bins.size }
  claim every bin in 0..@bins.size {
    @bins[bin].count == @filings.count(filing => filing.bin == bin)
  }

pub spec fn Directory.bin(self, key: Key) -> u32? { @numbers.get(exact_code(key)) }

// Whether every tile that had a bin still has the same one.
pub spec fn Directory.keeps_bins(self, before: Directory) -> Bool {
  @bins.size >= before.bins.size
    and every bin in 0..before.bins.size { @bins[bin].key == before.bins[bin].key }
}

pub spec fn Directory.only_adds_bins(self, before: Directory) -> Bool {
  @keeps_bins(before) and @filings == before.filings
}

// Whether it lists no fan for a tile that's far from its laser's. `homes` has each laser's tile.
pub spec fn Directory.is_near(self, homes: [Key]) -> Bool {
  every filing in @filings { is_near(@bins[filing.bin].key, filing.group, homes) }
}

pub fn Directory.new(expected_filings: Int) -> Directory {
  claim result.is_near([])

  var directory = Directory {}
  directory.filings.reserve(expected_filings)
  directory
}

pub inline fn Directory.bin_of(edit self, key: Key) -> u32 {
  claim @bin(key) == result, @only_adds_bins(old self)

  @find(code_of(key))
}

inline fn Directory.find(edit self, key: Code) -> u32 {
  claim result < @bins.size and @bins[result].key == key, @keeps_bins(old self)
  claim @filings == old @filings, @found == old @found

  at = ((key >> 32) & (recent_side - 1)) * recent_side + (key & (recent_side - 1))
  guess = @recent[at]
  if guess < @bins.size and @bins[guess].key == key { guess } else { @find_or_add(key, at) }
}

fn Directory.find_or_add(edit self, key: Code, at: Int) -> u32 {
  claim result < @bins.size and @bins[result].key == key, @keeps_bins(old self)
  claim @filings == old @filings, @found == old @found

  bin = @numbers.get_or_insert(key, u32(@bins.size))
  if bin == @bins.size { @bins.push(Bin { key, count: 0 }) }
  @recent[at] = bin
  bin
}

// Adds the fans from `start` on, which are from one scan in the tile `home`.
pub simd fn Directory.add(edit self, fans: [Fan], start: Size, home: Key, homes: ProofOnly<[Key]>) {
  require home.x.abs() <= 1 << 30
  proved require @is_near(homes),
    homes.size == fans.size,
    every at in start..fans.size { homes[at] == home }
  claim @is_near(homes), @keeps_bins(old self)

  simd512.enable()
  var wedges = Wedges<lanes>.new(), count: Size = 0
  for first in start..fans.size by lanes {
    invariant every i in 0..count { is_near(@found[i].key, @found[i].group, homes) }

    group = fans[first..min(first + lanes, fans.size)]
    for k, each in group { wedges.put(k, each.wedge) }
    cover.each_tile(wedges, group.size, (offset, members) => {
      invariant @bins == old @bins, @filings == old @filings, count <= @found.size
      invariant every i in 0..count { is_near(@found[i].key, @found[i].group, homes) }

      if count == @found.size { @make_room() }
      @found[count] = Found {
        key: code_of(home) + code_of(offset),
        group: Group { first: u32(first), members },
      }

      proof offset_is_near(home, offset, @found[count].key, @found[count].group, homes)
      count += Int(members != 0)
    })
  }

  for i in 0..count {
    invariant @is_near(homes), @keeps_bins(old self), count <= @found.size

    found = @found[i]
    bin = @find(found.key)
    @bins[bin].count += 1
    @filings.push(Filing { bin, group: found.group })
  }
}

fn Directory.make_room(edit self) {
  claim @bins == old @bins, @filings == old @filings, (old @found).is_prefix_of(@found)

  @found.grow_by(@found.size + 256, Found { key: 0, group: no_group })
}

// The fans that may reach the tile `keys[i]` are in `groups[starts[i]..starts[i + 1]]`, in order.
pub data Listing { keys: List<Key>, starts: List<Int>, groups: List<Group> }

pub spec fn Directory.groups_of(self, bin: Int) -> [Group] { groups_in(@filings, bin) }

// Sorts the filings by counting.
pub fn Directory.finish(take self) -> Listing {
  claim result.starts.size == result.keys.size + 1
  claim every bin in 0..result.keys.size {
    @bin(result.keys[bin]) is some(same)
      and same == bin
      and -(1 << 31) <= result.keys[bin].x < 1 << 31
  }

  // A tile keeps all of its groups, in the order that they were added.
  claim every bin in 0..result.keys.size {
    0 <= result.starts[bin] <= result.starts[bin + 1] <= result.groups.size
      and result.groups[result.starts[bin]..result.starts[bin + 1]] == @groups_of(bin)
  }

  var starts = List<Int>(), total = 0
  for at, bin in @bins {
    invariant starts.size == at, total == end_of(@filings, at)
    invariant every i in 0..at { starts[i] == end_of(@filings, i + 1) }

    total += bin.count
    starts.push(total)
  }

  starts.push(total)
  var groups = List.filled(total, no_group)
  for at, filing in reverse @filings {
    invariant starts.size == @bins.size + 1, starts[@bins.size] == total, groups.size == total
    invariant every bin in 0..@bins.size { is_placed(@filings, at, bin, starts[bin], groups) }

    spec (was, before) = (starts, groups)
    starts[filing.bin] -= 1
    groups[starts[filing.bin]] = filing.group
    prove every bin in 0..@bins.size { is_placed(@filings, at, bin, starts[bin], groups) } by {
      places_one(@filings, at, bin, was[bin], was[filing.bin], before, groups)
    }
  }

  Listing { keys: @bins.map(bin => key_from(bin.key)), starts, groups }
}
