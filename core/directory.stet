// Gives each tile that a stretch reaches a number, its bin, and lists the fans in each bin.
import cpu/simd512
import ./block { lanes }
import ./cover
import ./fan { Fan }
import ./tile { Key }
import ./wedge { Wedges }

// Tiles that are less than this far apart never share a place in `recent`.
pub const recent_side = 64

// A key as one number. No laser reaches a tile that's 2^31 from the origin.
type Code = Int

inline fn code_of(key: Key) -> Code { (key.y << 32) + key.x }

fn key_from(key: Code) -> Key {
  x = Int(i32.wrap(key))
  Key { x, y: (key - x) >> 32 }
}

data Bin { key: Code, count: Int }

// Some of 16 fans in a row, with a bit for each.
pub data Group { first: u32 where it < 1 << 31, members: u16 }

// The positions of its fans, in order.
pub spec fn Group.positions(self) -> [Int] {
  range_list(0, lanes).filter(k => has_bit(@members, k)).map(k => @first + k)
}

const no_group = Group { first: 0, members: 0 }

// A group that reaches a tile, before and after the tile is looked up.
data Found { key: Code, group: Group }
data Entry { bin: u32, group: Group }

pub type Directory {
  bins: List<Bin> = [],
  numbers: Map<Code, u32> = Map(),
  // A guess at each tile's bin, which saves nearly every lookup.
  recent: List<u32> = List.filled(recent_side * recent_side, 0),
  entries: List<Entry> = [],
  // Scratch space for `add`.
  found: List<Found> = [],
}

pub fn Directory.new(expected_entries: Int) -> Directory {
  var directory = Directory {}
  directory.entries.reserve(expected_entries)
  directory
}

pub inline fn Directory.bin_of(edit self, key: Key) -> u32 { @find(code_of(key)) }

inline fn Directory.find(edit self, key: Code) -> u32 {
  at = ((key >> 32) & (recent_side - 1)) * recent_side + (key & (recent_side - 1))
  guess = @recent[at]
  if guess < @bins.size and @bins[guess].key == key { guess } else { @find_or_add(key, at) }
}

fn Directory.find_or_add(edit self, key: Code, at: Int) -> u32 {
  bin = @numbers.get_or_insert(key, u32(@bins.size))
  if bin == @bins.size { @bins.push(Bin { key, count: 0 }) }
  @recent[at] = bin
  bin
}

// Adds the fans from `start` on, which are from one scan in the tile `home`.
pub simd fn Directory.add(edit self, fans: [Fan], start: Size, home: Key) {
  simd512.enable()
  var wedges = Wedges<lanes>.new(), count: Size = 0
  for first in start..fans.size by lanes {
    group = fans[first..min(first + lanes, fans.size)]
    for k, each in group { wedges.put(k, each.wedge) }
    cover.each_tile(wedges, group.size, (offset, members) => {
      if count == @found.size { @make_room() }
      @found[count] = Found {
        key: code_of(home) + code_of(offset),
        group: Group { first: u32(first), members },
      }

      count += Int(members != 0)
    })
  }

  for i in 0..count {
    found = @found[i]
    bin = @find(found.key)
    @bins[bin].count += 1
    @entries.push(Entry { bin, group: found.group })
  }
}

fn Directory.make_room(edit self) {
  @found.grow_by(@found.size + 256, Found { key: 0, group: no_group })
}

// The fans that may reach the tile `keys[i]` are in `groups[starts[i]..starts[i + 1]]`, in order.
pub data Listing { keys: List<Key>, starts: List<Int>, groups: List<Group> }

// Sorts the entries by counting.
pub fn Directory.finish(take self) -> Listing {
  var starts = List<Int>(), total = 0
  for bin in @bins {
    total += bin.count
    starts.push(total)
  }

  starts.push(total)
  var groups = List.filled(total, no_group)
  for entry in reverse @entries {
    starts[entry.bin] -= 1
    groups[starts[entry.bin]] = entry.group
  }

  Listing { keys: @bins.map(bin => key_from(bin.key)), starts, groups }
}
