// Sorts a stretch's beams by the tiles that they reach, so that each tile can be summarized alone.
import cpu/simd512
import ./beam { Beam }
import ./scan { Scan }
import ./schedule { Span }
import ./stretch { Stretch }
import ./tile { Key }
import ./wedge { Wedge }

// The beams that reach the tile `keys[i]` are listed in `positions[starts[i]..starts[i + 1]]`.
pub type Bins {
  pub readonly span: Span,
  pub readonly beams: List<Beam>,
  pub readonly keys: List<Key>,
  starts: List<Int>,
  positions: List<u32>,
}

// The positions of a stretch's beams that reach one tile, in time order.
pub data Visit { bins: read Bins, positions: [u32] }

pub simd fn Bins.of(stretch: Stretch, batch: [Scan], cell_size: F64) -> Bins {
  simd512.enable()
  var beams = List<Beam>(), directory = Directory {}, entries = List<Entry>()
  for i in stretch.scans {
    batch[i].each_beam(cell_size, ray => {
      Wedge.of_beam(ray).each_tile(key => {
        entries.push(Entry { bin: directory.bin_of(key), position: u32(beams.size) })
      })

      beams.push(ray)
    })
  }

  keys = directory.bins.keys()
  (starts, positions) = sorted_by_bin(entries, keys.size)
  Bins { span: stretch.span, beams, keys, starts, positions }
}

pub fn Bins.visit(self, bin: Int) -> Visit {
  Visit { bins: self, positions: @positions[@starts[bin]..@starts[bin + 1]] }
}

// Lists the tiles that pass a test, in the order that beams first reached them.
pub fn Bins.first_reached(self, is_wanted: fn(Key) -> Bool) -> List<Key> {
  var arrivals = List<((Int, Int), Key)>()
  for bin, key in @keys {
    if not is_wanted(key) { continue }
    position = @positions[@starts[bin]]
    home = tile.key_of(@beams[position].from.cell())
    arrivals.push(((position, (key.x - home.x).abs() + (key.y - home.y).abs()), key))
  }

  arrivals.sorted_by(((order, _)) => order).map(((_, key)) => key)
}

data Entry { bin: u32, position: u32 }

// A counting sort, which keeps each bin's entries in order.
fn sorted_by_bin(entries: [Entry], bins: Size) -> (List<Int>, List<u32>) {
  var starts = List.filled(bins + 1, 0)
  for entry in entries { starts[entry.bin] += 1 }
  for bin in 0..bins { starts[bin + 1] += starts[bin] }

  var positions = List.filled(entries.size, u32(0))
  for entry in reverse entries {
    starts[entry.bin] -= 1
    positions[starts[entry.bin]] = entry.position
  }

  (starts, positions)
}

// Tiles that are less than this far apart never share a place in `recent`.
pub const recent_side = 64

// Numbers the tiles as they're reached. `recent` saves nearly every lookup.
type Directory {
  bins: Map<Key, u32> = Map(),
  recent: List<Lookup> = List.filled(recent_side * recent_side, no_lookup),
}

data Lookup { key: Key, bin: u32 }

// No cell is in this tile, since its column would overflow.
const no_lookup = Lookup { key: Key { x: Int.max_value(), y: 0 }, bin: 0 }

inline fn Directory.bin_of(edit self, key: Key) -> u32 {
  at = (key.y & (recent_side - 1)) * recent_side + (key.x & (recent_side - 1))
  if @recent[at].key != key { @recent[at] = Lookup { key, bin: @find_or_add(key) } }
  @recent[at].bin
}

fn Directory.find_or_add(edit self, key: Key) -> u32 { @bins.get_or_insert(key, u32(@bins.size)) }
