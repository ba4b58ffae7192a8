// Sorts a stretch's beams by the tiles that they reach, so that each tile can be summarized alone.
import cpu/simd512
import ./block { Block, Headings, Source, Turns, lanes }
import ./fan { Fan }
import ./hits { Hits, Marks }
import ./scan { Direction, Scan }
import ./schedule { Span }
import ./search { Search }
import ./stretch { Stretch }
import ./tile { Bitmap, Key }
import ./wedge { Wedge }

// The fans that may reach the tile `keys[i]` are in `positions[starts[i]..starts[i + 1]]`.
pub type Bins {
  pub readonly span: Span,
  pub readonly sources: List<Source>,
  pub readonly fans: List<Fan>,
  pub readonly keys: List<Key>,
  // The direction of each block's first reading, and the position there of each scan's first block.
  directions: List<Direction>,
  first_blocks: List<Int>,
  starts: List<Int>,
  positions: List<u32>,
  hits: Hits,
}

// What a stretch has for one tile: the positions of the fans that may reach it, in time order, and
// a bit for each cell that's hit.
pub data Visit { bins: read Bins, fans: [Fan], positions: [u32], hits: [u64]? }

// The turns for each angle step in a batch, by the step's bits.
pub type Steps = Map<u64, Turns>

pub fn steps_of(batch: [Scan]) -> Steps {
  var steps = Map<u64, Turns>()
  for each in batch {
    _ = steps.get_or_insert_by(each.laser.angle_step.bits(), () => Turns.of(each.laser.angle_step))
  }

  steps
}

pub simd fn Bins.of(stretch: Stretch, batch: [Scan], steps: Steps, cell_size: F64) -> Bins {
  from batch, steps

  simd512.enable()
  var sources = List<Source>(), firsts = List<Direction>(), first_blocks = List<Int>(), blocks = 0
  for i in stretch.scans {
    each = batch[i]
    turns = steps.get(each.laser.angle_step.bits()) else panic("the steps are from this batch")
    sources.push(Source.of(each, turns, cell_size))
    first_blocks.push(blocks)
    firsts.push(scan.direction_of(each.pose.heading + each.laser.first_angle))
    blocks += each.ranges.size.ceil_div(lanes)
  }

  var fans = List<Fan>()
  var directions = List<Direction>()
  var marks = Marks {}
  var headings = List<Headings>()
  var directory = Directory {}, entries = List<Entry>()
  fans.reserve(blocks * 3 / 2)
  directions.reserve(blocks)
  entries.reserve(blocks * 8)
  for position, source in sources {
    lane = position % lanes
    if lane == 0 {
      end = min(position + lanes, sources.size)
      block.list_headings(firsts[position..end], sources[position..end], edit headings)
    }

    for index in 0..source.ranges.size.ceil_div(lanes) {
      first = Direction { x: headings[index].x[lane], y: headings[index].y[lane] }
      directions.push(first)
      beams = source.block(u32(index), first)
      fan.each_in(beams, u32(index), source, u16(position), found => {
        found.wedge.each_tile(source.origin.point.cell(), key => {
          entries.push(Entry { bin: directory.bin_of(key), position: u32(fans.size) })
        })

        fans.push(found)
      })

      marks.add(source.origin.point, beams, key => directory.bin_of(key))
    }
  }

  keys = directory.bins.keys()
  (starts, positions) = sorted_by_bin(entries, keys.size)
  Bins {
    span: stretch.span,
    sources,
    fans,
    keys,
    directions,
    first_blocks,
    starts,
    positions,
    hits: marks.finish(),
  }
}

pub fn Bins.visit(self, bin: Int) -> Visit {
  Visit {
    bins: self,
    fans: @fans,
    positions: @positions[@starts[bin]..@starts[bin + 1]],
    hits: @hits.of(bin),
  }
}

// Finds the beams of a fan's block again, which is quicker than reading them back would be.
pub inline fn Bins.block_of(self, each: Fan) -> Block {
  @sources[each.source].block(each.block, @directions[@first_blocks[each.source] + each.block])
}

pub inline fn Bins.prefetch_block(self, each: Fan) {
  @directions.prefetch(@first_blocks[each.source] + each.block)
  @sources[each.source].ranges.prefetch(Int(each.block) * lanes)
  @sources[each.source].ranges.prefetch(Int(each.block) * lanes + lanes - 1)
  @sources.prefetch(each.source)
}

// Lists the tiles that pass a test and that beams really reached, in the order that they did.
pub fn Bins.first_reached(self, is_wanted: fn(Key) -> Bool) -> List<Key> {
  var arrivals = List<((Int, Int, Int), Key)>()
  for bin, key in @keys {
    if is_wanted(key) and @arrival(bin) is some(order) { arrivals.push((order, key)) }
  }

  arrivals.sorted_by(((order, _)) => order).map(((_, key)) => key)
}

const whole_tile = Bitmap.of(_ => true)

// Returns the fan and lane of the first beam to reach a tile, and the tiles that it passed before.
simd fn Bins.arrival(self, bin: Int) -> (Int, Int, Int)? {
  key = @keys[bin]
  var search = Search.new()
  for position in @visit(bin).positions {
    each = @fans[position]
    (from, beams) = (@sources[each.source].origin.point, @block_of(each))
    for lane in 0..lanes { search.put(lane, Wedge.of_beam(beams.beam(from, lane))) }
    arrived = search.run(lanes, key, whole_tile) & each.members()
    if arrived != 0 {
      home = tile.key_of(from.cell())
      return (position, arrived.trailing_zeros(), (key.x - home.x).abs() + (key.y - home.y).abs())
    }
  }

  none
}

data Entry { bin: u32, position: u32 }

// A counting sort, which keeps each bin's entries in order.
fn sorted_by_bin(entries: [Entry], bins: Size) -> (List<Int>, List<u32>) {
  var starts = List.filled(bins + 1, 0)
  for entry in entries { starts[entry.bin] += 1 }
  for bin in 0..bins { starts[bin + 1] += starts[bin] }

  var positions = List.filled(entries.size, u32(0))
  for entry in reverse entries {
    starts[entry.bin] -= 1
    positions[starts[entry.bin]] = entry.position
  }

  (starts, positions)
}

// Tiles that are less than this far apart never share a place in `recent`.
pub const recent_side = 64

// Numbers the tiles as they're reached. `recent` saves nearly every lookup.
type Directory {
  bins: Map<Key, u32> = Map(),
  recent: List<Lookup> = List.filled(recent_side * recent_side, no_lookup),
}

data Lookup { key: Key, bin: u32 }

// No cell is in this tile, since its column would overflow.
const no_lookup = Lookup { key: Key { x: Int.max_value(), y: 0 }, bin: 0 }

inline fn Directory.bin_of(edit self, key: Key) -> u32 {
  at = (key.y & (recent_side - 1)) * recent_side + (key.x & (recent_side - 1))
  if @recent[at].key != key { @recent[at] = Lookup { key, bin: @find_or_add(key) } }
  @recent[at].bin
}

fn Directory.find_or_add(edit self, key: Key) -> u32 { @bins.get_or_insert(key, u32(@bins.size)) }
