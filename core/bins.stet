// Sorts a stretch's beams by the tiles that they reach, so that each tile can be summarized alone.
import cpu/simd512
import ./block { Block, Source, Rotations, lanes }
import ./directory { Directory, Group, Listing }
import ./fan { Fan, Lines }
import ./gap { LongestGap }
import ./hits { Hits, Marks }
import ./scan { Scan }
import ./schedule { Span }
import ./search { Search }
import ./stretch { Stretch }
import ./tile { Bitmap, Key, Slot, area, side }
import ./touch { Touch }
import ./wedge { Wedge }

part proofs/bins

// The fans that may reach the tile `keys[i]` are in `groups[starts[i]..starts[i + 1]]`.
pub type Bins {
  pub readonly span: Span,
  pub readonly sources: List<Source>,
  pub readonly fans: List<Fan>,
  pub readonly keys: List<Key>,
  starts: List<Int>,
  groups: List<Group>,
  hits: Hits,
}
  claim are_sound(@sources, @fans, @keys, @starts, @groups, @hits)

pub spec fn Bins.has_echo(self) -> Bool { @sources.any(source => source.has_echo()) }

// What a stretch has for one tile: the fans that may reach it, in time order, and a bit for each
// cell that's hit.
pub data Visit { bins: read Bins, fans: [Fan], groups: [Group], hits: [u64]? }

pub spec fn Visit.positions(self) -> [Int] { @groups.flat_map(group => group.positions()) }

// The visits to one tile, from each stretch in turn.
pub spec fn visits_to(visits: [List<(Int, Visit)>], position: Int) -> [Visit] {
  opaque
  visits.flat_map(in_stretch => in_stretch.filter(each => each.0 == position).map(each => each.1))
}

// What the beams of some visits do to one cell of their tile, in time order. Which beams reach the
// cell is as `Wedge.covers` and `Lines.reaching` have it.
pub spec fn touches(visits: [Visit], key: Key, slot: Slot) -> [Touch] {
  visits.flat_map(visit => visit.positions().flat_map(at => visit.touches_of(at, key, slot)))
}

pub spec fn Visit.is_marked(self, slot: Slot) -> Bool {
  @hits is some(rows) and has_bit(rows.get(slot / side) else 0, slot % side)
}

pub spec fn Visit.hits_cell(self, key: Key, slot: Slot) -> Bool {
  opaque
  touches([self], key, slot).has(:hit)
}

pub spec fn Visit.marks_its_hits(self, key: Key, slot: Slot) -> Bool {
  @is_marked(slot) or not @hits_cell(key, slot)
}

pub spec fn Visit.only_misses(self) -> Bool {
  every key: Key {
    every slot in 0..area { not @hits_cell(key, slot) }
  }
}

// Whether each visit that hits a cell has it marked.
pub spec fn hits_are_marked(visits: [Visit], key: Key, slot: Slot) -> Bool {
  every visit in visits { visit.marks_its_hits(key, slot) }
}

pub spec fn Visit.touches_of(self, position: Int, key: Key, slot: Slot) -> [Touch] {
  each = @fans.get(position) else return []
  if not each.wedge.covers(key, slot) { return [] }
  if each.is_single() { return [each.single_touch(key, slot)] }
  (beams, hits) = @bins.reaching(each, key, slot)
  touch.of_lanes(beams, hits, lanes)
}

// For any fan that's listed for a tile, that's what its beams do to the cell one after another. It
// takes them to be in range, and the fan to be narrow, which are only tested.
pub proof fn fan_is_its_beams(binned: Bins, bin: Int, position: Int, slot: Slot) {
  claim if binned.visit(bin) returns visit and visit.positions().has(position) {
    spec (key, each) = (binned.keys[bin], binned.fans[position])
    spec from = binned.sources[each.source].origin.point
    if binned.block_of(each) is some(beams)
        and binned.lines_of(each) is not none
        and beams.is_in_range(from)
        and (each.is_narrow_at(beams, key, slot) or not each.wedge.covers(key, slot)) {
      visit.touches_of(position, key, slot) == each.touches(from, beams, key, slot, lanes)
    }
  }

  if binned.visit(bin) returns visit and visit.positions().has(position) {
    (key, each) = (binned.keys[bin], binned.fans[position])
    from = binned.sources[each.source].origin.point
    if binned.block_of(each) is some(beams)
        and binned.lines_of(each) is some(lines)
        and beams.is_in_range(from) {
      if not each.wedge.covers(key, slot) {
        fan.outside_is_untouched(each, from, beams, key, slot, lanes)
      } else if each.is_single() {
        fan.single_touches(each, from, beams, key, slot, lanes)
      } else if each.is_narrow_at(beams, key, slot) {
        unfold binned.reaching(each, key, slot)
        fan.lanes_touch(lines, each, from, beams, key, slot, lanes)
      }
    }
  }
}

pub spec fn Bins.reaching(self, each: Fan, key: Key, slot: Slot) -> (u16, u16) {
  opaque

  claim result.1 & ~result.0 == 0

  lines = @lines_of(each) else return (0, 0)
  lines.reaching_in(each.wedge.corner_of(key), slot)
}

// A fan among some visits. It's the position of its visit, and then its own in that stretch.
pub type FanId { bits: u64 }

pub inline fn FanId.visit(self) -> u32 { u32(@bits >> 32) }
pub inline fn FanId.position(self) -> u32 { u32.wrap(@bits) }

// The fans of the visits from `start` on, last first, each as its visit and its position.
pub spec fn listed(visits: [Visit], start: Int) -> [(Int, Int)] {
  decreases visits.size - start

  visit = visits.get(start) else return []
  listed(visits, start + 1) + backward(start, visit.positions())
}

spec fn backward(visit: Int, positions: [Int]) -> [(Int, Int)] {
  claim result.size == positions.size

  positions.reversed().map(position => (visit, position))
}

pub spec fn pairs(ids: [FanId]) -> [(Int, Int)] {
  ids.map(id => (Int(id.visit()), Int(id.position())))
}

// Lists the fans of some visits, last first.
pub simd fn last_first(visits: [Visit]) -> List<FanId> {
  claim pairs(result) == listed(visits, 0)

  simd512.enable()
  total = visits.sum(visit => visit.groups.sum(group => group.members.count_ones()))
  var ids = List.filled(total + 8, FanId { bits: 0 }), count: Size = 0
  for i, visit in reverse visits {
    invariant count <= ids.size, pairs(ids[..count]) == listed(visits, i)

    for j, group in reverse visit.groups {
      invariant pairs(ids[..count])
        == listed(visits, i + 1) + backward(i, visit.groups[j..].flat_map(each => each.positions()))

      add_eight(edit ids, edit count, u16(i), group, 8)
      add_eight(edit ids, edit count, u16(i), group, 0)
      proof positions_join(group, 0, 8, 16)
      proof backward_joins(i, positions_in(group, 0, 8), positions_in(group, 8, 16))
      prove visit.groups[j..].flat_map(each => each.positions())
        == group.positions() + visit.groups[j + 1..].flat_map(each => each.positions())
    }
  }

  ids.truncate(count)
  ids
}

// Adds the fans in half of a group. Eight are written however many there are, to save a branch.
inline fn add_eight(edit ids: [FanId], edit count: Size, visit: u16, group: Group, lane: Int) {
  require lane == 0 or lane == 8
  claim old count <= count <= ids.size
  claim pairs(ids[..count])
    == pairs((old ids)[..old count]) + backward(visit, positions_in(group, lane, lane + 8))

  first = (u64(visit) << 32) + group.first + u64(lane)
  byte = u8.wrap(group.members >> lane)
  edit next = ids[count..count + 8]
  for k in 0..8 { next[k] = FanId { bits: first + set_bits[byte][k] } }
  spec written = ids[count..count + 8]
  proof lists_bits(written, visit, group, lane, 0)
  prove ids[..count + byte.count_ones()] == (old ids)[..count] + written[..byte.count_ones()]
  count += byte.count_ones()
}

// The positions of each byte's set bits, highest first.
const set_bits = list_set_bits()

fn list_set_bits() -> [[u8; 8]; 256] {
  var lists = [[u8(0); 8]; 256]
  for byte in 0..256 {
    tile.each_bit(u64(byte), bit => { lists[byte][(byte >> (bit + 1)).count_ones()] = u8(bit) })
  }

  lists
}

// The rotations for each `angle_step` in a batch, by that angle's bits.
pub type RotationTable = Map<u64, Rotations>

pub fn rotation_table_of(batch: [Scan]) -> RotationTable {
  var rotation_table = Map<u64, Rotations>()
  for each in batch {
    step = each.laser.angle_step
    rotation_table.get_or_insert_by(step.bits(), () => Rotations.of(step)).allow(each.ranges.size)
  }

  rotation_table
}

pub simd fn Bins.of(
  stretch: Stretch,
  batch: [Scan],
  rotation_table: RotationTable,
  cell_size: F64,
  longest_gap: LongestGap,
) -> Bins {
  from batch, rotation_table
  claim result.span == stretch.span
  claim if result.has_echo() { batch.any(each => each.has_echo()) }

  simd512.enable()
  var sources = List<Source>()
  for i in stretch.scans {
    invariant if sources.any(source => source.has_echo()) { batch.any(each => each.has_echo()) }

    rotations = rotation_table.get(batch[i].laser.angle_step.bits())
      else panic("the table is from this batch")
    block.add_sources(edit sources, batch[i], rotations, cell_size, longest_gap)
  }

  blocks = sources.sum(source => source.blocks())
  var fans = List<Fan>(), marks = Marks.new(), tiles = Directory.new(blocks * 3)
  fans.reserve(blocks * 3 / 2)
  for position, source in sources {
    // The fans so far are only listed near their lasers, and their echoes are marked.
    invariant tiles.is_near(homes_of(sources, fans)), are_marked(sources, fans, marks, tiles)

    (first_fan, upcoming) = (fans.size, sources[min(position + 1, sources.size - 1)].ranges)
    spec (earlier, listed) = (fans, tiles)
    for index in 0..source.blocks() {
      invariant first_fan <= fans.size,
        identical(fans[..first_fan], earlier),
        tiles.only_adds_bins(listed)

      upcoming.prefetch(index * lanes)
      add_block(sources, u32(position), u8(index), edit fans, edit marks, edit tiles)
    }

    spec (homes, before) = (homes_of(sources, fans), tiles)
    prove homes_of(sources, earlier).is_prefix_of(homes)
    tiles.add(fans, first_fan, tile.key_of(source.origin.point.cell()), proof_only(homes))
    proof stay_marked(sources, fans, marks, before, marks, tiles)
  }

  spec (all_marks, all_tiles) = (marks, tiles)
  Listing { keys, starts, groups } = tiles.finish()
  hits = marks.finish()
  proof finish_soundly(sources, fans, all_marks, all_tiles, keys, starts, groups, hits)
  Bins { span: stretch.span, sources, fans, keys, starts, groups, hits }
}

// Appends a block's fans, and marks the cells that they hit.
inline fn add_block(
  sources: [Source],
  position: u32,
  index: u8,
  edit fans: List<Fan>,
  edit marks: Marks,
  edit tiles: Directory,
) {
  proved require are_marked(sources, fans, marks, tiles)
  claim are_marked(sources, fans, marks, tiles), tiles.only_adds_bins(old tiles)
  claim fans.size >= old fans.size, identical(fans[..old fans.size], old fans)
  claim every at in old fans.size..fans.size { fans[at].source == position }

  source = sources[position]
  beams = source.block(index) else panic("the source has this block")
  fan.add_fans(edit fans, beams, index, source, position)
  marks.add(source.origin.point, beams, edit tiles)
  proof stay_marked(sources, old fans, old marks, old tiles, marks, tiles)
}

pub fn Bins.visit(self, bin: Int) -> Visit {
  claim identical(result.bins, self), identical(result.fans, @fans), result.bins.span == @span
  claim every at in result.positions() {
    @keys.get(bin) is some(key)
      and @fans.get(at) is some(each)
      and is_sound(@sources, each, key, bin, @hits)
  }

  // Every cell that its beams hit is marked, and a beam with no echo hits none.
  claim every slot in 0..area {
    @keys.get(bin) is some(key) and result.marks_its_hits(key, slot)
  }

  claim if not @has_echo() { result.only_misses() }

  visit = Visit {
    bins: self,
    fans: @fans,
    groups: @groups[@starts[bin]..@starts[bin + 1]],
    hits: @hits.of(bin),
  }

  proof visit_is_sound(self, bin, visit)
  visit
}

// Lists the visit to each tile that has a position, with that position.
pub fn Bins.visits(self, positions: Map<Key, Int>) -> List<(Int, Visit)> {
  from self
  claim result.map(((position, _)) => position) == @keys.filter_map(key => positions.get(key))
  claim every (position, visit) in result { @gives(positions, position, visit) }

  var found = List<(Int, Visit)>()
  found.reserve(@keys.size)
  for bin, key in @keys {
    if positions.get(key) is some(position) { found.push((position, @visit(bin))) }
  }

  found
}

// Whether a visit has what `visit` claims, for the tile at a position.
pub spec fn Bins.gives(self, positions: Map<Key, Int>, position: Int, visit: Visit) -> Bool {
  visit.bins.span == @span and (@has_echo() or visit.only_misses()) and any key in @keys {
    positions.get(key) == position and every slot in 0..area { visit.marks_its_hits(key, slot) }
  }
}

// Finds the beams of a fan's block again, which is quicker than reading them back would be.
// Returns none if the fan isn't from this stretch.
pub inline fn Bins.block_of(self, each: Fan) -> Block? {
  (try @sources.get(each.source)).block(each.block)
}

pub inline fn Bins.lines_of(self, each: Fan) -> Lines? {
  claim if result is some(lines) {
    @block_of(each) is some(beams)
      and lines.are_of(each, beams)
      and lines.end_as(beams, each.wedge.from_x, each.wedge.from_y)
  }

  Lines.of(each, try @block_of(each))
}

pub inline fn Bins.prefetch_block(self, each: Fan) {
  @sources[each.source].ranges.prefetch(Int(each.block) * lanes)
  @sources[each.source].ranges.prefetch(Int(each.block) * lanes + lanes - 1)
  @sources.prefetch(each.source)
}

// Lists the tiles that pass a test and that beams really reached, in the order that they did.
pub fn Bins.first_reached(self, is_wanted: fn(Key) -> Bool) -> List<Key> {
  var arrivals = List<((Int, Int, Int), Key)>()
  for bin, key in @keys {
    if is_wanted(key) and @arrival(bin) is some(order) { arrivals.push((order, key)) }
  }

  arrivals.sorted_by(((order, _)) => order).map(((_, key)) => key)
}

const whole_tile = Bitmap.of(_ => true)

// Returns the fan and lane of the first beam to reach a tile, and the tiles that it passed before.
simd fn Bins.arrival(self, bin: Int) -> (Int, Int, Int)? {
  key = @keys[bin]
  var search = Search.new()
  for id in reverse last_first([@visit(bin)]) {
    position = id.position()
    each = @fans[position]
    from = @sources[each.source].origin.point
    beams = @block_of(each) else panic("the fan is from this stretch")
    for lane in 0..lanes { search.put(lane, Wedge.of_beam(beams.beam(from, lane))) }
    arrived = search.run(lanes, key, whole_tile) & each.members()
    if arrived != 0 {
      home = tile.key_of(from.cell())
      return (position, arrived.trailing_zeros(), (key.x - home.x).abs() + (key.y - home.y).abs())
    }
  }

  none
}
