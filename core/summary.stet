// Summarizes a stretch of time as one add-and-clamp function for each cell that its beams reached.
// That needs nothing from earlier stretches, so many can be summarized at once.
//
// A beam misses about a hundred cells for each one that it hits, and misses in a row can simply be
// counted. So a cell's function is kept in two parts: an Update for everything up to its last hit,
// which few cells need, and a count of the misses since then.
import ./beam { Beam, Walk }
import ./misses { Misses }
import ./score { Scoring, Update, unchanged }
import ./tile { Cell, Key }

// What a stretch does to one tile.
pub type Patch { pub readonly key: Key, hits: List<Hit>, misses: [u8; tile.area] }

data Hit { slot: u16 where it < tile.area, update: Update }

// Applies the stretch to a tile's cells.
pub simd fn Patch.apply(self, scoring: Scoring, edit cells: [i8; tile.area]) {
  for hit in @hits { cells[hit.slot] = hit.update.apply(cells[hit.slot]) }
  for slot in 0..tile.area {
    cells[slot] = Update.of_misses(scoring, @misses[slot]).apply(cells[slot])
  }
}

// Tiles that are less than this far apart never share a place in `recent`.
const recent_side = 32

// The summary of the beams so far. A tile has the same position in both lists, and `recent` saves
// nearly every lookup of it.
pub type Summary {
  scoring: Scoring,
  hits: List<List<Hit>> = [],
  misses: List<Misses> = [],
  positions: Map<Key, Int> = Map(),
  recent: List<Lookup> = List.filled(recent_side * recent_side, no_lookup),
}

data Lookup { key: Key, position: Int }

// No cell is in this tile, since its column would overflow.
const no_lookup = Lookup { key: Key { x: Int.max_value(), y: 0 }, position: 0 }

pub fn Summary.new(scoring: Scoring) -> Summary { Summary { scoring } }

// Adds the next beam in time.
pub inline fn Summary.add(edit self, ray: Beam) {
  var walk = Walk.new(ray)
  while not walk.is_done {
    position = @position_of(walk.key)
    @misses[position].add(edit walk)
  }

  if ray.has_echo { @add_hit(ray.to.cell()) }
}

// Returns a patch for each tile that a beam reached.
pub fn Summary.finish(self) -> List<Patch> {
  var scratch = [unchanged; tile.area]
  @positions.map((key, position) => Patch {
    key,
    hits: composed(@hits[position], edit scratch),
    misses: @misses[position].totals(),
  })
}

inline fn Summary.add_hit(edit self, cell: Cell) {
  (position, slot) = (@position_of(tile.key_of(cell)), tile.slot_of(cell))
  before = Update.of_misses(@scoring, @misses[position].reset(slot))
  @hits[position].push(Hit { slot: u16(slot), update: before.then(Update.of_hit(@scoring)) })
}

// Composes each cell's hits into one. Every item of `scratch` is `unchanged`, before and after.
fn composed(hits: [Hit], edit scratch: [Update; tile.area]) -> List<Hit> {
  var cells = List<Hit>()
  for hit in hits {
    if scratch[hit.slot] == unchanged { cells.push(hit) }
    scratch[hit.slot] = scratch[hit.slot].then(hit.update)
  }

  for edit cell in cells { cell.update = replace(edit scratch[cell.slot], unchanged) }
  cells
}

// Finds a tile's position, and adds the tile if it's new.
inline fn Summary.position_of(edit self, key: Key) -> Int {
  at = (key.y & (recent_side - 1)) * recent_side + (key.x & (recent_side - 1))
  if @recent[at].key != key { @recent[at] = Lookup { key, position: @find_or_add(key) } }
  @recent[at].position
}

fn Summary.find_or_add(edit self, key: Key) -> Int {
  position = @positions.get_or_insert(key, @hits.size)
  if position == @hits.size {
    @hits.push([])
    @misses.push(Misses.new())
  }

  position
}
