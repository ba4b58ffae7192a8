// The cells that beams from one place may cross, as a range of columns in each row.
import ./beam { Beam, Line, Point, subcell_bits, subcells }
import ./tile { Key, Slot, side }

part proofs/wedge

// The part of a quadrant that's between two lines from a laser, and within a rectangle.
pub data Wedge {
  // The low bits of the laser's point, which are enough to place any tile that it reaches.
  from_x: i32,
  from_y: i32,
  // The rectangle is from the laser's cell to the one that's this many columns and rows away.
  far_x: i16,
  far_y: i16,
  // The lines go `steep_run` and `flat_run` along x for each `rise` along y. `flat_run` and `rise`
  // are negative if they go left and down.
  steep_run: F32,
  flat_run: F32,
  rise: F32,
}

// Returns exactly the cells that a beam crosses, including its last. An F32 holds any beam's length
// in subcells exactly.
pub inline fn Wedge.of_beam(ray: Beam) -> Wedge {
  run = F32(ray.to.x - ray.from.x)
  Wedge {
    from_x: i32.wrap(ray.from.x),
    from_y: i32.wrap(ray.from.y),
    far_x: i16(ray.to.cell().x - ray.from.cell().x),
    far_y: i16(ray.to.cell().y - ray.from.cell().y),
    steep_run: run.abs(),
    flat_run: run,
    rise: F32(ray.to.y - ray.from.y),
  }
}

// That's so for every cell of every tile near the laser, whatever the floats lose.
pub proof fn beam_is_exact(ray: Beam, key: Key, slot: Slot) {
  require ray.is_in_range(), is_near(ray.from, key)
  claim Wedge.of_beam(ray).starts_as(ray)
  claim Wedge.of_beam(ray).covers(key, slot) == ray.crosses_in(key, slot)

  wedge = Wedge.of_beam(ray)
  mirrors_alike(wedge, ray, key, slot)
  keeps_sign(ray.to.x - ray.from.x)
  keeps_sign(ray.to.y - ray.from.y)
  if wedge.is_in_rectangle(key, slot) { line_is_exact(wedge, ray.line(), key, slot) }
}

// A level beam is treated as rising by this many subcells, which never takes it out of its row.
const least_rise: F32 = 0.25

// Returns how far a beam goes along x for each step along y, to within rounding.
pub inline fn slope_of(dx: i32, dy: i32) -> F32 {
  F32(dx).abs() / (if F32(dy).abs() > least_rise { F32(dy).abs() } else { least_rise })
}

// Returns at least the cells of beams in the same quadrant as `any`, given their lowest and highest
// `slope_of`, and the most columns and rows that they go.
pub inline fn Wedge.around(any: Beam, slopes: (F32, F32), columns: i16, rows: i16) -> Wedge {
  // This is more than any beam rises, so that `edges` nudges the wedge by less than any beam.
  rise = F32(1 << 23)
  (is_left, is_down) = (any.to.x < any.from.x, any.to.y < any.from.y)
  flat_run = slopes.1 * (rise + 2.0)
  Wedge {
    from_x: i32.wrap(any.from.x),
    from_y: i32.wrap(any.from.y),
    far_x: if is_left { -columns } else { columns },
    far_y: if is_down { -rows } else { rows },
    steep_run: slopes.0 * (rise - 2.0),
    flat_run: if is_left { -flat_run } else { flat_run },
    rise: if is_down { -rise } else { rise },
  }
}

// The margins on its slopes make up for their rounding, so it never loses a cell of such a beam.
pub proof fn fan_loses_no_cell(
  any: Beam,
  slopes: (F32, F32),
  columns: i16,
  rows: i16,
  ray: Beam,
  key: Key,
  slot: Slot,
) {
  require ray.is_in_range(), is_near(ray.from, key), ray.from == any.from
  require (ray.to.x < ray.from.x) == (any.to.x < any.from.x),
    (ray.to.y < ray.from.y) == (any.to.y < any.from.y)
  require 0.0
    <= slopes.0
    <= slope_of(i32(ray.to.x - ray.from.x), i32(ray.to.y - ray.from.y))
    <= slopes.1
    <= 4e7
  require (ray.to.cell().x - ray.from.cell().x).abs() <= columns,
    (ray.to.cell().y - ray.from.cell().y).abs() <= rows
  claim Wedge.around(any, slopes, columns, rows).starts_as(ray)
  claim if ray.crosses_in(key, slot) { Wedge.around(any, slopes, columns, rows).covers(key, slot) }

  wedge = Wedge.around(any, slopes, columns, rows)
  has_margins(slopes, ray.to.x - ray.from.x, ray.to.y - ray.from.y)
  prove wedge.is_around(ray.line())
  mirrors_alike(wedge, ray, key, slot)
  if ray.crosses_in(key, slot) { line_is_inside(wedge, ray.line(), key, slot) }
}

// A side of a wedge, which is at column `start + slope * row`, counted from the laser's cell.
pub data Edge { start: F64, slope: F64 }

pub inline fn Edge.at(self, row: F64) -> F64 { @slope.mul_add(row, @start) }

// Returns the same edge, counted from a tile's first cell.
pub inline fn Edge.in_tile(self, corner_x: i32, corner_y: i32) -> Edge {
  Edge { ..self, start: @at(F64(corner_y)) - F64(corner_x) }
}

// Returns the column of a tile that the edge is in, or the nearest of 0 and `side`.
pub inline fn Edge.column(self, row: F64) -> Int { @at(row).to_int_clamped(0, side) }

// Returns the left and right edges. A row's cells are from the column that the first is in, up to
// but not including the one that the second is in.
pub inline fn Wedge.edges(self) -> (Edge, Edge) {
  (is_left, is_down) = (@flat_run < 0.0, @rise < 0.0)
  (Edge { start: enters, slope: steep }, Edge { start: leaves, slope: flat }) = @mirrored_edges()
  (left_slope, right_slope) =
    (if is_left { -flat } else { steep }, if is_left { -steep } else { flat })
  (
    Edge {
      start: if is_left { 1.0 - leaves } else { enters },
      slope: if is_down { -left_slope } else { left_slope },
    },
    Edge {
      start: if is_left { 2.0 - enters } else { leaves + 1.0 },
      slope: if is_down { -right_slope } else { right_slope },
    },
  )
}

// Returns where the wedge enters and leaves each row, in a mirror that sends it up and to the
// right.
inline fn Wedge.mirrored_edges(self) -> (Edge, Edge) {
  (x, y) = @mirrored_start()
  per_rise = per(@rise)
  (steep, flat) = (F64(@steep_run) * per_rise, F64(@flat_run.abs()) * per_rise)
  (steep_edge(x, y, nudge_for(per_rise), steep), flat_edge(x, y, nudge_for(per_rise), flat))
}

inline fn per(rise: F32) -> F64 {
  1.0 / F64(if rise.abs() > least_rise { rise.abs() } else { least_rise })
}

// A beam meets a row's border at a multiple of 1 / (512 * rise) of a cell. Half of that is far more
// than the floats lose, and it sends the beam along x first at an exact corner.
inline fn nudge_for(per_rise: F64) -> F64 {
  (if per_rise < 1.0 { per_rise } else { 1.0 }) / F64(4 * subcells)
}

inline fn steep_edge(x: i32, y: i32, nudge: F64, slope: F64) -> Edge {
  Edge { start: center(x) + nudge - slope * center(y), slope }
}

inline fn flat_edge(x: i32, y: i32, nudge: F64, slope: F64) -> Edge {
  Edge { start: center(x) + nudge + slope * (1.0 - center(y)), slope }
}

inline fn center(subcell: i32) -> F64 { (F64(subcell) + 0.5) / F64(subcells) }

// Returns the laser's subcell within its cell, in a mirror that sends the wedge up and to the
// right.
pub inline fn Wedge.mirrored_start(self) -> (i32, i32) {
  x = if @flat_run < 0.0 { ~@from_x } else { @from_x }
  y = if @rise < 0.0 { ~@from_y } else { @from_y }
  (x & (subcells - 1), y & (subcells - 1))
}

// Whether it starts where a beam does, and goes into the same quadrant.
pub spec fn Wedge.starts_as(self, ray: Beam) -> Bool {
  @mirrored_start().0 == ray.line().x
    and @mirrored_start().1 == ray.line().y
    and (if ray.to.x < ray.from.x { @far_x <= 0 } else { @far_x >= 0 })
    and (if ray.to.y < ray.from.y { @far_y <= 0 } else { @far_y >= 0 })
}

// Returns the column and row of the laser's cell within its tile.
pub inline fn Wedge.cell_in_tile(self) -> (i32, i32) {
  ((@from_x >> subcell_bits) & (side - 1), (@from_y >> subcell_bits) & (side - 1))
}

// Returns a tile's first cell, counted from the laser's.
pub inline fn Wedge.corner_of(self, key: Key) -> (i32, i32) {
  (cells_between(@from_x, key.x), cells_between(@from_y, key.y))
}

// The low bits are enough for any tile that's less than 2^16 from the laser's.
pub spec fn is_near(from: Point, key: Key) -> Bool {
  home = tile.key_of(from.cell())
  (key.x - home.x).abs() < 1 << 16 and (key.y - home.y).abs() < 1 << 16
}

pub proof fn corner_is_exact(wedge: Wedge, from: Point, key: Key) {
  require wedge.from_x == i32.wrap(from.x), wedge.from_y == i32.wrap(from.y), is_near(from, key)
  claim wedge.corner_of(key).0 == key.x * side - from.cell().x
  claim wedge.corner_of(key).1 == key.y * side - from.cell().y
}

inline fn cells_between(from: i32, tiles: Int) -> i32 {
  (i32.wrap(tiles *% (side * subcells)) -% (from & -subcells)) >> subcell_bits
}

// Whether a cell is in the rectangle and between the edges.
pub spec fn Wedge.covers(self, key: Key, slot: Slot) -> Bool {
  opaque
  @is_in_rectangle(key, slot) and @is_between(key, slot)
}

spec fn Wedge.is_in_rectangle(self, key: Key, slot: Slot) -> Bool {
  (corner_x, corner_y) = @corner_of(key)
  min(@far_x, 0) <= corner_x + slot % side <= max(@far_x, 0)
    and min(@far_y, 0) <= corner_y + slot / side <= max(@far_y, 0)
}

spec fn Wedge.is_between(self, key: Key, slot: Slot) -> Bool {
  ((corner_x, corner_y), (left, right)) = (@corner_of(key), @edges())
  left.in_tile(corner_x, corner_y).column(F64(slot / side)) <= slot % side
    and slot % side < right.in_tile(corner_x, corner_y).column(F64(slot / side))
}

// Returns the slot that a single beam ends in, if that's in this tile.
pub inline fn Wedge.end_in(self, key: Key) -> Slot? {
  (corner_x, corner_y) = @corner_of(key)
  (x, y) = (Int(@far_x) - corner_x, Int(@far_y) - corner_y)
  if 0 <= x < side and 0 <= y < side { y * side + x } else { none }
}

// Several wedges, with an array for each field so that they can be worked on side by side.
pub type Wedges<n> {
  from_x: [i32; n] = [0; n],
  from_y: [i32; n] = [0; n],
  far_x: [i16; n] = [0; n],
  far_y: [i16; n] = [0; n],
  steep_run: [F32; n] = [0.0; n],
  flat_run: [F32; n] = [0.0; n],
  rise: [F32; n] = [0.0; n],
}

pub inline fn Wedges.new<n>() -> Wedges<n> { Wedges<n> {} }

pub inline fn Wedges.put<n>(edit self, at: Size, wedge: Wedge) {
  require at < n
  claim every k in 0..n {
    identical(@get(k), if k == at { wedge } else { (old self).get(k) })
  }

  (@from_x[at], @from_y[at]) = (wedge.from_x, wedge.from_y)
  (@far_x[at], @far_y[at]) = (wedge.far_x, wedge.far_y)
  (@steep_run[at], @flat_run[at], @rise[at]) = (wedge.steep_run, wedge.flat_run, wedge.rise)
}

pub inline fn Wedges.get<n>(self, at: Size) -> Wedge {
  require at < n

  Wedge {
    from_x: @from_x[at],
    from_y: @from_y[at],
    far_x: @far_x[at],
    far_y: @far_y[at],
    steep_run: @steep_run[at],
    flat_run: @flat_run[at],
    rise: @rise[at],
  }
}
