// Lemmas for wedge.stet, and the terms that only its proofs use.
part of wedge

// A column or a row, counted from the laser's cell, that's no more than a tile past the longest
// beam.
type Reach = Int where -20_100 <= it <= 20_100
type InTile = Int where 0 <= it < side
type Span = Int where 0 <= it <= beam.max_span
type Subcell = i32 where 0 <= it < subcells

// How far an edge in the mirror is to the right of a cell's lower left corner.
spec fn Edge.past(self, column: Int, row: Int) -> F64 { @start + @slope * F64(row) - F64(column) }

// A search's floats are never further out than this, in cells.
spec fn Edge.error(self) -> F64 { 4e-11 * (1.0 + @slope) }

// Whether an edge is clear of a corner by more than that.
spec fn Edge.is_left_of(self, column: Int, row: Int) -> Bool {
  @past(column, row) < -4.5e-11 * (1.0 + @slope)
}

spec fn Edge.is_right_of(self, column: Int, row: Int) -> Bool {
  @past(column, row) > 4.5e-11 * (1.0 + @slope)
}

spec fn Edge.is_bounded(self) -> Bool { 0.0 <= @slope <= 1e8 and @start.abs() <= @slope + 2.0 }

// How far a search finds an edge to be to the right of a cell's right side.
spec fn found(
  start: F64,
  slope: F64,
  corner_x: Reach,
  corner_y: Reach,
  x: InTile,
  y: InTile,
) -> F64 {
  Edge { start, slope }.in_tile(i32(corner_x), i32(corner_y)).at(F64(y)) - F64(x + 1)
}

// In each quadrant, a search finds the steep edge close to where it is in the mirror.
proof fn steep_is_found(edge: Edge, cx: Reach, cy: Reach, x: InTile, y: InTile) {
  require edge.is_bounded()
  claim (found(edge.start, edge.slope, cx, cy, x, y) - edge.past(cx + x + 1, cy + y)).abs()
    <= edge.error()
  claim (found(edge.start, -edge.slope, cx, cy, x, y) - edge.past(cx + x + 1, -cy - y)).abs()
    <= edge.error()
  claim (found(2.0 - edge.start, -edge.slope, cx, cy, x, y) + edge.past(1 - cx - x, cy + y)).abs()
    <= edge.error()
  claim (found(2.0 - edge.start, edge.slope, cx, cy, x, y) + edge.past(1 - cx - x, -cy - y)).abs()
    <= edge.error()
}

proof fn flat_is_found(edge: Edge, cx: Reach, cy: Reach, x: InTile, y: InTile) {
  require edge.is_bounded()
  claim (found(edge.start + 1.0, edge.slope, cx, cy, x, y) - edge.past(cx + x, cy + y)).abs()
    <= edge.error()
  claim (found(edge.start + 1.0, -edge.slope, cx, cy, x, y) - edge.past(cx + x, -cy - y)).abs()
    <= edge.error()
  claim (found(1.0 - edge.start, -edge.slope, cx, cy, x, y) + edge.past(-cx - x, cy + y)).abs()
    <= edge.error()
  claim (found(1.0 - edge.start, edge.slope, cx, cy, x, y) + edge.past(-cx - x, -cy - y)).abs()
    <= edge.error()
}

// So it puts an edge on the right side of any corner that the edge is clear of.
proof fn sides_agree(
  edge: Edge,
  column: Int,
  row: Int,
  is_left: Bool,
  moved: Edge,
  cx: Reach,
  cy: Reach,
  x: InTile,
  y: InTile,
) {
  spec (offset, past) = (found(moved.start, moved.slope, cx, cy, x, y), edge.past(column, row))
  spec is_before = moved.in_tile(i32(cx), i32(cy)).column(F64(y)) <= x

  require edge.is_bounded(), -30_000 <= column <= 30_000, -30_000 <= row <= 30_000
  require moved.start.abs() <= 2e8, moved.slope.abs() <= 2e8
  require if is_left {
    (offset + past).abs() <= edge.error()
  } else {
    (offset - past).abs() <= edge.error()
  }

  claim if edge.is_left_of(column, row) { is_before != is_left }
  claim if edge.is_right_of(column, row) { is_before == is_left }

  signs_agree(offset, past, edge.slope)
  column_has_sign(moved.in_tile(i32(cx), i32(cy)).at(F64(y)), x)
}

proof fn signs_agree(offset: F64, past: F64, slope: F64) {
  spec (error, clear) = (4e-11 * (1.0 + slope), 4.5e-11 * (1.0 + slope))

  require 0.0 <= slope <= 1e8, offset.abs() <= 1e14, past.abs() <= 1e14

  claim if (offset - past).abs() <= error and past < -4.5e-11 * (1.0 + slope) { offset < 0.0 }
  claim if (offset - past).abs() <= error and past > clear { offset > 0.0 }
  claim if (offset + past).abs() <= error and past < -4.5e-11 * (1.0 + slope) { offset > 0.0 }
  claim if (offset + past).abs() <= error and past > clear { offset < 0.0 }
}

proof fn column_has_sign(at: F64, x: InTile) {
  require at.abs() <= 1e15
  claim if at - F64(x + 1) < 0.0 { at.to_int_clamped(0, side) <= x }
  claim if at - F64(x + 1) > 0.0 { at.to_int_clamped(0, side) > x }
}

// A cell of a tile, in the wedge's mirror.
spec fn Wedge.mirrored(self, key: Key, slot: Slot) -> (Int, Int) {
  (column, row) = (@corner_of(key).0 + slot % side, @corner_of(key).1 + slot / side)
  (if @flat_run < 0.0 { -column } else { column }, if @rise < 0.0 { -row } else { row })
}

proof fn is_between_edges(wedge: Wedge, key: Key, slot: Slot) {
  spec (steep, flat) = (wedge.mirrored_edges().0, wedge.mirrored_edges().1)
  spec (column, row) = (wedge.mirrored(key, slot).0, wedge.mirrored(key, slot).1)

  require steep.is_bounded(),
    flat.is_bounded(),
    0 <= column <= beam.max_length + 2,
    0 <= row <= beam.max_length + 2

  claim if steep.is_left_of(column + 1, row) and flat.is_right_of(column, row) {
    wedge.is_between(key, slot)
  }

  claim if steep.is_right_of(column + 1, row) or flat.is_left_of(column, row) {
    not wedge.is_between(key, slot)
  }

  ((cx, cy), (left, right)) = (wedge.corner_of(key), wedge.edges())
  (x, y, is_left) = (slot % side, slot / side, wedge.flat_run < 0.0)
  steep_is_found(steep, cx, cy, x, y)
  flat_is_found(flat, cx, cy, x, y)
  cases is_left, wedge.rise < 0.0
  sides_agree(steep, column + 1, row, is_left, if is_left { right } else { left }, cx, cy, x, y)
  sides_agree(flat, column, row, is_left, if is_left { left } else { right }, cx, cy, x, y)
}

// Whether an edge is `under + 0.5` past the corner of the laser's cell, in the units of
// `Line.under`.
spec fn Edge.follows(self, run: Span, rise: Span, under: Int) -> Bool {
  @is_bounded()
    and under.abs() <= 1 << 33
    and (@slope * F64(rise) - F64(run)).abs() <= 3e-9
    and (@start * F64(rise) * 512.0 - F64(under) - 0.5).abs() <= 0.01
}

proof fn edges_follow(x: Subcell, y: Subcell, nudge: F64, slope: F64, run: Span, rise: Span) {
  require rise > 0, 0.0 <= nudge <= 0.001, (nudge * F64(rise) * 1024.0 - 1.0).abs() <= 1e-6
  require 0.0 <= slope <= 1e8, (slope * F64(rise) - F64(run)).abs() <= 3e-9
  claim steep_edge(x, y, nudge, slope).follows(run, rise, rise * (2 * x + 1) - run * (2 * y + 1))
  claim flat_edge(x, y, nudge, slope).follows(run, rise, rise * (2 * x + 1) + run * (511 - 2 * y))
}

// The nudge keeps a beam's edge clear of every corner, and on the side that whole numbers give.
proof fn is_clear(edge: Edge, run: Span, rise: Span, start: Int, column: Reach, row: Reach) {
  spec under = start + run * 512 * row - rise * 512 * column

  require edge.follows(run, rise, start), rise > 0, column >= 0, row >= 0

  claim if under < 0 { edge.is_left_of(column, row) } else { edge.is_right_of(column, row) }

  prove 4.5e-11 * (1.0 + edge.slope) * F64(rise) * 512.0 <= 0.25
  prove (edge.past(column, row) * F64(rise) * 512.0 - F64(under) - 0.5).abs() <= 0.2
  has_sign(edge.past(column, row), 4.5e-11 * (1.0 + edge.slope), rise, under)
}

proof fn has_sign(past: F64, clear: F64, rise: Span, under: Int) {
  require rise > 0, -(1 << 48) <= under <= 1 << 48, past.abs() <= 1e13, 0.0 <= clear <= 1.0
  require clear * F64(rise) * 512.0 <= 0.25,
    (past * F64(rise) * 512.0 - F64(under) - 0.5).abs() <= 0.2
  claim if under < 0 { past < -clear } else { past > clear }

  if under < 0 {
    prove (past + clear) * F64(rise) <= -0.00001
  } else {
    prove (past - clear) * F64(rise) >= 0.00001
  }
}

// No edge cuts off a cell of the laser's row on the steep side.
proof fn starts_inside(x: Subcell, y: Subcell, nudge: F64, slope: F64, column: Reach) {
  require 0.0 <= nudge <= 0.001, 0.0 <= slope <= 1e8, column >= 0
  claim steep_edge(x, y, nudge, slope).is_bounded(), flat_edge(x, y, nudge, slope).is_bounded()
  claim steep_edge(x, y, nudge, slope).is_left_of(column + 1, 0)
}

// An edge that's steeper than a beam by a margin is clear of every corner that the beam is left of.
proof fn steeper_is_clear(
  x: Subcell,
  y: Subcell,
  nudge: F64,
  slope: F64,
  run: Span,
  rise: Span,
  column: Reach,
  row: Reach,
) {
  require rise > 0,
    column >= 0,
    row > 0,
    0.0 <= slope <= 1e8,
    slope * F64(rise) <= F64(run) * 0.9999999 + 1e-20
  require run * (512 * row - 2 * y - 1) < rise * (512 * column - 2 * x - 1)
  require 0.0 <= nudge <= 1.2e-10
  claim steep_edge(x, y, nudge, slope).is_left_of(column, row)

  (up, along) = (512 * row - 2 * y - 1, 512 * column - 2 * x - 1)
  is_under(slope, F64(run), F64(rise), F64(up), F64(along))
}

proof fn is_under(slope: F64, run: F64, rise: F64, up: F64, along: F64) {
  require 1.0 <= rise <= 5_120_256.0, 0.0 <= run <= 5_120_256.0, 0.0 <= slope <= 1e8
  require 1.0 <= up <= 10_300_000.0, 1.0 <= along <= 10_300_000.0
  require slope * rise <= run * 0.9999999 + 1e-20, run * up <= rise * along - 0.8
  claim slope * up * 1.00000009 <= along - 1.2e-7

  prove (slope * up * 1.00000009 - (along - 1.2e-7)) * rise <= -0.001
}

// The same for one that's flatter.
proof fn flatter_is_clear(
  x: Subcell,
  y: Subcell,
  nudge: F64,
  slope: F64,
  run: Int,
  rise: Span,
  column: Reach,
  row: Reach,
) {
  require rise > 0, 0 <= run <= 2 * beam.max_span, column >= 0, row >= 0, 1.1e-10 <= nudge <= 0.001
  require 0.0 <= slope <= 1e8, slope * F64(rise) >= F64(run) * 1.0000001
  require run * (512 * row + 511 - 2 * y) >= rise * (512 * column - 2 * x - 1)
  claim flat_edge(x, y, nudge, slope).is_right_of(column, row)

  (up, along) = (512 * row + 511 - 2 * y, 512 * column - 2 * x - 1)
  prove slope * F64(up) * 0.99999995 >= F64(along) by {
    if along > 0 { is_over(slope, F64(run), F64(rise), F64(up), F64(along)) }
  }
}

proof fn is_over(slope: F64, run: F64, rise: F64, up: F64, along: F64) {
  require 1.0 <= rise <= 5_120_256.0, 0.0 <= run <= 10_300_000.0, 0.0 <= slope <= 1e8
  require 1.0 <= up <= 10_300_000.0, 1.0 <= along <= 10_300_000.0
  require slope * rise >= run * 1.0000001, run * up >= rise * along * 0.999999999
  claim slope * up * 0.99999995 >= along

  prove (slope * up * 0.99999995 - along) * rise >= 1e-8
}

// A wedge that starts where a beam does, and goes the same way, has the same mirror.
proof fn mirrors_alike(wedge: Wedge, ray: Beam, key: Key, slot: Slot) {
  spec line = ray.line()

  require wedge.from_x == i32.wrap(ray.from.x),
    wedge.from_y == i32.wrap(ray.from.y),
    is_near(ray.from, key)
  require (wedge.flat_run < 0.0) == (ray.to.x < ray.from.x),
    (wedge.rise < 0.0) == (ray.to.y < ray.from.y)

  claim wedge.mirrored_start().0 == line.x, wedge.mirrored_start().1 == line.y
  claim ray.crosses_in(key, slot)
    == line.crosses(wedge.mirrored(key, slot).0, wedge.mirrored(key, slot).1)
  claim (line.x + line.run) >> subcell_bits == (ray.to.cell().x - ray.from.cell().x).abs()
  claim (line.y + line.rise) >> subcell_bits == (ray.to.cell().y - ray.from.cell().y).abs()
}

// Whether a wedge starts where a line does, and a cell is in the line's rectangle.
spec fn Wedge.is_ready(self, line: Line, key: Key, slot: Slot) -> Bool {
  (column, row) = @mirrored(key, slot)
  @mirrored_start().0 == line.x
    and @mirrored_start().1 == line.y
    and 0 <= line.run <= beam.max_span
    and 0 <= line.rise <= beam.max_span
    and 0 <= column <= (line.x + line.run) >> subcell_bits
    and 0 <= row <= (line.y + line.rise) >> subcell_bits
}

proof fn line_is_exact(wedge: Wedge, line: Line, key: Key, slot: Slot) {
  require wedge.is_ready(line, key, slot), F64(wedge.steep_run) == F64(line.run)
  require F64(wedge.flat_run.abs()) == F64(line.run), F64(wedge.rise.abs()) == F64(line.rise)
  claim wedge.is_between(key, slot)
    == line.crosses(wedge.mirrored(key, slot).0, wedge.mirrored(key, slot).1)

  ((x, y), (column, row)) = (wedge.mirrored_start(), wedge.mirrored(key, slot))
  ((steep, flat), run, rise) = (wedge.mirrored_edges(), line.run, line.rise)
  nudge = nudge_for(per(wedge.rise))
  divides(wedge.steep_run, wedge.rise, run, rise)
  divides(wedge.flat_run.abs(), wedge.rise, run, rise)
  if rise == 0 {
    starts_inside(x, y, nudge, steep.slope, column)
    starts_inside(x, y, nudge, flat.slope, column)
    flatter_is_clear(x, y, nudge, flat.slope, 2 * run, 1, column, 0)
    is_between_edges(wedge, key, slot)
  } else {
    edges_follow(x, y, nudge, steep.slope, run, rise)
    edges_follow(x, y, nudge, flat.slope, run, rise)
    is_clear(steep, run, rise, rise * (2 * x + 1) - run * (2 * y + 1), column + 1, row)
    is_clear(flat, run, rise, rise * (2 * x + 1) + run * (511 - 2 * y), column, row)
    is_between_edges(wedge, key, slot)
  }
}

proof fn keeps_sign(n: Int) {
  require beam.is_span(n)
  claim (F32(n) < 0.0) == (n < 0)
}

proof fn divides(along: F32, up: F32, run: Span, rise: Span) {
  spec (nudge, slope) = (nudge_for(per(up)), F64(along) * per(up))

  require F64(along) == F64(run), F64(up.abs()) == F64(rise)

  claim 1.1e-10 <= nudge <= 0.001, 0.0 <= slope <= 1e8
  claim if rise == 0 { slope * F64(1) >= F64(2 * run) * 1.0000001 }
  claim if rise > 0 { (nudge * F64(rise) * 1024.0 - 1.0).abs() <= 1e-6 }
  claim if rise > 0 { (slope * F64(rise) - F64(run)).abs() <= 3e-9 }

  cases rise == 0
}

// Whether two runs for a rise of 2^23 are on either side of a beam's, by a margin.
spec fn are_around(steep_run: F32, flat_run: F32, run: Int, rise: Int) -> Bool {
  0 <= run <= beam.max_span
    and 0 <= rise <= beam.max_span
    and 0.0 <= steep_run <= 4e14
    and 0.0 <= flat_run <= 4e14
    and if rise == 0 {
      F64(flat_run) >= F64(run) * 25_165_824.0
    } else {
      F64(steep_run) * F64(rise) <= F64(run) * 8_388_607.1 + 1e-20
        and F64(flat_run) * F64(rise) >= F64(run) * 8_388_608.9
    }
}

spec fn Wedge.is_around(self, line: Line) -> Bool {
  @rise.abs() == F32(1 << 23) and are_around(@steep_run, @flat_run.abs(), line.run, line.rise)
}

proof fn has_margins(slopes: (F32, F32), dx: Int, dy: Int) {
  require beam.is_span(dx), beam.is_span(dy)
  require 0.0 <= slopes.0 <= slope_of(i32(dx), i32(dy)) <= slopes.1 <= 4e7
  claim are_around(slopes.0 * 8_388_606.0, slopes.1 * 8_388_610.0, dx.abs(), dy.abs())
  claim dx == 0 or slopes.1 * 8_388_610.0 > 0.0

  outweighs_rounding(slopes.0, slopes.1, F32(dx).abs(), F32(dy).abs(), dx.abs(), dy.abs())
}

proof fn outweighs_rounding(low: F32, high: F32, along: F32, up: F32, run: Span, rise: Span) {
  spec slope = along / (if up > least_rise { up } else { least_rise })

  require F64(along) == F64(run), F64(up) == F64(rise), 0.0 <= low <= slope <= high <= 4e7

  claim are_around(low * 8_388_606.0, high * 8_388_610.0, run, rise)
  claim run == 0 or high * 8_388_610.0 > 0.0

  cases run == 0, rise == 0
}

proof fn scales(steep_run: F32, flat_run: F32, up: F32, run: Int, rise: Int) {
  spec (steep, flat) = (F64(steep_run) * per(up), F64(flat_run) * per(up))

  require are_around(steep_run, flat_run, run, rise), up.abs() == F32(1 << 23)

  claim 1.1e-10 <= nudge_for(per(up)) <= 1.2e-10, 0.0 <= steep <= 1e8, 0.0 <= flat <= 1e8
  claim if rise == 0 { flat * F64(1) >= F64(2 * run) * 1.0000001 }
  claim if rise > 0 { steep * F64(rise) <= F64(run) * 0.9999999 + 1e-20 }
  claim if rise > 0 { flat * F64(rise) >= F64(run) * 1.0000001 }

  cases run == 0
}

proof fn line_is_inside(wedge: Wedge, line: Line, key: Key, slot: Slot) {
  require wedge.is_ready(line, key, slot), wedge.is_around(line)
  require line.crosses(wedge.mirrored(key, slot).0, wedge.mirrored(key, slot).1)
  claim wedge.is_between(key, slot)

  ((x, y), (column, row)) = (wedge.mirrored_start(), wedge.mirrored(key, slot))
  ((steep, flat), nudge) = (wedge.mirrored_edges(), nudge_for(per(wedge.rise)))
  scales(wedge.steep_run, wedge.flat_run.abs(), wedge.rise, line.run, line.rise)
  starts_inside(x, y, nudge, steep.slope, column)
  starts_inside(x, y, nudge, flat.slope, column)
  if row > 0 {
    steeper_is_clear(x, y, nudge, steep.slope, line.run, line.rise, column + 1, row)
  }

  if line.rise == 0 {
    flatter_is_clear(x, y, nudge, flat.slope, 2 * line.run, 1, column, 0)
  } else {
    flatter_is_clear(x, y, nudge, flat.slope, line.run, line.rise, column, row)
  }

  is_between_edges(wedge, key, slot)
}
