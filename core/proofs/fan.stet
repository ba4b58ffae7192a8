// Lemmas for fan.stet, and the terms that only its proofs use.
part of fan

// Whether a lane has the numbers for a line.
spec fn Lines.has(self, k: Lane, line: Line, is_member: Bool) -> Bool {
  @run[k] == line.run
    and @rise[k] == line.rise
    and @offset[k] == line.under(0, 1) >> (subcell_bits + 1)
    and @width[k] == (if is_member { max(line.run + line.rise, 1) } else { 0 })
    and @steps[k] == ((line.x + line.run) >> subcell_bits) + ((line.y + line.rise) >> subcell_bits)
}

pub spec fn Lines.are_of(self, each: Fan, beams: Block) -> Bool {
  every k in 0..lanes { @has(k, each.line(beams, k), has_bit(each.members(), k)) }
}

spec fn Lines.reaches(self, k: Lane, x: u16, y: u16) -> Bool {
  @offset[k] +% @run[k] *% u32(y) -% @rise[k] *% u32(x) < @width[k] and x + y <= @steps[k]
}

proof fn lane_is_exact(lines: Lines, k: Lane, line: Line, is_member: Bool, x: u16, y: u16) {
  require lines.has(k, line, is_member),
    0 <= line.x < subcells,
    0 <= line.y < subcells,
    line.run <= 1 << 23,
    line.rise <= 1 << 23
  require not is_member or line.under(x, y).abs() <= 1 << 40
  claim lines.reaches(k, x, y) == (is_member and line.crosses(x, y))

  if is_member {
    sum = lines.offset[k] + line.run * y - line.rise * x
    prove sum == line.under(x, y + 1) >> (subcell_bits + 1)
    prove lines.offset[k] +% lines.run[k] *% u32(y) -% lines.rise[k] *% u32(x) == u32.wrap(sum)
    prove line.under(x + 1, y) == line.under(x, y + 1) - 512 * (line.run + line.rise)
    if line.run + line.rise > 0 and line.under(x + 1, y) < 0 and line.under(x, y + 1) >= 0 {
      steps_tell_the_end(line, x, y)
    }
  }
}

// A line that has passed its last column is in its last row or past it, and the other way round.
proof fn steps_tell_the_end(line: Line, x: Int, y: Int) {
  spec (last_x, last_y) =
    ((line.x + line.run) >> subcell_bits, (line.y + line.rise) >> subcell_bits)

  require 0 <= line.x < subcells,
    0 <= line.y < subcells,
    line.run >= 0,
    line.rise >= 0,
    line.run + line.rise > 0,
    x >= 0,
    y >= 0
  require line.under(x + 1, y) < 0, line.under(x, y + 1) >= 0

  claim if x > last_x { y >= last_y }
  claim if y > last_y { x >= last_x }

  keeps_up(line.run, line.rise, 512 * x - 2 * line.x - 1, 512 * (y + 1) - 2 * line.y - 1)
  keeps_up(line.rise, line.run, 512 * y - 2 * line.y - 1, 512 * (x + 1) - 2 * line.x - 1)
}

proof fn keeps_up(run: Int, rise: Int, along: Int, up: Int) {
  require run >= 0, rise >= 0, run + rise > 0, run * up >= rise * along
  claim if along > 2 * run { up >= 2 * rise }

  if along > 2 * run and up < 2 * rise {
    prove rise * along >= rise * (2 * run + 1), run * up <= run * (2 * rise - 1)
  }
}

pub proof fn hits_are_echoes(
  lines: Lines,
  beams: Block,
  from: Point,
  corner: (i32, i32),
  slot: Slot,
) {
  spec (column, row) = (corner.0 + slot % side, corner.1 + slot / side)

  require lines.end_as(beams, i32.wrap(from.x), i32.wrap(from.y)),
    i16.wrap(column) == column,
    i16.wrap(row) == row

  claim if lines.reaching_in(corner, slot).1 != 0 { beams.echoes_in(from, column, row) }

  unfold lines.reaching_in(corner, slot)
  hits = lines.reaching_in(corner, slot).1
  if hits != 0 {
    lane = masks.first_set_bit(hits)
    prove lane < lanes
    prove block.cell_of(beams.x[lane], from.x) == column,
      block.cell_of(beams.y[lane], from.y) == row
  }
}
