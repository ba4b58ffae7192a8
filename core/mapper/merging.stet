// What `Mapper.add` does with a batch. It's cut into stretches of time, and those are merged a
// round at a time. Threads sort each stretch's beams into visits, one for each tile that they
// reach. Each tile then applies its visits in order, and is checked for changes.
part of floormap

// Fails with the first bad scan in the order given.
fn Mapper.refuse_bad_scans(self, batch: [Scan]) fails BadScan {
  claim fails == batch.any(each => @refuses(each))

  for index, each in batch {
    if each.problem(@settings.cell_size) is some(problem) { fail BadScan { index, problem } }
    if @latest_time is some(latest) and each.time < latest {
      fail BadScan { index, problem: :too_early }
    }
  }
}

// Merges a batch that has no bad scan. `stretch_size` is the weight at which a stretch ends, and
// `run_size` limits how much of a tile's visits is summarized as one. Neither alters an answer.
// Tests give small ones, so that a few scans are cut up as millions would be.
fn Mapper.merge(edit self, batch: [Scan], stretch_size: Int, run_size: Int = history.longest_run) {
  claim @goes_on_from(old self, batch.any(each => each.has_echo()))
  claim every each in batch { @latest_time is some(latest) and each.time <= latest }
  claim (batch.is_empty() and @latest_time == old @latest_time)
    or batch.any(each => @latest_time == each.time)

  stretches = stretch.cut(batch, @times, @settings.cell_size, stretch_size)
  rotation_table = bins.rotation_table_of(batch)
  for round in stretch.rounds(stretches) { @merge_round(batch, rotation_table, round, run_size) }

  @latest_time = batch.max_by(each => each.time)?.time else @latest_time
}

// Sorts a round's stretches into tiles, adds the tiles that are new, and merges their visits.
fn Mapper.merge_round(
  edit self,
  batch: [Scan],
  rotation_table: RotationTable,
  stretches: [Stretch],
  run_size: Int,
) {
  proved require stretch.is_in_order(stretches)
  claim @goes_on_from(old self, batch.any(each => each.has_echo())),
    @latest_time == old @latest_time

  sorted = parallel.map(stretches, each => {
    binned = Bins.of(each, batch, rotation_table, @settings.cell_size, @settings.longest_gap)
    new_keys = binned.first_reached(key => not @positions.has(key))
    (binned, new_keys)
  })

  prove every i in 0..sorted.size {
    sorted[i].0.span == stretches[i].span
      and (batch.any(each => each.has_echo()) or not sorted[i].0.has_echo())
  }

  for (binned, new_keys) in sorted {
    for key in new_keys { @add_tile(key, binned.span) }
  }

  visits = parallel.map(sorted, ((binned, _)) => binned.visits(@positions))
  prove every i in 0..visits.size {
    every (position, visit) in visits[i] { sorted[i].0.gives(@positions, position, visit) }
  }

  spec before = self
  @merge_visits(visits, run_size)
  proof merged_goes_on(before, self, visits, batch.any(each => each.has_echo()))
}

// Applies a round's visits to their tiles, and then makes the checks that have become due.
fn Mapper.merge_visits(edit self, visits: [List<(Int, Visit)>], run_size: Int) {
  proved require dispatch.are_ready(@tiles, visits)
  claim identical(self, Mapper { ..old self, tiles: @tiles, changes: @changes })
  claim @tiles.size == (old @tiles).size
  claim every position in 0..@tiles.size {
    @tiles[position].is_merged((old @tiles)[position], visits_to(visits, position))
  }

  claim @has_counted(old self, visits)

  spec before = self
  spec course = Course { floor: before.floor(), visits }
  dispatch.merge_tiles(edit @tiles, visits, run_size)
  reached = dispatch.tiles_visited(visits, @tiles.size)

  // The result of `@floor()` would borrow the whole mapper, so `@changes` couldn't be edited.
  floor = Floor { positions: @positions, tiles: @tiles, clearance: @settings.clearance }
  proof shows_its_course(before, floor, visits, reached)
  changes.count(edit @changes, floor, reached, proof_only(course))

  spec (merged, checked) = (@tiles, floor)
  for at, position in reached {
    invariant @tiles.size == merged.size
    invariant every k in 0..merged.size {
      @tiles[k].is_same_but_for_past(merged[k])
        and (reached[at..].has(k) or @tiles[k].timeline.past.is_empty())
    }

    @tiles[position].forget_past()
  }

  prove every k in 0..merged.size { @tiles[k].is_merged(before.tiles[k], visits_to(visits, k)) }

  proof counts_its_course(before, checked, self, visits)
}

inline fn Mapper.add_tile(edit self, key: tile.Key, span: Span) {
  claim every cell: Cell { @cell(cell) == (old self).cell(cell) }
  claim identical(@settings, old @settings), @times == old @times, @latest_time == old @latest_time

  if @positions.get_or_insert(key, @tiles.size) == @tiles.size {
    @tiles.push(History.new(@settings.scoring, key, span.era))
    @changes.push(Changes.new(span.period))
  }
}
