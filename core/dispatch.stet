// Hands a round's visits to their tiles. They come listed by stretch, and each tile needs just its
// own, in time order.
import ./bins { Visit, visits_to }
import ./history { History }
import ./tile

part proofs/dispatch

// Whether some stretches' visits are in time order, and each has marked its hits in its tile.
pub spec fn are_ready(tiles: [History], visits: [List<(Int, Visit)>]) -> Bool {
  opaque
  (every in_stretch in visits {
    every (position, visit) in in_stretch {
      tiles.get(position) is some(each)
        and every slot in 0..tile.area { visit.marks_its_hits(each.key, slot) }
    }
  })
    and every j in 0..visits.size {
      every i in 0..j + 1 {
        every (_, one) in visits[i] {
          every (_, other) in visits[j] { one.bins.span.is_by(other.bins.span) }
        }
      }
    }
}

// Merges each stretch's visits, which are listed with the positions of their tiles.
pub fn merge_tiles(edit tiles: [History], visits: [List<(Int, Visit)>], run_size: Int) {
  proved require are_ready(tiles, visits), tiles.all(each => each.timeline.past.is_empty())
  claim tiles.size == (old tiles).size
  claim every position in 0..tiles.size {
    spec (before, own) = ((old tiles)[position], visits_to(visits, position))
    tiles[position].is_merged(before, own) and tiles[position].went_through(before, own)
  }

  // The other cores wait for whatever isn't in a parallel loop, so that's kept to a counting sort.
  (starts, order) = order_by_tile(visits, tiles.size)
  prove every position in 0..tiles.size {
    tiles[position].can_merge(visits_to(visits, position))
  } by {
    can_merge_own(tiles, visits, position)
  }

  tiles.parallel_each((position, edit each) => {
    merge_own(edit each, position, visits, order[starts[position]..starts[position + 1]], run_size)
  })
}

// Lists each tile that has a visit, once.
pub fn tiles_visited(visits: [List<(Int, Visit)>], tiles: Size) -> List<Int> {
  claim every in_stretch in visits {
    every (position, _) in in_stretch { result.has(position) }
  }

  var is_listed = List.filled(tiles, false), found = List<Int>()
  for in_stretch in visits {
    for (position, _) in in_stretch {
      if not replace(edit is_listed[position], true) { found.push(position) }
    }
  }

  found
}

// Merges one tile's visits, given their indexes in `visits`. Only its claims need its position.
inline fn merge_own(
  edit each: History,
  _position: Int,
  visits: [List<(Int, Visit)>],
  indexes: [(u32, u32)],
  run_size: Int,
) {
  proved require are_own(visits, _position, indexes), each.can_merge(visits_to(visits, _position))
  proved require each.timeline.past.is_empty()
  claim each.is_merged(old each, visits_to(visits, _position))
  claim each.went_through(old each, visits_to(visits, _position))

  own = indexes.map(((i, j)) => visits[i][j].1)
  proof own_are_visits(visits, _position, indexes, own)
  each.merge(own, run_size)
}

// Returns where each tile's visits start in a list, and the list, which has each one's indexes in
// `visits`. A tile's stay in time order.
fn order_by_tile(visits: [List<(Int, Visit)>], tiles: Size) -> (List<Int>, List<(u32, u32)>) {
  proved require every in_stretch in visits {
    every (position, _) in in_stretch { 0 <= position < tiles }
  }

  claim result.0.size == tiles + 1
  claim every position in 0..tiles {
    0 <= result.0[position] <= result.0[position + 1] <= result.1.size
      and are_own(visits, position, result.1[result.0[position]..result.0[position + 1]])
  }

  var starts = List.filled(tiles + 1, 0)
  for i, in_stretch in visits {
    invariant starts.size == tiles + 1, are_counted(visits, starts, i, 0), starts[tiles] == 0

    for j, (position, _) in in_stretch {
      invariant starts.size == tiles + 1, are_counted(visits, starts, i, j), starts[tiles] == 0

      starts[position] += 1
    }
  }

  for position in 0..tiles {
    invariant starts.size == tiles + 1,
      every p in 0..tiles + 1 {
        starts[p] == if p <= position { end_of(visits, p + 1) } else { picks(visits, p, 0, 0).size }
      }

    starts[position + 1] += starts[position]
  }

  var order = List.filled(starts[tiles], (u32(0), u32(0)))
  for i, in_stretch in reverse visits {
    invariant starts.size == tiles + 1,
      starts[tiles] == end_of(visits, tiles),
      order.size == starts[tiles]
    invariant every p in 0..tiles { is_placed(visits, p, i, 0, starts[p], order) }

    for j, (position, _) in reverse in_stretch {
      invariant every p in 0..tiles { is_placed(visits, p, i, j, starts[p], order) }

      spec (was, before) = (starts, order)
      starts[position] -= 1
      order[starts[position]] = (u32(i), u32(j))
      prove every p in 0..tiles { is_placed(visits, p, i, j, starts[p], order) } by {
        places_one(visits, p, u32(i), u32(j), was[p], was[position], before, order)
      }
    }
  }

  (starts, order)
}
