// Lemmas for dispatch.stet, and the terms that only its proofs use.
part of dispatch

// The indexes of a tile's visits, from visit j of stretch i on.
spec fn picks(visits: [List<(Int, Visit)>], position: Int, i: Int, j: Int) -> [(Int, Int)] {
  decreases (visits.size - i, if visits.get(i) is some(all) { all.size - j } else { 0 })
  claim every (a, b) in result {
    i <= a and visits.get(a) is some(all) and all.get(b) is some(each) and each.0 == position
  }

  claim every later in 0..result.size {
    every k in 0..later { result[k].0 <= result[later].0 }
  }

  in_stretch = visits.get(i) else return []
  each = in_stretch.get(j) else return picks(visits, position, i + 1, 0)
  (if each.0 == position { [(i, j)] } else { [] }) + picks(visits, position, i, j + 1)
}

spec fn widened(order: [(u32, u32)]) -> [(Int, Int)] { order.map(((i, j)) => (Int(i), Int(j))) }

spec fn are_own(visits: [List<(Int, Visit)>], position: Int, indexes: [(u32, u32)]) -> Bool {
  opaque
  widened(indexes) == picks(visits, position, 0, 0)
}

spec fn are_counted(visits: [List<(Int, Visit)>], counts: [Int], i: Int, j: Int) -> Bool {
  every p in 0..counts.size {
    counts[p] + picks(visits, p, i, j).size == picks(visits, p, 0, 0).size
  }
}

// Where the visits of the first few tiles end.
spec fn end_of(visits: [List<(Int, Visit)>], tiles: Int) -> Int {
  claim result >= 0

  if tiles <= 0 {
    0
  } else {
    end_of(visits, tiles - 1) + picks(visits, tiles - 1, 0, 0).size
  }
}

proof fn picks_shrink(visits: [List<(Int, Visit)>], position: Int, i: Int, j: Int) {
  require 0 <= i < visits.size, 0 <= j <= visits[i].size
  decreases (i, j)
  claim picks(visits, position, i, j).size <= picks(visits, position, 0, 0).size

  if j > 0 {
    picks_shrink(visits, position, i, j - 1)
  } else if i > 0 {
    picks_shrink(visits, position, i - 1, visits[i - 1].size)
  }
}

// Whether a tile's visits from some point on are in `order`, where they begin at `start`.
spec fn is_placed(
  visits: [List<(Int, Visit)>],
  position: Int,
  i: Int,
  j: Int,
  start: Int,
  order: [(u32, u32)],
) -> Bool {
  end = end_of(visits, position + 1)
  0 <= start <= end <= order.size and widened(order[start..end]) == picks(visits, position, i, j)
}

proof fn places_one(
  visits: [List<(Int, Visit)>],
  position: Int,
  i: u32,
  j: u32,
  start: Int,
  own_start: Int,
  before: [(u32, u32)],
  order: [(u32, u32)],
) {
  spec own = visits[i][j].0

  require i < visits.size, j < visits[i].size, 0 <= position, 0 <= own
  require is_placed(visits, position, i, j + 1, start, before),
    is_placed(visits, own, i, j + 1, own_start, before)
  require own_start > 0, order == before.with_item_at(own_start - 1, (i, j))

  claim is_placed(visits, position, i, j, start - Int(position == own), order)

  picks_shrink(visits, own, i, j)
}

pub spec fn picked(visits: [List<(Int, Visit)>], position: Int, i: Int, j: Int) -> [Visit] {
  picks(visits, position, i, j).map(((a, b)) => visits[a][b].1)
}

proof fn picks_the_rest(visits: [List<(Int, Visit)>], position: Int, i: Int, j: Int) {
  require 0 <= i < visits.size, 0 <= j <= visits[i].size
  decreases (visits.size - i, visits[i].size - j)
  claim identical(
    picked(visits, position, i, j),
    visits[i][j..].filter(each => each.0 == position).map(each => each.1)
      + visits_to(visits[i + 1..], position),
  )

  if j < visits[i].size {
    picks_the_rest(visits, position, i, j + 1)
  } else if i + 1 < visits.size {
    picks_the_rest(visits, position, i + 1, 0)
  }
}

pub proof fn picks_are_visits(visits: [List<(Int, Visit)>], position: Int) {
  claim identical(picked(visits, position, 0, 0), visits_to(visits, position))

  if not visits.is_empty() { picks_the_rest(visits, position, 0, 0) }
}

proof fn own_are_visits(
  visits: [List<(Int, Visit)>],
  position: Int,
  indexes: [(u32, u32)],
  own: [Visit],
) {
  require are_own(visits, position, indexes), own.size == indexes.size
  require every k in 0..own.size {
    visits.get(indexes[k].0) is some(all)
      and all.get(indexes[k].1) is some(each)
      and identical(own[k], each.1)
  }

  claim identical(own, visits_to(visits, position))

  picks_are_visits(visits, position)
}

proof fn can_merge_own(tiles: [History], visits: [List<(Int, Visit)>], position: Int) {
  require are_ready(tiles, visits), 0 <= position < tiles.size
  claim tiles[position].can_merge(visits_to(visits, position))

  picks_are_visits(visits, position)
}
