test "the order of a hit and some misses matters" {
  scoring = Scoring {}
  expect Update.of_hit(scoring).then(Update.of_misses(scoring, 20)).apply(unknown) == -40
  expect Update.of_misses(scoring, 20).then(Update.of_hit(scoring)).apply(unknown) == -20
}

test "a cell is known once it's reached, even if its score comes back to 0" {
  scoring = Scoring { hit: 5, miss: 5 }
  expect Update.of_misses(scoring, 0).then(unchanged).apply(unknown) == unknown
  expect Update.of_hit(scoring).then(Update.of_misses(scoring, 1)).apply(unknown) == 0
}

test "the largest count of the smallest misses crosses the widest bounds" {
  scoring = Scoring { miss: 1, lowest: -127, highest: 127 }
  expect Update.of_misses(scoring, 253).apply(127) == -126
  expect Update.of_misses(scoring, 255).apply(127) == -127
}

test "an update worked out backward has the effect of one composed forward" (
  scoring: Scoring,
  runs: List<(Bool, u8)>,
) {
  var forward = unchanged, tail = Tail.empty(scoring, scoring.highest)
  for (is_hit, count) in runs {
    forward =
      forward.then(if is_hit { Update.of_hit(scoring) } else { Update.of_misses(scoring, count) })
  }

  for (is_hit, count) in reverse runs {
    tail = if is_hit {
      tail.with_earlier_hit(scoring)
    } else {
      tail.with_earlier_misses(scoring, count)
    }
  }

  backward = tail.update(scoring, scoring.highest)
  expect backward.apply(unknown) == forward.apply(unknown)
  for cell in scoring.lowest..=scoring.highest {
    expect backward.apply(cell) == forward.apply(cell)
  }
}

test "by default, seven hits or 35 misses settle any cell" {
  scoring = Scoring {}
  var tail = Tail.empty(scoring, scoring.highest)
  expect tail.with_earlier_misses(scoring, 34).room > 0
  expect tail.with_earlier_misses(scoring, 35).room == 0
  for hits in 1..=7 {
    tail = tail.with_earlier_hit(scoring)
    expect (tail.room == 0) == (hits == 7)
  }
}
