test "the order of a hit and some misses matters" {
  scoring = Scoring {}
  expect scoring.one_hit().then(scoring.misses(20)).apply(unknown) == -40
  expect scoring.misses(20).then(scoring.one_hit()).apply(unknown) == -23
}

test "a cell is known once it's reached, even if its score comes back to 0" {
  scoring = Scoring { hit: 5, miss: 5 }
  expect scoring.misses(0).then(unchanged).apply(unknown) == unknown
  expect scoring.one_hit().then(scoring.misses(1)).apply(unknown) == 0
}

test "the largest count of the smallest misses crosses the widest bounds" {
  scoring = Scoring { miss: 1, lowest: -127, highest: 127 }
  expect scoring.misses(253).apply(127) == -126
  expect scoring.misses(255).apply(127) == -127
}
