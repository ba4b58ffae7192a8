test "the order of a hit and some misses matters" {
  scoring = Scoring {}
  expect Update.of_hit(scoring).then(Update.of_misses(scoring, 20)).apply(unknown) == -40
  expect Update.of_misses(scoring, 20).then(Update.of_hit(scoring)).apply(unknown) == -20
}

test "a cell is known once it's reached, even if its score comes back to 0" {
  scoring = Scoring { hit: 5, miss: 5 }
  expect Update.of_misses(scoring, 0).then(unchanged).apply(unknown) == unknown
  expect Update.of_hit(scoring).then(Update.of_misses(scoring, 1)).apply(unknown) == 0
}

test "the largest count of the smallest misses crosses the widest bounds" {
  scoring = Scoring { miss: 1, lowest: -127, highest: 127 }
  expect Update.of_misses(scoring, 253).apply(127) == -126
  expect Update.of_misses(scoring, 255).apply(127) == -127
}
