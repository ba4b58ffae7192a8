import ./score { Scoring }

fn all_at(cell: i8) -> States { States.of(Scoring {}, [cell; area]) }

// Records each period in turn, with the score that all the cells then have.
fn timeline_of(steps: [(Int, i8)]) -> Timeline {
  var line = unreached
  for (period, cell) in steps { line.record(period, all_at(cell)) }
  line
}

test "a period starts with the last states from an earlier one" {
  line = timeline_of([(-2, 100), (-2, -40), (5, 100)])
  expect line.before(each(-9, -2)) == all_at(score.unknown)
  expect line.before(each(-1, 5)) == all_at(-40)
  expect line.before(6) == all_at(100)
}

test "the next period is the earliest later one in which any timeline changed" {
  one = timeline_of([(3, -40), (5, -39), (9, 100)])
  other = timeline_of([(1, 100), (3, 0), (7, -40)])
  expect [0, 1, 3, 7, 9].map(after => next_period([one, other], after)) == [1, 3, 7, 9, none]
}
