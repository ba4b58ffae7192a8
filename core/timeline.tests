import ./score { Scoring }

fn all_at(cell: i8) -> Frozen<States> { Frozen.of(States.of(Scoring {}, [cell; area])) }

test "a period starts with the states from before the next change, or else the latest ones" {
  (free, uncertain, occupied) = (all_at(-40), all_at(0), all_at(100))
  past = [Past { period: -2, states: uncertain }, Past { period: 5, states: free }]
  timeline = Timeline { past, now: occupied.value }
  expect timeline.before(each(-9, -2)) == uncertain.value
  expect timeline.before(each(-1, 5)) == free.value
  expect timeline.before(6) == occupied.value
}

test "the next period is the earliest later one of any timeline" {
  now = all_at(0)
  one = [3, 9].map(period => Past { period, states: now })
  other = [1, 3, 7].map(period => Past { period, states: now })
  timelines = [Timeline { past: one, now: now.value }, Timeline { past: other, now: now.value }]
  expect [0, 1, 3, 7, 9].map(after => next_period(timelines, after)) == [1, 3, 7, 9, none]
}
