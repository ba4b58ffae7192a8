import ./score { Scoring }

test "each cell's count carries into as many digits as it needs" {
  var tally = Tally.new(), cells = [score.unknown; area]
  for check in 0..=300 {
    cells[5] = if check % 2 == 0 { -40 } else { 100 }
    cells[area - 1] = if check / 100 % 2 == 0 { 100 } else { -40 }
    found = States.of(Scoring {}, cells)
    expect tally.changes_with(found, 5) == check
    tally.check(found)
  }

  expect [5, 6, area - 1].map(slot => tally.changes(slot)) == [300, 0, 3]
  expect tally.digits.size == 9
}
