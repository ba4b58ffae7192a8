import ./score { Scoring }

test "each cell's count carries into as many digits as it needs" {
  var tally = Tally.new(), cells = [score.unknown; area]
  for check in 0..=300 {
    cells[5] = if check % 2 == 0 { -40 } else { 100 }
    cells[area - 1] = if check / 100 % 2 == 0 { 100 } else { -40 }
    found = States.of(Scoring {}, cells)
    expect tally.count_after(found, 5) == check
    tally.check(found, check)
  }

  expect [5, 6, area - 1].map(slot => tally.changes(slot)) == [300, 0, 3]
  expect tally.digits.size == 9
}

test "the journal only grows when a cell starts or stops being found occupied" {
  var tally = Tally.new(), cells = [i8(-40); area]
  for period, value in [i8(0), 100, 100, 0, 100, -40, -40, 0, -40, 100] {
    cells[70] = value
    tally.check(States.of(Scoring {}, cells), period)
  }

  expect tally.journal == [
    Entry { period: 1, slot: 70, kind: :first_found_occupied },
    Entry { period: 5, slot: 70, kind: :became_free },
    Entry { period: 9, slot: 70, kind: :became_occupied },
  ]
}
