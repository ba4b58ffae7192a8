import floormap { Bounds }

test "a block with an obstacle is drawn as one, and unknown blocks are blank" {
  var mapper = Mapper.new()
  expect picture(mapper.latest_map()) == ""

  laser = floormap.Laser { first_angle: 0.0, angle_step: 0.0, max_range: 9.0 }
  for (x, y) in [(0.0, 0.0), (1.0, 1.0)] {
    pose = floormap.Pose { x, y, heading: 0.0 }
    mapper.add([floormap.Scan { time: warehouse.start, pose, laser, ranges: List.filled(5, 1.2) }])
  }

  expect picture(mapper.latest_map()) == "  ..#\n..#\n"
}

test "a place is described in meters" {
  bounds = Bounds { low: Cell { x: -2, y: 0 }, high: Cell { x: -1, y: 0 } }
  expect describe(Place { cells: [bounds.low, bounds.high], bounds, changes: 4 }, 0.05)
    == "(-0.10, 0.00) to (0.00, 0.05): 2 cells, up to 4 changes"
}
