// A check only finds a cell free if the cells around it are free too.
import floormap { Cell, Mapper, Scan, Settings }
import ./samples { clear, clear_square, decisive, hit }

// Merges the scans as one batch, and in another run a scan at a time.
fn mapper_of(scans: [Scan], settings: Settings = decisive) -> Mapper {
  var mapper = Mapper.new(settings)
  for batch in scans.chunks(each(scans.size, 1)) { mapper.add(batch) }
  mapper
}

const origin = Cell { x: 0, y: 0 }

test "the face of a wall isn't a changing place, even if the cells behind it were once cleared" {
  wall = [hit(120, 0, 0), hit(120, 1, 0)]
  flickers = [clear(180, 0, 0), hit(240, 0, 0), clear(300, 0, 0), hit(360, 0, 0)]
  mapper = mapper_of(clear_square(60, 0, 0) + wall + flickers)
  expect mapper.changing_places(2).is_empty()
  expect mapper.changes_at(origin) == 1
}
