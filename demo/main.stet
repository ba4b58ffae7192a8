// Maps an hour in a made-up warehouse, and prints two maps and the places that kept changing.
import floormap { Cell, FloorMap, Mapper, Place }
import ./warehouse

fn main() {
  early = warehouse.start + 20s
  var mapper = Mapper.new(moments: [early])

  // Only one batch has to be in memory at a time.
  for minute in 0..60 { mapper.add(warehouse.scans_in(minute)) }

  Console.print("After 20 seconds:\n{picture(mapper.map_at(early))}")
  map = mapper.latest_map()
  Console.print("After an hour:\n{picture(map)}")

  Console.print("Places that kept changing:")
  for place in mapper.changing_places(min_changes: 4) {
    Console.print(describe(place, map.cell_size))
  }
}

// The cells that one character stands for.
const block_width = 10
const block_height = 20

fn picture(map: FloorMap) -> Text {
  bounds = map.bounds() else return ""
  var lines = List<Text>()
  for y in bounds.low.y..=bounds.high.y by block_height {
    var line = ""
    for x in bounds.low.x..=bounds.high.x by block_width { line.push(symbol(map, Cell { x, y })) }
    lines.push("{line.trim_end()}\n")
  }

  lines.reversed().join("")
}

// A block is drawn as an obstacle if it has any, and is left blank if it has no free cell either.
fn symbol(map: FloorMap, corner: Cell) -> u8 {
  states = List.filled_by(block_width * block_height, i => {
    map.state(Cell { x: corner.x + i % block_width, y: corner.y + i / block_width })
  })

  if states.has(:occupied) { '#' } else if states.has(:free) { '.' } else { ' ' }
}

fn describe(place: Place, cell_size: F64) -> Text {
  (low, high) = (place.bounds.low, place.bounds.high)
  from = corner_text(low.x, low.y, cell_size)
  to = corner_text(high.x + 1, high.y + 1, cell_size)
  "{from} to {to}: {place.cells.size} cells, up to {place.changes} changes"
}

fn corner_text(x: Int, y: Int, cell_size: F64) -> Text {
  "({(F64(x) * cell_size).to_fixed(2)}, {(F64(y) * cell_size).to_fixed(2)})"
}
