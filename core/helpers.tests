// Shared by the tests of this folder.
import ./beam { Beam }
import ./bins { Bins, RotationTable }
import ./block { lanes }
import ./cover
import ./scan { Scan }
import ./schedule { Span }
import ./search { Search }
import ./stretch { Stretch }
import ./tile { Bitmap, Cell, Key, side }
import ./wedge { Wedge, Wedges }

// Sorts the scans into tiles as one stretch, in the order given.
pub fn bins_of(
  scans: [Scan],
  rotation_table: RotationTable,
  cell_size: F64,
  longest_gap: Int = 0,
) -> Bins {
  stretch = Stretch { span: Span { era: 0, period: 0 }, scans: List.filled_by(scans.size, i => i) }
  Bins.of(stretch, scans, rotation_table, cell_size, longest_gap)
}

// Lists a fan's beams, with their lanes.
pub fn members_of(binned: Bins, position: Int) -> List<(Int, Beam)> {
  fan = binned.fans[position]
  source = binned.sources[fan.source]
  ends = binned.block_of(fan) else panic("the fan is from these bins")
  members = List.filled_by(lanes, lane => lane).filter(lane => (fan.members() >> lane) & 1 != 0)
  members.map(lane => (lane, ends.beam(source.origin.point, lane)))
}

pub fn beams_in(binned: Bins) -> List<Beam> {
  List.filled_by(binned.fans.size, i => members_of(binned, i)).flatten().map(((_, ray)) => ray)
}

pub fn beams_of(scan: Scan, cell_size: F64) -> List<Beam> {
  scans = [scan]
  rotation_table = bins.rotation_table_of(scans)
  beams_in(bins_of(scans, rotation_table, cell_size))
}

pub const everywhere = Bitmap.of(_ => true)

// Lists a wedge's cells, a tile at a time, as a summary would find them.
pub fn cells_in(shape: Wedge, origin: Cell, wanted: Bitmap = everywhere) -> List<Cell> {
  var cells = List<Cell>(), search = Search.new()
  search.put(0, shape)
  var wedges = Wedges<lanes>.new()
  wedges.put(0, shape)
  cover.each_tile(wedges, 1, (offset, members) => {
    key = Key { x: tile.key_of(origin).x + offset.x, y: tile.key_of(origin).y + offset.y }
    if members != 0 and search.run(1, key, wanted) != 0 {
      tile.each_bit(search.rows[0], y => {
        tile.each_bit(search.cells[y][0], x => cells.push(key.cell(y * side + x)))
      })
    }
  })

  cells
}
