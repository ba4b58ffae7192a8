// Times a field trial as a caller would run it: a minute of scans at a time, and then six maps, the
// changing places and when they changed. The answers go to standard output, and the times to
// standard error.
//
//     trial [MINUTES [DEGREES [LONGEST_GAP]]]
//
// It lasts an hour by default. DEGREES turns the warehouse, so that its walls cut across the grid.
// LONGEST_GAP is the setting that fills in lost echoes.
import floormap { Cell, FloorMap, LongestGap, Mapper, Place, Settings, Window }
import ./site

fn main() -> u8 {
  match Env.args().map(arg => arg.to_int()) {
    [] => time_trial(60, 0)
    [some(minutes)] if minutes > 0 => time_trial(minutes, 0)
    [some(minutes), some(degrees)] if minutes > 0 => time_trial(minutes, degrees)
    [some(minutes), some(degrees), some(gap)] if minutes > 0 and LongestGap.of(gap) is not none =>
      time_trial(minutes, degrees, gap)
    else => {
      Log.line("usage: trial [MINUTES [DEGREES [LONGEST_GAP]]]")
      return 2
    }
  }

  0
}

fn time_trial(minutes: Int, degrees: Int, longest_gap: LongestGap = 0) {
  moments = List.filled_by(6, i => site.start + 10s * (minutes * (i + 1)))
  var mapper = Mapper.new(Settings { longest_gap }, moments), merging = 0s
  for minute in 0..minutes {
    batch = site.scans_in(minute, F64(degrees).to_radians())
    began = Clock.monotonic()
    mapper.add(batch)
    merging = merging + (Clock.monotonic() - began)
  }

  var began = Clock.monotonic()
  for moment in moments {
    var known = 0, checksum = 0
    mapper.map_at(moment).each_known((cell, score) => {
      known += 1
      checksum = checksum +% score *% (cell.x +% cell.y *% 4099)
    })

    Console.print("{moment}: {known.with_commas()} known cells, checksum {checksum}")
  }

  reading = Clock.monotonic() - began
  began = Clock.monotonic()
  places = mapper.changing_places(min_changes: 4)
  finding = Clock.monotonic() - began
  Console.print("{places.size} changing places, of {places.sum(place => place.cells.size)} cells")
  Log.line("{merging + reading + finding}: merging {merging}, maps {reading}, places {finding}")

  if degrees == 0 { print_rack(mapper.latest_map()) }
  time_windows(mapper)
  if places.first() is some(largest) { time_dates(mapper, largest, window_of(0, minutes)) }
}

// Along y = 30 m is the middle of a solid rack, which only a lost echo's beam can reach.
fn print_rack(map: FloorMap) {
  first = map.cell_at(45.0, 30.0) else panic("it's near the origin")
  last = map.cell_at(74.0, 30.0) else panic("it's near the origin")
  cells = List.filled_by(last.x - first.x + 1, i => Cell { x: first.x + i, y: first.y })
  free = cells.count(cell => map.state(cell) is :free)
  Console.print("{free} of {cells.size} cells along the middle of a rack are free")
}

fn window_of(first_minute: Int, last_minute: Int) -> Window {
  Window { start: site.start + 1m * first_minute, end: site.start + 1m * last_minute }
}

fn time_windows(mapper: Mapper) {
  for window in [window_of(10, 20), window_of(30, 60)] {
    places = timed("a window's places", () => mapper.changing_places_in(window, min_changes: 2))
    cells = places.sum(place => place.cells.size)
    Console.print("{window.start} to {window.end}: {places.size} places, of {cells} cells")
  }
}

fn time_dates(mapper: Mapper, place: Place, window: Window) {
  changes =
    timed("its cells' changes", () => place.cells.flat_map(cell => mapper.dated_changes(cell)))
  stays = timed("its stays", () => mapper.stays(place.cells))
  blocked = timed("its time blocked", () => mapper.time_blocked(place.cells, window))
  Console.print(
    "The largest place: {place.cells.size} cells, {changes.size} changes, blocked {blocked}"
  )
  for stay in stays {
    Console.print(
      if stay.end is some(end) { "  {stay.start} to {end}" } else { "  from {stay.start}" }
    )
  }
}

fn timed<T>(what: Str, work: fn() -> T) -> T {
  began = Clock.monotonic()
  answer = work()
  Log.line("{what}: {Clock.monotonic() - began}")
  answer
}
