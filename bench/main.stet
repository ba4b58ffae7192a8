// Times a trial of the given number of hours, in which each robot has a hall of its own.
//
//     bench HOURS ROBOTS
import floormap { Mapper, Pose, Scan }
import ../demo/warehouse

fn main() -> u8 {
  if Env.args().map(arg => arg.to_int()) is [some(hours), some(robots)] and min(hours, robots) > 0 {
    time_trial(hours, robots)
    return 0
  }

  Log.line("usage: bench HOURS ROBOTS")
  2
}

fn time_trial(hours: Int, robots: Int) {
  // Simulating is slower than merging, so the same hour is used again and again.
  minutes = List.filled_by(60, minute => warehouse.scans_in(minute))
  moments = List.filled_by(hours, hour => warehouse.start + 1h * (hour + 1))
  var mapper = Mapper.new(moments: moments), readings = 0, merging = 0s
  for hour in 0..hours {
    for some_minutes in minutes.chunks(10) {
      batch = for_fleet(some_minutes, robots, 1h * hour)
      readings += batch.sum(scan => scan.ranges.size)
      began = Clock.monotonic()
      mapper.add(batch)
      merging = merging + (Clock.monotonic() - began)
    }
  }

  rate = F64(readings) / merging.float_seconds() / 1e6
  Console.print(
    "{readings.with_commas()} readings in {merging}: {rate.to_fixed(1)} million a second"
  )

  var began = Clock.monotonic()
  map = mapper.map_at(moments[hours / 2])
  took = Clock.monotonic() - began
  var known = 0
  map.each_known((_, _) => { known += 1 })
  Console.print("a map of {known.with_commas()} known cells in {took}")

  began = Clock.monotonic()
  places = mapper.changing_places(4 * hours)
  Console.print("{places.size} changing places in {Clock.monotonic() - began}")
}

// Lists each robot's log in turn, which leaves the mapper to interleave them.
fn for_fleet(minutes: [List<Scan>], robots: Int, delay: Duration) -> List<Scan> {
  var batch = List<Scan>()
  for robot in 0..robots {
    (east, north) = (F64(robot % 5) * 60.0, F64(robot / 5) * 30.0)
    for minute in minutes {
      for scan in minute {
        pose = Pose { ..scan.pose, x: scan.pose.x + east, y: scan.pose.y + north }
        batch.push(Scan { ..scan, time: scan.time + delay, pose })
      }
    }
  }

  batch
}
