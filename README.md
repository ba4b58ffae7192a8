# floormap

A Stet package that merges laser scans from robots with known positions into an occupancy map of a
floor. It returns the maps for moments that you choose, the places that kept changing, when they
changed, and how long they were blocked.

Each beam lowers the score of the cells that it crosses and raises the one that it hits, within
fixed bounds, so order matters. The package uses every core, and still gives each cell exactly the
score that it would get from applying the beams one by one in time order.

## Using it

Add it with `stet add FOLDER robots/floormap`, where FOLDER is this one. It needs no grants.

```stet
import robots/floormap { Laser, Mapper, Pose, Scan, Settings, Window }

fn main() {
  start = Moment.from_seconds(1_799_395_200)
  laser = Laser { first_angle: -0.5, angle_step: 0.005, max_range: 5.0 }
  pose = Pose { x: 0.0, y: 0.0, heading: 0.0 }

  // Without a longest gap, lost echoes erase the faces of racks and walls.
  var mapper = Mapper.new(Settings { longest_gap: 4 }, moments: [start + 1m])

  // In every other minute, something is 2 m ahead of the middle of the scan.
  for minute in 0..6 {
    var ranges = List.filled(201, F32.infinity())
    if minute % 2 == 1 { ranges[80..121].fill(2.02) }
    time = start + 1m * minute
    mapper.add(List.filled(20, Scan { time, pose, laser, ranges }))
  }

  map = mapper.map_at(start + 1m)
  for x in [1.0, 2.02, 9.0] {
    if map.cell_at(x, 0.0) is some(cell) { Console.print("{x} m: {map.state(cell).name}") }
  }

  for place in mapper.changing_places(min_changes: 4) {
    Console.print("{place.cells.size} cells changed up to {place.changes} times")
  }

  // What changed in the last three minutes, and how long was it in the way?
  window = Window { start: start + 2m, end: start + 5m }
  for place in mapper.changing_places_in(window, min_changes: 2) {
    for change in mapper.dated_changes(place.cells[0]) {
      if window.has(change.date) { Console.print("{change.date}: {change.became.name}") }
    }

    Console.print("blocked for {mapper.time_blocked(place.cells, window)} of the window")
    for stay in mapper.stays(place.cells) {
      length = if stay.end is some(end) { "for {end - stay.start}" } else { "with no end" }
      Console.print("a stay from {stay.start}, {length}")
    }
  }
}
```
```text
1 m: free
2.02 m: occupied
9 m: unknown
10 cells changed up to 5 times
2027-01-08T08:03:00.000Z: occupied
2027-01-08T08:04:00.000Z: free
2027-01-08T08:05:00.000Z: occupied
blocked for 60s of the window
a stay from 2027-01-08T08:01:00.000Z, for 60s
a stay from 2027-01-08T08:03:00.000Z, for 60s
a stay from 2027-01-08T08:05:00.000Z, with no end
```

| Call | What it does |
|-|-|
| `Mapper.new(settings, moments)` | Starts an empty map. Scans aren't kept, so choose the moments for `map_at` here. Each includes the scans taken at that very moment. |
| `mapper.add(scans)` | Merges a batch, which may be in any order and from several robots. Batches have to come in time order. If it fails with `BadScan`, nothing was merged. |
| `scan.problem(cell_size)` | Returns what's wrong with a scan, or none, so that you can leave it out of a batch. It doesn't look at the scan's time. |
| `mapper.latest_map()`, `mapper.map_at(moment)` | Return a `FloorMap`. The second fails with `NotChosen` for any other moment. |
| `mapper.changing_places(min_changes)` | Returns groups of touching cells that each changed at least that often, largest first. |
| `mapper.changes_at(cell)` | Returns one cell's count of changes. |
| `mapper.dated_changes(cell)` | Lists those changes, oldest first. Each has its `date`, and whether the cell `became` `:free` or `:occupied`. |
| `mapper.changing_places_in(window, min_changes)` | Returns the changing places, counting only the changes that are dated in the window. |
| `mapper.stays(cells, min_occupied)` | Lists the times that at least that many of the cells were last found occupied, oldest first. By default that's half of them, rounded up, but never more than 10. Each has a `start`, and an `end` unless they're still blocked. |
| `mapper.time_blocked(cells, window, min_occupied)` | Returns how much of the window those stays cover. One with no end counts up to the latest scan. |
| `map.state(cell)`, `map.score(cell)` | Return `:unknown`, `:free`, `:uncertain` or `:occupied`, and the score, which is none if no beam reached the cell. |
| `map.cell_at(x, y)`, `map.bounds()`, `map.each_known(visit)` | Find the cell at a position, the rectangle around the known cells, and each of those. |

Lengths are in meters. Angles are in radians, from the x axis toward the y axis, and a pose is that
of the laser itself. A reading at or beyond `max_range` is a beam with no echo, which lowers cells
up to that range. A reading that's NaN, not positive or under `min_range` is ignored.

**By default, lost echoes erase the faces of racks and walls,** since their beams clear a way through
them. After the hour's trial under Speed, 1,072 of 6,600 points along racks' faces have no occupied
cell within 15 cm in front or behind. With a `longest_gap` of 4, as in the example, every point has one.

A gap is a whole run of readings with no echo in one scan. If it's no longer than `longest_gap`, its
beams end at the shorter range of the echoes right beside it, or at that of the only one. They still
have no echo, so they lower every cell that they reach, including the last, and mark no obstacle. A
longer gap, or one with no echo beside it, is left whole.

The map is checked at a regular interval, and a cell changes when a check finds it free after
occupied, or the other way round. The faces of walls flicker, so a check only finds a cell free if
all the cells within `clearance` of it are free too. In bench/trial.stet, where 12 things move and
the lasers lose one echo in a hundred, 16 places are reported. The real ones come first, with 95 to
150 cells each, and the others have 8 or fewer. With a `longest_gap` of 4, just 12 are reported.

A finding is dated at the check that made it, and nothing has to be chosen up front. The latest map
counts as one last check, dated at the latest scan, so more scans can move or remove what that one
found. What's dated at or before a regular check is fixed once a later scan is merged. A `Window`
holds the dates after its `start`, up to and including its `end`. A cell's first finding isn't a
change, but it does count toward a stay.

If you give `stays` or `time_blocked` no `min_occupied`, it's half of the cells, rounded up, but never
more than 10, at any cell size. So ten occupied cells block a lane, however long it is. A cell that's
given twice counts once, and a number that you give is used as it is.

| Setting | Default | Meaning |
|-|-|-|
| `cell_size` | 0.05 | The side of a cell. |
| `check_every` | 1m | How often cells are checked for changes. Frequent checks cost time, up to one check for each scan. |
| `clearance` | 2 | From 0 to 8. How many cells on each side of a cell have to be free for a check to find it free, so 2 is a square of 5 by 5. Noisier poses need more. It changes no score or map. |
| `longest_gap` | 0 | From 0 to 16. The most readings in a row with no echo that are filled in from the echoes beside them. 0 fills in nothing. |
| `scoring.hit`, `.miss` | 20, 4 | What a beam adds to the cell that it hits, and subtracts from those that it crosses. |
| `scoring.lowest`, `.highest` | -40, 100 | The bounds of a score, which starts at 0. They can be up to 127 from it. |
| `scoring.free_at`, `.occupied_at` | -20, 40 | A score between these is uncertain. |

The demo maps an hour in a made-up warehouse, draws it, and finds its door and a pallet:

    stet build demo/main.stet -o tmp/demo && tmp/demo

## Limits

- Changes are counted at regular checks, so what comes and goes between two isn't counted.
- A date is when a check saw the change, which waits for a robot to pass. The thing itself may have
  moved long before.
- Beams only hit a thing's faces, so its inside can stay mapped as free, and a large thing occupies
  few cells.
- The ten cells that block a lane by default are about half a meter of face at the default cell size.
  For thinner things, or for other cell sizes, give a `min_occupied`.
- A lane that takes in the face of a wall or a rack is blocked all the time, so draw it clear of them.
- A cell within `clearance` of a wall or an unknown cell is never found free, so once it's been found
  occupied it can keep a stay from ending. Leave such cells out, or ask for more to be occupied.
- A change is hidden if it's within `clearance` of something that stays, such as a shutter flat
  against a wall, or of a cell that's still unknown. If you need it, lower the clearance.
- A dark thing that returns no echo can be mapped as free, so a free cell isn't always safe to drive
  through. **A patch that keeps losing its echo can become a hole in its wall, at any `longest_gap`.**
  A beam that's filled in stops short of `max_range`, but still has no echo, and lowers its last cell.
- A real opening that's no wider than `longest_gap` readings looks just like lost echoes, so the floor
  beyond it isn't cleared from there.
- **One scan that's dated far ahead makes all the later batches too early,** and they're refused.
  **It also inflates the time blocked,** even if it has no readings, since every stay with no end then
  counts up to its date. The package can't tell a wrong clock from a long pause, so drop any scan
  from outside your trial's dates before you add it.
- A laser's `max_range` can be up to 20,000 cells, which is 1 km by default.

## How it works

Time is cut into stretches. Each becomes one function for each cell that it reached, of the form
`score => (score + add).clamp(low, high)`, in sparse tiles of 64 by 64 cells. A batch goes through
four steps, up to about four million readings or 16 checks at a time.

1. **Sort.** A thread takes a stretch, groups neighboring beams into fans of up to 16, lists the
   fans under each tile that they reach, and marks the cells that are hit.
2. **Summarize.** A tile's functions are worked out from the last beam backward, which lets most
   beams be skipped. A cell at the lowest score stays there unless it's hit, and after enough hits
   or misses any other cell's score no longer depends on what came before. Tiles are summarized in
   parallel, and so are the stretches of a busy one.
3. **Apply.** Each tile applies its functions in time order, and is packed. It notes which cells
   were free and which occupied at each check on the way.
4. **Check.** Each tile counts its changes, from those notes and its eight neighbors'. Its journal
   gets an entry for each cell that starts or stops being found occupied, which gives the dates.

| In core/ | What's there |
|-|-|
| score | The add-and-clamp functions. |
| stretch, schedule | Cutting time. |
| gap | How far the beams of lost echoes go. |
| bins, block, fan, wedge, cover, directory, hits | Sorting beams into tiles. |
| summary, search | Summarizing a stretch in one tile. |
| history, states, packed | What's kept about a tile. |
| changes, clearance, timeline, tally | Checking for changes. |
| journal, stay | When cells changed, and when they were blocked. |
| touch, beam | The one-by-one rule and a beam's exact cells, in which the claims are stated. |
| proofs/ | Each module's lemmas. |

## Speed

These are from a shared Xeon with AVX-512, where times vary by a fifth from run to run. Cells are
5 cm. Time leaves out making the scans, and memory includes them.

`stet build bench/trial.stet -o tmp/trial && tmp/trial [MINUTES [DEGREES [LONGEST_GAP]]]` runs an
hour's trial in a warehouse of 120 by 60 m, with five robots and 195 million readings. It adds a minute
at a time, reads every known cell of six maps (50 ms), and finds the changing places (3 ms). With a
`longest_gap` of 4 it takes about a tenth less time and memory, since fewer beams go far.

| Trial | Cores | In all | Memory |
|-|-|-|-|
| Walls along the grid | 4 | 1.7 s | 70 MB |
| Walls at 30 degrees to it | 4 | 2.3 s | 76 MB |
| Walls along the grid | 1 | 6 s | 56 MB |

`stet build bench/main.stet -o tmp/bench && tmp/bench HOURS ROBOTS` runs longer trials, in which each
robot takes 3,600 readings a second.

| Trial | Cores | Readings | Merging | Memory | One map | Changing places |
|-|-|-|-|-|-|-|
| 72 hours, 1 robot | 4 | 933 million | 19 s | 130 MB | 0.2 ms | 3 ms |
| 2 hours, 20 robots in 20 halls | 4 | 518 million | 12 s | 350 MB | 0.4 ms | 3 ms |

Batches of a few million readings are fastest. Each tile that a beam reaches takes a few KB, and up
to 4 KB more for each chosen moment after which it's reached again. Open floor takes the least.

Frequent checks cost time, even if they find nothing new, up to one check for each scan. With 15,000
identical scans a second apart, a check every second takes several times as long as one every hour.
A check with no scan since the one before takes no time.

Each change takes 16 bytes, as does a first finding of occupied, which is 2 MB in the hour's trial.
Checks that find nothing new take no memory. In that trial a window's places take about 1 ms, and the
door's stays, its time blocked or all of its cells' changes take less. Each call reads the whole
journals of the tiles that it asks about.

## What's proved, and what's tested

The proofs are about the code that the mapper runs. They hold for every scoring, and for calls that
return. Most stages from a reading to a map are proved, but the links between them are only tested.
So it's tested, and not proved, that a whole call of `add` gives the one-by-one result.

Proved of adding scans:
- A new mapper has no known cell, and keeps the settings and moments that it was given.
- Every score in a map is within its bounds, and a cell that's known never becomes unknown.
- A batch in which no reading is an echo raises no score, and gives no new cell one of 0 or more.
  Only a reading within the laser's limits is an echo.
- A batch is refused exactly when a scan has a problem, or is from before one that's merged, and
  it then changes nothing. Looking for a problem never panics.

Proved of the answers, given the scores and findings that `add` stored:
- `latest_map`, `map_at` and `score` give those scores. `changes_at` counts the changes in those
  findings, and in one last check of the latest map.
- `dated_changes` lists the same changes, each at the date of its check. They go between free and
  occupied at rising dates. That none is from a check that the scans haven't come to is checked on
  every call.
- A cell is only in a changing place if it has enough changes, counting just a window's if one is
  given. That doesn't mean that anything there moved.
- Stays are in order and apart, and cover exactly the moments at which enough of the given cells
  were last found occupied. With no number given, ten are always enough, however many others are
  given with them. The time blocked is the sum of the stays' overlaps with the window, and is never
  negative or longer than the window.

Proved of each tile, given the beams that are passed to it and its neighbors:
- Each cell gets the score that those beams give it one by one, however time is cut up and whichever
  beams are skipped. So does each cell at a chosen moment, from the scans at or before it.
- Each cell's changes, their dates and a first finding of occupied are those that making every
  regular check would give. That looks at every cell within the clearance, in this tile or another.
- Beams from after a check don't alter what it or an earlier one found, and later checks only add
  later findings.
- No count is more than the times that the cell itself went between free and occupied from check to
  check, and with a clearance of 0 it's exactly that.

Proved of getting beams to their tiles:
- A batch is put in time order, with ties in the order given and no scan lost. Sorting by tile loses
  nothing that's listed for a tile, and keeps its order.
- The length that's worked out for each beam in a gap is the one that `longest_gap` calls for,
  wherever in its scan the gap falls. If it's filled in, that's no more than either echo beside the
  gap. No other reading's length is altered, and with a setting of 0 none is.
- A beam only hits a cell if its reading was an echo, so one that's filled in never does.
- Given where they start and end, beams that are handled together as a fan reach exactly the cells
  that their lines cross, each once and in order. This takes three things for granted, and each has a
  test: no beam goes over 20,001 cells along an axis, an F32 holds such a length exactly in 256ths of
  a cell, and a fan is too narrow for its 32-bit sums to wrap.

Only tested:
- Which scans have a problem, which one a refusal names, and which readings are ignored.
- That a filled-in beam really stops short: that the mapper passes its `longest_gap` on with each
  scan, and traces each beam at the length that was worked out for it.
- Where a beam starts and ends, given its pose, angle and length.
- That each beam is listed once, in order, for every tile that it reaches, and that each of those
  tiles is added to the map when a beam first does.
- That every scan and reading is passed on from each stage to the next, in order.
- That the past stays fixed from one call of `add` to the next, which rests on the items above.
- For changing places, with or without a window: that none is missed, how cells are grouped, the
  order of the places, and each one's bounds and number of changes.
- `each_known`, `bounds`, `cell_at`, and the thresholds between states.
- Real threads and vector instructions. The proofs take a parallel loop as running in order.

Tests compare the package with the one-by-one version in tests/plain.stet, on generated scans,
scorings, batches and stretches. test/threads.sh does so in optimized builds, with and without
AVX-512: on generated scans with every clearance and every longest gap, and for a million readings on
real threads, from one up to as many as the machine has cores, or 16.

A setting or a cell size that's out of range panics, such as a `clearance` of 9 or a `longest_gap`
of 17, as does a `min_changes` or `min_occupied` below 1, or a `Window` that ends before it starts. The
indexes and sums that the compiler couldn't prove safe are checked at run time too.
