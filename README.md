# floormap

This Stet package turns the laser scans of robots whose positions are known into a map of a floor.
It's for engineers who have days of readings from a trial in a warehouse. It tells them where the
floor was free at the moments they choose, which places kept changing and when, and how long a door
or a lane was blocked.

The package uses every core, and still gives exactly the answers that you'd get from applying the
readings one by one in time order. Read [Limits](#limits) before you rely on a map.

## From scans to a map

A *scan* is one sweep of a laser. It has a time, a *pose*, which is where the laser itself was and
which way it faced, and a list of *readings*. Each reading says how far one *beam* went before an
*echo* came back. A reading at or beyond the laser's `max_range` is a beam with no echo. A reading
that's NaN, not positive or under the laser's `min_range` is ignored. Lengths are in meters, and
angles are in radians from the x axis toward the y axis.

A map is a grid of square *cells*. Each beam lowers the *score* of the cells that it crosses and
raises that of the cell that echoed. A beam with no echo only lowers cells, up to `max_range`. Scores
stop at fixed bounds, which is why the order of the beams matters. A cell is *free* if its score is
low, *occupied* if it's high, *uncertain* in between, and *unknown* if no beam has reached it.

Add the package with `stet add FOLDER robots/floormap`, where FOLDER is this one. It needs no grants.
Then make a `Mapper`, give it your scans, and ask it for a map.

```stet
import robots/floormap { Laser, Mapper, Pose, Scan, Settings }

fn main() {
  start = Moment.from_seconds(1_799_395_200)
  laser = Laser { first_angle: -0.5, angle_step: 0.005, max_range: 5.0 }
  pose = Pose { x: 0.0, y: 0.0, heading: 0.0 }

  // Without a longest gap, lost echoes erase the faces of racks and walls.
  var mapper = Mapper.new(Settings { longest_gap: 4 })

  // For 20 seconds, the robot faces a wall that's about 2 m away.
  ranges = List.filled(201, F32(2.02))
  mapper.add(List.filled_by(20, second => Scan { time: start + 1s * second, pose, laser, ranges }))

  map = mapper.latest_map()
  for x in [1.0, 2.02, 9.0] {
    if map.cell_at(x, 0.0) is some(cell) { Console.print("{x} m: {map.state(cell).name}") }
  }
}
```
```text
1 m: free
2.02 m: occupied
9 m: unknown
```

Each call of `add` takes a *batch* of scans, which may be in any order and from several robots. The
batches themselves have to come in time order. Scans aren't kept, so if you want the map of an
earlier moment, give that moment to `Mapper.new`, as in `moments: [noon]`, and later call
`mapper.map_at(noon)`.

Real lasers lose some echoes. **By default, lost echoes erase the faces of racks and walls,** since
their beams clear a way through them. After the hour's trial under [Speed](#speed), 1,072 of 6,600
points along racks' faces have no occupied cell within 15 cm in front or behind. With the example's
settings, every point has one.

A *gap* is a whole run of readings with no echo in one scan. If it's no longer than the setting
`longest_gap`, it's *filled in*: its beams end at the shorter range of the echoes right beside it, or
at that of the only one. They still have no echo, so they lower every cell that they reach, including
the last, and mark no obstacle. A longer gap, or one with no echo beside it, is left whole.

## What changed, and how long a lane was blocked

The mapper makes a *check* of the map at a regular interval, which is a minute by default. A check
finds an occupied cell occupied, whatever is around it. The faces of walls flicker, so it only finds
a cell free if all the cells within the *clearance*, which is two cells on each side by default, are
free too. Either result is a *finding*, and is dated at the check that made it. Any other cell keeps
its last finding.

- A *change* is a finding of free after one of occupied, or the other way round. So a cell's first
  finding isn't a change.
- A *changing place* is a group of touching cells that each changed at least as often as you ask.
- A *lane* is any list of cells that you choose, such as a fire lane's or a changing place's. It's
  *blocked* while enough of them were last found occupied, and first findings count toward that.
- A *stay* lasts from the check that finds a lane blocked to the next one that doesn't.
- A *window* holds the dates after its `start`, up to and including its `end`.

```stet
import robots/floormap { Cell, Laser, Mapper, Pose, Scan, Settings, Window }

fn main() {
  start = Moment.from_seconds(1_799_395_200)
  laser = Laser { first_angle: -0.5, angle_step: 0.005, max_range: 5.0 }
  pose = Pose { x: 0.0, y: 0.0, heading: 0.0 }
  var mapper = Mapper.new(Settings { longest_gap: 4 })

  // In every other minute, a pallet stands 2 m ahead.
  for minute in 0..6 {
    var ranges = List.filled(201, F32.infinity())
    if minute % 2 == 1 { ranges[60..141].fill(2.02) }
    mapper.add(List.filled(20, Scan { time: start + 1m * minute, pose, laser, ranges }))
  }

  for place in mapper.changing_places(min_changes: 4) {
    Console.print("{place.cells.size} cells changed up to {place.changes} times")
    for change in mapper.dated_changes(place.cells[0]) {
      Console.print("{change.date}: {change.became.name}")
    }
  }

  // Cells are 5 cm wide, so this lane goes 3 m ahead and is 1 m across.
  lane = List.filled_by(60 * 20, i => Cell { x: i % 60, y: i / 60 - 10 })
  for stay in mapper.stays(lane) {
    length = if stay.end is some(end) { "for {end - stay.start}" } else { "with no end" }
    Console.print("a stay from {stay.start}, {length}")
  }

  window = Window { start: start + 2m, end: start + 5m }
  Console.print("blocked for {mapper.time_blocked(lane, window)} of the last three minutes")
}
```
```text
16 cells changed up to 5 times
2027-01-08T08:01:00.000Z: occupied
2027-01-08T08:02:00.000Z: free
2027-01-08T08:03:00.000Z: occupied
2027-01-08T08:04:00.000Z: free
2027-01-08T08:05:00.000Z: occupied
a stay from 2027-01-08T08:01:00.000Z, for 60s
a stay from 2027-01-08T08:03:00.000Z, for 60s
a stay from 2027-01-08T08:05:00.000Z, with no end
blocked for 60s of the last three minutes
```

The latest map counts as one last check, dated at the latest scan, so more scans can move or remove
what that one found. What's dated at or before a regular check is fixed once a later scan is merged.

Noise can make small changing places too. In the hour's trial, where 12 things move and the lasers
lose one echo in a hundred, 16 places are reported. The real ones come first, with 95 to 150 cells
each, and the others have 8 or fewer. With a `longest_gap` of 4, just 12 are reported.

You can say how many occupied cells block a lane by giving a `min_occupied`, which is used as it is.
By default it's half of the cells, rounded up, but never more than 10, at any cell size. So ten
occupied cells block a lane, however long it is. A cell that's given twice counts once.

For a larger example, the demo maps an hour in a made-up warehouse, draws it, and finds its door and
a pallet:

    stet build demo/main.stet -o tmp/demo && tmp/demo

## Calls and settings

| Call | What it does |
|-|-|
| `Mapper.new(settings, moments)` | Starts an empty map. The moments are those for `map_at`, and each includes the scans taken at that very moment. |
| `mapper.add(scans)` | Merges a batch, which may be in any order and from several robots. Batches have to come in time order. If it fails with `BadScan`, nothing was merged. |
| `scan.problem(cell_size)` | Returns what's wrong with a scan, or none, so that you can leave it out of a batch. It doesn't look at the scan's time. |
| `mapper.latest_map()`, `mapper.map_at(moment)` | Return a `FloorMap`. The second fails with `NotChosen` for any other moment. |
| `mapper.changing_places(min_changes)` | Returns groups of touching cells that each changed at least that often, largest first. |
| `mapper.changes_at(cell)` | Returns one cell's count of changes. |
| `mapper.dated_changes(cell)` | Lists those changes, oldest first. Each has its `date`, and whether the cell `became` `:free` or `:occupied`. |
| `mapper.changing_places_in(window, min_changes)` | Returns the changing places, counting only the changes that are dated in the window. |
| `mapper.stays(cells, min_occupied)` | Lists the times that at least that many of the cells were last found occupied, oldest first. Each has a `start`, and an `end` unless they're still blocked. |
| `mapper.time_blocked(cells, window, min_occupied)` | Returns how much of the window those stays cover. One with no end counts up to the latest scan. |
| `map.state(cell)`, `map.score(cell)` | Return `:unknown`, `:free`, `:uncertain` or `:occupied`, and the score, which is none if no beam reached the cell. |
| `map.cell_at(x, y)`, `map.bounds()`, `map.each_known(visit)` | Find the cell at a position, the rectangle around the known cells, and each of those. |

| Setting | Default | Meaning |
|-|-|-|
| `cell_size` | 0.05 | The side of a cell. |
| `check_every` | 1m | How often cells are checked for changes. Frequent checks cost time, up to one check for each scan. |
| `clearance` | 2 | From 0 to 8. How many cells on each side of a cell have to be free for a check to find it free, so 2 is a square of 5 by 5. Noisier poses need more. It changes no score or map. |
| `longest_gap` | 0 | From 0 to 16. The most readings in a row with no echo that are filled in from the echoes beside them. 0 fills in nothing. |
| `scoring.hit`, `.miss` | 20, 4 | What a beam adds to the cell that it hits, and subtracts from those that it crosses. |
| `scoring.lowest`, `.highest` | -40, 100 | The bounds of a score, which starts at 0. They can be up to 127 from it. |
| `scoring.free_at`, `.occupied_at` | -20, 40 | A cell is free at or below the first, and occupied at or above the second. Both have to be within the bounds. |

A setting or a cell size that's out of range panics, such as a `clearance` of 9 or a `longest_gap`
of 17. So does a `min_changes` or `min_occupied` below 1, or a `Window` that ends before it starts.

## Limits

- Changes are counted at regular checks, so what comes and goes between two isn't counted.
- A date is when a check saw the change, which waits for a robot to pass. The thing itself may have
  moved long before.
- Beams only hit a thing's faces, so its inside can stay mapped as free, and a large thing occupies
  few cells.
- The ten cells that block a lane by default are about half a meter of face at the default cell size.
  For thinner things, or for other cell sizes, give a `min_occupied`.
- A lane that takes in the face of a wall or a rack is blocked all the time, so draw it clear of them.
- A cell within `clearance` of a wall or an unknown cell is never found free, so once it's been found
  occupied it can keep a stay from ending. Leave such cells out, or ask for more to be occupied.
- A change is hidden if it's within `clearance` of something that stays, such as a shutter flat
  against a wall, or of a cell that's still unknown. If you need it, lower the clearance.
- A dark thing that returns no echo can be mapped as free, so a free cell isn't always safe to drive
  through. **A patch that keeps losing its echo can become a hole in its wall, at any `longest_gap`.**
  A beam that's filled in stops short of `max_range`, but still has no echo, and lowers its last cell.
- A real opening that's no wider than `longest_gap` readings looks just like lost echoes, so the floor
  beyond it isn't cleared from there.
- **One scan that's dated far ahead makes all the later batches too early,** and they're refused.
  **It also inflates the time blocked,** even if it has no readings, since every stay with no end then
  counts up to its date. The package can't tell a wrong clock from a long pause, so drop any scan
  from outside your trial's dates before you add it.
- A laser's `max_range` can be up to 20,000 cells, which is 1 km by default.

## How it works

The floor is stored in *tiles* of 64 by 64 cells, and only the tiles that beams reach take memory.
Time is cut into *stretches*, which threads work on separately. Each stretch becomes one function for
each cell that it reached, of the form `score => (score + add).clamp(low, high)`. A batch goes
through four steps in *rounds*, each of up to about four million readings or 16 checks.

1. **Sort.** A thread takes a stretch, groups neighboring beams into *fans* of up to 16, lists the
   fans under each tile that they reach, and marks the cells that are hit. What a stretch has for one
   tile is a *visit*.
2. **Summarize.** A tile's functions are worked out from the last beam backward, which lets most
   beams be skipped. A cell at the lowest score stays there unless it's hit, and after enough hits
   or misses any other cell's score no longer depends on what came before. Tiles are summarized in
   parallel, and so are the stretches of a busy one.
3. **Apply.** Each tile applies its functions in time order, and is packed. It notes which cells
   were free and which occupied at each check on the way.
4. **Check.** Each tile counts its changes, from those notes and its eight neighbors'. For the dates
   it keeps a *journal*, which gets an entry whenever a cell starts or stops being found occupied.

floormap.stet has the calls, and the rest of the code is in core/.

| In core/ | What it does |
|-|-|
| mapper/ | Takes a batch through the four steps, gathers answers from the tiles, and defines the terms of the mapper's claims. |
| scan, gap | Define scans and their problems, and how far the beams of lost echoes go. |
| tile, grid | Define cells, tiles and the map that callers read. |
| score, score/ | Define the add-and-clamp functions, and a plain way to compose them that the mapper never runs. |
| stretch, schedule | Cut time, and date the checks. |
| bins, block, fan, wedge, cover, directory, hits | Sort beams into tiles. |
| dispatch | Hands each tile its visits, in time order. |
| summary, search | Summarize a stretch in one tile. |
| history, packed, states, timeline | Keep a tile's scores, and which of its cells were free or occupied. |
| changes, changes/, clearance | State the rule for checks, make them, and answer questions about one tile. |
| tally, journal | Keep each cell's count of changes, and their dates. |
| place, stay | Group cells into changing places, and work out stays. |
| touch, beam | Define the one-by-one rule and a beam's exact cells, in which the claims are stated. |
| proofs/ | Holds each module's lemmas. |

A module's tests are beside it. floormap.tests covers adding scans and reading maps, and tests/ has a
file each for changes, dates, stays and gaps, along with the helpers that they share.

## Speed

These are from a shared Xeon with AVX-512, where times vary by a fifth from run to run. Cells are
5 cm. Time leaves out making the scans, and memory includes them.

`stet build bench/trial.stet -o tmp/trial && tmp/trial [MINUTES [DEGREES [LONGEST_GAP]]]` runs an
hour's trial in a warehouse of 120 by 60 m, with five robots and 195 million readings. It adds a minute
at a time, reads every known cell of six maps (50 ms), and finds the changing places (3 ms). With a
`longest_gap` of 4 it takes about a tenth less time and memory, since fewer beams go far.

| Trial | Cores | In all | Memory |
|-|-|-|-|
| Walls along the grid | 4 | 1.7 s | 70 MB |
| Walls at 30 degrees to it | 4 | 2.3 s | 76 MB |
| Walls along the grid | 1 | 6 s | 56 MB |

`stet build bench/main.stet -o tmp/bench && tmp/bench HOURS ROBOTS` runs longer trials, in which each
robot takes 3,600 readings a second.

| Trial | Cores | Readings | Merging | Memory | One map | Changing places |
|-|-|-|-|-|-|-|
| 72 hours, 1 robot | 4 | 933 million | 19 s | 130 MB | 0.2 ms | 3 ms |
| 2 hours, 20 robots in 20 halls | 4 | 518 million | 12 s | 350 MB | 0.4 ms | 3 ms |

Batches of a few million readings are fastest. Each tile that a beam reaches takes a few KB, and up
to 4 KB more for each chosen moment after which it's reached again. Open floor takes the least.

Frequent checks cost time, even if they find nothing new, up to one check for each scan. With 15,000
identical scans a second apart, a check every second takes several times as long as one every hour.
A check with no scan since the one before takes no time.

Each change takes 16 bytes, as does a first finding of occupied, which is 2 MB in the hour's trial.
Checks that find nothing new take no memory. In that trial a window's places take about 1 ms, and the
door's stays, its time blocked or all of its cells' changes take less. Each call reads the whole
journals of the tiles that it asks about.

## What's proved, and what's only tested

Most stages from a reading to a map are proved, but the links between them are only tested. **So it's
tested, and not proved, that a whole call of `add` gives the one-by-one result.** The proofs are about
the code that the mapper runs. They hold for every scoring, and for calls that return. The indexes
and sums that the compiler couldn't prove safe are checked at run time.

These are the main things that are proved, and `stet prove --list-claims` has the exact claims.

- **Adding scans.** Scores stay within their bounds, and a known cell stays known. A batch with no
  echo raises no score, and gives no new cell one of 0 or more. A batch is refused exactly when a scan
  has a problem or is from before one that's merged, and it then changes nothing.
- **Getting beams to their tiles.** A batch is put in time order with no scan lost. The length that's
  worked out for each beam in a gap is the one that `longest_gap` calls for, and a beam only hits a
  cell if its reading was an echo. Given their ends, a fan's beams reach exactly the cells that their
  lines cross, if three facts that are listed below hold.
- **Each tile, given the beams that are passed to it and its neighbors.** Each cell gets the score
  that those beams give it one by one, both now and at each chosen moment. Its changes and their dates
  are those that making every regular check would give. It never has more changes than the times
  that it went between free and occupied from check to check. Beams from after a check don't alter
  what that check found.
- **The answers, given the scores and findings that `add` stored.** Maps have those scores, and
  `changes_at` and `dated_changes` have those changes, with one last check of the latest map. A cell
  is only in a changing place if it has enough changes, though that doesn't mean that anything moved.
  Stays cover exactly the moments at which enough cells were last found occupied, and by default ten
  are always enough. The time blocked is the sum of their overlaps with the window.

That no change is from a check that the scans haven't come to is checked on every call.

These are only tested:

- Which scans have a problem, which one a refusal names, and which readings are ignored.
- Where a beam starts and ends, given its pose, angle and length.
- That a filled-in beam really stops short: that the mapper passes its `longest_gap` on, and traces
  each beam at the length that was worked out for it.
- The three facts about fans: that no beam goes over 20,001 cells along an axis, that an F32 holds
  such a length exactly in 256ths of a cell, and that a fan is too narrow for its 32-bit sums to wrap.
- That every scan and reading is passed from each stage to the next in order, that each beam is listed
  once and in order for every tile that it reaches, and that each such tile is added to the map.
- That the past stays fixed from one call of `add` to the next, which rests on the items above.
- For changing places, with or without a window: that none is missed, how cells are grouped, the
  order of the places, and each one's bounds and number of changes.
- `each_known`, `bounds`, `cell_at`, and the thresholds between states.
- Real threads and vector instructions. The proofs take a parallel loop as running in order.

Tests compare the package with the one-by-one version in tests/plain.stet, on generated scans,
scorings, batches and stretches. test/threads.sh does so in optimized builds, with and without
AVX-512: on generated scans with every clearance and every longest gap, and for a million readings on
real threads, from one up to as many as the machine has cores, or 16.
