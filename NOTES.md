# Notes

## Rules that must always hold
1. Every answer is the one that the beams give when they're applied one by one in time order, at any
   thread count, however the scans are split into batches, and wherever on the floor they are. That
   covers scores, filled-in beams, counts and dates of changes, places, stays and times blocked.
2. A cell that no beam reached stays unknown, and a cell that a beam reached is never unknown again.
3. A beam that returned no echo never marks an obstacle, or raises any score, even if it's filled in.
4. A beam that's filled in goes no farther than the nearer echo beside its gap, wherever in a scan
   the gap falls.
5. A score never leaves its bounds.
6. The map for a moment has every scan up to that moment, and nothing from after it.
7. A batch that's refused changes nothing.
8. The clearance never changes a score or a map.
9. A place is reported as changing only if each of its cells really went between free and occupied
   that often.
10. A cell's list has exactly as many changes as its count, going between free and occupied at
    rising dates.
11. The past is fixed. Once a scan from after a regular check has been merged, no later batch adds,
    removes or moves a change, or a stay's start or end, dated at or before that check.
12. With no number given, cells are blocked whenever ten of them were last found occupied, however
    many others are given with them.
13. Memory doesn't grow with checks that find nothing new, and time doesn't grow with checks that
    have no scan since the one before.

## Other rules
These are the ones that neither SPEC.md nor README.md gives.

### Scans and beams
- Scans from the same moment are applied in the order given, and a scan's readings in their order.
- A batch may start at the moment of the latest scan that's already merged, but no earlier.
- A scan is refused if its pose or angles aren't finite, or its laser's limits leave nothing to measure.
- A scan is refused if it's over 2^32 cells from the origin along an axis, or its `max_range` is over
  the limit in README.md, since the arithmetic would no longer be exact.
- A beam's ends are rounded to 1/256 of a cell. A position on a border is in the cell that starts there.
- A beam crosses every cell that its line passes through, starting with the laser's own. At an exact
  corner it steps along x first.
- The cell that echoed is only raised. The last cell of any beam with no echo is lowered.
- A gap ends at an echo, an ignored reading or an end of its scan, and never wraps around. A beam
  that's filled in keeps its angle and its place in the order.

### Maps
- The map for a chosen moment that the scans haven't reached yet is the latest map.
- `each_known` goes a tile at a time, in the order that beams first reached the tiles.
- Maps of the same scans and settings are equal by `==`.

### Checks and stays
- Checks fall on the multiples of `check_every` since 1970, and include scans from that very moment.
- Every check judges every cell, whether or not a beam has reached it since the last one.
- The last check leaves no trace once more scans are merged, unless a regular one falls there. It's
  dated at the latest merged scan even if that has no readings.
- Only the changes that are dated in a window count in its places' numbers of changes.
- A lane's occupied cells are counted after each whole check, and a cell with no finding isn't one.
- A cell that no beam reached counts toward the default of half of a lane's cells, and one that's
  given twice counts toward it once.
- With no cells there are no stays, but a `min_occupied` below 1 still panics.
