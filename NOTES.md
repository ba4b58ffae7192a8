# Notes

## Rules that must always hold
1. Every cell has the score that it would get from applying the beams one by one in time order,
   at any thread count and however the scans are split into batches.
2. A cell that no beam reached stays unknown, and a cell that a beam reached is never unknown again.
3. A beam that returned no echo never marks an obstacle, or raises any score, even if it's filled in.
4. A score never leaves its bounds.
5. The map for a moment has every scan up to that moment, and nothing from after it.
6. A place is reported as changing only if each of its cells really went between free and occupied
   that often.
7. A batch that's refused changes nothing.
8. Every cell's count of changes is the one that the checks below give with the beams applied one
   by one in time order, at any thread count, in any batches, and wherever on the floor it is.
9. The clearance never changes a score or a map.
10. A cell's list has exactly as many changes as its count, going between free and occupied at
    rising dates.
11. Dated changes, places in a window, stays and times blocked are those that the beams give one by
    one in time order, at any thread count and in any batches.
12. The past is fixed. Once a scan from after a regular check has been merged, no later batch adds,
    removes or moves a change, or a stay's start or end, dated at or before that check.
13. Memory doesn't grow with checks that find nothing new, and time doesn't grow with checks that
    have no scan since the one before.
14. A beam that's filled in goes no farther than the nearer echo beside its gap, wherever in a scan
    the gap falls, at any thread count and in any batches.
15. With no number given, cells are blocked whenever ten of them were last found occupied, however
    many others are given with them.

## Other rules
- Scans from the same moment are applied in the order given, and a scan's readings in their order.
- A batch may start at the moment of the latest scan that's already merged, but no earlier.
- A beam's ends are rounded to 1/256 of a cell. A position on a border is in the cell that starts there.
- A beam crosses every cell that its line passes through, starting with the laser's own. At an exact
  corner it steps along x first.
- The cell that echoed is only raised. The last cell of a beam with no echo is lowered, whether or
  not it's filled in.
- A gap is a whole run of readings with no echo. It ends at an echo, an ignored reading or an end of
  its scan, and never wraps around or goes on into another scan.
- A gap of up to `longest_gap` readings is filled in with the shorter range of the echoes right
  beside it, or with the only one. Each beam keeps its angle and its place in the order. A longer gap,
  or one with no echo beside it, is left whole.
- A scan is refused if its pose or angles aren't finite, or its laser's limits leave nothing to measure.
- A scan is refused if it's over 2^32 cells from the origin along an axis, or its `max_range` is over
  20,000 cells (1 km by default), since the arithmetic would no longer be exact.
- Checks for changes fall on the multiples of `check_every` since 1970, and include scans from that
  very moment. The latest map counts as one last check, which leaves no trace once more scans are
  merged, unless a regular one falls there.
- Every check judges every cell, whether or not a beam has reached it since the last one.
- A check finds a cell occupied whatever is around it. It finds one free only if every cell within
  `clearance` of it along both axes is free at that check, itself included.
- Any other cell is passed over, and keeps its last finding and its count. A cell changes when it's
  found free after occupied, or the other way round, so its first finding isn't a change.
- A finding is dated at the regular check that made it. The last check is dated at the latest merged
  scan, even one with no readings.
- A window holds the dates after its start, up to and including its end. Only the changes dated in
  it count toward its places' minimum, and in their numbers of changes.
- Some cells are blocked while enough of them have occupied as their last finding, counted after
  each whole check. First findings count here, and a cell with no finding isn't occupied.
- A cell that's given twice counts once, also toward the default of half of the cells, rounded up,
  but never more than 10. A cell that no beam reached counts toward that half too. With no cells
  there are no stays.
- A stay starts at the check that blocks the cells, and ends at the next that doesn't. One with no
  end counts as time blocked up to the latest merged scan.
- A number of cells below 1 panics, even with no cells. So does making a window that ends before it
  starts.
- The map for a chosen moment that the scans haven't reached yet is the latest map.
- `each_known` goes a tile at a time, in the order that beams first reached the tiles.
- Maps of the same scans and settings are equal by `==`, however the scans were split into batches.
