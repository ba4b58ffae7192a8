# Notes

## Open questions about the spec
- **Should a wall that flickers count as a place that kept changing?** Today it does once lost
  echoes have cleared the cells behind it. In the hour of bench/trial.stet, 3,601 of the 3,613
  places never moved. These are the choices, with the places that each gives there. All of them
  find the 12 real ones.
  - Callers pass lost echoes as NaN, as README.md advises: 30, or 975 after eight hours. The real
    ones are by far the largest.
  - A check only finds a cell free if all within two cells of it are free too: 16, or 25 after eight
    hours. This is the better answer, but it changes the counts, hides changes within two cells of a
    wall, and makes a tile's check depend on its neighbors.
- **What is a place that "kept changing"?** The map is checked at a regular interval, a minute by
  default. A cell changes when a check finds it occupied and it was last found free, or the other
  way round. Someone who walks past between two checks therefore isn't counted. The faces of
  walls flicker under grazing beams, so a cell is only reported if all eight of its neighbors have
  been found free. That also leaves out a real change within one cell of a wall, such as a shutter
  that comes down flat against it.
- **Does a beam with no echo clear the cells in its way?** Yes, as far as the laser's maximum range.
  A dark or shiny surface that returns nothing can therefore be mapped as free, so a free cell
  isn't always safe to drive through.
- **What if a robot's clock is wrong?** One scan that's dated years ahead is merged, and every later
  batch is then refused as too early, for good. The alternative is a setting for the longest gap.
- **Can a moment be chosen after its scans were merged?** No. Days of scans needn't fit in memory,
  so none are kept, and the moments are given first.
- **Does the map for a moment include a scan taken at exactly that moment?** Yes.

## Rules that must always hold
1. Every cell has the score that it would get from applying the beams one by one in time order,
   at any thread count and however the scans are split into batches.
2. A cell that no beam reached stays unknown, and a cell that a beam reached is never unknown again.
3. A beam that returned no echo never marks an obstacle, or raises any score.
4. A score never leaves its bounds.
5. The map for a moment has every scan up to that moment, and nothing from after it.
6. A place is reported as changing only if it really went between free and occupied that often.
7. A batch that's refused changes nothing.

## Other rules
- Scans from the same moment are applied in the order given, and a scan's readings in their order.
- A batch may start at the moment of the latest scan that's already merged, but no earlier.
- A beam's ends are rounded to 1/256 of a cell. A position on a border is in the cell that starts there.
- A beam crosses every cell that its line passes through, starting with the laser's own. At an exact
  corner it steps along x first.
- The cell that echoed is only raised. The last cell of a beam with no echo is lowered.
- A scan is refused if its pose or angles aren't finite, or its laser's limits leave nothing to measure.
- A scan is refused if it's over 2^32 cells from the origin along an axis, or its `max_range` is over
  20,000 cells (1 km by default), since the arithmetic would no longer be exact.
- Checks for changes fall on the multiples of `check_every` since 1970, and include scans from that
  very moment. The latest map counts as one last check.
- A check that finds a cell uncertain is passed over, and a cell's first finding isn't a change.
- The map for a chosen moment that the scans haven't reached yet is the latest map.
- `each_known` goes a tile at a time, in the order that beams first reached the tiles.
- Maps of the same scans and settings are equal by `==`, however the scans were split into batches.
