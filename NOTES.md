# Notes

## Open questions about the spec
- **What is a place that "kept changing"?** The map is checked at a regular interval, a minute by
  default. A cell changes when a check finds it occupied and it was last found free, or the other
  way round. Someone who walks past between two checks therefore isn't counted.
- **Does a beam with no echo clear the cells in its way?** Yes, as far as the laser's maximum range.
  A dark or shiny surface that returns nothing can therefore be mapped as free.
- **Does the map for a moment include a scan taken at exactly that moment?** Yes.

## Rules that must always hold
1. Every cell has the score that it would get from applying the beams one by one in time order,
   at any thread count and however the scans are split into batches.
2. A cell that no beam reached stays unknown, and a cell that a beam reached is never unknown again.
3. A beam that returned no echo never marks an obstacle, or raises any score.
4. A score never leaves its bounds.
5. The map for a moment has every scan up to that moment, and nothing from after it.
6. A place is reported as changing only if it really went between free and occupied that often.
7. A batch that's refused changes nothing.
