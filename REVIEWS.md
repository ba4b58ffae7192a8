# Reviews

## 2027-01-09, after "Fill in lost echoes"

No bug was found.

### What was tried
- README.md's example, from a new project that added the package. It prints what README.md says.
- 9,400 generated trials against a one-by-one model written for this review, in optimized builds
  with and without AVX-512, on one thread and on several. They compared maps, the order of tiles,
  bounds, changes, dates, places, windows, stays and time blocked, both in one batch and in many. They
  had every clearance and longest gap, extreme scorings and cell sizes, ties, scans a microsecond from
  a check or a chosen moment, gaps at the limit and beside ignored readings, scans of over 2,048
  readings, beams of nearly 20,000 cells, and lasers nearly 2^32 cells out. Nothing differed.
- The hour's trial with a longest gap of 0 and of 4. Both match the ticket's case 8, and with 4 the
  12 places are the door and the 11 pallets.
- Five minutes of that trial, which merge in 0.15 s, with one thing changed at a time: batch size,
  interval of checks, chosen moments, scoring, cell size, position and range. A scan at a time took
  3 s. A `max_range` of 1 km took 35 s, since each lost echo then clears a kilometer. The rest took
  under 3 s, as did one scan of 20 million readings, and two million scans of one.

### For the owner to decide
Each follows a ticket or a stated limit, but could hurt a user. The worst is first.

1. **A fire lane with a pallet in it is reported as never blocked, by default.** In the hour's trial,
   a pallet stands for 28 minutes at x = 9 to 10.2 m, y = 2.65 to 3.45 m. For the 384 cells under it,
   `stays` is empty and `time_blocked` is 0 s, and the same goes for a lane of 1,216 cells around it.
   Beams only hit its faces, so at 08:07 just 53 of the 384 are occupied, and the default needs half.
   With a `min_occupied` of 1 or 20 there are 7 stays, of 28 minutes. The 315 cells that are still
   free from before it came also make its inside look like open floor. README.md warns of neither.
   Should it, or should a lane have another default?
2. **A lane that touches a rack has the opposite fault.** Widen that lane to y = 3.62 m, which takes
   in the rack's face. With 1 or 20 needed, it has one stay of 59 minutes. README.md gives this limit.
3. **A filled-in beam still clears the dark thing itself.** With cells of 1 m, a clearance of 0 and a
   longest gap of 4, hit (3, 0) five times at 1:00. At 2:00, take 40 scans of 3, none and 3, a quarter
   turn apart, with the lost one along x. (3, 0) scores -40, and became free at 2:00. So a patch that
   always loses its echo can become a hole in its wall. This bears on the open question in NOTES.md:
   leaving the last cell alone would keep the wall, and would still mark no obstacle.
4. **One scan dated far ahead is taken without warning.** A batch with a scan from 2058 is merged, and
   the next real batch is refused, with no way back. Even an empty one stretches every open stay: a
   cell that was last seen at 08:00 was then blocked for all 24 hours of the window after it.
   README.md gives the refusals, but not that.
5. **Time does grow with checks that find nothing new, if there are scans between them.** 15,000
   identical scans a second apart take 0.22 s with a check every hour, and 1.3 s with one every
   second. It stops growing at one check for each scan. Rule 13 in NOTES.md has no such exception.

### What's called proved
Two slips were made in a copy, and every claim was still proved, though tests caught both. One traced
beams at their unfilled lengths, and the other gave places in the wrong order and with wrong bounds.
README.md didn't list either job as only tested.
