# Reviews

## 2027-01-09, after "Fill in lost echoes"

No bug was found.

### What was tried
- README.md's example, from a new project that added the package. It prints what README.md says.
- 9,400 generated trials against a one-by-one model written for this review, in optimized builds
  with and without AVX-512, on one thread and on several. They compared maps, the order of tiles,
  bounds, changes, dates, places, windows, stays and time blocked, both in one batch and in many. They
  had every clearance and longest gap, extreme scorings and cell sizes, ties, scans a microsecond from
  a check or a chosen moment, gaps at the limit and beside ignored readings, scans of over 2,048
  readings, beams of nearly 20,000 cells, and lasers nearly 2^32 cells out. Nothing differed.
- The hour's trial with a longest gap of 0 and of 4. Both match the ticket's case 8, and with 4 the
  12 places are the door and the 11 pallets.
- Five minutes of that trial, which merge in 0.15 s, with one thing changed at a time: batch size,
  interval of checks, chosen moments, scoring, cell size, position and range. A scan at a time took
  3 s. A `max_range` of 1 km took 35 s, since each lost echo then clears a kilometer. The rest took
  under 3 s, as did one scan of 20 million readings, and two million scans of one.

### For the owner to decide
Each follows a ticket or a stated limit, but could hurt a user. The worst is first.

1. **A fire lane with a pallet in it is reported as never blocked, by default.** In the hour's trial,
   a pallet stands for 28 minutes at x = 9 to 10.2 m, y = 2.65 to 3.45 m. For the 384 cells under it,
   `stays` is empty and `time_blocked` is 0 s, and the same goes for a lane of 1,216 cells around it.
   Beams only hit its faces, so at 08:07 just 53 of the 384 are occupied, and the default needs half.
   With a `min_occupied` of 1 or 20 there are 7 stays, of 28 minutes. The 315 cells that are still
   free from before it came also make its inside look like open floor. README.md warns of neither.
   Should it, or should a lane have another default?
2. **A lane that touches a rack has the opposite fault.** Widen that lane to y = 3.62 m, which takes
   in the rack's face. With 1 or 20 needed, it has one stay of 59 minutes. README.md gives this limit.
3. **A filled-in beam still clears the dark thing itself.** With cells of 1 m, a clearance of 0 and a
   longest gap of 4, hit (3, 0) five times at 1:00. At 2:00, take 40 scans of 3, none and 3, a quarter
   turn apart, with the lost one along x. (3, 0) scores -40, and became free at 2:00. So a patch that
   always loses its echo can become a hole in its wall. This bears on the open question in NOTES.md:
   leaving the last cell alone would keep the wall, and would still mark no obstacle.
4. **One scan dated far ahead is taken without warning.** A batch with a scan from 2058 is merged, and
   the next real batch is refused, with no way back. Even an empty one stretches every open stay: a
   cell that was last seen at 08:00 was then blocked for all 24 hours of the window after it.
   README.md gives the refusals, but not that.
5. **Time does grow with checks that find nothing new, if there are scans between them.** 15,000
   identical scans a second apart take 0.22 s with a check every hour, and 1.3 s with one every
   second. It stops growing at one check for each scan. Rule 13 in NOTES.md has no such exception.

### What's called proved
Two slips were made in a copy, and every claim was still proved, though tests caught both. One traced
beams at their unfilled lengths, and the other gave places in the wrong order and with wrong bounds.
README.md didn't list either job as only tested.

## 2027-01-09, a second review of the same code

No bug was found. This one tried long trials, other kinds of caller, and answers whose truth is known.
It didn't check what's called proved.

### What was tried
- The warehouse of bench/trial.stet for 72 hours, which is 14 billion readings, with the defaults, a
  longest gap of 4 and a clearance of 0. Each merged in under two minutes. With the defaults, a place's
  dated changes took at most 10 ms. A window around everything gave the same places as no window.
- 8,000 generated trials against tests/plain.stet, half with AVX-512 and half without. They had cells
  from 1e-40 to 1e30 m, steps of 0, a whole turn and 1e300, ranges that grow by a third from each
  reading to the next, lasers 2^12, 2^23 and 2^24 cells apart, and repeated moments. No map differed.
- From a new project, both built and released: mappers in `tasks.map`, `cores.map`, `parallel.map` and
  `tasks.isolated`, and past a deadline. Eight copies of one mapper went on at once, and others were
  stopped partway through `add`. The answers agreed, and the original and a map of it were unharmed.
- Checks from every 7 microseconds to the longest Duration, dates 15,000 years from 1970, and cells at
  the ends of Int. Nothing panicked.
- A floor of a square kilometer, then a scan at a time. Poses rounded to F32, a different angle step
  in each scan, and `stays` and `dated_changes` for all 7.7 million known cells. None took over 8 s.
  An hour with a chosen moment every second took 2.4 GB, which is in line with README.md.
- The demo, and both of README.md's longer benchmarks, whose times and memory are as it says.

### For the owner to decide
Each follows a ticket, but could hurt a user. The worst is first. All use the default settings, and the
cells of the places from `changing_places(4)`, as README.md's example passes a place's cells.

1. **A pallet that isn't put back in the very same spot is reported as never there.** In
   bench/site.stet, move each pallet by 0, 10 and 20 cm on its visits in turn, along x and away from its
   rack, and run four hours. Each stands for about 120 minutes, and is found as a place with 20 to 40
   changes. Yet for all 11, `stays(place.cells)` is empty and `time_blocked` is 0 s, also with a longest
   gap of 4. The place has the outlines of all three spots, so half of it is never occupied at once.
   With moves of 0, 5 and 10 cm and that gap, they get 0 to 32 minutes. With a `min_occupied` of 20,
   all of these get 115 to 125. So the last review's first item isn't just about lanes, and the trial
   hides it by putting pallets back exactly. Should the default change, or README.md warn of it?
2. **The longer the trial, the less the default counts as blocked.** Noise keeps adding cells to a
   place's edge, which raises the half that's needed. In 72 hours of the trial as it is, the door grows
   from 150 cells to 228. It's shut for 2,160 minutes, and the default gives 1,717. The pallet at
   x = 9 m comes 540 times, and has 468 stays. With 20 needed, they're 2,160 and 540.
   Figures for the past move too: the pallet at x = 65 m was blocked for 18 minutes of the first hour
   when asked then, and for 12 when asked three days later with its place's new cells.
3. **With no gaps filled in, parts of racks have no obstacle on the map.** After the hour's trial, take
   a point every 5 cm along each rack's lower face, from x = 45 to 75 m. At 1,072 of those 6,600, no cell
   is occupied from 15 cm in front of the face to 15 cm behind, and at 12 all are free. With a longest
   gap of 4 there are none of either. False places also add up: 56 are reported after 72 hours, where 12
   things moved, and still just 12 with 4. README.md warns of lost echoes, but its example leaves them.
