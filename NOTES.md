# Notes

## Open questions about the spec
None.

## Rules that must always hold
1. A turbine never slows one upwind of it.
2. A turbine that's stopped or down makes neither power nor wake, so the rest run as if it weren't
   there. What one that's down is already losing is no part of any cost or total.
3. The figures match those of a plain version, within tolerance. README.md gives the only three
   exceptions.
4. Every kilowatt-hour that a turbine loses is put down to the turbines that shade it, once.
5. The service plan includes every requested turbine exactly once, and no other. It never needs more
   crews in a shift than that shift has.
6. No turbine is ever planned or ranked in a shift that's too windy for it, or outside its dates.
7. A plan is refused only if no plan can keep the crews and the limits.
8. A plan for up to 12 is the cheapest, and no single move or swap improves a larger one, within
   0.1 kWh and each stop's rounding. That counts the whole cluster.
9. A tie goes to the earlier shift, so no turbine waits when moving it alone to an idle crew in an
   earlier open shift would cost no more. A tie's margin is at most 0.1 kWh, even where a shift that
   lasts days rounds by more.
   - `rank` takes the earliest open shift that's within 0.1 kWh of the cheapest.
   - Of the plans for up to 12 that are within 0.1 kWh of the cheapest, the one that's taken leaves
     the fewest turbines to the last shift, and so on backward. A turbine then still comes forward
     for a rise that could be rounding: a millionth of the most that any turbine could make in a
     shift.
   - In a larger plan, each move to an earlier shift may add 0.1 kWh. Where such moves would add up
     to a real rise, that margin is narrowed until they don't.
10. The same input always gives the same plan, on any number of cores.
11. No row of data in a file, and no option's value, is silently dropped.
12. Rows with another shift between them are never counted as one shift.
13. The warning of a coarse rose changes no figure and no exit code.

## Other rules that a user would notice
### The model
- Power and thrust are interpolated in straight lines. Above a table's last speed, as below its
  first, a turbine makes no power and no wake.
- A thrust coefficient above 1 counts as 1. Wakes that add up to more than the wind leave it still.
- A wake that takes less than about a ten-millionth of the wind may be lost in rounding, and then
  doesn't stall a turbine that's at its table's first speed.
- Directions that round to the same four-millionth of a degree count as one.
- The free wind is the same at every hub height. Heights only decide how far wakes overlap, so they
  may be measured from any level, even one above the hubs.
- In each wind, a turbine's loss is shared among those that shade it by their squared deficits.
- A loss or a cost can be negative, as when a wake shelters a turbine from a storm. `shading` orders
  pairs by the size of the effect, and lists 20 unless `--top` says otherwise.

### Service
- A turbine is stopped for the whole of its shift, and shifts don't overlap.
- A job's dates go by the forecast's order, and may name a shift that has no crew.
- `--jobs`, `--max-wind` and `--down` come after `rank` or `plan`. Either of the first two brings
  the message about what to drop, even if its limits close no shift.
- `--down` requests no service, so a turbine that's down counts toward a plan's 12 only if it's
  requested too. Nothing hurries its service then, except that ties go early.

### Input that's refused
- A request for a turbine that isn't in the turbines file.
- Turbines whose rotors could collide, even if one is down.
- A number that no real farm could have, such as a wind over 1,000 m/s. The message gives the range.
- A forecast with no crew at all, or a jobs file with no rows, even beside names on the command
  line.
- A shift whose rows disagree on its crews. A blank row doesn't end a shift.
- A shift's name that comes back, at the first such row, even if the shift between has no crew.
  That's the message even if the row's crews differ too.
- A lone CR or LF in a cell, since either is a line break.
