# Notes

## Open questions about the spec
None.

## Rules that must always hold
1. A turbine never slows one upwind of it.
2. A stopped turbine makes neither power nor wake, so the rest run as if it weren't there.
3. The figures match those of a plain version, within tolerance. README.md gives the only three
   exceptions. The third is a wake that never widens, grazing a rotor tens of kilometers away.
4. Every kilowatt-hour that a turbine loses is put down to the turbines that shade it, once.
5. The service plan includes every requested turbine exactly once, and no other.
6. The service plan never needs more crews in a shift than that shift has.
7. A plan is refused only if no plan can keep the crews and the limits.
8. Rows with another shift between them are never counted as one shift.
9. No turbine waits for a later shift when moving it alone to an idle crew in an earlier open shift
   would cost no more. A tie's margin is at most 0.1 kWh, even where a shift that lasts days rounds
   by more.
10. The warning of a coarse rose changes no figure and no exit code.
11. No turbine is ever planned or ranked in a shift that's too windy for it, or outside its dates.
12. With turbines down, stopping any of the others costs what it would in a farm without those that
    are down. What those are already losing is no part of any cost or total.
13. No row of data in a file, and no option's value, is silently dropped.
14. A plan for up to 12 is the cheapest, and no single move or swap improves a larger one, within
    0.1 kWh and each stop's rounding. That counts the whole cluster.
15. The same input always gives the same plan, on any number of cores.

## Other rules that a user would notice
- A service takes one crew for one whole shift, and the turbine is stopped for just that shift. If
  the crews can't do it all, there's no plan.
- Frequencies are scaled to 8,760 hours, so a rose that leaves out its calms overstates the year.
- Power and thrust are interpolated in straight lines. Below a table's first speed and above its
  last, a turbine makes no power and no wake.
- In a free wind of exactly a table's first speed, a turbine runs unless a wake reaches it, however
  faint. A wake that takes less than about a ten-millionth of the wind may be lost in rounding.
- A thrust coefficient above 1 counts as 1. Wakes that add up to more than the wind leave it still.
- Directions that round to the same four-millionth of a degree count as one.
- The free wind is the same at every hub height. Heights only decide how far wakes overlap.
- In each wind, a turbine's loss is shared among those that shade it by their squared deficits.
- A loss or a cost can be negative, as when a wake shelters a turbine from a storm. `shading` orders
  pairs by the size of the effect, and lists 20 unless `--top` says otherwise.
- A turbine that's requested twice is serviced once. An unknown name is refused.
- A forecast with no crew at all is bad input, with limits or without.
- A job's dates go by the forecast's order, and may name a shift that has no crew.
- A jobs file with no rows is refused, even beside names on the command line.
- `--jobs`, `--max-wind` and `--down` come after `rank` or `plan`. Either of the first two brings
  the message about what to drop, even if its limits close no shift.
- A line break in a cell is a CR or an LF. A quote that's never closed is refused as just that.
- Nothing hurries the service of a turbine that's down, except that ties go early.
- `--down` requests no service. A turbine that's down still needs a valid row in the turbines file,
  and counts toward a plan's 12 only if it's requested.
- Among open shifts that cost the same, `rank` takes the earliest. A plan for up to 12 does too, by
  leaving as few turbines as it can to the last shift, and so on backward, with limits or
  without. A stop or a whole plan that's within 0.1 kWh of the cheapest counts as costing the same.
  Beyond that, a turbine still comes forward for a rise that could be rounding: a millionth of the
  most that any turbine could make in a shift, and at most 0.1 kWh.
- In a plan for more than 12, a move to an earlier shift that adds up to 0.1 kWh counts as adding
  none. Where such moves would add up to a real rise, that margin is narrowed until they don't.
- A shift's rows must agree on its crews, and a blank row doesn't end it. Shifts don't overlap.
- A name that comes back is refused at the first such row, even if the shift between has no crew.
  That's the message even if the row's crews differ too.
- Turbines whose rotors could collide are refused, as are numbers that no real farm could have, such
  as a wind over 1,000 m/s. The message gives the range. A hub height may be from any level, even
  one above it, since only the differences count.
