# Reviews

## 2027-01-09, at 11c8415
### What was tried
- About 26,000 random cases against a separate model in double precision: `losses`, `shading`,
  `rank` and `plan`, with mixed tables, dense and distant farms, ties, `--jobs`, `--max-wind`,
  `--spread` and `--down`. Plans for up to 12 were compared with every plan, larger ones with every
  move and swap, and refusals with a matching. All agreed, but for 10 at a table's first or last
  speed, where README.md says that they can differ.
- `losses` for 10,000 turbines, and a plan with 90 stops in a shift, against that model. Both
  agreed.
- About 5,900 plans for 13 against the cheapest of all, and times for up to 10,000 turbines and
  3,650 shifts. Those found the two bugs.
- Odd names and numbers, misspelled and repeated columns, stray quotes, files that are cut short,
  doubled, linked or piped, and a full disk. Each was read rightly or refused.

### Bug 1: a plan for 13 can cost far more than "several percent" over the cheapest
Use example/curves.csv and a row of 13 turbines from west to east, 320 m apart, so that `Ti` has the
row `Ti,320*i,0,70,80,2MW`. The forecast is:

    shift,crews,hours,direction_deg,speed_mps
    Mon,7,8,270,8
    Tue,7,8,270,9

- **Right answer:** `plan forecast.csv T1 ... T13` should cost 783 kWh, or by README.md several
  percent more. That's the odd turbines on Mon and the even ones on Tue. The program prints 783
  itself when a jobs file fixes those dates.
- **What it did:** it stops T2, T4, T6, T8, T9, T11 and T13 on Mon, for 2,015 kWh in all. That's
  157% more, with no warning.

A spread doesn't cure it. At 400 m apart, with Tue at 5 m/s and `--spread 15`, it prints 6,391 kWh,
where the even ones on Mon cost 5,297. That's 21% more.

These were small, close farms with nearly every turbine requested, and winds mostly along the rows.
Of 5,065 such plans, most with no spread, about 1 in 20 was over 10% off. Of 872 with `--spread 15`
and turbines 5 or 7 diameters apart, 11 were.

### Bug 2: planning neighbors in a large cluster takes minutes
Run `bench/load.py tmp/main rank-1000` to make the files, and then in tmp/load:

    ../main -c curves.csv -t 10k.csv --spread 15 plan forecast.csv \
      $(sed -n 2,151p 10k.csv | cut -d, -f1)

- **Right answer:** a plan in seconds. README.md times farms of this size, and an operator's own
  turbines are neighbors. Ranking the same 150 takes 2.4 s, and planning 150 scattered ones 13 s.
  Planning the same 150 with just the file's first 200 turbines takes 0.08 s, and that plan costs
  2,228,807 kWh among all 10,000.
- **What it did:** it took 265 s on four cores, for a plan that costs a little more, 2,231,130 kWh.
  It took 101 s without `--spread`, and 118 s for one farm's 100 turbines. With a jobs file that
  fixes each of the 150 to one shift, so that there's nothing to choose, it still took 50 s.

### For the owner to decide
- **A second `--jobs` silently replaces the first.** With the example's files and a second jobs file
  that has only B2, `plan forecast.csv --jobs jobs.csv --jobs second.csv` plans B2 alone and exits
  with 0. A1, A2 and B3 get no service. So too `--max-wind 3 --max-wind 20` allows 20. That's usual
  for options, but `--down` adds up, and so do a turbine's limits. Should a repeat be refused?
- **The repair of a turbine that's down gives way to any saving.** In the example farm, take one
  crew on Mon (8 hours, from 0°, 10 m/s) and one on Tue (10.1 m/s). `plan A1 A4 --down A1` leaves A1
  to Tue, since what it would make once repaired isn't counted. This is the open question in
  NOTES.md.
- **One that's down and requested counts toward the 12,** and so can bring on bug 1. With bug 1's
  files and a turbine X 5 km to the north, `plan T1 ... T12 --down X` costs -941 kWh. Requesting X
  too makes it -480, though X costs nothing and there's a crew to spare.

## 2027-01-09, at ba7c47b
The code is as it was in the review above, so its two bugs stand. This one looked elsewhere.

### What was tried
- About 12,000 clusters of up to 900 turbines against a new model in double precision, for `losses`
  and `shading`: hills, mixed rotors, tables that taper in a storm or are padded with zeros, up to
  300 speeds in a direction, and `--top` up to 5,000. In 71, a figure was over 0.5 MWh off. The
  winds that were looked into were at a table's first or last speed, or ones in which rounding is
  magnified down a row. README.md allows both, but see the last point below.
- About 40,000 runs each of `rank` and `plan` against that model, for up to 25 neighbors among 700,
  with up to a third down, in light winds, at rated power and in storms. Every plan's costs agreed
  within 2 kWh, none could be bettered by a move or a swap, and those for up to 7 were the cheapest.
  Two costs in `rank` were further off: one by 2.1 in 200,788 kWh, and one by 4 kWh at a table's
  first speed, where the wake took under a ten-millionth of the wind.
- About 83,000 sets of files at the ends of the allowed ranges, through all four commands. None
  panicked, hung or was refused. A loss can print as `-Infinity%`, but that was only seen with
  numbers that no real farm has, such as a frequency of 1e-320.
- Times for a year's forecast with 1,000 jobs, hourly winds with unrounded directions, rotors that
  nearly touch, `--top 1000000` among 10,000, and plans for 12. Only the last took over 13 s.
- All four commands under valgrind, which hides AVX-512. They printed the same.
- Odd cells and line ends in a jobs file, names that look like commands or options, a refusal that
  lists 1,000 names, and a closed or full standard error beside the rose's warning.

### Bug 3: a plan for 12 neighbors in a large cluster takes 16 times as long as with a 13th
Run `bench/load.py tmp/main rank-1000` to make the files, and then in tmp/load, with bash:

    ../main -c curves.csv -t 10k.csv --spread 30 plan forecast.csv F0T{0..11}

- **Right answer:** a plan in seconds. It's one row and a bit of one farm, in a cluster of a size
  that README.md times. Ranking the same 12 takes 2.2 s. Adding `F99T99 --down F99T99`, a 13th job
  that costs nothing, gives a plan with the same total, 11,960 kWh, in 5 s.
- **What it did:** it took 82 s on four cores, or 5.4 minutes of processor time. With `--spread 15`
  it took 42 s, and 115 s for a forecast of 90 such shifts, where 13 neighbors took 5.4 s. With a
  jobs file that fixes each `F0Ti` to shift `Si`, so that there's nothing to choose, it still took
  81 s at `--spread 30`.

It's like bug 2, but that's for more than 12, so check a cure for either on both. One farm of 1,000
is fine, at 0.4 s.

### For the owner to decide
- **`--down` with two names services the second.** With the example's files,
  `plan forecast.csv A1 --down A3 B1` takes B1 as running, gives it Sat's crew, and exits with 0.
  The ticket does say one name, but the slip is easy, and only B1's place in the table shows it.
  Should a name straight after `--down NAME` be refused?
- **Ditto marks in a column of notes drop a job.** With the example's files and this jobs file,
  `plan` services A1, A2 and A4 but not A3, and exits with 0. As CSV it's right, since the two marks
  quote all that's between them, and a spreadsheet would have escaped them. Should a cell that runs
  over several lines be refused?

      turbine,max_wind_mps,earliest,latest,note
      A1,,,,gearbox
      A2,,,,"
      A3,,,,"
      A4,,,,

- **An ordinary table can count as steep.** README.md's example of that exception has a thrust that
  rises to 0.82 in 0.1 m/s. A rise over 1 m/s will do too, in a very close row. Put `2MW,3,0,0` at
  the top of the example's table, and take T0 to T39, with the rows `Ti,240*i,0,70,80,2MW`. With
  `--expansion 0.04` and a rose of just `270,8.6,1`, T37 loses 7,191.3 MWh, where double precision
  gives 7,046.0. That's 17 kW. At 320 m apart, or with 20 turbines, none was over 0.2 kW off.
