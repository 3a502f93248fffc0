# Reviews

## 2027-01-09, at 11c8415
### What was tried
- About 26,000 random cases against a separate model in double precision: `losses`, `shading`,
  `rank` and `plan`, with mixed tables, dense and distant farms, ties, `--jobs`, `--max-wind`,
  `--spread` and `--down`. Plans for up to 12 were compared with every plan, larger ones with every
  move and swap, and refusals with a matching. All agreed, but for 10 at a table's first or last
  speed, where README.md says that they can differ.
- `losses` for 10,000 turbines, and a plan with 90 stops in a shift, against that model. Both
  agreed.
- About 5,900 plans for 13 against the cheapest of all, and times for up to 10,000 turbines and
  3,650 shifts. Those found the two bugs.
- Odd names and numbers, misspelled and repeated columns, stray quotes, files that are cut short,
  doubled, linked or piped, and a full disk. Each was read rightly or refused.

### Bug 1: a plan for 13 can cost far more than "several percent" over the cheapest
Use example/curves.csv and a row of 13 turbines from west to east, 320 m apart, so that `Ti` has the
row `Ti,320*i,0,70,80,2MW`. The forecast is:

    shift,crews,hours,direction_deg,speed_mps
    Mon,7,8,270,8
    Tue,7,8,270,9

- **Right answer:** `plan forecast.csv T1 ... T13` should cost 783 kWh, or by README.md several
  percent more. That's the odd turbines on Mon and the even ones on Tue. The program prints 783
  itself when a jobs file fixes those dates.
- **What it did:** it stops T2, T4, T6, T8, T9, T11 and T13 on Mon, for 2,015 kWh in all. That's
  157% more, with no warning.

A spread doesn't cure it. At 400 m apart, with Tue at 5 m/s and `--spread 15`, it prints 6,391 kWh,
where the even ones on Mon cost 5,297. That's 21% more.

These were small, close farms with nearly every turbine requested, and winds mostly along the rows.
Of 5,065 such plans, most with no spread, about 1 in 20 was over 10% off. Of 872 with `--spread 15`
and turbines 5 or 7 diameters apart, 11 were.

### Bug 2: planning neighbors in a large cluster takes minutes
Run `bench/load.py tmp/main rank-1000` to make the files, and then in tmp/load:

    ../main -c curves.csv -t 10k.csv --spread 15 plan forecast.csv \
      $(sed -n 2,151p 10k.csv | cut -d, -f1)

- **Right answer:** a plan in seconds. README.md times farms of this size, and an operator's own
  turbines are neighbors. Ranking the same 150 takes 2.4 s, and planning 150 scattered ones 13 s.
  Planning the same 150 with just the file's first 200 turbines takes 0.08 s, and that plan costs
  2,228,807 kWh among all 10,000.
- **What it did:** it took 265 s on four cores, for a plan that costs a little more, 2,231,130 kWh.
  It took 101 s without `--spread`, and 118 s for one farm's 100 turbines. With a jobs file that
  fixes each of the 150 to one shift, so that there's nothing to choose, it still took 50 s.

### For the owner to decide
- **A second `--jobs` silently replaces the first.** With the example's files and a second jobs file
  that has only B2, `plan forecast.csv --jobs jobs.csv --jobs second.csv` plans B2 alone and exits
  with 0. A1, A2 and B3 get no service. So too `--max-wind 3 --max-wind 20` allows 20. That's usual
  for options, but `--down` adds up, and so do a turbine's limits. Should a repeat be refused?
- **The repair of a turbine that's down gives way to any saving.** In the example farm, take one
  crew on Mon (8 hours, from 0°, 10 m/s) and one on Tue (10.1 m/s). `plan A1 A4 --down A1` leaves A1
  to Tue, since what it would make once repaired isn't counted. This is the open question in
  NOTES.md.
- **One that's down and requested counts toward the 12,** and so can bring on bug 1. With bug 1's
  files and a turbine X 5 km to the north, `plan T1 ... T12 --down X` costs -941 kWh. Requesting X
  too makes it -480, though X costs nothing and there's a crew to spare.
