# Notes

## Open questions about the spec
- **Which wake model?** The spec says only "a widening cone of slower air". This is Jensen's model,
  with partly covered rotors weighted by area, and wakes combined as a root sum of squares.
- **How long does a service take?** Here it takes one crew for one whole shift of the forecast, and
  the turbine is stopped for all of that shift. Until then it runs as usual.
- **What if the crews can't do it all?** Then there is no plan, and the command fails. It never
  drops a turbine to make a plan fit.
- **Do the frequencies cover the whole year?** They're taken to, and are scaled to 8,760 hours. A
  wind rose that leaves out its calms will overstate the year's energy.

## Rules that must always hold
1. A turbine never slows one upwind of it.
2. A stopped turbine makes neither power nor wake.
3. The figures match those of a plain version, within tolerance.
4. Every kilowatt-hour that a turbine loses is put down to the turbines that shade it, once.
5. The service plan includes every requested turbine exactly once, and no other.
6. The service plan never needs more crews in a shift than that shift has.
7. A plan is refused only if the crews can't do all the work.
