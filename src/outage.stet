// Allows for turbines that are down for the whole forecast.
import ./curve { Curve }
import ./farm { Farm, Turbine }

// Returns the farm to rank and plan in, which numbers its turbines anew. One that's down is taken
// out, unless its service is requested. Then it stays as a bare tower, whose table has no rows, so
// that it still gets a shift and a crew but stopping it changes nothing.
pub fn leave_out(farm: Farm, down: [Text], requested: [Text]) -> Farm {
  kept = farm.turbines.filter(turbine => not down.has(turbine.name) or requested.has(turbine.name))
  turbines = kept.map(turbine => Turbine {
    ..turbine,
    model: if down.has(turbine.name) { farm.curves.size } else { turbine.model },
  })

  Farm { turbines, curves: farm.curves + [Curve.new()], expansion: farm.expansion }
}
