// Allows for turbines that are down for the whole forecast.
import ./curve { Curve }
import ./farm { Farm, Turbine }

// Returns the farm to rank and plan in, which numbers its turbines anew. One that's down is taken
// out, unless its service is requested. Then it stays as a bare tower, whose table has no rows, so
// that it still gets a shift and a crew but stopping it changes nothing.
pub fn leave_out(take farm: Farm, down: [Text], requested: [Text]) -> Farm {
  claim if down.is_empty() { identical(result, old farm) }
  claim identical(result.expansion, old farm.expansion)
  claim every model, curve in old farm.curves { identical(result.curves[model], curve) }

  // Unless one that's down is requested, the turbines are just the others, in their order.
  claim if down.all(name => not requested.has(name)) {
    identical(result.turbines, (old farm.turbines).filter(turbine => not down.has(turbine.name)))
  }

  // In any case each of the others is there as it was.
  claim every turbine in old farm.turbines {
    if not down.has(turbine.name) { result.turbines.any(kept => identical(kept, turbine)) }
  }

  // None of them, and none that's requested, is lost, repeated or made up.
  claim every name: Text {
    if requested.has(name) or not down.has(name) {
      result.turbines.count(turbine => turbine.name == name)
        == (old farm.turbines).count(turbine => turbine.name == name)
    }
  }

  // Any that's down and still there is a bare tower.
  claim every turbine in result.turbines {
    if down.has(turbine.name) { result.curves[turbine.model].points.is_empty() }
  }

  if down.is_empty() { return farm }

  kept = farm.turbines.filter(turbine => not down.has(turbine.name) or requested.has(turbine.name))
  turbines = kept.map(turbine => Turbine {
    ..turbine,
    model: if down.has(turbine.name) { farm.curves.size } else { turbine.model },
  })

  Farm { turbines, curves: farm.curves + [Curve.new()], expansion: farm.expansion }
}
