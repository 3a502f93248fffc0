// The turbines that stand near those to be serviced. Far ones change what each stop costs, but
// hardly how stops affect each other, so nearly the best plan can be found without them.
import ./farm { Farm, Turbine }

// In diameters of the turbine that's to be serviced.
const near_diameters = 40.0

// A vicinity saves time only if the whole farm is at least this many times as large.
const least_ratio = 3

// Returns a farm that begins with these turbines, and then has those near them. Returns none if
// that would be too much of the whole.
pub fn around(farm: Farm, turbines: [Size]) -> Farm? {
  var near = turbines.map(turbine => farm.turbines[turbine])
  requested = Set.of(turbines)
  for index, turbine in farm.turbines {
    if near.size * least_ratio > farm.turbines.size { return none }
    if not requested.has(index) and near[..turbines.size].any(own => is_near(own, turbine)) {
      near.push(turbine)
    }
  }

  Farm { turbines: near, curves: farm.curves, expansion: farm.expansion }
}

fn is_near(own: Turbine, other: Turbine) -> Bool {
  (east, north, limit) = (other.x - own.x, other.y - own.y, near_diameters * own.diameter)
  east * east + north * north <= limit * limit
}
