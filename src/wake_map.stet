// Which wakes reach which rotors, for one wind direction. That doesn't depend on the wind's speed
// or on which turbines are stopped, so one map serves them all.
import masks
import ./farm { Farm }
import ./overlap
import ./row { Row, lanes, zeros }

// A wake where it meets a rotor. `weight` is the square of the share of its first deficit that the
// rotor feels, after the cone has widened and perhaps partly missed.
pub data Wake { source: u32, weight: F32 }

pub type WakeMap {
  pub readonly upwind_first: List<u32>,
  starts: List<Size>,  // The wakes on turbine t are from starts[t] up to starts[t + 1].
  wakes: List<Wake>,
}

// A rotor, in coordinates that are turned to the wind.
type Rotor { downwind: F64, across: F64, height: F64, radius: F32 }

// The rotors in order across the wind, with a list for each field so that they load as rows.
// Positions stay in F64 until they're subtracted, since an F32 is too coarse for a map grid.
type Columns {
  turbines: List<u32>,
  downwind: List<F64>,
  across: List<F64>,
  height: List<F64>,
  radius: List<F32>,
}

// `direction` is where the wind comes from, in degrees clockwise from north.
pub fn WakeMap.new(farm: Farm, direction: F64) -> WakeMap {
  (sine, cosine) = (direction.to_radians().sin(), direction.to_radians().cos())
  rotors = farm.turbines.map(turbine => Rotor {
    downwind: -turbine.x * sine - turbine.y * cosine,
    across: turbine.x * cosine - turbine.y * sine,
    height: turbine.hub_height,
    radius: F32(turbine.diameter / 2.0),
  })

  upwind_first = order_by(rotors.map(rotor => rotor.downwind))
  var map = WakeMap { upwind_first, starts: [0], wakes: [] }
  map.find_wakes(rotors, farm.expansion)
  map
}

pub inline fn WakeMap.wakes_on(self, turbine: Size) -> [Wake] {
  @wakes[@starts[turbine]..@starts[turbine + 1]]
}

// The map's wakes are numbered from 0, and those on one turbine are consecutive.
pub fn WakeMap.first_wake_on(self, turbine: Size) -> Size { @starts[turbine] }

pub fn WakeMap.wake_count(self) -> Size { @wakes.size }

// Cones are narrow, so a rotor can only be reached from a strip of the farm that runs upwind from
// it. That strip is one run of the columns, and usually a small part of them.
simd fn WakeMap.find_wakes(edit self, rotors: [Rotor], expansion: F64) {
  widest = rotors.max_by(rotor => rotor.radius) else return
  front = rotors[@upwind_first[0]].downwind
  columns = Columns.new(rotors)

  for target in rotors {
    reach = F64(target.radius + widest.radius) + expansion * (target.downwind - front)
    var at = columns.across.partition_point(across => across < target.across - reach)
    while at < rotors.size and columns.across[at] <= target.across + reach {
      weights = columns.weights_on(target, at, F32(expansion))
      var hits = u64(masks.bitmask_x16(k => weights[k] > 0.0))
      while hits != 0 {
        k = masks.first_set_bit(hits)
        @wakes.push(Wake { source: columns.turbines[at + k], weight: weights[k] })
        hits = masks.clear_first_set_bit(hits)
      }

      at += lanes
    }

    @starts.push(@wakes.size)
  }
}

fn Columns.new(rotors: [Rotor]) -> Columns {
  turbines = order_by(rotors.map(rotor => rotor.across))
  var sorted = turbines.map(turbine => rotors[turbine])

  // A row may run past the last rotor. What it finds there is downwind of all, so it shades none.
  sorted.grow_by(lanes, Rotor {
    downwind: F64.infinity(),
    across: F64.infinity(),
    height: 0.0,
    radius: 1.0,
  })

  Columns {
    turbines,
    downwind: sorted.map(rotor => rotor.downwind),
    across: sorted.map(rotor => rotor.across),
    height: sorted.map(rotor => rotor.height),
    radius: sorted.map(rotor => rotor.radius),
  }
}

// Returns the weights on `target` of the wakes from a row of rotors, with 0 for those that miss.
inline fn Columns.weights_on(self, target: Rotor, at: Size, expansion: F32) -> Row {
  // A turbine never slows one that's upwind of it, or abreast of it.
  claim every k in 0..lanes {
    if target.downwind <= @downwind[at + k] { result[k] == 0.0 }
  }

  downwind = @downwind[at..at + lanes]
  across = @across[at..at + lanes]
  height = @height[at..at + lanes]
  radius = @radius[at..at + lanes]

  var weights = zeros
  for k in 0..lanes {
    behind = F32(target.downwind - downwind[k])
    aside = F32(target.across - across[k])
    above = F32(target.height - height[k])
    cone = radius[k] + expansion * behind
    covered = overlap.covered_fraction(target.radius, cone, (aside * aside + above * above).sqrt())
    narrowness = radius[k] * (1.0 / cone)
    share = covered * narrowness * narrowness
    weights[k] = if target.downwind > downwind[k] { share * share } else { 0.0 }
  }

  weights
}

// Returns the indexes of the keys, from the lowest key's to the highest's.
fn order_by(keys: [F64]) -> List<u32> {
  var order = List.filled_by(keys.size, index => u32(index))
  order.sort_by(index => keys[index])
  order
}
