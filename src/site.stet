// What's worked out about a farm once, whatever the wind.
import ./curve { Curve }
import ./farm { Farm, Turbine, each_close_pair }

// A block is a set of turbines that stand together, such as one farm of a cluster. Much the same
// wakes reach all of them, so they're searched for once. This is its longest side, in rotor radii.
const block_radii = 200.0

// A fan of wind directions that share one order from upwind to downwind, in degrees. No wake goes
// against that order, if rotors are `roomy` times as far apart as they have to be. That's because
// cos(5) - expansion * sin(5) is over 1 / 1.11 for any expansion.
const fan_degrees = 10.0
const roomy = 1.11

// x and y are measured from the middle of the site, and `height` from its lowest hub.
pub data Rotor { x: F64, y: F64, height: F64, radius: F64, model: u32, block: u32 = 0 }

pub type Site {
  pub readonly rotors: List<Rotor>,
  pub readonly curves: List<Curve>,  // only those that are used
  pub readonly expansion: F64,
  pub readonly smallest_radius: F64,
  pub readonly largest_radius: F64,
  pub readonly height_range: F64,
  pub readonly extent: F64,  // No rotor is farther than this from the middle.
  pub readonly widest_fan: F64,
  pub readonly block_sizes: List<Size> = [],
  slowest: F32,  // These are the ends of all the curves together.
  fastest: F32,
}

pub data Range { low: F64, high: F64 }

pub fn range_of<T>(items: [T], value: fn(T) -> F64) -> Range {
  first = value(items.first() else return Range { low: 0.0, high: 0.0 })
  var low = first, high = first
  for item in items {
    (low, high) = (min(low, value(item)), max(high, value(item)))
  }

  Range { low, high }
}

pub fn Range.length(self) -> F64 { @high - @low }

fn Range.middle(self) -> F64 { (@low + @high) / 2.0 }

pub fn Site.new(farm: Farm) -> Site {
  east = range_of(farm.turbines, turbine => turbine.x)
  north = range_of(farm.turbines, turbine => turbine.y)
  heights = range_of(farm.turbines, turbine => turbine.hub_height)
  radii = range_of(farm.turbines, turbine => turbine.diameter / 2.0)
  var used = Map<Size, u32>()
  for turbine in farm.turbines {
    if not used.has(turbine.model) { used[turbine.model] = u32(used.size) }
  }

  curves = used.map((model, _) => farm.curves[model])
  speeds = range_of(curves.flat_map(curve => curve.points), point => point.speed)
  var site = Site {
    rotors: farm.turbines.map(turbine => Rotor {
      x: turbine.x - east.middle(),
      y: turbine.y - north.middle(),
      height: turbine.hub_height - heights.low,
      radius: turbine.diameter / 2.0,
      model: used.get(turbine.model) else panic("it was just added"),
    }),
    curves,
    expansion: farm.expansion,
    smallest_radius: radii.low,
    largest_radius: radii.high,
    height_range: heights.length(),
    extent: east.length().hypot(north.length()) / 2.0,
    widest_fan: if is_crowded(farm.turbines) { 0.0 } else { fan_degrees },
    slowest: F32(speeds.low),
    fastest: F32(speeds.high),
  }

  var members = List.filled_by(site.rotors.size, index => u32(index))
  if not members.is_empty() { site.divide(edit members) }
  site
}

// Returns the same value for each block.
pub fn Site.for_each_block(self, value: F64) -> List<F64> { List.filled(@block_sizes.size, value) }

// In such a free wind no turbine runs, so there's neither power nor wake.
pub fn Site.is_idle_at(self, speed: F32) -> Bool { speed < @slowest or speed > @fastest }

// Heights don't count here, since a wake that clears a rotor is still searched for.
fn is_crowded(turbines: [Turbine]) -> Bool {
  var crowded = false
  each_close_pair(turbines, roomy, (first, second) => {
    (a, b) = (turbines[first], turbines[second])
    if (a.x - b.x).hypot(a.y - b.y) < roomy * (a.diameter + b.diameter) / 2.0 { crowded = true }
  })

  crowded
}

// Cuts the turbines in two across their longer side, until each part is small enough to be a block.
// The cut is at the widest gap near the middle, which is usually open sea.
fn Site.divide(edit self, edit members: [u32]) {
  width = range_of(members, index => @rotors[index].x).length()
  depth = range_of(members, index => @rotors[index].y).length()
  if max(width, depth) <= block_radii * @largest_radius {
    for index in members { @rotors[index].block = u32(@block_sizes.size) }
    @block_sizes.push(members.size)
    return
  }

  var places = members.map(index => {
    (if width > depth { @rotors[index].x } else { @rotors[index].y }, index)
  })

  places.sort_by(place => place.0)
  for at, place in places { members[at] = place.1 }

  margin = max(members.size / 4, 1)
  var cut = margin
  for at in margin..=members.size - margin {
    if places[at].0 - places[at - 1].0 > places[cut].0 - places[cut - 1].0 { cut = at }
  }

  @divide(edit members[..cut])
  @divide(edit members[cut..])
}
