// The turbines, and where they stand. Lengths are in meters.
import ./curve { Curve }

// These ranges hold any map grid on Earth, and any rotor from a wind tunnel's upward.
pub type Coordinate = F64 where -1e8 <= it <= 1e8, "must be within 100,000,000 of 0"
pub type Diameter = F64 where 0.01 <= it <= 1e4, "must be from 0.01 to 10,000"

// How much a wake's radius grows for each meter downwind.
pub type Expansion = F64 where 0.0 <= it <= 1.0, "must be from 0 to 1"

// x is to the east and y to the north. `model` is an index into the farm's curves.
pub data Turbine {
  name: Text,
  x: Coordinate,
  y: Coordinate,
  hub_height: Coordinate,
  diameter: Diameter,
  model: Size,
}

// Everywhere else, a turbine is known by its index in `turbines`.
pub data Farm { turbines: List<Turbine>, curves: List<Curve>, expansion: Expansion }

// A rotor turns to face the wind, so it needs a whole sphere to itself.
pub fn Turbine.collides_with(self, other: Turbine) -> Bool {
  (east, north, up) = (@x - other.x, @y - other.y, @hub_height - other.hub_height)
  clearance = (@diameter + other.diameter) / 2.0
  east * east + north * north + up * up < clearance * clearance
}

// Visits each pair of turbines, earlier one first, that might be within `diameters` of each other,
// in diameters of the largest. It goes from west to east, and so passes over most pairs.
pub fn each_close_pair(turbines: [Turbine], diameters: F64, visit: fn(Size, Size)) {
  largest = turbines.max_by(turbine => turbine.diameter) else return
  limit = diameters * largest.diameter
  var places = List.filled_by(turbines.size, index => (turbines[index].x, turbines[index].y, index))
  places.sort_by(place => place.0)
  for at, (x, y, one) in places {
    for (other_x, other_y, other) in places[at + 1..] {
      if other_x - x > limit { break }
      if (other_y - y).abs() <= limit { visit(Size(min(one, other)), Size(max(one, other))) }
    }
  }
}

// Returns the first turbine that collides with an earlier one, and the first that it collides with.
pub fn first_collision(turbines: [Turbine]) -> (Size, Size)? {
  var first: (Size, Size)? = none
  each_close_pair(turbines, 1.0, (earlier, later) => {
    if first is some(found) and found < (later, earlier) { return }
    if turbines[earlier].collides_with(turbines[later]) { first = (later, earlier) }
  })

  first
}
