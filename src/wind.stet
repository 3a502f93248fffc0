// The wind over some period, such as a year or a shift.

// For this many hours, the free wind blows at this speed from this direction.
pub data Wind { direction: F64, speed: F64, hours: F64 }

// Returns a list for each direction, slowest first. Those winds can all share one wake map.
pub fn by_direction(winds: [Wind]) -> List<List<Wind>> {
  sorted = winds.filter(wind => wind.hours > 0.0).sorted_by(wind => (wind.direction, wind.speed))
  sorted.chunks_by(wind => wind.direction).map(group => copy group)
}
