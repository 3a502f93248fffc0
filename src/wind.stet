// The wind over some period, such as a year or a shift.

// For this many hours, the free wind blows at this speed from this direction.
pub data Wind { direction: F64, speed: F64, hours: F64 }

// Returns a list for each direction, slowest first. Those winds can all share one wake map.
pub fn by_direction(winds: [Wind]) -> List<List<Wind>> {
  sorted = winds.filter(wind => wind.hours > 0.0).sorted_by(wind => (wind.direction, wind.speed))
  sorted.chunks_by(wind => wind.direction).map(group => copy group)
}

// The width of a sector of the compass, in degrees.
pub type Width = F64 where 0.0 <= it <= 360.0, "must be from 0 to 360"

// Shares each wind's hours evenly over a sector around its direction, in steps of at most a degree.
// Without this, a coarse wind rose overstates the losses along rows that line up with it.
pub fn spread(winds: [Wind], width: Width) -> List<Wind> {
  steps = max(width.ceil().to_int() else panic("a width is finite"), 1)
  winds.flat_map(wind => List.filled_by(steps, step => {
    offset = (F64(step) + 0.5) * (width / F64(steps)) - width / 2.0
    Wind {
      ..wind,
      direction: (wind.direction + offset).floor_mod(360.0),
      hours: wind.hours / F64(steps),
    }
  }))
}
