// The wind over some period, such as a year or a shift.
import parallel

// For this many hours, the free wind blows at this speed from this direction.
pub data Wind { direction: F64, speed: F64, hours: F64 }

// Directions within a 4,000,000th of a degree count as one. Spreading a wind leaves such crumbs.
pub inline fn Wind.bearing(self) -> Int {
  (@direction * 4_194_304.0 + 0.5).to_int_clamped(0, 1 << 31)
}

// Puts winds in order of direction and then speed. Those with one key have the same effect.
pub inline fn Wind.key(self) -> Int { (@bearing() << 31) + Int(F32(@speed).abs().bits()) }

// A fan's directions share the work of finding wakes, but each pays for the wakes of the others.
// The two balance when its number of directions times its width in degrees is about this.
const fan_budget = 60.0

// Sorts the winds, and returns where each fan of them starts, and where the last one ends.
pub fn sort_into_fans(edit winds: [Wind], widest: F64) -> List<Size> {
  parallel.sort_by_int(edit winds, wind => wind.key())
  var bounds: List<Size> = [0], start = 0, directions = 1
  for at in 1..winds.size {
    if winds[at].bearing() == winds[at - 1].bearing() { continue }
    width = winds[at].direction - winds[start].direction
    directions += 1
    if width > widest or F64(directions) * width > fan_budget {
      bounds.push(at)
      (start, directions) = (at, 1)
    }
  }

  if not winds.is_empty() { bounds.push(winds.size) }
  bounds
}

// The width of a sector of the compass, in degrees.
pub type Width = F64 where 0.0 <= it <= 360.0, "must be from 0 to 360"

// Shares each wind's hours evenly over a sector around its direction, in steps of at most a degree.
// Without this, a coarse wind rose overstates the losses along rows that line up with it.
pub fn spread(winds: [Wind], width: Width) -> List<Wind> {
  steps = max(width.ceil().to_int() else panic("a width is finite"), 1)
  winds.flat_map(wind => List.filled_by(steps, step => {
    offset = (F64(step) + 0.5) * (width / F64(steps)) - width / 2.0
    Wind {
      ..wind,
      direction: (wind.direction + offset).floor_mod(360.0),
      hours: wind.hours / F64(steps),
    }
  }))
}
