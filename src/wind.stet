// The wind over some period, such as a year or a shift.
import parallel

// For this many hours, the free wind blows at this speed from this direction.
pub data Wind { direction: F64, speed: F64, hours: F64 }

// Directions within a 4,000,000th of a degree count as one. Spreading a wind leaves such crumbs.
const bearings_in_degree = 1 << 22

pub inline fn Wind.bearing(self) -> Int {
  (@direction * F64(bearings_in_degree) + 0.5).to_int_clamped(0, 1 << 31)
}

// A rose with more directions than this is fine enough not to be warned of.
const most_coarse_directions = 36

// Returns how many directions a rose has, if they're so few that they may stand for sectors.
pub fn coarse_directions(winds: [Wind]) -> Size? {
  var bearings = Set<Int>()
  for wind in winds {
    bearings.add(wind.bearing() % (360 * bearings_in_degree))
    if bearings.size > most_coarse_directions { return none }
  }

  if bearings.size > 1 { bearings.size } else { none }
}

// Puts winds in order of direction and then speed. Those with one key have the same effect.
pub inline fn Wind.key(self) -> Int { (@bearing() << 31) + Int(F32(@speed).abs().bits()) }

// A fan's directions share the work of finding wakes, but each pays for the wakes of the others.
// The two balance when its number of directions times its width in degrees is about this.
const fan_budget = 45.0

// Sorts the winds, and returns where each fan of them starts, and where the last one ends.
pub fn sort_into_fans(edit winds: [Wind], widest: F64) -> List<Size> {
  degrees = group_by_degree(edit winds)

  // allow(slow-guard): it checks 362 bounds, once.
  parallel.parts(edit winds, degrees, (_, edit alike) => alike.sort_by_int(wind => wind.key()))

  var bounds: List<Size> = [0], start = 0, directions = 1
  for at in 1..winds.size {
    (before, wind) = (winds[at - 1], winds[at])
    if wind.direction == before.direction or wind.bearing() == before.bearing() { continue }
    width = wind.direction - winds[start].direction
    directions += 1
    if width > widest or F64(directions) * width > fan_budget {
      bounds.push(at)
      (start, directions) = (at, 1)
    }
  }

  if not winds.is_empty() { bounds.push(winds.size) }
  bounds
}

// Swaps each wind into its whole degree's part of the list, and returns the parts' bounds. Unlike a
// sort of the whole list, this needs no second copy of it.
fn group_by_degree(edit winds: [Wind]) -> List<Int> {
  var degrees = winds.map(wind => u16(wind.bearing() / bearings_in_degree))
  var bounds = List.filled(362, 0)
  for degree in degrees { bounds[degree + 1] += 1 }
  for degree in 1..bounds.size { bounds[degree] += bounds[degree - 1] }

  var next = copy bounds
  for degree in 0..=360 {
    while next[degree] < bounds[degree + 1] {
      // Each swap settles one wind. The one that comes back waits for the next pass, so that swaps
      // overlap.
      for at in next[degree]..bounds[degree + 1] {
        home = degrees[at]
        degrees.swap(at, next[home])
        winds.swap(at, next[home])
        next[home] += 1
      }
    }
  }

  bounds
}

// The width of a sector of the compass, in degrees.
pub type Width = F64 where 0.0 <= it <= 360.0, "must be from 0 to 360"

// Shares each wind's hours evenly over a sector around its direction, in steps of at most a degree.
// Without this, a coarse wind rose overstates the losses along rows that line up with it.
pub fn spread(take winds: List<Wind>, width: Width) -> List<Wind> {
  // Wind limits are tested after this, so it has to keep the speeds, and add none.
  claim every wind in old winds {
    any part in result { identical(part.speed, wind.speed) }
  }

  claim every part in result {
    any wind in old winds { identical(part.speed, wind.speed) }
  }

  steps = max(width.ceil().to_int() else panic("a width is finite"), 1)
  if steps == 1 { return winds }

  winds.flat_map(wind => List.filled_by(steps, step => {
    offset = (F64(step) + 0.5) * (width / F64(steps)) - width / 2.0
    Wind {
      ..wind,
      direction: (wind.direction + offset).floor_mod(360.0),
      hours: wind.hours / F64(steps),
    }
  }))
}
