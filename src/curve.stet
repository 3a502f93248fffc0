// A turbine model's power and thrust table.
import ./row { Row, highest, lanes, lowest, zeros }

// These ranges are far beyond any real turbine's. They keep every later sum finite.
pub type Speed = F64 where 0.0 <= it <= 1000.0, "must be from 0 to 1,000"
pub type Kilowatts = F64 where 0.0 <= it <= 1e9, "must be from 0 to 1,000,000,000"
pub type Thrust = F64 where 0.0 <= it <= 10.0, "must be from 0 to 10"

pub data Point { speed: Speed, power: Kilowatts, thrust: Thrust }

// The straight lines that power and thrust follow, from `start` up to the next segment's start.
type Segment {
  start: F32,
  power: F32 = 0.0,
  power_slope: F32 = 0.0,
  thrust: F32 = 0.0,
  thrust_slope: F32 = 0.0,
}

// A grid cuts the speeds from 0 into this many cells of one width. It's in halves, since one
// shuffle can read 16 lanes from 32 numbers.
const cells = 64
const half = 32

// Each cell's values where it starts, and how much they rise across it.
type Half {
  power: [F32; half] = [0.0; half],
  power_rise: [F32; half] = [0.0; half],
  thrust: [F32; half] = [0.0; half],
  thrust_rise: [F32; half] = [0.0; half],
}

// A curve whose points all lie on the edges of cells, as most real tables' do. A speed's cell is
// then found without a search. Up to `last_in_first_half`, it takes only that half.
type Grid { halves: List<Half>, cells_per_speed: F32, last_speed: F32, last_in_first_half: F32 }

// Each point starts a segment. One more, of zeros, starts just above the last point.
pub type Curve { pub readonly points: List<Point>, segments: List<Segment>, grid: Grid? = none }
  claim if @points.is_empty() { @segments.is_empty() and @grid is none }

pub data SpeedNotRising {}

pub fn Curve.new() -> Curve { Curve { points: [], segments: [] } }

pub fn Curve.add(edit self, point: Point) {
  next = Segment { start: F32(point.speed), power: F32(point.power), thrust: F32(point.thrust) }
  if not @points.is_empty() { @segments[@points.size - 1].aim_at(next) }

  @segments.truncate(@points.size)
  @segments.push(next)
  @segments.push(Segment { start: next.start.nextafter(F32.infinity()) })
  @points.push(point)
  @grid = Grid.of(@points)
}

// Fails unless the next segment starts far enough above this one for the slopes to be finite.
fn Segment.aim_at(edit self, next: Segment) {
  width = next.start - @start
  power_slope = (next.power - @power) / width
  thrust_slope = (next.thrust - @thrust) / width
  if width <= 0.0 or not power_slope.is_finite() or not thrust_slope.is_finite() {
    fail SpeedNotRising {}
  }

  @power_slope = power_slope
  @thrust_slope = thrust_slope
}

// Returns none if the points don't lie on a grid.
fn Grid.of(points: [Point]) -> Grid? {
  if not 2 <= points.size < cells { return none }

  // A power of two scales a speed exactly. The last cell is left empty, for winds above the table.
  last = points[points.size - 1].speed
  var scale = 1024.0
  while last * scale > F64(cells - 2) { scale /= 2.0 }
  if points.any(point => (point.speed * scale).floor() != point.speed * scale) { return none }

  var halves = List.filled(2, Half {})
  for index, low in points {
    high = points[min(index + 1, points.size - 1)]
    first = (low.speed * scale).to_int() else panic("a speed is finite")
    width = max((high.speed * scale).to_int() else panic("a speed is finite"), first + 1) - first
    power_rise = (high.power - low.power) / F64(width)
    thrust_rise = (high.thrust - low.thrust) / F64(width)
    for step in 0..width {
      edit values = halves[(first + step) / half]
      cell = (first + step) % half
      values.power[cell] = F32(low.power + F64(step) * power_rise)
      values.power_rise[cell] = F32(power_rise)
      values.thrust[cell] = F32(low.thrust + F64(step) * thrust_rise)
      values.thrust_rise[cell] = F32(thrust_rise)
    }
  }

  Grid {
    halves,
    cells_per_speed: F32(scale),
    last_speed: F32(last),
    last_in_first_half: min(F32(last), F32(F64(half) / scale).nextafter(0.0)),
  }
}

// Returns the power and the thrust coefficient at each speed. Both are 0 outside the table. No
// speed may be over `fastest`.
pub inline fn Curve.at(self, speeds: Row, fastest: F32) -> (Row, Row) {
  if @grid is some(grid) { grid.at(speeds, fastest) } else { @search(speeds) }
}

inline fn Grid.at(self, speeds: Row, fastest: F32) -> (Row, Row) {
  var cell = [u32(0); lanes], part = zeros
  if fastest <= @last_in_first_half {
    for k in 0..lanes {
      place = speeds[k] * @cells_per_speed
      cell[k] = u32(place.to_int_clamped(0, cells - 1))
      part[k] = place - F32(cell[k])
    }

    return @halves[0].at(cell, part)
  }

  for k in 0..lanes {
    place = if speeds[k] <= @last_speed { speeds[k] * @cells_per_speed } else { F32(cells - 1) }
    cell[k] = u32(place.to_int_clamped(0, cells - 1))
    part[k] = place - F32(cell[k])
  }

  (low, high) = (@halves[0].at(cell, part), @halves[1].at(cell, part))
  var power = zeros, thrust = zeros
  for k in 0..lanes {
    power[k] = if cell[k] < half { low.0[k] } else { high.0[k] }
    thrust[k] = if cell[k] < half { low.1[k] } else { high.1[k] }
  }

  (power, thrust)
}

// A cell of the other half reads the one in the same place here.
inline fn Half.at(self, cell: [u32; lanes], part: Row) -> (Row, Row) {
  var power = zeros, thrust = zeros
  for k in 0..lanes {
    at = Int(cell[k] & (half - 1))
    power[k] = part[k].mul_add(@power_rise[at], @power[at])
    thrust[k] = part[k].mul_add(@thrust_rise[at], @thrust[at])
  }

  (power, thrust)
}

// Looking up each lane's own segment would take gathers. It's quicker to pass over all the segments
// from the slowest lane's to the fastest's, and let each lane keep the last one that it reaches.
inline fn Curve.search(self, speeds: Row) -> (Row, Row) {
  claim if @points.is_empty() { result.0 == zeros and result.1 == zeros }

  (slowest, fastest) = (lowest(speeds), highest(speeds))
  reached_by_all = @segments.partition_point(segment => segment.start <= slowest)
  var power = zeros, thrust = zeros
  for segment in @segments[max(reached_by_all - 1, 0)..] {
    if segment.start > fastest { break }
    for k in 0..lanes {
      above = speeds[k] - segment.start
      power[k] = if above >= 0.0 { segment.power + above * segment.power_slope } else { power[k] }
      thrust[k] = if above >= 0.0 {
        segment.thrust + above * segment.thrust_slope
      } else {
        thrust[k]
      }
    }
  }

  (power, thrust)
}
