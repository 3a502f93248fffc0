// A turbine model's power and thrust table.
import ./row { Row, highest, lanes, lowest, zeros }

// These ranges are far beyond any real turbine's. They keep every later sum finite.
pub type Speed = F64 where 0.0 <= it <= 1000.0, "must be from 0 to 1,000"
pub type Kilowatts = F64 where 0.0 <= it <= 1e9, "must be from 0 to 1,000,000,000"
pub type Thrust = F64 where 0.0 <= it <= 10.0, "must be from 0 to 10"

pub data Point { speed: Speed, power: Kilowatts, thrust: Thrust }

// The straight lines that power and thrust follow, from `start` up to the next segment's start.
type Segment {
  start: F32,
  power: F32 = 0.0,
  power_slope: F32 = 0.0,
  thrust: F32 = 0.0,
  thrust_slope: F32 = 0.0,
}

// Each point starts a segment. One more, of zeros, starts just above the last point.
pub type Curve { pub readonly points: List<Point>, segments: List<Segment> }

pub data SpeedNotRising {}

pub fn Curve.new() -> Curve { Curve { points: [], segments: [] } }

pub fn Curve.add(edit self, point: Point) {
  next = Segment { start: F32(point.speed), power: F32(point.power), thrust: F32(point.thrust) }
  if not @points.is_empty() { @segments[@points.size - 1].aim_at(next) }

  @segments.truncate(@points.size)
  @segments.push(next)
  @segments.push(Segment { start: next.start.nextafter(F32.infinity()) })
  @points.push(point)
}

// Fails unless the next segment starts far enough above this one for the slopes to be finite.
fn Segment.aim_at(edit self, next: Segment) {
  width = next.start - @start
  power_slope = (next.power - @power) / width
  thrust_slope = (next.thrust - @thrust) / width
  if width <= 0.0 or not power_slope.is_finite() or not thrust_slope.is_finite() {
    fail SpeedNotRising {}
  }

  @power_slope = power_slope
  @thrust_slope = thrust_slope
}

// Returns the power and the thrust coefficient at each speed. Both are 0 outside the table.
//
// Looking up each lane's own segment would take gathers. It's quicker to pass over all the segments
// from the slowest lane's to the fastest's, and let each lane keep the last one that it reaches.
pub inline fn Curve.at(self, speeds: Row) -> (Row, Row) {
  (slowest, fastest) = (lowest(speeds), highest(speeds))
  reached_by_all = @segments.partition_point(segment => segment.start <= slowest)
  var power = zeros, thrust = zeros
  for segment in @segments[max(reached_by_all - 1, 0)..] {
    if segment.start > fastest { break }
    for k in 0..lanes {
      above = speeds[k] - segment.start
      power[k] = if above >= 0.0 { segment.power + above * segment.power_slope } else { power[k] }
      thrust[k] = if above >= 0.0 {
        segment.thrust + above * segment.thrust_slope
      } else {
        thrust[k]
      }
    }
  }

  (power, thrust)
}
