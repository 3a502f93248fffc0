// In a strong wind a turbine makes its rated power even in a wake, so there's nothing to solve.
//
// Suppose that all those upwind of a turbine get at least some speed. That limits their thrust, and
// so the deficit that it feels. If it then gets that speed too, so does every turbine in turn.
import ./curve { Curve, Point }

// Speeds from `low` to `high`. There are none if `low` is above `high`.
pub data Speeds { low: F64, high: F64 }

pub fn Speeds.has(self, speed: F32) -> Bool { @low <= F64(speed) <= @high }

// This many least speeds are tried, half a meter a second apart.
const tries = 8

// It's far more than any rounding.
const margin = 1.001

// Returns free speeds at which no turbine loses anything. `weight` is the most that the weights of
// the wakes on any rotor add up to.
pub fn lossless(curves: [Curve], weight: F64) -> Speeds {
  // A speed is skipped only where every table is flat.
  claim every curve in curves {
    if result.low <= result.high {
      flattest(curve.points).low <= result.low
        and result.high <= F64(F32(flattest(curve.points).high))
    }
  }

  var flat = Speeds { low: 0.0, high: F64.infinity() }
  for at, curve in curves {
    invariant flat.low >= 0.0 and flat.high >= 0.0
    invariant every done in curves[..at] {
      flattest(done.points).low <= flat.low and flat.high <= F64(F32(flattest(done.points).high))
    }

    own = flattest(curve.points)
    flat = Speeds { low: max(flat.low, own.low), high: min(flat.high, F64(F32(own.high))) }
  }

  var low = F64.infinity()
  for step in 0..tries {
    least = flat.low + 0.5 * F64(step)
    var thrust = 0.0
    for curve in curves { thrust = max(thrust, most_thrust(curve.points, least)) }
    left = 1.0 - margin * weight.sqrt() * (1.0 - (1.0 - min(thrust, 1.0)).sqrt())
    if left > 0.0 { low = min(low, margin * least / left) }
  }

  Speeds { ..flat, low: max(flat.low, low) }
}

// The speeds go from one row of the table to another, and every row in between has one power.
spec fn is_flat(points: [Point], speeds: Speeds) -> Bool {
  any last in 0..points.size {
    any first in 0..last + 1 {
      identical(speeds, Speeds { low: points[first].speed, high: points[last].speed })
        and every at in first..last { points[at].power == points[at + 1].power }
    }
  }
}

// Returns the longest stretch of a table in which the power doesn't change.
fn flattest(points: [Point]) -> Speeds {
  claim result.low > result.high or is_flat(points, result)
  claim 0.0 <= result.low and 0.0 <= result.high <= 1000.0

  var longest = Speeds { low: F64.infinity(), high: 0.0 }, first = 0
  for last, point in points {
    invariant 0 <= first <= last
    invariant every at in first..last - 1 { points[at].power == points[at + 1].power }

    if last > 0 and point.power != points[last - 1].power { first = last }
    run = Speeds { low: points[first].speed, high: point.speed }
    if run.high - run.low > longest.high - longest.low { longest = run }
  }

  longest
}

// Returns a thrust coefficient that isn't exceeded at this speed or above.
fn most_thrust(points: [Point], speed: F64) -> F64 {
  // That covers both ends of each line of the table that reaches past the speed.
  claim every at in 1..points.size {
    if points[at].speed > speed {
      points[at - 1].thrust <= result and points[at].thrust <= result
    }
  }

  var most = 0.0
  for at, point in points {
    invariant most >= 0.0

    if point.speed >= speed { most = max(most, point.thrust) }
    if point.speed > speed and at > 0 { most = max(most, points[at - 1].thrust) }
  }

  most
}
