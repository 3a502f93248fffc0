// In a strong wind a turbine makes its rated power even in a wake, so there's nothing to solve.
//
// Suppose that all those upwind of a turbine get at least some speed. That limits their thrust, and
// so the deficit that it feels. If it then gets that speed too, so does every turbine in turn.
import ./curve { Curve, Point }

// Speeds from `low` to `high`. There are none if `low` is above `high`.
pub data Speeds { low: F64, high: F64 }

pub fn Speeds.has(self, speed: F32) -> Bool { @low <= F64(speed) <= @high }

// This many least speeds are tried, half a meter a second apart.
const tries = 8

// It's far more than any rounding.
const margin = 1.001

// Returns free speeds at which no turbine loses anything. `weight` is the most that the weights of
// the wakes on any rotor add up to.
pub fn lossless(curves: [Curve], weight: F64) -> Speeds {
  var flat = Speeds { low: 0.0, high: F64.infinity() }
  for curve in curves {
    own = flattest(curve.points)
    flat = Speeds { low: max(flat.low, own.low), high: min(flat.high, own.high) }
  }

  var low = F64.infinity()
  for step in 0..tries {
    least = flat.low + 0.5 * F64(step)
    var thrust = 0.0
    for curve in curves { thrust = max(thrust, most_thrust(curve.points, least)) }
    left = 1.0 - margin * weight.sqrt() * (1.0 - (1.0 - min(thrust, 1.0)).sqrt())
    if left > 0.0 { low = min(low, margin * least / left) }
  }

  Speeds { low, high: F64(F32(flat.high)) }
}

// Returns the longest stretch of a table in which the power doesn't change.
fn flattest(points: [Point]) -> Speeds {
  var longest = Speeds { low: F64.infinity(), high: 0.0 }
  for run in points.chunks_by(point => point.power) {
    (low, high) = (run[0].speed, run[run.size - 1].speed)
    if high - low > longest.high - longest.low { longest = Speeds { low, high } }
  }

  longest
}

// Returns a thrust coefficient that isn't exceeded at this speed or above.
fn most_thrust(points: [Point], speed: F64) -> F64 {
  from = max(points.partition_point(point => point.speed <= speed) - 1, 0)
  points[from..].max_by(point => point.thrust)?.thrust else 0.0
}
