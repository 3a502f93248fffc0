// The plain version: the model as a textbook gives it, one number at a time and in F64. It reads
// the program's data, and must call none of its code.
import math { pi }
import ./curve { Point }

// Returns the power and the thrust coefficient.
pub fn look_up(points: [Point], speed: F64) -> (F64, F64) {
  for i in 1..points.size {
    (low, high) = (points[i - 1], points[i])
    if low.speed <= speed <= high.speed {
      part = (speed - low.speed) / (high.speed - low.speed)
      return (
        low.power + part * (high.power - low.power),
        low.thrust + part * (high.thrust - low.thrust),
      )
    }
  }

  (0.0, 0.0)
}

pub fn covered_fraction(rotor: F64, wake: F64, distance: F64) -> F64 {
  if distance >= rotor + wake { return 0.0 }
  if distance <= (wake - rotor).abs() { return (min(rotor, wake) / rotor).powi(2) }
  (cap_area(rotor, wake, distance) + cap_area(wake, rotor, distance)) / (pi * rotor * rotor)
}

fn cap_area(radius: F64, other: F64, distance: F64) -> F64 {
  cosine = (distance * distance + radius * radius - other * other) / (2.0 * distance * radius)
  angle = 2.0 * cosine.clamp(-1.0, 1.0).acos()
  radius * radius * (angle - angle.sin()) / 2.0
}
