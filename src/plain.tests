// The plain version: the model as a textbook gives it, one number at a time and in F64. It reads
// the program's data, and must call none of its code.
import ./curve { Point }

// Returns the power and the thrust coefficient.
pub fn look_up(points: [Point], speed: F64) -> (F64, F64) {
  for i in 1..points.size {
    (low, high) = (points[i - 1], points[i])
    if low.speed <= speed <= high.speed {
      part = (speed - low.speed) / (high.speed - low.speed)
      return (
        low.power + part * (high.power - low.power),
        low.thrust + part * (high.thrust - low.thrust),
      )
    }
  }

  (0.0, 0.0)
}
