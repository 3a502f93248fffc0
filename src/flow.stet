// One turbine's step, in 16 winds at once. A turbine's wake depends on the wind that reaches it, so
// turbines can't share a vector. Instead, each lane is a separate wind.
//
// A deficit is the fraction of the free wind that's lost, and it's kept squared because that's how
// wakes add up.
import ./curve { Curve }
import ./row { Row, lanes, zeros }

// A change in one wake is faint if it's less than this share of all that the rotor feels. That's an
// eighth of what adding the wake to the others can lose by rounding.
pub const faint_share: F32 = 1.0 / 134_217_728.0

// Many strong wakes can add up to more than the whole wind. Then the air is still.
pub inline fn slowed(free: Row, felt: Row) -> Row {
  var speeds = zeros
  for k in 0..lanes {
    speed = felt[k].sqrt().mul_add(-free[k], free[k])
    speeds[k] = if speed > 0.0 { speed } else { 0.0 }
  }

  speeds
}

// Returns a turbine's power, and the squared deficit that it leaves. No speed may be over
// `fastest`.
pub inline fn operate(curve: Curve, speeds: Row, fastest: F32, is_stopped: Bool) -> (Row, Row) {
  // A stopped turbine makes neither power nor wake.
  claim every k in 0..lanes {
    if is_stopped { result.0[k] == 0.0 and result.1[k] == 0.0 }
  }

  // Nor does one that's down, which is given a table with no rows.
  claim every k in 0..lanes {
    if curve.points.is_empty() { result.0[k] == 0.0 and result.1[k] == 0.0 }
  }

  if is_stopped { return (zeros, zeros) }

  (power, thrust) = curve.at(speeds, fastest)
  var cast = zeros
  for k in 0..lanes {
    // Momentum theory ends at a thrust coefficient of 1, though real tables go a little higher.
    rest = 1.0 - thrust[k]
    deficit = 1.0 - (if rest > 0.0 { rest } else { 0.0 }).sqrt()
    cast[k] = deficit * deficit
  }

  (power, cast)
}
