// The wind through the farm, worked out from upwind to downwind. A turbine's wake depends on the
// wind that reaches it, so turbines can't share a vector. Instead, each lane is a separate case,
// with its own free wind speed and its own stopped turbines.
import ./curve { Curve }
import ./farm { Farm }
import ./row { Row, highest, lanes, zeros }
import ./wake_map { WakeMap }

// A set of lanes, in which bit k stands for lane k.
pub type LaneSet = u16

// Each list has a row for each turbine. A deficit is the fraction of the free wind that's lost, and
// it's kept squared because that's how wakes add up.
pub type Flow {
  pub readonly power: List<Row>,  // in kW
  pub readonly felt: List<Row>,   // the squared deficit at the rotor
  pub readonly cast: List<Row>,   // the squared deficit that its own wake starts with
}

pub fn Flow.new(farm: Farm) -> Flow {
  rows = List.filled(farm.turbines.size, zeros)
  Flow { power: rows, felt: rows, cast: rows }
}

// `stopped` has, for each turbine, the lanes in which it's stopped.
pub simd fn Flow.solve(edit self, farm: Farm, map: WakeMap, free: Row, stopped: [LaneSet]) {
  for turbine in map.upwind_first {
    var felt = zeros
    for wake in map.wakes_on(turbine) {
      source = @cast[wake.source]
      for k in 0..lanes { felt[k] += wake.weight * source[k] }
    }

    curve = farm.curves[farm.turbines[turbine].model]
    (power, cast) = operate(curve, slowed(free, felt), highest(free), stopped[turbine])
    @power[turbine] = power
    @felt[turbine] = felt
    @cast[turbine] = cast
  }
}

// Many strong wakes can add up to more than the whole wind. Then the air is still.
pub inline fn slowed(free: Row, felt: Row) -> Row {
  var speeds = zeros
  for k in 0..lanes {
    speed = felt[k].sqrt().mul_add(-free[k], free[k])
    speeds[k] = if speed > 0.0 { speed } else { 0.0 }
  }

  speeds
}

// Returns a turbine's power, and the squared deficit that it leaves. No speed is over `fastest`.
pub inline fn operate(curve: Curve, speeds: Row, fastest: F32, stopped: LaneSet) -> (Row, Row) {
  // A stopped turbine makes neither power nor wake.
  claim every k in 0..lanes {
    if has_lane(stopped, k) { result.0[k] == 0.0 and result.1[k] == 0.0 }
  }

  (running_power, thrust) = curve.at(speeds, fastest)
  var power = zeros, cast = zeros
  for k in 0..lanes {
    power[k] = if has_lane(stopped, k) { 0.0 } else { running_power[k] }
    cast[k] = if has_lane(stopped, k) { 0.0 } else { squared_deficit(thrust[k]) }
  }

  (power, cast)
}

inline fn has_lane(set: LaneSet, lane: Int) -> Bool {
  require 0 <= lane < lanes

  u32(set) & (u32(1) << lane) != 0
}

// Momentum theory ends at a thrust coefficient of 1, though real tables go a little higher.
inline fn squared_deficit(thrust: F32) -> F32 {
  rest = 1.0 - thrust
  deficit = 1.0 - (if rest > 0.0 { rest } else { 0.0 }).sqrt()
  deficit * deficit
}
