// The plain version: the model as a textbook gives it, one number at a time and in F64. It reads
// the program's data, and must call none of its code.
import math { pi }
import ./curve { Point }
import ./farm { Farm }
import ./shift { Shift }
import ./wind { Wind }

// Returns the power and the thrust coefficient.
pub fn look_up(points: [Point], speed: F64) -> (F64, F64) {
  for i in 1..points.size {
    (low, high) = (points[i - 1], points[i])
    if low.speed <= speed <= high.speed {
      part = (speed - low.speed) / (high.speed - low.speed)
      return (
        low.power + part * (high.power - low.power),
        low.thrust + part * (high.thrust - low.thrust),
      )
    }
  }

  (0.0, 0.0)
}

pub fn covered_fraction(rotor: F64, wake: F64, distance: F64) -> F64 {
  if distance >= rotor + wake { return 0.0 }
  if distance <= (wake - rotor).abs() { return (min(rotor, wake) / rotor).powi(2) }
  (cap_area(rotor, wake, distance) + cap_area(wake, rotor, distance)) / (pi * rotor * rotor)
}

fn cap_area(radius: F64, other: F64, distance: F64) -> F64 {
  cosine = (distance * distance + radius * radius - other * other) / (2.0 * distance * radius)
  angle = 2.0 * cosine.clamp(-1.0, 1.0).acos()
  radius * radius * (angle - angle.sin()) / 2.0
}

// Returns how far the target is behind the source, and how far from the middle of its wake.
pub fn offsets(farm: Farm, direction: F64, source: Int, target: Int) -> (F64, F64) {
  (from, to) = (farm.turbines[source], farm.turbines[target])
  (east, north) = (to.x - from.x, to.y - from.y)
  distance = east.hypot(north)
  angle = east.atan2(north) - (direction + 180.0).to_radians()
  (distance * angle.cos(), (distance * angle.sin()).hypot(to.hub_height - from.hub_height))
}

// Returns the share of the deficit just behind the source that the target feels.
pub fn share_felt(farm: Farm, direction: F64, source: Int, target: Int) -> F64 {
  (behind, off_center) = offsets(farm, direction, source, target)
  if behind <= 0.0 { return 0.0 }
  radius = farm.turbines[source].diameter / 2.0
  cone = radius + farm.expansion * behind
  covered_fraction(farm.turbines[target].diameter / 2.0, cone, off_center) * (radius / cone).powi(2)
}

// `deficits[target][source]` is the fraction of the free wind that one takes from the other.
pub data Solution { power: List<F64>, deficits: List<List<F64>> }

pub fn solve(farm: Farm, direction: F64, free: F64, stopped: [Size]) -> Solution {
  count = farm.turbines.size
  order =
    List.filled_by(count, index => index).sorted_by(index => offsets(farm, direction, 0, index).0)
  var power = List.filled(count, 0.0), deficits = List.filled(count, List.filled(count, 0.0))
  for source in order {
    if stopped.any(turbine => turbine == source) { continue }
    speed = free * max(1.0 - sum_of_squares(deficits[source]).sqrt(), 0.0)
    (kilowatts, thrust) = look_up(farm.curves[farm.turbines[source].model].points, speed)
    power[source] = kilowatts
    for target in 0..count {
      share = share_felt(farm, direction, source, target)
      deficits[target][source] = share * (1.0 - (1.0 - min(thrust, 1.0)).sqrt())
    }
  }

  Solution { power, deficits }
}

// A wake that takes less than a millionth of the wind may or may not stall a turbine that's at its
// first speed, depending on rounding.
pub fn Solution.has_faint_wake(self) -> Bool {
  @deficits.any(deficits => 0.0 < sum_of_squares(deficits).sqrt() < 1e-6)
}

fn sum_of_squares(values: [F64]) -> F64 { values.sum(value => value * value) }

pub fn gross_energy(farm: Farm, winds: [Wind], turbine: Int) -> F64 {
  points = farm.curves[farm.turbines[turbine].model].points
  winds.sum(wind => wind.hours * look_up(points, wind.speed).0)
}

// Returns what each turbine makes.
pub fn net_energy(farm: Farm, winds: [Wind], stopped: [Size]) -> List<F64> {
  var energy = List.filled(farm.turbines.size, 0.0)
  for wind in winds {
    for turbine, power in solve(farm, wind.direction, wind.speed, stopped).power {
      energy[turbine] += wind.hours * power
    }
  }

  energy
}

// Returns the energy that's taken from each turbine by each other.
pub fn shading(farm: Farm, winds: [Wind]) -> List<List<F64>> {
  var taken = List.filled(farm.turbines.size, List.filled(farm.turbines.size, 0.0))
  for wind in winds {
    solution = solve(farm, wind.direction, wind.speed, [])
    for target, deficits in solution.deficits {
      lost = gross_energy(farm, [wind], target) - wind.hours * solution.power[target]
      for source, deficit in deficits {
        if deficit > 0.0 {
          taken[target][source] += lost * deficit * deficit / sum_of_squares(deficits)
        }
      }
    }
  }

  taken
}

pub fn stop_cost(farm: Farm, winds: [Wind], stopped: [Size]) -> F64 {
  net_energy(farm, winds, []).sum() - net_energy(farm, winds, stopped).sum()
}

pub fn plan_cost(farm: Farm, shifts: [Shift], turbines: [Size], shift_of: [Size]) -> F64 {
  jobs = List.filled_by(turbines.size, job => job)
  var total = 0.0
  for index, shift in shifts {
    stopped = jobs.filter(job => shift_of[job] == index).map(job => turbines[job])
    total += stop_cost(farm, shift.winds, stopped)
  }

  total
}

// The cost in a farm that never had the turbines that are down. Stopping one of those costs
// nothing.
pub fn cost_with_down(farm: Farm, winds: [Wind], down: [Text], stopped: [Text]) -> F64 {
  var rest = Farm { ..farm, turbines: [] }, chosen = List<Size>()
  for turbine in farm.turbines {
    if down.has(turbine.name) { continue }
    if stopped.has(turbine.name) { chosen.push(rest.turbines.size) }
    rest.turbines.push(turbine)
  }

  stop_cost(rest, winds, chosen)
}
