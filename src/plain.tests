// The plain version: the model as a textbook gives it, one number at a time and in F64. It reads
// the program's data, and must call none of its code.
import math { pi }
import ./curve { Point }
import ./farm { Farm }
import ./shift { Shift }
import ./wind { Wind }

// Returns the power and the thrust coefficient.
pub fn look_up(points: [Point], speed: F64) -> (F64, F64) {
  for i in 1..points.size {
    (low, high) = (points[i - 1], points[i])
    if low.speed <= speed <= high.speed {
      part = (speed - low.speed) / (high.speed - low.speed)
      return (
        low.power + part * (high.power - low.power),
        low.thrust + part * (high.thrust - low.thrust),
      )
    }
  }

  (0.0, 0.0)
}

pub fn covered_fraction(rotor: F64, wake: F64, distance: F64) -> F64 {
  if distance >= rotor + wake { return 0.0 }
  if distance <= (wake - rotor).abs() { return (min(rotor, wake) / rotor).powi(2) }
  (cap_area(rotor, wake, distance) + cap_area(wake, rotor, distance)) / (pi * rotor * rotor)
}

fn cap_area(radius: F64, other: F64, distance: F64) -> F64 {
  cosine = (distance * distance + radius * radius - other * other) / (2.0 * distance * radius)
  angle = 2.0 * cosine.clamp(-1.0, 1.0).acos()
  radius * radius * (angle - angle.sin()) / 2.0
}

// Returns how far the target is behind the source, and how far from the middle of its wake.
pub fn offsets(farm: Farm, direction: F64, source: Int, target: Int) -> (F64, F64) {
  (from, to) = (farm.turbines[source], farm.turbines[target])
  (east, north) = (to.x - from.x, to.y - from.y)
  distance = east.hypot(north)
  angle = east.atan2(north) - (direction + 180.0).to_radians()
  (distance * angle.cos(), (distance * angle.sin()).hypot(to.hub_height - from.hub_height))
}

// Returns the share of the deficit just behind the source that the target feels.
pub fn share_felt(farm: Farm, direction: F64, source: Int, target: Int) -> F64 {
  (behind, off_center) = offsets(farm, direction, source, target)
  if behind <= 0.0 { return 0.0 }
  radius = farm.turbines[source].diameter / 2.0
  cone = radius + farm.expansion * behind
  covered_fraction(farm.turbines[target].diameter / 2.0, cone, off_center) * (radius / cone).powi(2)
}

// `deficits[target][source]` is the fraction of the free wind that one takes from the other.
pub data Solution { power: List<F64>, deficits: List<List<F64>> }

pub fn solve(farm: Farm, direction: F64, free: F64, stopped: [Size]) -> Solution {
  count = farm.turbines.size
  order =
    List.filled_by(count, index => index).sorted_by(index => offsets(farm, direction, 0, index).0)
  var power = List.filled(count, 0.0), deficits = List.filled(count, List.filled(count, 0.0))
  for source in order {
    if stopped.any(turbine => turbine == source) { continue }
    speed = free * max(1.0 - sum_of_squares(deficits[source]).sqrt(), 0.0)
    (kilowatts, thrust) = look_up(farm.curves[farm.turbines[source].model].points, speed)
    power[source] = kilowatts
    for target in 0..count {
      share = share_felt(farm, direction, source, target)
      deficits[target][source] = share * (1.0 - (1.0 - min(thrust, 1.0)).sqrt())
    }
  }

  Solution { power, deficits }
}

// A wake that takes less than a millionth of the wind may or may not stall a turbine that's at its
// first speed, depending on rounding.
pub fn Solution.has_faint_wake(self) -> Bool {
  @deficits.any(deficits => 0.0 < sum_of_squares(deficits).sqrt() < 1e-6)
}

fn sum_of_squares(values: [F64]) -> F64 { values.sum(value => value * value) }

pub fn gross_energy(farm: Farm, winds: [Wind], turbine: Int) -> F64 {
  points = farm.curves[farm.turbines[turbine].model].points
  winds.sum(wind => wind.hours * look_up(points, wind.speed).0)
}

// Returns what each turbine makes.
pub fn net_energy(farm: Farm, winds: [Wind], stopped: [Size]) -> List<F64> {
  var energy = List.filled(farm.turbines.size, 0.0)
  for wind in winds {
    for turbine, power in solve(farm, wind.direction, wind.speed, stopped).power {
      energy[turbine] += wind.hours * power
    }
  }

  energy
}

// Returns the energy that's taken from each turbine by each other.
pub fn shading(farm: Farm, winds: [Wind]) -> List<List<F64>> {
  var taken = List.filled(farm.turbines.size, List.filled(farm.turbines.size, 0.0))
  for wind in winds {
    solution = solve(farm, wind.direction, wind.speed, [])
    for target, deficits in solution.deficits {
      lost = gross_energy(farm, [wind], target) - wind.hours * solution.power[target]
      for source, deficit in deficits {
        if deficit > 0.0 {
          taken[target][source] += lost * deficit * deficit / sum_of_squares(deficits)
        }
      }
    }
  }

  taken
}

pub fn stop_cost(farm: Farm, winds: [Wind], stopped: [Size]) -> F64 {
  net_energy(farm, winds, []).sum() - net_energy(farm, winds, stopped).sum()
}

pub fn plan_cost(farm: Farm, shifts: [Shift], turbines: [Size], shift_of: [Size]) -> F64 {
  jobs = List.filled_by(turbines.size, job => job)
  var total = 0.0
  for index, shift in shifts {
    stopped = jobs.filter(job => shift_of[job] == index).map(job => turbines[job])
    total += stop_cost(farm, shift.winds, stopped)
  }

  total
}

// The cost in a farm that never had the turbines that are down. Stopping one of those costs
// nothing.
pub fn cost_with_down(farm: Farm, winds: [Wind], down: [Text], stopped: [Text]) -> F64 {
  var rest = Farm { ..farm, turbines: [] }, chosen = List<Size>()
  for turbine in farm.turbines {
    if down.has(turbine.name) { continue }
    if stopped.has(turbine.name) { chosen.push(rest.turbines.size) }
    rest.turbines.push(turbine)
  }

  stop_cost(rest, winds, chosen)
}

// Returns the least that any plan to stop all the turbines costs. There are at least two shifts,
// with one wind each. A set of turbines is a number, with a bit for each.
pub fn least_cost(farm: Farm, shifts: [Shift]) -> F64 {
  (early, late) = (shifts[..shifts.size / 2], shifts[shifts.size / 2..])
  first = least_costs(farm, early, late.sum(shift => shift.crews))
  second = least_costs(farm, late, early.sum(shift => shift.crews))
  var least = F64.infinity()
  for set, cost in first { least = min(least, cost + second[second.size - 1 - set]) }
  least
}

// Returns the least that each set costs in these shifts, if other crews can do the rest.
fn least_costs(farm: Farm, shifts: [Shift], other_crews: Int) -> List<F64> {
  own = stop_cost_by_set(farm, shifts[0])
  if shifts.size == 1 { return own }
  later = least_costs(farm, shifts[1..], other_crews + shifts[0].crews)
  crews = shifts.sum(shift => shift.crews)
  List.filled_by(own.size, set => {
    var least = F64.infinity(), part = set
    if not farm.turbines.size - other_crews <= u64(set).count_ones() <= crews { return least }
    loop {
      least = min(least, own[part] + later[set - part])
      if part == 0 { return least }
      part = (part - 1) & set
    }
  })
}

// The turbines so far, from upwind: the set that's stopped, their kW, and each one's first deficit.
data Upwind { stopped: Int = 0, power: F64 = 0.0, deficits: [F64; 18] = [0.0; 18] }

// This is `stop_cost` for every set that the crews can do, with the work shared.
fn stop_cost_by_set(farm: Farm, shift: Shift) -> List<F64> {
  (count, wind) = (farm.turbines.size, shift.winds[0])
  order = List
    .filled_by(count, index => index)
    .sorted_by(index => offsets(farm, wind.direction, 0, index).0)
  var ways: List<Upwind> = [Upwind {}]
  for target in order {
    shares = List.filled_by(count, source => share_felt(farm, wind.direction, source, target))
    for at in 0..ways.size {
      if u64(ways[at].stopped).count_ones() < shift.crews {
        ways.push(Upwind { ..ways[at], stopped: ways[at].stopped + (1 << target) })
      }

      edit way = ways[at]
      var felt = 0.0
      for source, share in shares {
        felt += (share * way.deficits[source]) * (share * way.deficits[source])
      }

      speed = wind.speed * max(1.0 - felt.sqrt(), 0.0)
      (kilowatts, thrust) = look_up(farm.curves[farm.turbines[target].model].points, speed)
      way.power += kilowatts
      way.deficits[target] = 1.0 - (1.0 - min(thrust, 1.0)).sqrt()
    }
  }

  var costs = List.filled(1 << count, F64.infinity())
  for way in ways {
    costs[way.stopped] = wind.hours * (ways[0].power - way.power)
  }

  costs
}
