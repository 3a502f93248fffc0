// What a farm makes and loses over a period, with every turbine running. Energy is in kWh.
import cores
import parallel
import ./curve { Curve }
import ./fan { Fan }
import ./farm { Farm }
import ./flow { Flow, LaneSet }
import ./row { Row, dot, highest, lanes, minus, zeros }
import ./site { Site }
import ./sweep { Sweep }
import ./wake_map { WakeMap }
import ./wind { Wind, by_direction, sort_into_fans }

// `gross` is what a turbine would make in the free wind, and `lost` is what wakes take from that.
pub data Energy { gross: F64 = 0.0, lost: F64 = 0.0 }

pub fn Energy.add(edit self, other: Energy) {
  @gross += other.gross
  @lost += other.lost
}

// One direction's winds, one to a lane. `free_power` has a row for each model.
type Batch { speeds: Row, hours: Row, free_power: List<Row> }

const directions_at_once = 16

// Returns each turbine's energy.
pub fn by_turbine(farm: Farm, take winds: List<Wind>) -> List<Energy> {
  site = Site.new(farm)
  bounds = sort_into_fans(edit winds, site.widest_fan)
  cores.fold(
    List.filled_by(bounds.size - 1, fan => fan),
    :in_order,
    List.filled(farm.turbines.size, Energy {}),
    fan => in_one_fan(site, winds[bounds[fan]..bounds[fan + 1]]),
    (edit totals, take more) => {
      for turbine, energy in more { totals[turbine].add(energy) }
    },
  )
}

fn in_one_fan(site: Site, winds: [Wind]) -> List<Energy> {
  fan = Fan.around(site, winds, site.for_each_block(0.0))
  sweep = Sweep.through(site, fan, winds)
  gross = site.curves.map(curve => free_energy(curve, winds))
  var energies = List.filled(fan.spots.size, Energy {})
  for slot, turbine in fan.turbines {
    energies[turbine] = Energy { gross: gross[fan.models[slot]], lost: sweep.lost[slot] }
  }

  energies
}

simd fn free_energy(curve: Curve, winds: [Wind]) -> F64 {
  var energy = 0.0
  for some_winds in winds.chunks(lanes) {
    var speeds = [F32(some_winds[0].speed); lanes]
    for k, wind in some_winds { speeds[k] = F32(wind.speed) }
    power = curve.at(speeds, highest(speeds)).0
    for k, wind in some_winds { energy += wind.hours * F64(power[k]) }
  }

  energy
}

// Returns a table in which `[target][source]` is the energy that one turbine takes from another.
// Wakes add up as squares, so in each wind, a turbine's loss is shared out by those squares.
pub fn by_pair(farm: Farm, winds: [Wind]) -> List<List<F32>> {
  count = farm.turbines.size
  var taken = List.filled(count, List.filled(count, F32(0)))

  // The table is too large to give each core a copy. So they work out a few directions, and then
  // add those to it, each in its own rows.
  for groups in by_direction(winds).chunks(directions_at_once) {
    found = parallel.map(groups, group => wake_losses(farm, group))
    taken.parallel_each((target, edit sources) => {
      for (map, losses) in found {
        first = map.first_wake_on(target)
        for index, wake in map.wakes_on(target) { sources[wake.source] += losses[first + index] }
      }
    })
  }

  taken
}

// Returns the map for the winds' one direction, and the energy that each of its wakes takes.
fn wake_losses(farm: Farm, winds: [Wind]) -> (WakeMap, List<F32>) {
  map = WakeMap.new(farm, winds[0].direction)
  var losses = List.filled(map.wake_count(), F32(0))
  solve_each(farm, map, winds, (batch, flow) => add_losses(edit losses, farm, map, batch, flow))
  (map, losses)
}

// Solves the farm for each batch of the winds, which all come from the map's direction.
fn solve_each(farm: Farm, map: WakeMap, winds: [Wind], visit: fn(Batch, Flow)) {
  none_stopped = List.filled(farm.turbines.size, LaneSet(0))
  var flow = Flow.new(farm)
  for chunk in winds.chunks(lanes) {
    batch = Batch.new(farm, chunk)
    flow.solve(farm, map, batch.speeds, none_stopped)
    visit(batch, flow)
  }
}

// Spare lanes last for no time. They repeat a speed, which keeps the search of a curve short.
simd fn Batch.new(farm: Farm, winds: [Wind]) -> Batch {
  var speeds = [F32(winds[0].speed); lanes], hours = zeros
  for k, wind in winds {
    speeds[k] = F32(wind.speed)
    hours[k] = F32(wind.hours)
  }

  Batch { speeds, hours, free_power: farm.curves.map(curve => curve.at(speeds, highest(speeds)).0) }
}

simd fn add_losses(edit losses: [F32], farm: Farm, map: WakeMap, batch: Batch, flow: Flow) {
  for target, felt in flow.felt {
    lost = minus(batch.free_power[farm.turbines[target].model], flow.power[target])
    var lost_per_felt = zeros
    for k in 0..lanes {
      lost_per_felt[k] = if felt[k] > 0.0 { batch.hours[k] * lost[k] / felt[k] } else { 0.0 }
    }

    first = map.first_wake_on(target)
    for index, wake in map.wakes_on(target) {
      losses[first + index] += wake.weight * dot(flow.cast[wake.source], lost_per_felt)
    }
  }
}
