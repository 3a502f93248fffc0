// What a farm makes and loses over a period, with every turbine running. Energy is in kWh.
import ./curve { Curve }
import ./fan { Fan }
import ./farm { Farm }
import ./row { highest, lanes }
import ./site { Site }
import ./sweep { Sweep }
import ./wind { Wind, sort_into_fans }
import ./workers

// `gross` is what a turbine would make in the free wind, and `lost` is what wakes take from that.
pub data Energy { gross: F64 = 0.0, lost: F64 = 0.0 }

pub fn Energy.add(edit self, other: Energy) {
  @gross += other.gross
  @lost += other.lost
}

// Returns each turbine's energy.
pub fn by_turbine(farm: Farm, take winds: List<Wind>) -> List<Energy> {
  site = Site.new(farm)
  bounds = sort_into_fans(edit winds, site.widest_fan)
  workers.fold(
    bounds.size - 1,
    Sweep.new(),
    List.filled(farm.turbines.size, Energy {}),
    (edit sweep, fan) => in_one_fan(site, winds[bounds[fan]..bounds[fan + 1]], edit sweep),
    (edit totals, _, more) => {
      for turbine, energy in more { totals[turbine].add(energy) }
    },
  )
}

fn in_one_fan(site: Site, winds: [Wind], edit sweep: Sweep) -> List<Energy> {
  fan = Fan.around(site, winds, site.for_each_block(0.0))
  lost = sweep.losses(site, fan, winds).lost
  gross = site.curves.map(curve => free_energy(curve, winds))
  var energies = List.filled(fan.spots.size, Energy {})
  for slot, turbine in fan.turbines {
    energies[turbine] = Energy { gross: gross[fan.models[slot]], lost: lost[slot] }
  }

  energies
}

simd fn free_energy(curve: Curve, winds: [Wind]) -> F64 {
  var energy = 0.0
  for some_winds in winds.chunks(lanes) {
    var speeds = [F32(some_winds[0].speed); lanes]
    for k, wind in some_winds { speeds[k] = F32(wind.speed) }
    power = curve.at(speeds, highest(speeds)).0
    for k, wind in some_winds { energy += wind.hours * F64(power[k]) }
  }

  energy
}
