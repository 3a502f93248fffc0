import random
import ./farm { Farm }
import ./plain
import ./samples { farm_at, random_cluster, steady, tolerance, winds_along, with_random_models }

// Returns how far the plain version's cost moves if each wind is off by one step of single
// precision.
fn swing_of(farm: Farm, winds: [Wind], turbine: Size) -> F64 {
  winds.sum(wind => {
    nudged = Wind { ..wind, speed: wind.speed * (1.0 + F64(F32.epsilon())) }
    (plain.stop_cost(farm, [nudged], [turbine]) - plain.stop_cost(farm, [wind], [turbine])).abs()
  })
}

// README.md allows more where a steep thrust magnifies rounding, so the plain version itself has to
// show that. The cost may then be off by that much too, from the rounded wind's.
fn is_magnified(farm: Farm, winds: [Wind], turbine: Size, cost: F64) -> Bool {
  swing = swing_of(farm, winds, turbine)
  rounded = winds.map(wind => Wind { ..wind, speed: F64(F32(wind.speed)) })
  swing > tolerance(winds) / 2.0
    and cost.is_near(plain.stop_cost(farm, rounded, [turbine]), tolerance(winds) + swing)
}

// A wake that never widens covers just a part of some rotor that's 20 km or more behind its source.
fn grazes_far_away(farm: Farm, wind: Wind) -> Bool {
  if farm.expansion != 0.0 { return false }
  for source, from in farm.turbines {
    for target, to in farm.turbines {
      (behind, off_center) = plain.offsets(farm, wind.direction, source, target)
      (wake, rotor) = (from.diameter / 2.0, to.diameter / 2.0)
      if behind >= 20_000.0 and (wake - rotor).abs() < off_center < wake + rotor { return true }
    }
  }

  false
}

// Returns how far the plain version's cost moves if each wind with such a wake turns by as much as
// rounding may turn it. That's half a millimeter in 50 km.
fn graze_of(farm: Farm, winds: [Wind], turbine: Size) -> F64 {
  winds.filter(wind => grazes_far_away(farm, wind)).sum(wind => {
    turned = Wind { ..wind, direction: wind.direction + (1e-8).to_degrees() }
    (plain.stop_cost(farm, [turned], [turbine]) - plain.stop_cost(farm, [wind], [turbine])).abs()
  })
}

test "no wake is excused if it widens, or is near, or covers or misses the whole rotor" {
  (expansion, east, north, is_excused) = each(
    (0.0, 50_000.0, 60.0, true),
    (1e-4, 50_000.0, 60.0, false),
    (0.0, 19_000.0, 60.0, false),
    (0.0, 50_000.0, 0.0, false),
    (0.0, 50_000.0, 81.0, false),
  )

  var farm = Farm { ..farm_at([(0.0, 0.0), (east, north)]), expansion }
  farm.turbines[1].diameter = 60.0
  expect (graze_of(farm, steady(270.0, 8.0, 1).winds, 0) > 0.0) == is_excused
}

const stopped: List<Size> = [7, 0, 3, 9]

fn random_farm_and_shifts(seed: u32, has_random_models: Bool) -> (Farm, List<Shift>) {
  var rng = random.new(seed)
  var farm = random_cluster(edit rng, 2, 5)
  if has_random_models { farm = with_random_models(edit rng, farm) }
  shifts = List.filled_by(3, _ => Shift { name: "day", crews: 1, winds: winds_along(edit rng, 3) })
  (farm, shifts)
}

// How many costs are off because a steep thrust magnified their rounding, or a far wake grazed.
data Excused { magnified: Int = 0, grazed: Int = 0 }

fn check_solo_costs(seed: u32, has_random_models: Bool) -> Excused {
  (farm, shifts) = random_farm_and_shifts(seed, has_random_models)
  var excused = Excused {}
  for index, costs in solo_costs(Site.new(farm), shifts, stopped) {
    winds = shifts[index].winds
    for job, cost in costs {
      miss = (cost - plain.stop_cost(farm, winds, [stopped[job]])).abs()
      is_close = miss <= tolerance(winds)
      if not is_close and has_random_models and is_magnified(farm, winds, stopped[job], cost) {
        excused.magnified += 1
        continue
      }

      expect is_close or miss <= tolerance(winds) + graze_of(farm, winds, stopped[job])
      if not is_close { excused.grazed += 1 }
    }
  }

  excused
}

test "each turbine's cost by itself matches the plain version, with the shifts' winds mixed" (
  seed: u32,
) {
  _ = check_solo_costs(seed, each(false, true))
}

test "where a steep thrust magnifies rounding, a cost is off by no more than that explains" {
  expect check_solo_costs(3_677_268_906, true) == Excused { magnified: 1 }

  // Here a turbine's wind moves 114 times as far as the free wind does.
  expect check_solo_costs(3_340_470_582, true) == Excused { magnified: 2 }
}

test "on ordinary random tables, every cost matches that of the unrounded wind" {
  expect check_solo_costs(u32(each(0..200)), true) == Excused {}
}

test "a cost that's off for a far wake that never widens is off by no more than that explains" {
  expect check_solo_costs(each(2_928_195_100, 34_483), true) == Excused { grazed: 1 }
}

test "where wakes never widen and graze rotors 50 km away, a cost is within 0.03 kW" {
  // A long random run found this case, which misses the usual 0.02 kW.
  (farm, shifts) = random_farm_and_shifts(2_928_195_100, true)
  for index, costs in solo_costs(Site.new(farm), shifts, stopped) {
    winds = shifts[index].winds
    for job, cost in costs {
      expect cost.is_near(plain.stop_cost(farm, winds, [stopped[job]]), 1.5 * tolerance(winds))
    }
  }
}
