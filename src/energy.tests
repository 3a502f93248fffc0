import random
import ./plain
import ./samples {
  curve_of, farm_at, random_cluster, random_farm, random_sea, random_winds, with_bare_towers,
  three_winds, tolerance, winds_along, with_random_models,
}

test "two turbines lose 200 kW for as long as each is behind the other" {
  expect by_turbine(farm_at([(0.0, 0.0), (800.0, 0.0)]), three_winds)
    == [Energy { gross: 100_000.0, lost: 2000.0 }, Energy { gross: 100_000.0, lost: 6000.0 }]
}

fn expect_plain_energy(farm: Farm, winds: [Wind]) {
  net = plain.net_energy(farm, winds, [])
  totals = by_turbine(farm, winds)
  expect totals.size == net.size
  for turbine, energy in totals {
    expect energy.gross.is_near(plain.gross_energy(farm, winds, turbine), tolerance(winds))
    expect (energy.gross - energy.lost).is_near(net[turbine], tolerance(winds))
  }
}

test "each turbine's energy matches the plain version" (seed: u32) {
  var rng = random.new(seed)
  farm = random_farm(edit rng, rng.between(1, 20))
  expect_plain_energy(farm, random_winds(edit rng, rng.below(40)))
}

test "energy matches the plain version with more speeds than the bands hold, some repeated" (
  seed: u32,
) {
  var rng = random.new(seed)
  farm = random_farm(edit rng, 4)
  winds = random_winds(edit rng, rng.below(400))
  expect_plain_energy(farm, winds + winds.first_items(20))
}

test "energy matches the plain version in a cluster, with directions that share a fan" (seed: u32) {
  var rng = random.new(seed)
  farm = random_cluster(edit rng, 3, rng.between(1, 24))
  expect_plain_energy(farm, winds_along(edit rng, 6))
}

test "energy matches the plain version with tables of any shape" (seed: u32) {
  var rng = random.new(seed)
  farm = with_random_models(edit rng, random_cluster(edit rng, rng.between(1, 2), 6))
  expect_plain_energy(farm, winds_along(edit rng, 30))
}

// An hour of each speed from one direction. A wind that doesn't blow widens their fan by up to 10
// degrees, and so puts them at its edge.
fn at_edge_of_fan(edit rng: random.Rng, direction: F64, speeds: [F64]) -> List<Wind> {
  other = (direction + [-9.99, 9.99, 9.0 * rng.float()][rng.below(3)]).floor_mod(360.0)
  speeds.map(speed => Wind { direction, speed, hours: 1.0 })
    + [Wind { direction: other, speed: 8.0, hours: 0.0 }]
}

test "energy matches the plain version with farms on every side, at a fan's edge" (seed: u32) {
  var rng = random.new(seed)
  (farm, direction) = (random_sea(edit rng, 4), 360.0 * rng.float())
  speed = 4.0 + 10.0 * rng.float()
  expect_plain_energy(farm, at_edge_of_fan(edit rng, direction, [speed]))
}

test "taking away turbines' wakes changes nothing at all upwind of them" (seed: u32) {
  var rng = random.new(seed)
  (farm, direction) = if rng.chance(0.5) {
    (random_sea(edit rng, 4), 360.0 * rng.float())
  } else {
    (random_cluster(edit rng, 3, 20), winds_along(edit rng, 1)[0].direction)
  }

  // These are below any speed that's skipped, so each takes the same lane in both farms.
  winds = at_edge_of_fan(edit rng, direction, [4.0, 5.0, 8.0, 11.0])
  order = List
    .filled_by(farm.turbines.size, index => Size(index))
    .sorted_by(index => plain.offsets(farm, direction, 0, index).0)
  cut = rng.below(order.size)
  (before, after) =
    (by_turbine(farm, winds), by_turbine(with_bare_towers(farm, order[cut..]), winds))
  for turbine in order[..cut] { expect before[turbine] == after[turbine] }
}

fn expect_same_turbines_run(edit rng: random.Rng, farm: Farm, direction: F64, speed: F64) {
  solution = plain.solve(farm, direction, speed, [])
  if solution.has_faint_wake() { return }

  winds = at_edge_of_fan(edit rng, direction, [speed])
  for turbine, energy in by_turbine(farm, winds) {
    expect (energy.gross > energy.lost) == (solution.power[turbine] > 0.0)
  }
}

test "at a table's first speed, just the same turbines run as in the plain version" (seed: u32) {
  var rng = random.new(seed)
  farm = random_cluster(edit rng, rng.between(2, 4), rng.between(16, 20))
  (direction, speed) = (winds_along(edit rng, 1)[0].direction, [3.0, 4.0][rng.below(2)])
  expect_same_turbines_run(edit rng, farm, direction, speed)
}

// Two lines of turbines stand far apart, across the wind. Only one end of the first is running, so
// much of the second is covered only by the cones of idle turbines, while the others' pass by.
fn check_behind_idle_turbines(seed: u32) {
  var rng = random.new(seed)
  (gap, running) = (10_000.0 + 50_000.0 * rng.float(), rng.between(1, 12))
  var farm = farm_at(List.filled_by(48, at => {
    (gap * F64(at / 24) + 3000.0 * rng.float(), 330.0 * F64(at % 24))
  }))

  farm.curves.push(curve_of([(5.0, 200.0, 0.75), (13.0, 2000.0, 0.75)]))
  for edit turbine in farm.turbines[running..24] { turbine.model = 1 }
  direction = 268.0 + 4.0 * rng.float()
  expect_same_turbines_run(edit rng, farm, direction, 4.0)
}

test "behind a farm that's partly idle, the same turbines run as in the plain version" (seed: u32) {
  check_behind_idle_turbines(seed)
}

test "the rounding of distant wakes that pass by stalls no turbine" {
  for seed in 0..300 { check_behind_idle_turbines(u32(seed)) }
}
