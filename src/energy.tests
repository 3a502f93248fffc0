import random
import ./plain
import ./samples {
  farm_at, random_cluster, random_farm, random_winds, three_winds, tolerance, winds_along,
  with_random_models,
}

test "two turbines lose 200 kW for as long as each is behind the other" {
  expect by_turbine(farm_at([(0.0, 0.0), (800.0, 0.0)]), three_winds)
    == [Energy { gross: 100_000.0, lost: 2000.0 }, Energy { gross: 100_000.0, lost: 6000.0 }]
}

fn expect_plain_energy(farm: Farm, winds: [Wind]) {
  net = plain.net_energy(farm, winds, [])
  totals = by_turbine(farm, winds)
  expect totals.size == net.size
  for turbine, energy in totals {
    expect energy.gross.is_near(plain.gross_energy(farm, winds, turbine), tolerance(winds))
    expect (energy.gross - energy.lost).is_near(net[turbine], tolerance(winds))
  }
}

test "each turbine's energy matches the plain version" (seed: u32) {
  var rng = random.new(seed)
  farm = random_farm(edit rng, rng.between(1, 20))
  expect_plain_energy(farm, random_winds(edit rng, rng.below(40)))
}

test "so does it with more speeds than the bands hold, some of them repeated" (seed: u32) {
  var rng = random.new(seed)
  farm = random_farm(edit rng, 4)
  winds = random_winds(edit rng, rng.below(400))
  expect_plain_energy(farm, winds + winds.first_items(20))
}

test "so does it in a cluster of farms, with directions that share a fan" (seed: u32) {
  var rng = random.new(seed)
  farm = random_cluster(edit rng, 3, rng.between(1, 24))
  expect_plain_energy(farm, winds_along(edit rng, 6))
}

test "so does it with tables of any shape" (seed: u32) {
  var rng = random.new(seed)
  farm = with_random_models(edit rng, random_cluster(edit rng, rng.between(1, 2), 6))
  expect_plain_energy(farm, winds_along(edit rng, 30))
}
