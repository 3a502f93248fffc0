import random
import ./energy { by_turbine }
import ./plain
import ./samples {
  farm_at, random_cluster, random_farm, random_winds, three_winds, tolerance, winds_along,
  with_random_models,
}

// Returns a table in which `[target][source]` is the energy that one turbine takes from another.
fn by_pair(farm: Farm, winds: [Wind]) -> List<List<F32>> {
  count = farm.turbines.size
  var taken = List.filled(count, List.filled(count, F32(0)))
  for pair in largest_pairs(farm, winds, count * count) {
    taken[pair.target][pair.source] = pair.lost
  }

  taken
}

test "only a turbine that's sometimes upwind is blamed" {
  farm = farm_at([(0.0, 0.0), (800.0, 0.0)])
  expect by_pair(farm, three_winds) == [[0.0, 2000.0], [6000.0, 0.0]]
  expect by_pair(farm, three_winds[..1]) == [[0.0, 0.0], [6000.0, 0.0]]
}

test "who shades whom matches the plain version" (seed: u32) {
  var rng = random.new(seed)
  var farm = random_farm(edit rng, rng.between(1, 20))
  if each(false, true) { farm = with_random_models(edit rng, farm) }
  winds = random_winds(edit rng, rng.below(40))
  taken = by_pair(farm, winds)
  for target, sources in plain.shading(farm, winds) {
    for source, lost in sources {
      expect F64(taken[target][source]).is_near(lost, tolerance(winds))
    }
  }
}

test "over many directions, what others take from a turbine adds up to its loss" (seed: u32) {
  var rng = random.new(seed)
  farm = random_farm(edit rng, rng.between(1, 12))
  var winds = random_winds(edit rng, 69)
  for edit wind in winds { wind.direction = 360.0 * rng.float() }

  taken = by_pair(farm, winds)
  for target, energy in by_turbine(farm, winds) {
    expect taken[target].sum(lost => F64(lost)).is_near(energy.lost, 1e-6 * energy.gross)
    expect taken[target][target] == 0.0
  }
}

test "in a cluster, no pair that's left out has more effect than one that's listed" (seed: u32) {
  var rng = random.new(seed)
  farm = random_cluster(edit rng, 3, rng.between(1, 20))
  winds = winds_along(edit rng, 4)
  top = 1 + rng.below(1 << rng.below(9))
  var rest = plain.shading(farm, winds)
  pairs = largest_pairs(farm, winds, top)
  for pair in pairs {
    expect F64(pair.lost).is_near(rest[pair.target][pair.source], tolerance(winds))
    rest[pair.target][pair.source] = 0.0
  }

  least = if pairs.size == top { F64(pairs[top - 1].lost.abs()) } else { 0.0 }
  expect rest.all(sources => sources.all(lost => lost.abs() <= least + tolerance(winds)))
}

test "a far pair that's shaded all year comes before a near one that seldom is" {
  farm = farm_at([(0.0, 0.0), (20_000.0, 0.0), (0.0, 800.0)])
  winds: List<Wind> = [
    Wind { direction: 268.0, speed: 8.0, hours: 300.0 },
    Wind { direction: 272.0, speed: 8.0, hours: 300.0 },
    Wind { direction: 0.0, speed: 8.0, hours: 3.0 },
  ]
  expect largest_pairs(farm, winds, 1) is [pair] and (pair.source, pair.target) == (0, 1)
}
