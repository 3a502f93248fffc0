import random
import ./plain
import ./samples { farm_at, random_farm }

test "a direction is where the wind comes from, clockwise from north" {
  farm = farm_at([(0.0, 0.0), (0.0, 800.0), (800.0, 0.0), (0.0, -800.0), (-800.0, 0.0)])
  (direction, upwind) = each((0.0, 1), (90.0, 2), (180.0, 3), (270.0, 4), (360.0, 1))
  map = WakeMap.new(farm, direction)
  expect map.wakes_on(0) is [wake] and wake.source == upwind and wake.weight.is_near(0.0625, 1e-7)
}

test "turbines that stand abreast don't shade each other, even tip to tip" {
  expect WakeMap.new(farm_at([(0.0, 0.0), (0.0, 80.0)]), each(90.0, 270.0)).wakes.is_empty()
}

test "every wake comes from a turbine that's upwind, and earlier in the order" (seed: u32) {
  var rng = random.new(seed)
  farm = random_farm(edit rng, rng.below(50))
  direction = 360.0 * rng.float()
  map = WakeMap.new(farm, direction)
  expect map.upwind_first.sorted() == List.filled_by(farm.turbines.size, index => u32(index))
  for place, target in map.upwind_first {
    for wake in map.wakes_on(target) {
      expect plain.offsets(farm, direction, wake.source, target).0 > 0.0
      expect map.upwind_first[..place].has(wake.source)
    }
  }
}

test "every pair's weight matches the plain version" (seed: u32) {
  var rng = random.new(seed)
  farm = random_farm(edit rng, rng.below(50))
  direction = 360.0 * rng.float()
  map = WakeMap.new(farm, direction)
  for target in 0..farm.turbines.size {
    var shares = List.filled(farm.turbines.size, 0.0)
    for wake in map.wakes_on(target) { shares[wake.source] += F64(wake.weight).sqrt() }
    for source, share in shares {
      expect share.is_near(plain.share_felt(farm, direction, source, target), 2e-6)
    }
  }
}
