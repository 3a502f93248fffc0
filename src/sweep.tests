import random
import ./farm { Farm }
import ./plain
import ./samples { farm_at, random_cluster }

test "in no direction of a fan do a rotor's wakes weigh more than skipping allows for" (seed: u32) {
  var rng = random.new(seed)
  farm = random_cluster(edit rng, rng.between(1, 3), [2, 3, 17][rng.below(3)])
  site = Site.new(farm)
  (first, width) = (80.0 + 10.0 * rng.float(), 0.999 * site.widest_fan)
  fan = Fan.new(site, first, first + width, site.for_each_block(0.0))
  var sweep = Sweep.new()
  sweep.find_offsets(fan)
  most = sweep.most_weight(fan, F32(site.expansion))

  turbines = List.filled_by(farm.turbines.size, index => index)
  for direction in [first, first + width * rng.float(), first + width] {
    for target in turbines {
      weight = turbines.sum(source => plain.share_felt(farm, direction, source, target).powi(2))
      expect weight <= 1.00001 * most
    }
  }
}

// Two turbines meet the bound exactly, which a random farm seldom does.
test "the weight that skipping allows for is met by a rotor that nears as the wind turns" {
  farm = Farm { ..farm_at([(0.0, 0.0), (800.0, each(-300.0, 0.0, 300.0))]), expansion: 1.0 }
  site = Site.new(farm)
  fan = Fan.new(site, 265.0, 275.0, site.for_each_block(0.0))
  var sweep = Sweep.new()
  sweep.find_offsets(fan)
  share = max(plain.share_felt(farm, 265.0, 0, 1), plain.share_felt(farm, 275.0, 0, 1))
  expect (sweep.most_weight(fan, 1.0).sqrt() / share).is_near(1.0, 1e-5)
}
