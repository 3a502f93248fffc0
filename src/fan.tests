import random
import ./plain
import ./samples { farm_at, random_cluster }

test "a direction is where the wind comes from, clockwise from north" {
  site = Site.new(farm_at([(0.0, 0.0), (0.0, 800.0), (800.0, 0.0), (0.0, -800.0), (-800.0, 0.0)]))
  (direction, upwind) = each((0.0, 1), (90.0, 2), (180.0, 3), (270.0, 4), (360.0, 1))
  fan = Fan.new(site, direction, direction, [0.0])
  middle = fan.turbines.find(0) else panic("it has a slot")
  expect fan.sources_of(middle) is [source] and fan.turbines[source] == upwind
}

test "every wake in any direction of a fan is listed once, and from an earlier slot" (seed: u32) {
  var rng = random.new(seed)
  farm = random_cluster(edit rng, rng.below(4), rng.below(30))
  site = Site.new(farm)
  first = 350.0 * rng.float()
  last = first + 0.999 * site.widest_fan
  fan = Fan.new(site, first, last, site.for_each_block(F64.infinity()))
  expect fan.turbines.map(turbine => Int(turbine)).sorted()
    == List.filled_by(farm.turbines.size, index => index)
  for direction in [first, first + (last - first) * rng.float(), last] {
    for slot, target in fan.turbines {
      expect fan.sources_of(slot).all(source => fan.ranks[source] < fan.ranks[slot])
      for other, source in fan.turbines {
        if plain.share_felt(farm, direction, source, target) > 0.0 {
          expect fan.sources_of(slot).count(each => each == other) == 1
        }
      }
    }
  }
}
