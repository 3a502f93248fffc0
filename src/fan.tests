import random
import ./plain
import ./samples { farm_at, random_cluster }

test "a direction is where the wind comes from, clockwise from north" {
  site = Site.new(farm_at([(0.0, 0.0), (0.0, 800.0), (800.0, 0.0), (0.0, -800.0), (-800.0, 0.0)]))
  (direction, upwind) = each((0.0, 1), (90.0, 2), (180.0, 3), (270.0, 4), (360.0, 1))
  fan = Fan.new(site, direction, direction, [0.0])
  middle = fan.spots.find_where(spot => spot.turbine == 0) else panic("it has a slot")
  expect fan.sources_of(middle) is [source] and fan.spots[source].turbine == upwind
}

test "every wake in any direction of a fan is listed once, and from an earlier slot" (seed: u32) {
  var rng = random.new(seed)
  farm = random_cluster(edit rng, rng.below(4), rng.below(30))
  site = Site.new(farm)
  first = 350.0 * rng.float()
  last = first + 0.999 * site.widest_fan
  fan = Fan.new(site, first, last, List.filled(site.blocks, F64.infinity()))
  expect fan.spots.map(spot => Int(spot.turbine)).sorted()
    == List.filled_by(farm.turbines.size, index => index)
  for direction in [first, first + (last - first) * rng.float(), last] {
    for slot, target in fan.spots {
      expect fan.sources_of(slot).all(source => source < slot)
      for other, source in fan.spots {
        if plain.share_felt(farm, direction, source.turbine, target.turbine) > 0.0 {
          expect fan.sources_of(slot).count(each => each == other) == 1
        }
      }
    }
  }
}
