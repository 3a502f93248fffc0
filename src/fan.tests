import random
import ./farm { Farm }
import ./overlap
import ./plain
import ./samples { farm_at, random_cluster, random_farm, random_sea }

fn Fan.weight(self, site: Site, direction: F64, source: Size, target: Size) -> F32 {
  offset = @turn_to(direction).apply(@spots[target].offset_from(@spots[source]))
  overlap.weight(offset, F32(site.expansion))
}

test "a direction is where the wind comes from, clockwise from north" {
  site = Site.new(farm_at([(0.0, 0.0), (0.0, 800.0), (800.0, 0.0), (0.0, -800.0), (-800.0, 0.0)]))
  (direction, upwind) = each((0.0, 1), (90.0, 2), (180.0, 3), (270.0, 4), (360.0, 1))
  fan = Fan.new(site, direction, direction, [0.0])
  middle = fan.turbines.find(0) else panic("it has a slot")
  expect fan.sources_of(middle) is [source] and fan.turbines[source] == upwind
  expect fan.weight(site, direction, fan.sources_of(middle)[0], middle).is_near(0.0625, 1e-7)
}

test "every wake in any direction of a fan is listed once, and from an earlier slot" (seed: u32) {
  var rng = random.new(seed)
  farm = random_cluster(edit rng, rng.below(4), rng.below(30))
  site = Site.new(farm)
  first = 350.0 * rng.float()
  last = first + 0.999 * site.widest_fan
  fan = Fan.new(site, first, last, site.for_each_block(F64.infinity()))
  expect fan.turbines.map(turbine => Int(turbine)).sorted()
    == List.filled_by(farm.turbines.size, index => index)
  for direction in [first, first + (last - first) * rng.float(), last] {
    for slot, target in fan.turbines {
      expect fan.sources_of(slot).all(source => fan.ranks[source] < fan.ranks[slot])
      for other, source in fan.turbines {
        if plain.share_felt(farm, direction, source, target) > 0.0 {
          expect fan.sources_of(slot).count(each => each == other) == 1
        }
      }
    }
  }
}

test "turbines that stand abreast don't shade each other, even tip to tip" {
  (site, direction) = (Site.new(farm_at([(0.0, 0.0), (0.0, 80.0)])), each(90.0, 270.0))
  fan = Fan.new(site, direction, direction, [0.0])
  expect fan.weight(site, direction, 0, 1) == 0.0 and fan.weight(site, direction, 1, 0) == 0.0
}

test "every pair's weight matches the plain version, and only one upwind has any" (seed: u32) {
  var rng = random.new(seed)
  farm = random_farm(edit rng, rng.below(50))
  site = Site.new(farm)
  first = 350.0 * rng.float()
  fan = Fan.new(site, first, first + 0.999 * site.widest_fan, site.for_each_block(F64.infinity()))
  direction = first + 0.999 * site.widest_fan * rng.float()
  for slot, target in fan.turbines {
    var shares = List.filled(farm.turbines.size, 0.0)
    for source in fan.sources_of(slot) {
      shares[fan.turbines[source]] += F64(fan.weight(site, direction, source, slot)).sqrt()
    }

    for source, share in shares {
      expect share.is_near(plain.share_felt(farm, direction, source, target), 2e-6)
      if share > 0.0 {
        expect plain.offsets(farm, direction, source, target).0 > 0.0
      }
    }
  }
}

test "ranks go from upwind to downwind, and each turbine has its own slot" (seed: u32) {
  var rng = random.new(seed)
  farm = random_sea(edit rng, rng.between(1, 4))
  site = Site.new(farm)
  middle = 5.0 + 350.0 * rng.float()
  half = 0.499 * site.widest_fan
  fan = Fan.new(site, middle - half, middle + half, site.for_each_block(0.0))
  for turbine, slot in fan.slots { expect fan.turbines[slot] == turbine }
  for rank, slot in fan.order {
    expect fan.ranks[slot] == rank
    if rank == 0 { continue }
    earlier = fan.turbines[fan.order[rank - 1]]
    expect plain.offsets(farm, middle, earlier, fan.turbines[slot]).0 > -1e-6
  }
}

// This is where a wake comes nearest to going against a fan's order.
test "two that stand close and nearly abreast never shade against their ranks, in any fan" {
  (gap, expansion) = (each(80.0, 84.0, 87.5, 88.7, 88.9, 92.0), each(0.05, 1.0))
  for tenths in -70..=70 {
    angle = (F64(tenths) / 10.0).to_radians()
    farm = Farm { ..farm_at([(0.0, 0.0), (gap * angle.sin(), gap * angle.cos())]), expansion }
    site = Site.new(farm)
    edges = [270.0 - site.widest_fan / 2.0, 270.0 + site.widest_fan / 2.0]
    fan = Fan.new(site, edges[0], edges[1], site.for_each_block(0.0))
    for direction in edges {
      for (source, target) in [(0, 1), (1, 0)] {
        is_listed = fan.sources_of(fan.slots[target]).has(fan.slots[source])
        expect is_listed or plain.share_felt(farm, direction, source, target) < 1e-9
      }
    }
  }
}
