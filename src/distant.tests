import random
import ./farm { Farm }
import ./plain
import ./samples { farm_at, random_cluster }

// Returns how many of the turbines felt a distant wake.
fn expect_plain_deficits(seed: u32, farms: Size) -> Int {
  var rng = random.new(seed)
  farm = random_cluster(edit rng, farms, rng.between(16, 36))
  site = Site.new(farm)
  first = [80.0, 260.0][rng.below(2)] + 10.0 * rng.float()
  fan = Fan.new(site, first, first + 0.999 * site.widest_fan, site.for_each_block(0.0))
  direction = first + [0.0, 0.5, 0.999][rng.below(3)] * site.widest_fan
  var distant = Distant.new(site, fan), reached = 0
  distant.turn_to(fan, fan.turn_to(direction))
  for block in fan.blocks {
    var casts = List.filled(fan.spots.size, zeros)
    for slot in fan.order[..block.horizon] { casts[slot] = [F32(rng.float()); lanes] }
    if distant.aim_at(site, fan, block) { distant.sum_into(edit casts, 1) }

    for slot in block.start..block.end {
      var felt = 0.0, weight = 0.0
      for source in fan.order[..block.horizon] {
        share = plain.share_felt(farm, direction, fan.turbines[source], fan.turbines[slot])
        weight += share * share
        felt += share * share * F64(casts[source][0])
      }

      expect F64(casts[slot][0]).sqrt().is_near(felt.sqrt(), 2e-6)
      expect weight <= block.distant_weight
      if felt > 0.0 { reached += 1 }
    }
  }

  reached
}

test "distant wakes slow the wind as in the plain version, within two millionths" (seed: u32) {
  _ = expect_plain_deficits(seed, 3)
}

test "the distant wakes of many farms slow the wind as in the plain version" {
  set_time_limit(120s)
  expect [1, 2, 3, 4].sum(seed => expect_plain_deficits(u32(seed), 6)) > 100
}

test "a faint wake isn't lost in the rounding of strong ones that pass by" {
  _ = expect_plain_deficits(3_263_327_233, 3)
}

// `pick` would pass over a distant wake that came from beside a block, so there mustn't be one.
// This farm has no gaps between its blocks, and so has turbines right up to each horizon.
test "at a fan's edges, a distant wake is already wide when it reaches a block's front" (
  seed: u32,
) {
  var rng = random.new(seed)
  places = List.filled_by(100, at => {
    (1500.0 * (F64(at % 10) + 0.9 * rng.float()), 1500.0 * (F64(at / 10) + 0.9 * rng.float()))
  })

  farm = Farm { ..farm_at(places), expansion: [0.075, 0.3, 1.0][rng.below(3)] }
  (site, first) = (Site.new(farm), 350.0 * rng.float())
  fan = Fan.new(site, first, first + 9.99, site.for_each_block(0.0))
  direction = first + [0.0, 9.99][rng.below(2)]
  for block in fan.blocks {
    members = fan.turbines[block.start..block.end]
    for slot in fan.order[..block.horizon] {
      source = fan.turbines[slot]
      if members.all(member => plain.share_felt(farm, direction, source, member) == 0.0) {
        continue
      }

      for member in members {
        cone = 40.0 + farm.expansion * plain.offsets(farm, direction, source, member).0
        expect cone >= block.least_cone
      }
    }
  }
}
