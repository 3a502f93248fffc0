import random
import ./plain
import ./samples { random_cluster }

// Returns how many of the turbines felt a distant wake.
fn expect_plain_deficits(seed: u32, farms: Size) -> Int {
  var rng = random.new(seed)
  farm = random_cluster(edit rng, farms, rng.between(16, 36))
  site = Site.new(farm)
  first = [80.0, 260.0][rng.below(2)] + 10.0 * rng.float()
  fan = Fan.new(site, first, first + 0.999 * site.widest_fan, site.for_each_block(0.0))
  direction = first + [0.0, 0.5, 0.999][rng.below(3)] * site.widest_fan
  var distant = Distant.new(site, fan), reached = 0
  distant.turn_to(fan, fan.turn_to(direction))
  for block in fan.blocks {
    var casts = List.filled(fan.spots.size, zeros)
    for slot in fan.order[..block.horizon] { casts[slot] = [F32(rng.float()); lanes] }
    if distant.aim_at(site, fan, block) { distant.sum_into(edit casts, 1) }

    for slot in block.start..block.end {
      var felt = 0.0, weight = 0.0
      for source in fan.order[..block.horizon] {
        share = plain.share_felt(farm, direction, fan.turbines[source], fan.turbines[slot])
        weight += share * share
        felt += share * share * F64(casts[source][0])
      }

      expect F64(casts[slot][0]).sqrt().is_near(felt.sqrt(), 2e-6)
      expect weight <= block.distant_weight
      if felt > 0.0 { reached += 1 }
    }
  }

  reached
}

test "distant wakes slow the wind as in the plain version, within two millionths" (seed: u32) {
  _ = expect_plain_deficits(seed, 3)
}

test "so do those of many farms" {
  set_time_limit(120s)
  expect [1, 2, 3, 4].sum(seed => expect_plain_deficits(u32(seed), 6)) > 100
}

test "a faint wake isn't lost in the rounding of strong ones that pass by" {
  _ = expect_plain_deficits(3_263_327_233, 3)
}
