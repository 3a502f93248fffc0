import random
import ./batch { Spell, batches_of }
import ./farm { Farm }
import ./plain
import ./samples { farm_at, random_cluster, random_farm }
import ./wind { Wind }

// One batch of winds, in which every turbine may be stopped.
data Case { farm: Farm, site: Site, batch: Batch }

fn Case.of(farm: Farm, winds: [Wind]) -> Case {
  site = Site.new(farm)
  Case { farm, batch: batches_of(site, winds.map(wind => Spell { shift: 0, wind }))[0], site }
}

fn steady(places: [(F64, F64)], speed: F64) -> Case {
  Case.of(farm_at(places), [Wind { direction: 270.0, speed, hours: 1.0 }])
}

// Its lanes have winds from up to 8 degrees apart, which blow along a cluster if it has one.
fn random_case(edit rng: random.Rng) -> Case {
  is_cluster = rng.below(2) == 0
  farm = if is_cluster {
    random_cluster(edit rng, 3, rng.between(1, 8))
  } else {
    random_farm(edit rng, rng.between(1, 24))
  }

  (first, width) = (if is_cluster { 262.0 } else { 350.0 * rng.float() }, 8.0 * rng.float())
  Case.of(farm, List.filled_by(lanes, k => {
    speed = if k == 0 { 10.0 } else { F64(F32(32.0 * rng.float())) }
    Wind { direction: first + width * rng.float(), speed, hours: 1.0 }
  }))
}

fn Case.load(self, edit scene: Scene) {
  all = List.filled_by(@farm.turbines.size, index => Size(index))
  scene.load(@site, @batch, @batch.fan(@site), all)
}

fn Case.scene(self, stopped: [Size]) -> Scene {
  var scene = Scene.new()
  @load(edit scene)
  for turbine in stopped { _ = scene.switch(@site, turbine) }
  scene
}

fn Scene.of(self, turbine: Size) -> Node { @nodes[@links.jobs[turbine]] }

fn Scene.powers(self) -> List<F32> { @links.jobs.map(node => @nodes[node].power[0]) }

test "two turbines in line, worked by hand, with each one stopped in turn" {
  case = steady([(800.0, 0.0), (0.0, 0.0)], 8.0)
  expect case.scene([]).powers() == [800.0, 1000.0]
  expect case.scene([0]).powers() == [0.0, 1000.0]
  expect case.scene([1]).powers() == [1000.0, 0.0]
}

test "a turbine that a wake holds below its cut-in speed casts no wake" {
  powers = steady([(0.0, 0.0), (800.0, 0.0), (1600.0, 0.0)], 4.5).scene([]).powers()
  expect powers[1] == 0.0
  expect powers[2].is_near(250.0, 0.001)  // It loses an 18th of the wind to the first.
}

test "after any switches, every lane matches the plain version, within 0.01% of rated power" (
  seed: u32,
) {
  var rng = random.new(seed)
  case = random_case(edit rng)
  switches = List.filled_by(rng.below(12), _ => Size(rng.below(case.farm.turbines.size)))
  scene = case.scene(switches)
  stopped = switches.filter(turbine => switches.count(each => each == turbine) % 2 == 1)
  for k, direction in case.batch.directions {
    for turbine, power in plain.solve(
      case.farm,
      direction,
      F64(case.batch.speeds[k]),
      stopped,
    ).power {
      expect F64(scene.of(turbine).power[k]).is_near(power, 0.2)
    }
  }
}

test "stopping a turbine changes nothing at all upwind of it" (seed: u32) {
  var rng = random.new(seed)
  case = random_case(edit rng)
  chosen = rng.below(case.farm.turbines.size)
  (before, after) = (case.scene([]), case.scene([chosen]))
  for other in 0..case.farm.turbines.size {
    for k, direction in case.batch.directions {
      if plain.offsets(case.farm, direction, chosen, other).0 < 0.0 {
        expect after.of(other).felt[k] == before.of(other).felt[k]
        expect after.of(other).power[k] == before.of(other).power[k]
      }
    }
  }
}

test "a stopped turbine makes no power or wake, and the rest run as if it weren't there" (
  seed: u32,
) {
  var rng = random.new(seed)
  case = random_case(edit rng)
  last = case.farm.turbines.size - 1
  with_it = case.scene([last])
  expect with_it.of(last).power == zeros and with_it.of(last).cast == zeros

  var smaller = case.farm
  smaller.turbines.truncate(last)
  without_it = Case { farm: smaller, site: Site.new(smaller), batch: case.batch }.scene([])
  for other in 0..last {
    for k in 0..lanes {
      expect with_it.of(other).felt[k].sqrt().is_near(without_it.of(other).felt[k].sqrt(), 1e-6)
      expect with_it.of(other).power[k].is_near(without_it.of(other).power[k], 0.02)
    }
  }
}

test "trying a switch gives the same loss as making it, and changes nothing" (seed: u32) {
  var rng = random.new(seed)
  case = random_case(edit rng)
  (tried, chosen) = (rng.below(case.farm.turbines.size), rng.below(case.farm.turbines.size))
  var scene = case.scene([]), fresh = case.scene([])
  _ = scene.try_switch(case.site, tried)
  expect scene.try_switch(case.site, chosen) == fresh.switch(case.site, chosen)
}

test "a scene that's used again keeps nothing from before" (seed: u32) {
  var rng = random.new(seed), scene = random_case(edit rng).scene([0])
  case = random_case(edit rng)
  case.load(edit scene)
  var fresh = case.scene([])
  for turbine in 0..case.farm.turbines.size {
    expect scene.switch(case.site, turbine) == fresh.switch(case.site, turbine)
    expect scene.powers() == fresh.powers()
  }
}

test "a stop reaches the end of a line of more than 512" {
  set_time_limit(120s)
  var farm = farm_at(List.filled_by(552, at => (800.0 * F64(at), 60.0 * F64(at))))
  farm.expansion = 0.0
  case = Case.of(farm, [Wind { direction: 270.0, speed: 4.1, hours: 1.0 }])

  // Each one's wake stalls the next, so stopping the first changes which half of them run.
  for turbine, power in case.scene([0]).powers() { expect (power > 0.0) == (turbine % 2 == 1) }
}
