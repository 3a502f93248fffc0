import random
import ./plain
import ./samples { farm_at, random_farm }

fn solved(farm: Farm, direction: F64, free: Row, stopped: [LaneSet]) -> Flow {
  var flow = Flow.new(farm)
  flow.solve(farm, WakeMap.new(farm, direction), free, stopped)
  flow
}

data Case { farm: Farm, direction: F64, free: Row, stopped: List<LaneSet> }

fn random_case(edit rng: random.Rng) -> Case {
  farm = random_farm(edit rng, rng.between(1, 24))
  var free = zeros, stopped = List<LaneSet>()
  for edit speed in free { speed = F32(32.0 * rng.float()) }
  for _ in farm.turbines { stopped.push(u16.wrap(rng.next() & rng.next())) }
  Case { farm, direction: 360.0 * rng.float(), free, stopped }
}

fn Case.flow(self) -> Flow { solved(@farm, @direction, @free, @stopped) }

test "two turbines in line, worked by hand, with each one stopped in turn" {
  flow = solved(farm_at([(800.0, 0.0), (0.0, 0.0)]), 270.0, [8.0; lanes], [0b010, 0b100])
  expect flow.power[0][..3] == [800.0, 0.0, 1000.0]
  expect flow.power[1][..3] == [1000.0, 1000.0, 0.0]
}

test "a turbine that a wake holds below its cut-in speed casts no wake" {
  flow = solved(farm_at([(0.0, 0.0), (800.0, 0.0), (1600.0, 0.0)]), 270.0, [4.5; lanes], [0, 0, 0])
  expect flow.power[1][0] == 0.0
  expect flow.power[2][0].is_near(250.0, 0.001)  // It loses an 18th of the wind to the first.
}

test "wakes never turn the wind around" {
  expect slowed([8.0; lanes], [each(1.0, 1.5); lanes]) == zeros
}

test "every lane matches the plain version, within 0.01% of rated power" (seed: u32) {
  var rng = random.new(seed)
  case = random_case(edit rng)
  flow = case.flow()
  for k in 0..lanes {
    var stopped = List<Size>()
    for turbine, set in case.stopped {
      if (set >> k) & 1 == 1 { stopped.push(turbine) }
    }

    for turbine, power in plain.solve(case.farm, case.direction, F64(case.free[k]), stopped).power {
      expect F64(flow.power[turbine][k]).is_near(power, 0.2)
    }
  }
}

test "stopping a turbine changes nothing at all upwind of it" (seed: u32) {
  var rng = random.new(seed), case = random_case(edit rng)
  before = case.flow()
  chosen = rng.below(case.stopped.size)
  case.stopped[chosen] = 0xffff
  after = case.flow()
  for other in 0..case.stopped.size {
    if plain.offsets(case.farm, case.direction, chosen, other).0 < 0.0 {
      expect after.felt[other] == before.felt[other] and after.power[other] == before.power[other]
    }
  }
}

test "a stopped turbine makes no power, and the rest run as if it weren't there" (seed: u32) {
  var rng = random.new(seed), case = random_case(edit rng)
  last = case.stopped.size - 1
  case.stopped[last] = 0xffff
  with_it = case.flow()
  expect with_it.power[last] == zeros

  case.farm.turbines.truncate(last)
  case.stopped.truncate(last)
  without_it = case.flow()
  expect with_it.power[..last] == without_it.power and with_it.felt[..last] == without_it.felt
}

test "a flow that's used again keeps nothing from before" (seed: u32) {
  var rng = random.new(seed)
  case = random_case(edit rng)
  var flow = solved(case.farm, 10.0, [9.0; lanes], List.filled(case.stopped.size, u16(0)))
  flow.solve(case.farm, WakeMap.new(case.farm, case.direction), case.free, case.stopped)
  expect flow == case.flow()
}
